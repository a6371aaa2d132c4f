// Which stages the host can cut to a shorter series on the night, and when.
import ./draw { Draw }
import ./format { Series }
import ./matches { Score, Stage }

// The stages that share one length in the format, and so are cut together.
pub table Phase | label: Str {
  knockout      | "Knockout"
  final         | "Final"
}

// The shorter series of each phase that's cut. One that's at its planned length has no entry.
pub type Cuts = Map<Phase, Series>

pub table phase_of(stage: Stage) -> Phase? {
  :group(_)                                   => none
  :knockout or :second_chance or :third_place => Phase.knockout
  :final or :decider                          => Phase.final
}

// Returns none if the draw has no match in this phase.
pub fn Phase.planned(self, draw: Draw) -> Series? {
  draw.matches.first_where(it => phase_of(it.stage) == self)?.series
}

// It takes an evening that has a score, a phase that's played, and a series shorter than planned.
pub fn can_cut(draw: Draw, scores: [Score?], phase: Phase, series: Series) -> Bool {
  scores.any(score => score is not none)
    and phase.planned(draw) is not none
    and draw.matches.all(
      it => phase_of(it.stage) != phase or series.most_games < it.series.most_games
    )
}

pub fn possible_cuts(draw: Draw, scores: [Score?], proposed: Cuts) -> Cuts {
  var kept = copy proposed
  kept.retain((phase, series) => can_cut(draw, scores, phase, series))
  kept
}
