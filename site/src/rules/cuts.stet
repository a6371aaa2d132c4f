// The stages that the host can cut to a shorter series on the night.
import ./draw { Draw }
import ./format { Series }
import ./matches { Stage }

// The stages that share one length in the format, and so are cut together.
pub table Phase | label: Str {
  knockout      | "Knockout"
  final         | "Final"
}

// The shorter series of each phase that's cut. One that's at its planned length has no entry.
pub type Cuts = Map<Phase, Series>

pub table phase_of(stage: Stage) -> Phase? {
  :group(_)                                   => none
  :knockout or :second_chance or :third_place => Phase.knockout
  :final or :decider                          => Phase.final
}

// Returns none if the draw has no match in this phase.
pub fn Phase.planned(self, draw: Draw) -> Series? {
  draw.matches.first_where(it => phase_of(it.stage) == self)?.series
}

pub fn Phase.can_be_cut_to(self, draw: Draw, series: Series) -> Bool {
  @planned(draw) is not none
    and draw.matches.all(
      it => phase_of(it.stage) != self or series.most_games < it.series.most_games
    )
}
