// An evening as the host has it: all of their choices, scores and cuts.
import ./cuts { Cuts }
import ./draw { Draw }
import ./evening { Evening }
import ./format { Format }
import ./matches { Score }
import ./roster { Roster }
import ./scoresheet { Scoresheet }

part code

pub data Setup {
  roster: Roster,
  format: Format,
  evening: Evening,
  // These are by their matches' ids, so they only make sense with this draw.
  scores: Map<Size, Score> = Map(),
  cuts: Cuts = Map(),
}

pub fn Setup.sample() -> Setup {
  format = Format {
    groups: 2,
    has_third_place: true,
    knockout_series: :best_of_3,
    final_series: :best_of_5,
  }

  Setup { roster: Roster.sample(), format, evening: Evening { game_minutes: 10, changeover: 5 } }
}

// Whether the scores and cuts outlast a change, which they do if it's to one name, the start or the
// time available. Moving a player changes the names in at least two places.
pub fn Setup.keeps_scores_in(self, next: Setup) -> Bool {
  claim if result {
    Draw(next.roster.count(), next.format) == Draw(@roster.count(), @format)
  }

  if next.roster.count() != @roster.count() { return false }
  (before, after) = (@roster.typed_names, next.roster.typed_names)
  renamed = List.filled_by(@roster.count(), at => after[at] != before[at])
  renamed.count(it => it) <= 1
    and next.format == @format
    and Evening { ..next.evening, starts_at: @evening.starts_at, length: @evening.length }
      == @evening
}

// The same choices, with no scores, and so with no cuts.
pub fn Setup.without_scores(take self) -> Setup { Setup { ..self, scores: Map(), cuts: Map() } }

fn Setup.draw(self) -> Draw {
  players = @roster.count()
  Draw(players, @format.for_players(players))
}

// Whether a stage is cut, or a match was played under a cut that's been put back since.
fn Setup.has_short_series(self) -> Bool {
  if not @cuts.is_empty() { return true }
  if @scores.is_empty() { return false }
  for id, next in @draw().matches {
    if @scores.get(id) is some(score) and score.won < next.series.fewest_games { return true }
  }

  false
}

fn Setup.could_have_happened(self) -> Bool {
  if @scores.is_empty() { return @cuts.is_empty() }
  sheet = Scoresheet(@draw(), @scores, cuts: @cuts)
  sheet.count() == @scores.size and sheet.cuts == @cuts
}
