// Other formats that would fit the same players and evening.
import ./bound
import ./draw { Draw }
import ./evening { Evening }
import ./format { Format, PlayerCount, SecondChance, Series, most_groups }
import ./plan { Plan }
import ./scheduler

// These are lengths for the groups, the knockout and the final, with the most generous first.
const series_to_try: List<(Series, Series, Series)> = [
  (:best_of_7, :best_of_7, :best_of_7),
  (:best_of_5, :best_of_5, :best_of_7),
  (:best_of_5, :best_of_5, :best_of_5),
  (:best_of_3, :best_of_3, :best_of_5),
  (:best_of_3, :best_of_3, :best_of_3),
  (:single, :best_of_3, :best_of_5),
  (:single, :best_of_3, :best_of_3),
  (:single, :single, :best_of_3),
  (:single, :single, :single),
]

// Returns every mix of groups, knockout rounds and second chances, all with single games.
pub fn shapes(players: PlayerCount, has_third_place: Bool) -> List<Format> {
  var found = List<Format>()
  for groups in 0..=most_groups(players) {
    grouped = Format { groups, has_third_place }
    for qualifiers in grouped.qualifier_choices(players) {
      for second_chance in SecondChance.all {
        shape = Format { ..grouped, qualifiers, second_chance }.for_players(players)
        if not found.has(shape) { found.push(shape) }
      }
    }
  }

  found
}

// Gives a shape the longest series that fit, and drops its playoff if that's the only way to fit.
pub fn stretch_to_fit(players: PlayerCount, shape: Format, evening: Evening) -> Format? {
  claim if result is some(format) { fits(players, format, evening) }

  whole = with_longest_series(players, shape, evening)
  if whole is not none or not shape.has_third_place { return whole }
  with_longest_series(players, Format { ..shape, has_third_place: false }, evening)
}

// Returns none if not even single games fit.
fn with_longest_series(players: PlayerCount, shape: Format, evening: Evening) -> Format? {
  claim if result is some(format) { fits(players, format, evening) }

  matches = Draw(players, shape).matches
  in_groups = matches.count(it => it.is_in_group())
  for (group_series, knockout_series, final_series) in series_to_try {
    // Most are ruled out by their screen time alone, which is far quicker than scheduling them.
    screen_time = in_groups * evening.full_length(group_series)
      + (matches.size - in_groups) * evening.full_length(knockout_series)
    changeovers = (matches.size - evening.screens) * evening.changeover
    if screen_time + changeovers > evening.screens * evening.length { continue }

    format = Format { ..shape, group_series, knockout_series, final_series }
    draw = Draw(players, format)

    // This rules out most of the rest, each of which would take a whole search.
    if bound.soonest_finish(draw, evening) > evening.length { continue }
    if scheduler.fits(draw, evening) { return format }
  }

  none
}

// What the host's format becomes when they pick a suggestion. If that has no room for a playoff,
// their wish for one is kept for later.
pub fn pick(players: PlayerCount, suggested: Format, wants_playoff: Bool) -> Format {
  claim result.for_players(players) == suggested.for_players(players)

  if suggested.for_players(players).allows_third_place(players) { return suggested }
  Format { ..suggested, has_third_place: wants_playoff }
}

fn fits(players: PlayerCount, format: Format, evening: Evening) -> Bool {
  scheduler.fits(Draw(players, format), evening)
}

// A suggestion is judged without making its whole plan, and the two have to agree.
pub proof fn fitting_agrees_with_the_plan(players: PlayerCount, format: Format, evening: Evening) {
  claim if Plan(players, format, evening) returns plan {
    plan.timetable.fits() == fits(players, format, evening)
  }
}
