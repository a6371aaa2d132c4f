import ./format { Format, PlayerCount, Series }
import ./helpers { every_shape }
import ./matches { Stage }
import ./outlook { Outlook }

// With these, every match takes one minute, so a finishing time is a count of turns.
fn turns(players: PlayerCount, format: Format, screens: Int) -> Int {
  schedule(Draw(players, format), Evening { screens, game_minutes: 1, changeover: 0 }).finish()
}

test "a league takes as few turns as its screens and players allow" {
  (players, screens) = (each(2..=16), each(1..=8))
  matches = players * (players - 1) / 2
  expect turns(players, Format { groups: 1, qualifiers: 0 }, screens)
    == matches.ceil_div(min(screens, players / 2))
}

test "a knockout keeps its screens busy" {
  expect turns(7, Format {}, 1) == 6
  expect turns(7, Format {}, 2) == 4
  expect turns(8, Format { has_third_place: true }, 4) == 3
  expect turns(8, Format { second_chance: :losers_bracket }, 4) == 6
}

test "on one screen, the playoff for third comes before the final" {
  format = Format { has_third_place: true, final_series: :best_of_5 }
  timetable = schedule(Draw(4, format), Evening { screens: 1 })
  expect timetable.slots.map(slot => (slot.start, slot.end))
    == [(0, 8), (10, 18), (20, 28), (30, 70)]
}

type UpToFourteenPlayers = PlayerCount where it <= 14

test "the timetable never has to move a proposed match" (
  players: UpToFourteenPlayers,
  format: Format,
  evening: Evening,
) {
  draw = Draw(players, format)
  first = first_order(draw, evening)
  expect first.slots == propose(draw, evening)
  if search.improve(first) is some(slots) { expect Timetable(draw, evening, slots).slots == slots }
}

// When it ends, and the Longest wait that the page would show.
fn figures(players: PlayerCount, timetable: Timetable) -> (Int, Int) {
  outlooks = List.filled_by(players, player => Outlook(timetable, player))
  (timetable.finish(), outlook.longest_wait(outlooks).amount)
}

fn expect_kept_or_bettered(players: PlayerCount, format: Format, evening: Evening) {
  draw = Draw(players, format)
  (first, chosen) = (first_order(draw, evening), schedule(draw, evening))
  expect chosen.slots == first.slots
    or (players <= 12 and figures(players, chosen) < figures(players, first))

  starts = [Stage.third_place, Stage.final]
    .flat_map(stage => draw.ids_where(it => it.stage == stage))
    .map(id => chosen.slots[id].start)
  expect starts == starts.sorted()
}

test "the first order is only given up for a better one, which leaves the final until last" {
  set_time_limit(120s)
  players: PlayerCount = each(2..=13)
  evening = Evening { screens: each(1, 2, 3) }
  for shape in every_shape(players) {
    expect_kept_or_bettered(players, Format { ..shape, knockout_series: :best_of_3 }, evening)
  }
}

test "the first order is only given up for a better one, on any evening" (
  players: UpToFourteenPlayers,
  format: Format,
  evening: Evening,
) {
  set_time_limit(120s)
  expect_kept_or_bettered(players, format, evening)
}

test "a party of twelve is searched for too" {
  format = Format {
    groups: 3,
    qualifiers: 1,
    second_chance: :two_lives,
    knockout_series: :best_of_3,
  }

  (draw, evening) = (Draw(12, format), Evening { screens: 3 })
  expect schedule(draw, evening).finish() < first_order(draw, evening).finish()
}

test "the order doesn't depend on the start time or the time available" (
  players: UpToFourteenPlayers,
  format: Format,
  evening: Evening,
  other: Evening,
) {
  set_time_limit(120s)
  draw = Draw(players, format)
  moved = Evening { ..evening, starts_at: other.starts_at, length: other.length }
  expect schedule(draw, moved).slots == schedule(draw, evening).slots
}

// The longest that anyone in a league sits out, from the end of one of their slots to the next.
fn longest_gap(draw: Draw, slots: [Slot]) -> Int {
  var longest = 0
  for player in 0..draw.group_of.size {
    var free_since = 0
    for slot in draw
        .ids_where(it => it.has(:player(player)))
        .map(id => slots[id])
        .sorted_by(it => it.start) {
      longest = max(longest, slot.start - free_since)
      free_since = slot.end
    }
  }

  longest
}

test "of the orders that end a league equally early, the one with the shortest gaps is taken" {
  draw = Draw(each(3..=10), Format { groups: 1, qualifiers: 0 })
  evening = Evening { screens: each(1..=3) }
  chosen = schedule(draw, evening)
  for tactic in Tactic.all {
    slots = Attempt(draw, evening, priorities.rank_matches(draw), tactic).slots.filter_map(it => it)
    finish = Timetable(draw, evening, slots).finish()
    expect (chosen.finish(), longest_gap(draw, chosen.slots)) <= (finish, longest_gap(draw, slots))
  }
}

// Choosing by the page's Longest wait would start this evening's matches at 70, 20, 90 and so on.
test "the first order is chosen by its longest gap, as it was for codes that have been sent" {
  format = Format {
    groups: 1,
    qualifiers: 4,
    has_third_place: true,
    knockout_series: :best_of_3,
    final_series: :best_of_5,
  }

  expect schedule(Draw(5, format), Evening { screens: 1 }).slots.map(slot => slot.start)
    == [60, 40, 90, 80, 30, 10, 20, 0, 70, 50, 100, 126, 152, 178]
}

// A slow model, which tries each match that could be the next to start. `busy_for` has how much
// longer each match that has started keeps its screen and players, and `left` is the time left.
fn can_end_within(
  draw: Draw,
  evening: Evening,
  busy_for: List<Int?>,
  left: Int,
  edit dead_ends: Map<List<Int?>, Int>,
) -> Bool {
  if not busy_for.has(none) { return true }
  if dead_ends.get(busy_for) is some(tried) and left <= tried { return false }
  dead_ends[busy_for] = left
  in_use = busy_for.filter_map(it => it).sorted().reversed()
  for id, next in draw.matches {
    if busy_for[id] is not none { continue }
    var delay = in_use.get(evening.screens - 1) else 0
    for other, earlier in draw.matches {
      if next.is_fed_by(other, earlier) { delay = max(delay, busy_for[other] else left) }
      if next.shares_seat(earlier) { delay = max(delay, busy_for[other] else 0) }
    }

    length = evening.full_length(next.series)
    if delay + length > left { continue }
    var later = busy_for.map(it => it.map(minutes => max(minutes - delay, 0)))
    later[id] = length + evening.changeover
    if can_end_within(draw, evening, later, left - delay, edit dead_ends) { return true }
  }

  false
}

test "with up to nine players and a dozen matches, no order of play at all ends sooner" {
  set_time_limit(120s)
  players: PlayerCount = each(2..=9)
  evening = Evening { screens: each(2, 3), game_minutes: 10, changeover: 5 }
  knockout_series = each(Series.single, Series.best_of_3)
  for shape in every_shape(players) {
    draw = Draw(players, Format { ..shape, knockout_series, final_series: :best_of_5 })
    if draw.matches.size > 12 { continue }
    finish = schedule(draw, evening).finish()
    unplayed: List<Int?> = List.filled(draw.matches.size, none)
    var dead_ends = Map<List<Int?>, Int>()
    expect not can_end_within(draw, evening, unplayed, finish - 1, edit dead_ends)
    expect can_end_within(draw, evening, unplayed, finish, edit dead_ends)
  }
}
