import ./format { Format, PlayerCount }

// With these, every match takes one minute, so a finishing time is a count of turns.
fn turns(players: PlayerCount, format: Format, screens: Int) -> Int {
  schedule(Draw(players, format), Evening { screens, game_minutes: 1, changeover: 0 }).finish()
}

test "a league takes as few turns as its screens and players allow" {
  (players, screens) = (each(2..=16), each(1..=8))
  matches = players * (players - 1) / 2
  expect turns(players, Format { groups: 1, qualifiers: 0 }, screens)
    == matches.ceil_div(min(screens, players / 2))
}

test "a knockout keeps its screens busy" {
  expect turns(7, Format {}, 1) == 6
  expect turns(7, Format {}, 2) == 4
  expect turns(8, Format { has_third_place: true }, 4) == 3
  expect turns(8, Format { second_chance: :losers_bracket }, 4) == 6
}

test "on one screen, the playoff for third comes before the final" {
  format = Format { has_third_place: true, final_series: :best_of_5 }
  timetable = schedule(Draw(4, format), Evening { screens: 1 })
  expect timetable.slots.map(slot => (slot.start, slot.end))
    == [(0, 8), (10, 18), (20, 28), (30, 70)]
}

type SmallParty = PlayerCount where it <= 14

test "the timetable never has to move a proposed match" (
  players: SmallParty,
  format: Format,
  evening: Evening,
) {
  draw = Draw(players, format)
  expect schedule(draw, evening).slots == propose(draw, evening)
}

// The longest that anyone in a league sits out, before any one of their matches.
fn longest_wait(draw: Draw, slots: [Slot]) -> Int {
  var longest = 0
  for player in 0..draw.group_of.size {
    var free_since = 0
    for slot in draw
        .ids_where(it => it.has(:player(player)))
        .map(id => slots[id])
        .sorted_by(it => it.start) {
      longest = max(longest, slot.start - free_since)
      free_since = slot.end
    }
  }

  longest
}

test "of the orders that end a league equally early, the one with the shortest waits is taken" {
  draw = Draw(each(3..=10), Format { groups: 1, qualifiers: 0 })
  evening = Evening { screens: each(1..=3) }
  chosen = schedule(draw, evening)
  for tactic in Tactic.all {
    slots = Attempt(draw, evening, priorities.rank_matches(draw), tactic).slots.filter_map(it => it)
    finish = Timetable(draw, evening, slots).finish()
    expect (chosen.finish(), longest_wait(draw, chosen.slots))
      <= (finish, longest_wait(draw, slots))
  }
}
