import ./format { Format }

const half_hour = Evening { length: 30, game_minutes: 7, changeover: 2 }

fn slot(screen: Size, start: Int, end: Int) -> Slot { Slot { screen, start, end } }

// Two semi-finals of one game, and a final that's the best of three.
fn four_players(proposed: [Slot]) -> Timetable {
  Timetable(Draw(4, Format { final_series: :best_of_3 }), half_hour, proposed)
}

test "a good proposal is kept, and fits if it ends on the last minute" {
  proposed = [slot(0, 0, 7), slot(1, 0, 7), slot(0, 9, 30)]
  timetable = four_players(proposed)
  expect timetable.slots == proposed
  expect timetable.finish() == 30 and timetable.fits()
}

test "a final that would only fit if it were won in straight games doesn't fit" {
  expect not four_players([slot(0, 0, 7), slot(1, 0, 7), slot(0, 10, 31)]).fits()
}

test "a match is moved if its screen is taken or doesn't exist" {
  second = each(slot(0, 0, 7), slot(0, 8, 15), slot(2, 0, 7))
  expect four_players([slot(0, 0, 7), second]).slots[1] == slot(0, 9, 16)
}

test "a final is moved if it's before a semi-final, or too short" {
  final = each(slot(1, 9, 30), slot(1, 60, 74))
  expect four_players([slot(0, 0, 7), slot(0, 40, 47), final]).slots[2] == slot(0, 49, 70)
}

test "a match is moved if one of its players is on another screen" {
  league = Draw(3, Format { groups: 1, qualifiers: 0 })
  expect Timetable(league, half_hour, [slot(0, 0, 7), slot(1, 0, 7)]).slots[1] == slot(0, 9, 16)
}
