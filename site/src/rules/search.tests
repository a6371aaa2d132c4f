import ./format { Format, PlayerCount }
import ./outlook
import ./plan { Plan }

type SearchedParty = PlayerCount where it <= 12

test "the search judges an order by the end and the Longest wait that the page shows" (
  players: SearchedParty,
  format: Format,
  evening: Evening,
) {
  set_time_limit(120s)
  plan = Plan(players, format, evening)
  trial = Puzzle(plan.timetable.draw, evening).replay(plan.timetable.slots)
  expect trial.cost() == (plan.timetable.finish(), outlook.longest_wait(plan.outlooks).amount)
}
