import ./format { Format, PlayerCount }
import ./helpers { every_shape, with_sample_series }
import ./scheduler { schedule }

test "it allows for small groups, too few screens, and matches that wait on each other" {
  // With these, a time is a count of turns.
  evening = Evening { screens: 8, game_minutes: 1, changeover: 0 }
  expect soonest_finish(Draw(5, Format { groups: 1, qualifiers: 0 }), evening) == 5
  expect soonest_finish(Draw(8, Format {}), Evening { ..evening, screens: 2 }) == 4
  expect soonest_finish(Draw(8, Format { second_chance: :losers_bracket }), evening) == 6
}

test "no shape's order of play ends sooner" {
  set_time_limit(120s)
  players: PlayerCount = each(2..=12)
  evening = Evening { screens: each(2, 3, 8) }
  for shape in every_shape(players) {
    draw = Draw(players, with_sample_series(shape))
    expect soonest_finish(draw, evening) <= schedule(draw, evening).finish()
  }
}

test "no order of play ends sooner, on any evening" (
  players: PlayerCount,
  format: Format,
  evening: Evening,
) {
  set_time_limit(120s)
  draw = Draw(players, format)
  expect soonest_finish(draw, evening) <= schedule(draw, evening).finish()
}
