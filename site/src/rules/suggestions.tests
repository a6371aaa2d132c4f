import ./helpers { every_shape }

test "three players have a knockout, a league, and a league with either of two knockouts" {
  // The knockout of two has no losers' bracket.
  expect shapes(3, true).size == 3 + 1 + 2 + 3
}

test "a knockout is stretched as far as the evening allows" {
  evening = Evening { length: 75, game_minutes: 10, changeover: 5 }
  stretched = stretch_to_fit(4, Format {}, evening) else panic("it should fit")
  expect (stretched.knockout_series, stretched.final_series) == (:best_of_3, :best_of_3)
  expect stretch_to_fit(4, Format {}, Evening { ..evening, length: 15 }) is none
}

type UpToEightPlayers = PlayerCount where it <= 8

test "the quick count rules out nothing that fits" (
  players: UpToEightPlayers,
  shape: Format,
  evening: Evening,
) {
  formats = series_to_try.map(((group_series, knockout_series, final_series)) => {
    Format { ..shape, group_series, knockout_series, final_series }
  })

  expect with_longest_series(players, shape, evening)
    == formats.first_where(it => fits(players, it, evening))
}

// Use keeps the host's wish for a playoff, and the page then adjusts the format to the party.
test "a suggested shape is the one that's played once it's picked" {
  (players, has_third_place) = (each(2..=32), each(false, true))
  for shape in shapes(players, has_third_place) {
    picked = pick(players, shape, has_third_place)
    expect picked.for_players(players) == shape and picked.has_third_place == has_third_place
  }
}

test "every shape that can be played is tried" {
  players: PlayerCount = each(2..=32)
  expect shapes(players, false) == every_shape(players).filter(it => not it.has_third_place)
}

fn outline(format: Format) -> (Int, Int, SecondChance) {
  (format.groups, format.qualifiers, format.second_chance)
}

test "if the host could make a mix of groups, rounds and second chances fit, it's suggested" {
  (players, wants_playoff) = (each(2..=8), each(false, true))

  // Each step in length is room for one more turn.
  evening = Evening {
    screens: each(1, 2),
    length: 15 * each(1..=12),
    game_minutes: 10,
    changeover: 5,
  }

  suggested = shapes(players, wants_playoff).filter_map(it => stretch_to_fit(players, it, evening))
  for format in every_shape(players) {
    if not fits(players, format, evening) { continue }
    found = suggested.filter(it => outline(it) == outline(format))
    expect found.size == 1
    if format.has_third_place { expect found[0].has_third_place == wants_playoff }
  }
}
