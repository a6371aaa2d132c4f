test "a format that can be played is left alone" {
  format = Format { groups: 2, qualifiers: 2, has_third_place: true }
  expect format.for_players(7) == format
}

test "groups and qualifiers shrink with the party" {
  expect Format { groups: 4, qualifiers: 9 }.for_players(5) == Format { groups: 2, qualifiers: 3 }
}

test "there's always a way to find a winner" {
  expect Format { groups: 1, qualifiers: 1 }.for_players(7).qualifiers == 2
  expect Format { groups: 2, qualifiers: 0 }.for_players(7).qualifiers == 1
  expect Format { groups: 1, qualifiers: 0 }.for_players(7).qualifiers == 0
}

test "a playoff for third needs two semi-finals and no losers' bracket" {
  format = Format { has_third_place: true }
  expect format.for_players(4).has_third_place
  expect not format.for_players(3).has_third_place
  expect not Format { ..format, second_chance: :losers_bracket }.for_players(8).has_third_place
}

test "a knockout of two plays a losers' bracket as none, and keeps two lives each" {
  (players, shape) = each(
    (2, Format {}),
    (7, Format { groups: 1, qualifiers: 2 }),
    (7, Format { groups: 2, qualifiers: 1 }),
  )
  wanted = Format { ..shape, second_chance: :losers_bracket }
  expect wanted.for_players(players) == shape.for_players(players)
  expect Format { ..shape, second_chance: :two_lives }.for_players(players).second_chance
    == :two_lives
}

test "a knockout of three has its losers' bracket" {
  expect Format { second_chance: :losers_bracket }.for_players(3).second_chance == :losers_bracket
}

test "adjusting a format twice changes nothing more" (format: Format, players: PlayerCount) {
  adjusted = format.for_players(players)
  expect adjusted.for_players(players) == adjusted
}
