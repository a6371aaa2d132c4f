import ./helpers { every_shape }

test "seven players in two groups, with three from each going through" {
  draw = Draw(7, Format { groups: 2, qualifiers: 3 })
  expect draw.group_count() == 2
  expect draw.members(0) == [0, 3, 4, 6] and draw.members(1) == [1, 2, 5]
  expect draw.byes() == [:place(0, 0), :place(1, 0)]
  expect draw.matches.size == 6 + 3 + 5
}

test "a league has no knockout" {
  draw = Draw(7, Format { groups: 1, qualifiers: 0 })
  expect draw.matches.size == 21 and draw.rounds.is_empty() and draw.byes().is_empty()
}

test "a bye in the opening round makes another in the losers' bracket" {
  draw = Draw(7, Format { second_chance: :losers_bracket })
  expect draw.byes() == [:player(0)] and draw.later_byes() == [:loser(0)]
}

test "a result that fills two seats, or comes too late, isn't sound" {
  opener = Match { stage: :knockout, home: :player(0), away: :player(1), series: :single }
  final = Match { ..opener, home: :winner(0), away: :player(2) }
  expect is_sound([], [opener, final])
  expect not is_sound([], [final, opener])
  expect not is_sound([], [opener, final, Match { ..final, away: :player(3) }])
}

// The proofs are about the draws that get made, so this shows that making one never panics.
test "every shape of tournament can be drawn, and its byes fill the opening round" {
  set_time_limit(120s)
  players: PlayerCount = each(2..=32)
  for format in every_shape(players) {
    entrants = format.knockout_size(players)
    full_size = [0, 2, 4, 8, 16, 32].first_where(size => size >= entrants)
    draw = Draw(players, format)
    expect is_sound(draw.group_of, draw.matches)
    expect full_size == entrants + draw.byes().size
  }
}
