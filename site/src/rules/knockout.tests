fn bracket_of(players: Size, format: Format) -> Bracket {
  Bracket(List.filled_by(players, player => Seat.player(player)), format, 0)
}

fn pairings(bracket: Bracket) -> List<(Stage, Seat, Seat)> {
  bracket.matches.map(it => (it.stage, it.home, it.away))
}

test "five players, with a playoff for third" {
  bracket = bracket_of(5, Format { has_third_place: true })
  expect bracket.rounds[0].ties
    == [:bye(:player(0)), :played(0), :bye(:player(1)), :bye(:player(2))]
  expect pairings(bracket) == [
    (:knockout, :player(3), :player(4)),
    (:knockout, :player(0), :winner(0)),
    (:knockout, :player(1), :player(2)),
    (:third_place, :loser(1), :loser(2)),
    (:final, :winner(1), :winner(2)),
  ]
}

test "four players, with two lives each" {
  expect pairings(bracket_of(4, Format { second_chance: :two_lives })) == [
    (:knockout, :player(0), :player(3)),
    (:knockout, :player(1), :player(2)),
    (:knockout, :winner(0), :winner(1)),
    (:second_chance, :loser(0), :loser(1)),
    (:second_chance, :loser(2), :winner(3)),
    (:final, :winner(2), :winner(4)),
    (:decider, :winner(5), :loser(5)),
  ]
}

test "it takes one match to put each player out, or two with a losers' bracket" {
  players = each(2..=32)
  expect bracket_of(players, Format {}).matches.size == players - 1
  expect bracket_of(players, Format { second_chance: :losers_bracket }).matches.size
    == 2 * players - 2
}

test "only the final and its decider have the final's length" {
  format = Format {
    second_chance: :two_lives,
    knockout_series: :best_of_3,
    final_series: :best_of_5,
  }

  expect bracket_of(2, format).matches.map(it => it.series) == [:best_of_3, :best_of_5, :best_of_5]
}

test "a beaten semi-finalist drops into the other half of the losers' bracket" {
  // Match 4 follows matches 0 and 1, whose losers meet in match 6.
  matches = pairings(bracket_of(8, Format { second_chance: :losers_bracket }))
  expect matches[8..10]
    == [(:second_chance, :loser(5), :winner(6)), (:second_chance, :loser(4), :winner(7))]
}
