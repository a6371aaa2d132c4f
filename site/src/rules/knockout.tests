import ./format { PlayerCount }

fn bracket_of(players: Size, format: Format) -> Bracket {
  Bracket(List.filled_by(players, player => Seat.player(player)), format, 0)
}

fn pairings(bracket: Bracket) -> List<(Stage, Seat, Seat)> {
  bracket.matches.map(it => (it.stage, it.home, it.away))
}

test "five players, with a playoff for third" {
  bracket = bracket_of(5, Format { has_third_place: true })
  expect bracket.rounds[0].spots
    == [:bye(:player(0)), :pairing(0), :bye(:player(1)), :bye(:player(2))]
  expect pairings(bracket) == [
    (:knockout, :player(3), :player(4)),
    (:knockout, :player(0), :winner(0)),
    (:knockout, :player(1), :player(2)),
    (:third_place, :loser(1), :loser(2)),
    (:final, :winner(1), :winner(2)),
  ]
}

test "four players, with two lives each" {
  expect pairings(bracket_of(4, Format { second_chance: :two_lives })) == [
    (:knockout, :player(0), :player(3)),
    (:knockout, :player(1), :player(2)),
    (:knockout, :winner(0), :winner(1)),
    (:second_chance, :loser(0), :loser(1)),
    (:second_chance, :loser(2), :winner(3)),
    (:final, :winner(2), :winner(4)),
    (:decider, :winner(5), :loser(5)),
  ]
}

test "it takes one match to put each player out, or two with a losers' bracket" {
  players = each(2..=32)
  expect bracket_of(players, Format {}).matches.size == players - 1
  expect bracket_of(players, Format { second_chance: :losers_bracket }).matches.size
    == 2 * players - 2
}

test "only the final and its decider have the final's length" {
  format = Format {
    second_chance: :two_lives,
    knockout_series: :best_of_3,
    final_series: :best_of_5,
  }

  expect bracket_of(2, format).matches.map(it => it.series) == [:best_of_3, :best_of_5, :best_of_5]
}

test "a beaten semi-finalist drops into the other half of the losers' bracket" {
  // Match 4 follows matches 0 and 1, whose losers meet in match 6.
  matches = pairings(bracket_of(8, Format { second_chance: :losers_bracket }))
  expect matches[8..10]
    == [(:second_chance, :loser(5), :winner(6)), (:second_chance, :loser(4), :winner(7))]
}

// Spells a seat out in full, as in "W(L(0 v 3) v L(1 v 2))", so that it needs no match ids.
fn spelled(bracket: Bracket, seat: Seat) -> Text {
  match seat {
    :player(player) => "{player}"
    :place(_, _) => panic("these brackets have no groups")
    :winner(id) => "W({spelled_match(bracket, bracket.matches[id])})"
    :loser(id) => "L({spelled_match(bracket, bracket.matches[id])})"
  }
}

fn spelled_match(bracket: Bracket, played: Match) -> Text {
  "{spelled(bracket, played.home)} v {spelled(bracket, played.away)}"
}

// A plain model of a bracket, as it's drawn on a wall. Rounds count from 1, and rows from 0.
data Chart { line: List<Text?> }
data Pair { home: Text?, away: Text? }

fn Pair.played(self) -> Text? { some("{try @home} v {try @away}") }

fn Pair.loser(self) -> Text? { some("L({try @played()})") }

fn Pair.winner(self) -> Text? {
  if @played() is some(played) { return "W({played})" }
  if @home is none { @away } else { @home }
}

fn Chart.upper(self, round: Int, row: Int) -> Pair {
  if round == 1 {
    return Pair { home: @line[2 * row], away: @line[2 * row + 1] }
  }

  Pair { home: @upper(round - 1, 2 * row).winner(), away: @upper(round - 1, 2 * row + 1).winner() }
}

// Those who are left in the losers' bracket play each other, to meet one of this round's losers.
fn Chart.lower(self, round: Int, row: Int) -> Pair {
  Pair { home: @survivor(round - 1, 2 * row), away: @survivor(round - 1, 2 * row + 1) }
}

fn Chart.drop_in(self, round: Int, row: Int) -> Pair {
  from = if round is 2 | 4 { @rows(round) - 1 - row } else { row }
  Pair { home: @upper(round, from).loser(), away: @lower(round, row).winner() }
}

fn Chart.survivor(self, round: Int, row: Int) -> Text? {
  if round == 1 { @upper(1, row).loser() } else { @drop_in(round, row).winner() }
}

fn Chart.rows(self, round: Int) -> Int { @line.size / 2.pow(round) }

fn Chart.pairs(self, format: Format) -> List<(Stage, Pair)> {
  last = [1, 2, 3, 4, 5].first_where(round => @rows(round) == 1) else panic("it has no last round")
  is_single = format.second_chance == :sudden_death
  var pairs = List<(Stage, Pair)>()
  for round in 1..=last {
    for row in 0..@rows(round) {
      pairs.push((if is_single and round == last { :final } else { :knockout }, @upper(round, row)))
      if is_single or round == 1 { continue }
      pairs.extend([(:second_chance, @lower(round, row)), (:second_chance, @drop_in(round, row))])
    }
  }

  if format.has_third_place {
    (home, away) = (@upper(last - 1, 0).loser(), @upper(last - 1, 1).loser())
    pairs.push((:third_place, Pair { home, away }))
  }

  final = Pair { home: @upper(last, 0).winner(), away: @survivor(last, 0) }
  if not is_single { pairs.push((:final, final)) }
  if format.second_chance == :two_lives {
    pairs.push((:decider, Pair { home: final.winner(), away: final.loser() }))
  }

  pairs
}

test "who meets whom is as a wall chart has it, for every size" {
  players: PlayerCount = each(2..=32)
  format = each(
    Format {},
    Format { has_third_place: true },
    Format { second_chance: :losers_bracket },
    Format { second_chance: :two_lives },
  ).for_players(players)

  bracket = bracket_of(players, format)
  line = seeding.line_up(List.filled_by(players, player => Seat.player(player)))
  chart = Chart { line: line.map(gap => gap.map(seat => spelled(bracket, seat))) }
  expected = chart.pairs(format).filter_map(((stage, pair)) => some((stage, try pair.played())))
  drawn = bracket.matches.map(it => (it.stage, spelled_match(bracket, it)))
  expect drawn.sorted_by(it => it.1) == expected.sorted_by(it => it.1)
}

// Whether the loser of match `id` would come to this seat by winning from then on.
fn could_reach(bracket: Bracket, id: Size, seat: Seat) -> Bool {
  :winner(source) = seat else return seat == :loser(id)
  earlier = bracket.matches[source]
  could_reach(bracket, id, earlier.home) or could_reach(bracket, id, earlier.away)
}

test "before the losers' final, nobody drops in to meet someone whom they've just beaten" {
  players = each(8, 16, 32)
  bracket = bracket_of(players, Format { second_chance: :losers_bracket })
  var drops = 0
  for next in bracket.matches[..bracket.matches.size - 2] {
    :loser(lost) = next.home else continue
    defeat = bracket.matches[lost]
    (:winner(first), :winner(second)) = (defeat.home, defeat.away) else continue
    expect not could_reach(bracket, first, next.away)
    expect not could_reach(bracket, second, next.away)
    drops += 1
  }

  expect drops == players / 2 - 2
}
