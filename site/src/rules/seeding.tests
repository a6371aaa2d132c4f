import ./groups { deal }

expect bracket_order(7) == [0, 7, 3, 4, 1, 6, 2, 5]

test "a small group sends only the players that it has" {
  expect qualifiers(deal(5, 2), 2, 3)
    == [:place(0, 0), :place(1, 0), :place(0, 1), :place(1, 1), :place(0, 2)]
}

test "the top seed gets the bye" {
  line = line_up([:player(0), :player(1), :player(2)])
  expect line == [some(:player(0)), none, some(:player(1)), some(:player(2))]
}

test "with several groups, nobody meets a group-mate in the opening round" {
  for players in 4..=32 {
    for group_count in 2..=min(players / 2, 8) {
      for from_each in 1..=players.ceil_div(group_count) {
        line = line_up(qualifiers(deal(players, group_count), group_count, from_each))
        for pair in line.chunks(2) {
          if pair is [some(:place(home, _)), some(:place(away, _))] { expect home != away }
        }
      }
    }
  }
}

test "if the better seed always wins, the best who's left meets the worst in every round" {
  var left = bracket_order(each(2..=32))
  while left.size > 1 {
    pairs = left.chunks(2).list().map(pair => (pair[0], pair[1]))
    expect pairs.all(((home, away)) => home + away == left.size - 1)
    left = pairs.map(((home, away)) => min(home, away))
  }
}

test "seeds only trade places to avoid a rematch" {
  (group_count, from_each) = each((2, 1), (4, 1), (8, 1), (2, 2), (2, 4), (4, 4), (8, 4))
  seeds = qualifiers(deal(32, group_count), group_count, from_each)
  expect line_up(seeds) == bracket_order(seeds.size).map(seed => seeds.get(seed))
}

test "with the top two from each group, only runners-up move, and only out of their winner's half" {
  group_count = each(2..=8)
  seeds = qualifiers(deal(32, group_count), group_count, 2)
  (line, by_seed) = (line_up(seeds), bracket_order(seeds.size).map(seed => seeds.get(seed)))
  middle = line.size / 2
  for at, seat in by_seed {
    must_move = seat is some(:place(group, 1))
      and by_seed[..middle].has(some(:place(group, 0))) == (at < middle)
    expect (line[at] != seat) == must_move
  }
}
