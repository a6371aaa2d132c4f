expect deal(7, 0) == []
expect deal(7, 2) == [0, 1, 1, 0, 0, 1, 0]
expect deal(11, 3) == [0, 1, 2, 2, 1, 0, 0, 1, 2, 0, 1]

test "groups differ by one player at most, and the larger come first" {
  (players, groups) = (each(2..=32), each(1..=8))
  group_of = deal(players, groups)
  for group in 0..groups {
    extra = if group < players % groups { 1 } else { 0 }
    expect group_of.count(it => it == group) == players / groups + extra
  }
}

test "groups of four and three have six and three matches" {
  matches = round_robin(deal(7, 2), :single)
  expect matches.count(it => it.stage == :group(0)) == 6
  expect matches.count(it => it.stage == :group(1)) == 3
}
