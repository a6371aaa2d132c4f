// Who starts where in the knockout.
import ./matches { Seat }

// The group winners are seeded first, then the runners-up, and so on.
pub fn qualifiers(group_of: [Size], groups: Size, from_each: Size) -> List<Seat> {
  // Each place that goes through is seeded once, if its group has that many players.
  claim every seat: Seat {
    result.count_of(seat) == Int(is_place_before(group_of, groups, seat, from_each, 0))
  }

  claim if from_each == 0 { result.is_empty() }

  var seeds = List<Seat>()
  for rank in 0..from_each {
    for group in 0..groups {
      invariant every seat: Seat {
        seeds.count_of(seat) == Int(is_place_before(group_of, groups, seat, rank, group))
      }

      if rank < group_of.count(it => it == group) { seeds.push(:place(group, rank)) }
    }
  }

  seeds
}

// Whether this is a place that someone will finish in, and is seeded above the one that's given.
pub spec fn is_place_before(
  group_of: [Size],
  groups: Size,
  seat: Seat,
  rank: Int,
  group: Int,
) -> Bool {
  :place(its_group, its_rank) = seat else return false
  its_group < groups
    and its_rank < group_of.count(it => it == its_group)
    and (its_rank < rank or (its_rank == rank and its_group < group))
}

// Lines the seeds up so that neighbors play each other. The gaps, which are byes, fall beside the
// top seeds.
pub fn line_up(seeds: [Seat]) -> List<Seat?> {
  // Nobody is left out, or put in twice.
  claim every seat: Seat { result.count_of(some(seat)) == seeds.count_of(seat) }

  order = bracket_order(seeds.size)
  var line: List<Seat?> = order.map(seed => seeds.get(seed))
  prove every seat: Seat { line.count_of(some(seat)) == seeds.count_of(seat) } by {
    picks_each_once(order, seeds, seat)
  }

  if are_top_two_of_several_groups(seeds) {
    for at in 0..line.size / 2 { part_from_winner(edit line, at) }
  } else {
    for at in 1..line.size by 2 { avoid_rematch(edit line, at) }
  }

  line
}

// In this order the best seed meets the worst, and the top two can meet only in the final.
fn bracket_order(count: Size) -> List<Int> {
  claim result.size >= count and has_each_once(result)

  var order: List<Int> = [0]
  while order.size < count {
    invariant has_each_once(order)

    worst = order.size * 2 - 1
    prove every n: Int {
      order.flat_map(seed => [seed, worst - seed]).count_of(n)
        == order.count_of(n) + order.count_of(worst - n)
    } by {
      pairing_adds_opponents(order, worst, n)
    }

    order = order.flat_map(seed => [seed, worst - seed])
  }

  order
}

fn are_top_two_of_several_groups(seeds: [Seat]) -> Bool {
  seeds.has(:place(1, 1)) and not seeds.any(seat => seat is :place(_, 2))
}

// If a runner-up in the top half shares it with their group's winner, they trade places with the
// first in the bottom half who has the same trouble.
fn part_from_winner(edit line: List<Seat?>, at: Size) {
  claim is_permutation(line, old line)

  if not shares_half_with_winner(line, at) { return }
  for other in line.size / 2..line.size {
    if shares_half_with_winner(line, other) { return line.swap(at, other) }
  }

  panic("each half has as many runners-up as the other has winners")
}

fn shares_half_with_winner(line: [Seat?], at: Size) -> Bool {
  some(:place(group, 1)) = line[at] else return false
  middle = line.size / 2
  half = if at < middle { line[..middle] } else { line[middle..] }
  half.has(some(:place(group, 0)))
}

// If the underdog at `at` has just shared a group with their opponent, they trade places with the
// underdog of the nearest rank for whom that makes no new rematch.
fn avoid_rematch(edit line: List<Seat?>, at: Size) {
  claim is_permutation(line, old line)

  if not is_rematch(line[at - 1], line[at]) { return }
  var trades = List<Size>()
  for other in 1..line.size by 2 {
    if line[other] is none or is_rematch(line[at - 1], line[other]) { continue }
    if not is_rematch(line[other - 1], line[at]) { trades.push(other) }
  }

  nearest = trades.min_by(other => (rank_of(line[other]) - rank_of(line[at])).abs()) else return
  line.swap(at, nearest)
}

fn is_rematch(home: Seat?, away: Seat?) -> Bool {
  home is some(:place(home_group, _))
    and away is some(:place(away_group, _))
    and home_group == away_group
}

fn rank_of(seat: Seat?) -> Int {
  if seat is some(:place(_, rank)) { rank } else { 0 }
}

// Whether it has the numbers from 0 up to its size, in any order.
spec fn has_each_once(order: [Int]) -> Bool {
  every seed: Int { order.count_of(seed) == Int(0 <= seed < order.size) }
}

proof fn pairing_adds_opponents(order: [Int], worst: Int, n: Int) {
  claim order.flat_map(seed => [seed, worst - seed]).count_of(n)
    == order.count_of(n) + order.count_of(worst - n)
  claim order.flat_map(seed => [seed, worst - seed]).size == 2 * order.size
}

proof fn picks_each_once(order: [Int], seeds: [Seat], seat: Seat) {
  require has_each_once(order) and order.size >= seeds.size
  claim order.map(seed => seeds.get(seed)).count_of(some(seat)) == seeds.count_of(seat)

  if seeds.size > 0 {
    picks_each_once(order, seeds[..seeds.size - 1], seat)
    picks_last(order, seeds, seat)
  }
}

// Taking away the last seed leaves a gap wherever it was picked.
proof fn picks_last(order: [Int], seeds: [Seat], seat: Seat) {
  require seeds.size > 0

  spec last = seeds.size - 1
  claim order.map(seed => seeds.get(seed)).count_of(some(seat))
    == order.map(seed => seeds[..last].get(seed)).count_of(some(seat))
      + if seeds[last] == seat { order.count_of(last) } else { 0 }
}
