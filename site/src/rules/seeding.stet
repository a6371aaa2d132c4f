// Who starts where in the knockout.
import ./matches { Seat }

// The group winners are seeded first, then the runners-up, and so on.
pub fn qualifiers(group_of: [Size], groups: Size, from_each: Size) -> List<Seat> {
  var seeds = List<Seat>()
  for rank in 0..from_each {
    for group in 0..groups {
      if rank < group_of.count(it => it == group) { seeds.push(:place(group, rank)) }
    }
  }

  seeds
}

// Lines the seeds up so that neighbors play each other. The gaps, which are byes, fall beside the
// top seeds.
pub fn line_up(seeds: [Seat]) -> List<Seat?> {
  var line: List<Seat?> = bracket_order(seeds.size).map(seed => seeds.get(seed))
  for at in 1..line.size by 2 { avoid_rematch(edit line, at) }
  line
}

// In this order the best seed meets the worst, and the top two can meet only in the final.
fn bracket_order(count: Size) -> List<Int> {
  var order: List<Int> = [0]
  while order.size < count {
    worst = order.size * 2 - 1
    order = order.flat_map(seed => [seed, worst - seed])
  }

  order
}

// If the underdog at `at` has just shared a group with their opponent, they trade places with the
// underdog of the nearest rank for whom that makes no new rematch.
fn avoid_rematch(edit line: List<Seat?>, at: Size) {
  if not is_rematch(line[at - 1], line[at]) { return }
  var trades = List<Size>()
  for other in 1..line.size by 2 {
    if line[other] is none or is_rematch(line[at - 1], line[other]) { continue }
    if not is_rematch(line[other - 1], line[at]) { trades.push(other) }
  }

  nearest = trades.min_by(other => (rank_of(line[other]) - rank_of(line[at])).abs()) else return
  line.swap(at, nearest)
}

fn is_rematch(home: Seat?, away: Seat?) -> Bool {
  home is some(:place(home_group, _))
    and away is some(:place(away_group, _))
    and home_group == away_group
}

fn rank_of(seat: Seat?) -> Int {
  if seat is some(:place(_, rank)) { rank } else { 0 }
}
