// Which matches the scheduler should take first, other things being equal.
import ./draw { Draw }

// Returns a rank for each match, where the lowest goes first. Ranks only compare group matches with
// each other, or knockout matches with each other.
pub fn rank_matches(draw: Draw) -> List<Int> {
  var ranks = List.filled(draw.matches.size, 0)
  members = List.filled_by(draw.group_count(), group => draw.members(group))
  for id, next in reverse draw.matches {
    if (next.stage, next.home, next.away) is (:group(group), :player(a), :player(b)) {
      ranks[id] = rank_in_group(members[group], a, b)
    }

    // In the knockout, the longer the chain of matches that wait on one, the sooner it goes.
    for seat in [next.home, next.away] {
      if seat is :winner(source) | :loser(source) {
        ranks[source] = min(ranks[source], ranks[id] - 1)
      }
    }
  }

  ranks
}

// This is the circle method. An odd number of players stand in a ring, and any other stands in its
// middle. Each round has a pivot in the ring, who plays the middle, and the rest pair up across the
// ring, starting beside the pivot.
fn rank_in_group(members: [Size], a: Size, b: Size) -> Int {
  ring = members.size - 1 + members.size % 2
  (low, high) = (members.count(it => it < min(a, b)), members.count(it => it < max(a, b)))
  pivot = if high == ring { low } else { (low + high) * (ring + 1) / 2 % ring }
  distance = min((low - pivot).floor_mod(ring), (pivot - low).floor_mod(ring))
  position = pivot * (members.size / 2) + distance - members.size % 2

  // The rank is how far through its group the match is, so that all the groups end together.
  (position * 2 + 1) * 10_000 / (members.size * (members.size - 1))
}
