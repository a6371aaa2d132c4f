// The group stage, in which everyone meets everyone else in their group.
import ./format { GroupCount, PlayerCount, Series }
import ./matches { Match }

// Returns each player's group, or an empty list if there are no groups. The seeds are dealt back
// and forth to balance the groups, and any who are left over go to the first ones.
pub fn deal(players: PlayerCount, groups: GroupCount) -> List<Size> {
  claim result.size == if groups == 0 { 0 } else { players }
  claim every group in result { group < groups }

  if groups == 0 { return [] }
  List.filled_by(players, player => {
    (row, column) = (player / groups, player % groups)
    is_backward = row % 2 == 1 and row < players / groups
    Size(if is_backward { groups - 1 - column } else { column })
  })
}

pub spec fn meetings(matches: [Match], a: Size, b: Size) -> Int {
  matches.count(it => it.is_in_group() and it.has(:player(a)) and it.has(:player(b)))
}

// Two players have exactly one group match if they're in the same group, and otherwise none.
pub spec fn all_meet_once(group_of: [Size], matches: [Match]) -> Bool {
  every b in 0..group_of.size {
    every a in 0..b {
      meetings(matches, a, b) == if group_of[a] == group_of[b] { 1 } else { 0 }
    }
  }
}

pub spec fn is_within_group(group_of: [Size], next: Match) -> Bool {
  (next.stage, next.home, next.away) is (:group(group), :player(a), :player(b))
    and a != b
    and group_of.get(a) == group
    and group_of.get(b) == group
}

pub fn round_robin(group_of: [Size], series: Series) -> List<Match> {
  claim all_meet_once(group_of, result)
  claim every next in result { is_within_group(group_of, next) and next.series == series }

  var matches = List<Match>()
  for away, group in group_of {
    for home in 0..away {
      invariant have_met_before(group_of, matches, home, away)

      if group_of[home] == group {
        matches.push(Match {
          stage: :group(group),
          home: :player(home),
          away: :player(away),
          series,
        })
      }
    }
  }

  matches
}

// The pairs that come before `home` and `away` have their matches, and the rest have none yet.
spec fn have_met_before(group_of: [Size], matches: [Match], home: Int, away: Int) -> Bool {
  every b in 0..group_of.size {
    every a in 0..b {
      is_done = b < away or (b == away and a < home)
      meetings(matches, a, b) == if is_done and group_of[a] == group_of[b] { 1 } else { 0 }
    }
  }
}
