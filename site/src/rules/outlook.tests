import sim
import ./evening { Evening }
import ./format { Format, PlayerCount }
import ./plan { Plan }

test "seven players in a straight knockout on two screens" {
  // Seeds 4 v 5 and 2 v 7 open, and 3 v 6 follow at minute 10, beside the top seed's semi-final.
  // Whoever wins that waits from minute 18 until the final, at minute 30. So does the winner of
  // 2 v 7, from minute 8 until minute 20.
  outlooks = Plan(7, Format {}, Evening {}).outlooks
  expect fewest_games(outlooks) == Worst { amount: 1, players: [0, 1, 2, 3, 4, 5, 6] }
  expect first_out(outlooks) == Worst { amount: 8, players: [1, 3, 4, 6] }
  expect longest_wait(outlooks) == Worst { amount: 12, players: [0, 1, 3, 4, 6] }
  expect outlooks[2].most_idle.longest_wait == Wait { from: 0, to: 10 }
}

test "a series only promises the games that it takes to lose it" {
  format = Format { knockout_series: :best_of_5, second_chance: :losers_bracket }
  expect fewest_games(Plan(8, format, Evening {}).outlooks).amount == 6
}

test "the smaller group gets fewer games" {
  outlooks = Plan(7, Format { groups: 2 }, Evening {}).outlooks
  expect fewest_games(outlooks) == Worst { amount: 2, players: [1, 2, 5] }
}

// Plays the whole tournament through, and returns one player's matches. Each bit of `results` says
// which side wins a knockout match.
fn play_through(draw: Draw, player: Size, rank: Size, results: Int) -> List<Size> {
  var held: List<Seat> = [:player(player)], played = List<Size>(), bits = results
  if draw.group_of.get(player) is some(group) { held.push(:place(group, rank)) }
  for id, next in draw.matches {
    (is_home, is_away) = (held.has(next.home), held.has(next.away))
    if is_home or is_away { played.push(id) }
    if next.is_in_group() { continue }
    home_wins = bits % 2 == 0
    bits /= 2
    if is_home or is_away {
      held.push(if is_home == home_wins { :winner(id) } else { :loser(id) })
    }

    if next.stage == :final and home_wins { break }
  }

  played
}

type FewPlayers = PlayerCount where it <= 5

test "an outlook has the worst of all results" (
  players: FewPlayers,
  format: Format,
  evening: Evening,
) {
  plan = Plan(players, format, evening)
  (draw, slots) = (plan.timetable.draw, plan.timetable.slots)
  player = Size(Sim.below(players))
  ranks = draw.group_of.count(group => group == draw.group_of[player])
  var games = List<Int>(), exits = List<Int>(), waits = List<Int>()
  for rank in 0..max(ranks, 1) {
    for results in 0..2.pow(draw.matches.count(it => not it.is_in_group())) {
      played = play_through(draw, player, rank, results)
      ends = played.map(id => slots[id].end)
      games.push(played.sum(id => (draw.matches[id].series.most_games + 1) / 2))
      exits.push(ends.max() else panic("everyone plays"))
      for id in played {
        waits.push(slots[id].start - (ends.filter(end => end <= slots[id].start).max() else 0))
      }
    }
  }

  expect games.min() == plan.outlooks[player].fewest_games
  expect exits.min() == plan.outlooks[player].earliest_exit.over_at
  expect waits.max() == plan.outlooks[player].most_idle.longest_wait.minutes()
}
