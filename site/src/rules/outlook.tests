import sim
import ./evening { Evening }
import ./format { Format, PlayerCount }
import ./helpers { every_shape, with_sample_series }
import ./plan { Plan }

test "seven players in a straight knockout on two screens" {
  // Seeds 4 v 5 and 2 v 7 open, and 3 v 6 follow at minute 10, beside the top seed's semi-final.
  // Whoever wins that waits from minute 18 until the final, at minute 30. So does the winner of
  // 2 v 7, from minute 8 until minute 20.
  outlooks = Plan(7, Format {}, Evening {}).outlooks
  expect fewest_games(outlooks) == Worst { amount: 1, players: [0, 1, 2, 3, 4, 5, 6] }
  expect first_out(outlooks) == Worst { amount: 8, players: [1, 3, 4, 6] }
  expect longest_wait(outlooks) == Worst { amount: 12, players: [0, 1, 3, 4, 6] }
  expect outlooks[2].most_idle.longest_wait == Wait { from: 0, to: 10 }
}

test "a series only promises the games that it takes to lose it" {
  format = Format { knockout_series: :best_of_5, second_chance: :losers_bracket }
  expect fewest_games(Plan(8, format, Evening {}).outlooks).amount == 6
}

test "the smaller group gets fewer games" {
  outlooks = Plan(7, Format { groups: 2 }, Evening {}).outlooks
  expect fewest_games(outlooks) == Worst { amount: 2, players: [1, 2, 5] }
}

// Plays the whole tournament through, and returns one player's matches. Each bit of `results` says
// which side wins a knockout match.
fn play_through(draw: Draw, player: Size, rank: Size, results: Int) -> List<Size> {
  var held: List<Seat> = [:player(player)], played = List<Size>(), bits = results
  if draw.group_of.get(player) is some(group) { held.push(:place(group, rank)) }
  for id, next in draw.matches {
    (is_home, is_away) = (held.has(next.home), held.has(next.away))
    if is_home or is_away { played.push(id) }
    if next.is_in_group() { continue }
    home_wins = bits % 2 == 0
    bits /= 2
    if is_home or is_away {
      held.push(if is_home == home_wins { :winner(id) } else { :loser(id) })
    }

    if next.stage == :final and home_wins { break }
  }

  played
}

// The places that a player could finish in. With no groups, there's just one.
fn places(draw: Draw, player: Size) -> Size {
  max(draw.group_of.count(group => group == draw.group_of[player]), 1)
}

// Returns each list of matches that a player gets, under any results of the whole knockout.
fn by_all_results(draw: Draw, player: Size) -> Set<List<Size>> {
  var found = Set<List<Size>>()
  for rank in 0..places(draw, player) {
    for results in 0..2.pow(draw.matches.count(it => not it.is_in_group())) {
      found.add(play_through(draw, player, rank, results))
    }
  }

  found
}

// Returns the same, but only tries the results of the player's own matches, so it suits any size.
fn by_own_results(draw: Draw, player: Size) -> Set<List<Size>> {
  var found = Set<List<Size>>(), in_group = List<Size>(), runs = List<(Seat, List<Size>)>()
  for rank in 0..places(draw, player) {
    group = draw.group_of.get(player)
    runs.push((if group is some(own) { :place(own, rank) } else { :player(player) }, []))
  }

  for id, next in draw.matches {
    if next.is_in_group() {
      if next.has(:player(player)) { in_group.push(id) }
      continue
    }

    seated = runs.filter(run => next.has(run.0))
    runs.retain(run => not next.has(run.0))
    for (seat, before) in seated {
      for wins in [true, false] {
        if next.stage == :final and wins == (seat == next.home) {
          found.add(in_group + before + [id])
        } else {
          runs.push((if wins { :winner(id) } else { :loser(id) }, before + [id]))
        }
      }
    }
  }

  for (_, played) in runs { found.add(in_group + played) }
  found
}

// Returns each time at which a match could end, if the loser wins from none to all they can.
fn possible_ends(timetable: Timetable, id: Size) -> List<Int> {
  to_win = (timetable.draw.matches[id].series.most_games + 1) / 2
  start = timetable.slots[id].start
  List.filled_by(to_win, lost => start + (to_win + lost) * timetable.evening.game_minutes)
}

fn plain_wait(timetable: Timetable, played: [Size]) -> Int {
  var longest = 0, free_from: List<Int> = [0]
  for id in played.sorted_by(id => timetable.slots[id].start) {
    for since in free_from { longest = max(longest, timetable.slots[id].start - since) }
    free_from = possible_ends(timetable, id)
  }

  longest
}

fn plain_exit(timetable: Timetable, played: [Size]) -> Int {
  last = played.max_by(id => timetable.slots[id].start) else panic("everyone plays")
  possible_ends(timetable, last).min() else panic("every match ends")
}

fn plain_games(timetable: Timetable, played: [Size]) -> Int {
  played.sum(id => (timetable.draw.matches[id].series.most_games + 1) / 2)
}

fn expect_the_worst(plan: Plan, player: Size, possible: Set<List<Size>>) {
  (timetable, outlook) = (plan.timetable, plan.outlooks[player])
  var games = List<Int>(), exits = List<Int>(), waits = List<Int>()
  for played in possible {
    games.push(plain_games(timetable, played))
    exits.push(plain_exit(timetable, played))
    waits.push(plain_wait(timetable, played))
  }

  expect games.min() == outlook.fewest_games
  expect exits.min() == outlook.earliest_exit.over_at
  expect waits.max() == outlook.most_idle.longest_wait.minutes()

  // Each evening that the page draws could really happen, and has the right figures.
  for night in [outlook.earliest_exit, outlook.most_idle, outlook.unbeaten] {
    expect possible.has(night.matches.sorted())
    expect night.games == plain_games(timetable, night.matches)
    expect night.over_at == plain_exit(timetable, night.matches)
    expect night.longest_wait.minutes() == plain_wait(timetable, night.matches)
  }

  stages = outlook.unbeaten.matches.map(id => timetable.draw.matches[id].stage)
  expect stages.all(stage => stage is :group(_) | :knockout | :final)
  expect stages.has(:final) or timetable.draw.rounds.is_empty()
}

type UpToFivePlayers = PlayerCount where it <= 5

test "an outlook has the worst of all results" (
  players: UpToFivePlayers,
  format: Format,
  evening: Evening,
) {
  plan = Plan(players, format, evening)
  player = Size(Sim.below(players))
  expect_the_worst(plan, player, by_all_results(plan.timetable.draw, player))
}

test "each of seven friends on two screens has the worst of all results, in every shape" {
  set_time_limit(120s)
  shapes = every_shape(7)
  plan = Plan(7, with_sample_series(shapes[each(0..shapes.size)]), Evening {})
  for player in 0..7 {
    possible = by_all_results(plan.timetable.draw, player)
    expect by_own_results(plan.timetable.draw, player) == possible
    expect_the_worst(plan, player, possible)
  }
}

// Trying every shape for the larger parties too would take minutes.
const large_shapes: List<Format> = [
  Format { has_third_place: true },
  Format { second_chance: :two_lives },
  Format { groups: 3, qualifiers: 3, has_third_place: true },
  Format { groups: 8, qualifiers: 3, second_chance: :losers_bracket },
]

test "everyone has the worst of their own results, in a party of every size" {
  set_time_limit(120s)
  players: PlayerCount = each(2..=32)
  shapes = if players <= 16 { every_shape(players) } else { large_shapes }
  for shape in shapes {
    plan = Plan(players, with_sample_series(shape), Evening { screens: 3 })
    for player in 0..players {
      expect_the_worst(plan, player, by_own_results(plan.timetable.draw, player))
    }
  }
}

test "an outlook has the worst of the player's own results, on any evening" (
  players: PlayerCount,
  format: Format,
  evening: Evening,
) {
  set_time_limit(120s)
  plan = Plan(players, format, evening)
  player = Size(Sim.below(players))
  expect_the_worst(plan, player, by_own_results(plan.timetable.draw, player))
}
