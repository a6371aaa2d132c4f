// How the evening could go for each player, over every possible set of results.
import ./draw { Draw }
import ./matches { Seat }
import ./timetable { Timetable }

pub data Wait { from: Int, to: Int }

pub fn Wait.minutes(self) -> Int { @to - @from }

// One way that someone's evening might go. Every match starts on time, and each of their series
// ends as soon as it can, which gives them the fewest games, longest waits and earliest exit.
pub data Night { matches: List<Size>, games: Int, longest_wait: Wait, over_at: Int }

// The wait for a first match counts, from the start of the evening. Time after the last doesn't.
fn Night.new(timetable: Timetable, played: [Size]) -> Night {
  claim is_permutation(result.matches, played)

  // However many games each series takes, they wait no longer, and are out no sooner.
  claim every at in 0..result.matches.size {
    id = result.matches[at]
    series = timetable.draw.matches[id].series
    every games in series.fewest_games..=series.most_games {
      end = timetable.slots[id].start + games * timetable.evening.game_minutes
      if result.matches.get(at + 1) is some(next) {
        timetable.slots[next].start - end <= result.longest_wait.to - result.longest_wait.from
      } else {
        result.over_at <= end
      }
    }
  }

  matches = played.sorted_by(id => timetable.slots[id].start)
  var longest_wait = Wait { from: 0, to: 0 }, over_at = 0
  for at, id in matches {
    invariant at == 0 or over_at == timetable.soonest_end(matches[at - 1])
    invariant every later in 1..at {
      timetable.slots[matches[later]].start - timetable.soonest_end(matches[later - 1])
        <= longest_wait.minutes()
    }

    wait = Wait { from: over_at, to: timetable.slots[id].start }
    if wait.minutes() > longest_wait.minutes() { longest_wait = wait }
    over_at = timetable.soonest_end(id)
  }

  games = matches.sum(id => timetable.draw.matches[id].series.fewest_games)
  Night { matches, games, longest_wait, over_at }
}

pub data Outlook { fewest_games: Int, earliest_exit: Night, most_idle: Night, unbeaten: Night }

pub fn Outlook.new(timetable: Timetable, player: Size) -> Outlook {
  draw = timetable.draw
  in_group = draw.ids_where(it => it.is_in_group() and it.has(:player(player)))
  knockout_routes = entries(draw, player).flat_map(seat => routes(draw, seat))
  extremes(knockout_routes.map(route => Night(timetable, copy in_group + route)))
}

fn extremes(nights: [Night]) -> Outlook {
  require not nights.is_empty()

  // Each figure is that of one of the nights, and no night is worse.
  claim any night in nights { night.games == result.fewest_games }
  claim nights.has(result.earliest_exit) and nights.has(result.most_idle)
  claim every night in nights {
    night.games >= result.fewest_games
      and night.over_at >= result.earliest_exit.over_at
      and night.longest_wait.minutes() <= result.most_idle.longest_wait.minutes()
  }

  first = nights[0]
  Outlook {
    fewest_games: nights.map(night => night.games).min() else first.games,
    earliest_exit: nights.min_by(night => (night.over_at, night.games)) else first,
    most_idle: nights.min_by(night => (-night.longest_wait.minutes(), night.over_at)) else first,
    unbeaten: first,
  }
}

// Returns each seat by which a player might enter the knockout, best first. It includes the places
// that don't go through.
fn entries(draw: Draw, player: Size) -> List<Seat> {
  group = draw.group_of.get(player) else return [:player(player)]
  List.filled_by(draw.members(group).size, rank => Seat.place(group, rank))
}

// Returns every run of knockout matches that could follow from a seat. The unbeaten run is first.
fn routes(draw: Draw, seat: Seat) -> List<List<Size>> {
  id = draw.matches.find_last_where(it => it.has(seat)) else return [[]]
  onward = routes(draw, :winner(id)) + routes(draw, :loser(id))
  var found = List<List<Size>>()
  if draw.matches[id].stage == :decider { found.push([]) }
  for rest in onward { found.push([id] + rest) }
  found
}

// The worst that anyone might have it, and everyone who might have it that bad.
pub data Worst { amount: Int, players: List<Size> }

pub spec fn Worst.names_each_once(self, party: Int) -> Bool {
  every at, player in @players { player < party and (at == 0 or @players[at - 1] < player) }
}

pub fn fewest_games(outlooks: [Outlook]) -> Worst {
  claim every outlook in outlooks { result.amount <= outlook.fewest_games }
  claim outlooks.is_empty() or any outlook in outlooks { result.amount == outlook.fewest_games }
  claim result.names_each_once(outlooks.size)
  claim every player, outlook in outlooks {
    result.players.has(player) == (outlook.fewest_games == result.amount)
  }

  games = outlooks.map(it => it.fewest_games)
  who_has(games, games.min() else 0)
}

pub fn longest_wait(outlooks: [Outlook]) -> Worst {
  claim every outlook in outlooks { result.amount >= outlook.most_idle.longest_wait.minutes() }
  claim outlooks.is_empty()
    or any outlook in outlooks { result.amount == outlook.most_idle.longest_wait.minutes() }
  claim result.names_each_once(outlooks.size)
  claim every player, outlook in outlooks {
    result.players.has(player) == (outlook.most_idle.longest_wait.minutes() == result.amount)
  }

  waits = outlooks.map(it => it.most_idle.longest_wait.minutes())
  who_has(waits, waits.max() else 0)
}

pub fn first_out(outlooks: [Outlook]) -> Worst {
  claim every outlook in outlooks { result.amount <= outlook.earliest_exit.over_at }
  claim outlooks.is_empty()
    or any outlook in outlooks { result.amount == outlook.earliest_exit.over_at }
  claim result.names_each_once(outlooks.size)
  claim every player, outlook in outlooks {
    result.players.has(player) == (outlook.earliest_exit.over_at == result.amount)
  }

  exits = outlooks.map(it => it.earliest_exit.over_at)
  who_has(exits, exits.min() else 0)
}

fn who_has(amounts: [Int], amount: Int) -> Worst {
  claim result.amount == amount and result.names_each_once(amounts.size)
  claim every player, theirs in amounts { result.players.has(player) == (theirs == amount) }

  var players = List<Size>()
  for player, theirs in amounts {
    if theirs == amount { players.push(player) }
  }

  Worst { amount, players }
}
