import random
import ./helpers { beat }

fn order(table: Standings) -> List<Size> { table.rows.map(row => row.player) }

test "with no scores, a group is in seeding order" {
  expect order(Standings([0, 3, 4, 6], [])) == [0, 3, 4, 6]
}

test "two who are level are separated by their own match" {
  scores = [beat(6, 0), beat(4, 3), beat(3, 6), beat(0, 4), beat(6, 4), beat(0, 3)]
  table = Standings([0, 3, 4, 6], scores)
  expect order(table) == [6, 0, 4, 3]
  expect table.ties == [
    Tie { players: [6, 0], settled_by: :between_them },
    Tie { players: [4, 3], settled_by: :between_them },
  ]
}

test "three who beat each other in a ring finish by seed, even if the last beat the second" {
  table = Standings([1, 2, 5], [beat(5, 2), beat(1, 5), beat(2, 1)])
  expect table.ties == [Tie { players: [1, 2, 5], settled_by: :seed }]
}

test "once games have separated one of three, the other two start again from their own match" {
  scores = [
    beat(3, 0, 2), beat(2, 1, 2), beat(1, 3, 2, 1), beat(2, 0, 2, 1), beat(3, 2, 2), beat(1, 0, 2),
  ]
  table = Standings([0, 1, 2, 3], scores)
  expect table.rows == [
    Standing { player: 3, won: 2, lost: 1, games_won: 5, games_lost: 2 },
    Standing { player: 2, won: 2, lost: 1, games_won: 4, games_lost: 3 },
    Standing { player: 1, won: 2, lost: 1, games_won: 4, games_lost: 3 },
    Standing { player: 0, won: 0, lost: 3, games_won: 1, games_lost: 6 },
  ]
  expect table.ties == [
    Tie { players: [3, 2, 1], settled_by: :games },
    Tie { players: [2, 1], settled_by: :between_them },
  ]
}

// A plain model of a table's order, for one pair at a time. Returns whether `a` is above `b`, and
// what decided it.
fn model(members: [Size], scores: [Score], a: Size, b: Size) -> (Bool, Tiebreak?) {
  if wins(scores, a, members) != wins(scores, b, members) {
    return (wins(scores, a, members) > wins(scores, b, members), none)
  }

  var level = members.filter(it => wins(scores, it, members) == wins(scores, a, members))
  loop {
    by_wins = level.filter(it => wins(scores, it, level) == wins(scores, a, level))
    by_games = level.filter(it => margin(scores, it) == margin(scores, a))
    if not by_wins.has(b) {
      return (wins(scores, a, level) > wins(scores, b, level), :between_them)
    }

    if by_wins.size < level.size {
      level = by_wins
    } else if not by_games.has(b) {
      return (margin(scores, a) > margin(scores, b), :games)
    } else if by_games.size < level.size {
      level = by_games
    } else {
      return (a < b, :seed)
    }
  }
}

fn wins(scores: [Score], player: Size, against: [Size]) -> Int {
  scores.count(it => it.winner == player and against.has(it.loser))
}

fn margin(scores: [Score], player: Size) -> Int {
  scores.sum(it => (it.won - it.lost) * (Int(it.winner == player) - Int(it.loser == player)))
}

// `pick` chooses how each match of a league went, from 2–0 or 2–1 either way, or not played yet.
fn expect_as_model(players: Size, pick: fn(Int) -> Int) {
  members = List.filled_by(players, player => Size(player))
  var scores = List<Score>(), at = 0
  for b in members {
    for a in 0..b {
      endings = [beat(a, b, 2), beat(b, a, 2), beat(a, b, 2, 1), beat(b, a, 2, 1)]
      if endings.get(pick(at)) is some(score) { scores.push(score) }
      at += 1
    }
  }

  table = Standings(members, scores)
  expect order(table).sorted() == members
  for below, b in order(table) {
    for a in order(table)[..below] {
      tie = table.ties.last_where(tie => tie.players.has(a) and tie.players.has(b))
      expect model(members, scores, a, b) == (true, tie?.settled_by)
    }
  }
}

test "every way that a group of four can stand agrees with a plain model" {
  set_time_limit(120s)
  for way in 0..5.pow(6) { expect_as_model(4, at => way / 5.pow(at) % 5) }
}

test "larger groups agree with a plain model" {
  set_time_limit(120s)
  (players, endings) = (each(5, 6, 7, 9, 16, 32), each(2, 4, 5))
  var rng = random.new(1)
  for _ in 0..(8000 / players.pow(2)) { expect_as_model(players, _ => rng.below(endings)) }
}
