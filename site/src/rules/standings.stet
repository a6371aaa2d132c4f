// A group's table, and how its ties are settled.
import ./matches { Score }

pub data Standing { player: Size, won: Int, lost: Int, games_won: Int, games_lost: Int }

// The ways to separate players who have won as many matches, in the order that they're tried.
pub type Tiebreak = between_them | games | seed

// Players who were level, in the order that they finished, and the step that separated them. If it
// left some of them level, those have a later tie of their own.
pub data Tie { players: List<Size>, settled_by: Tiebreak }

pub data Standings { rows: List<Standing> = [], ties: List<Tie> = [] }

// `scores` are those of the group's matches that have one.
pub fn Standings.new(members: [Size], scores: [Score]) -> Standings {
  rank_by(members.map(player => Standing(player, scores)), scores, none)
}

fn Standing.new(player: Size, scores: [Score]) -> Standing {
  (wins, defeats) =
    (scores.filter(it => it.winner == player), scores.filter(it => it.loser == player))
  Standing {
    player,
    won: wins.size,
    lost: defeats.size,
    games_won: wins.sum(it => it.won) + defeats.sum(it => it.lost),
    games_lost: wins.sum(it => it.lost) + defeats.sum(it => it.won),
  }
}

// A higher mark is better. With no step, it's the matches won. `between` has the scores of the
// matches between the players who are being compared.
fn Standing.mark(self, step: Tiebreak?, between: [Score]) -> Int {
  match step {
    none => @won
    some(:between_them) => between.count(it => it.winner == @player)
    some(:games) => @games_won - @games_lost
    some(:seed) => -@player
  }
}

// Orders the rows by one step's marks, and then separates those who have the same mark.
fn rank_by(rows: [Standing], between: [Score], step: Tiebreak?) -> Standings {
  marks = rows.map(row => row.mark(step, between))
  var table = Standings {}
  for mark in Set.of(marks.sorted().reversed()) {
    var level = List<Standing>()
    for at, row in rows {
      if marks[at] == mark { level.push(row) }
    }

    part = separate(level, between)
    table.rows.extend(part.rows)
    table.ties.extend(part.ties)
  }

  table
}

fn separate(level: [Standing], scores: [Score]) -> Standings {
  if level.size < 2 { return Standings { rows: level } }
  players = Set.of(level.map(row => row.player))
  between = scores.filter(it => players.has(it.winner) and players.has(it.loser))
  step = Tiebreak.all.first_where(
    step => level.any(row => row.mark(step, between) != level[0].mark(step, between))
  ) else panic("two players have the same seed")

  var table = rank_by(level, between, step)
  table.ties.insert(0, Tie { players: table.rows.map(row => row.player), settled_by: step })
  table
}
