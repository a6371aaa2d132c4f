// The knockout rounds, with their byes and second chances.
import ./format { Format, Series }
import ./matches { Match, Seat, Stage }
import ./seeding

// One position in a round. It's `empty` where byes have left nobody to drop to the losers' bracket.
pub type Tie = played(Size) | bye(Seat) | empty

pub data Round { stage: Stage, ties: List<Tie> }

pub fn Round.byes(self) -> List<Seat> {
  @ties.filter_map(tie => if tie is :bye(seat) { some(seat) } else { none })
}

pub type Bracket {
  // The group matches come before these in the draw, and take the lower ids.
  first_id: Size,
  pub readonly matches: List<Match> = [],
  pub readonly rounds: List<Round> = [],
}
  claim @matches.all(it => not it.is_in_group())

// Who comes out of a round. Both lists keep a gap where there's nobody, so that ties stay in line.
data Outcome { winners: List<Seat?> = [], losers: List<Seat?> = [] }

pub fn Bracket.new(seeds: [Seat], format: Format, first_id: Size) -> Bracket {
  var bracket = Bracket { first_id }
  if seeds.size < 2 { return bracket }
  line = seeding.line_up(seeds)
  match format.second_chance {
    :sudden_death => bracket.add_single_elimination(line, format)
    :losers_bracket | :two_lives => bracket.add_double_elimination(line, format)
  }

  bracket
}

fn Bracket.add_single_elimination(edit self, line: [Seat?], format: Format) {
  var round = Outcome { winners: line }
  while round.winners.size > 2 {
    round = @play(round.winners, :knockout, format.knockout_series)
  }

  if format.has_third_place {
    _ = @play(round.losers, :third_place, format.knockout_series)
  }

  _ = @play(round.winners, :final, format.final_series)
}

fn Bracket.add_double_elimination(edit self, line: [Seat?], format: Format) {
  series = format.knockout_series
  var upper = @play(line, :knockout, series)
  var lower = upper.losers
  while upper.winners.size > 1 {
    upper = @play(upper.winners, :knockout, series)
    lower = @play(lower, :second_chance, series).winners

    // Every other round's losers drop in upside down, which puts off rematches.
    is_flipped = @rounds.count(round => round.stage == :knockout) % 2 == 0
    dropped = if is_flipped { upper.losers.reversed() } else { upper.losers }
    lower = @play(interleave(dropped, lower), :second_chance, series).winners
  }

  final = @play(upper.winners + lower, :final, format.final_series)
  if format.second_chance == :two_lives {
    _ = @play(final.winners + final.losers, :decider, format.final_series)
  }
}

fn interleave(homes: [Seat?], aways: [Seat?]) -> List<Seat?> {
  List.filled_by(homes.size * 2, at => if at % 2 == 0 { homes[at / 2] } else { aways[at / 2] })
}

// Adds a round in which neighbors in the line play each other, unless it would have no match.
fn Bracket.play(edit self, line: [Seat?], stage: Stage, series: Series) -> Outcome {
  require stage is not :group(_)

  var ties = List<Tie>()
  for pair in line.chunks(2) {
    match (pair[0], pair[1]) {
      (some(home), some(away)) => {
        ties.push(:played(@first_id + @matches.size))
        @matches.push(Match { stage, home, away, series })
      }
      (some(seat), none) | (none, some(seat)) => ties.push(:bye(seat))
      (none, none) => ties.push(:empty)
    }
  }

  if ties.any(tie => tie is :played(_)) { @rounds.push(Round { stage, ties }) }
  Outcome { winners: ties.map(winner_of), losers: ties.map(loser_of) }
}

pub fn winner_of(tie: Tie) -> Seat? {
  match tie {
    :played(id) => Seat.winner(id)
    :bye(seat) => seat
    :empty => none
  }
}

fn loser_of(tie: Tie) -> Seat? {
  if tie is :played(id) { Seat.loser(id) } else { none }
}
