// The knockout rounds, with their byes and second chances.
import ./format { Format, Series }
import ./matches { Match, Seat, Stage, are_as_chosen, seatings }
import ./seeding

// One position in a round. It's `empty` where byes have left nobody to drop to the losers' bracket.
pub type Tie = played(Size) | bye(Seat) | empty

pub data Round { stage: Stage, ties: List<Tie> }

pub fn Round.byes(self) -> List<Seat> {
  @ties.filter_map(tie => if tie is :bye(seat) { some(seat) } else { none })
}

pub type Bracket {
  // The group matches come before these in the draw, and take the lower ids.
  pub readonly first_id: Size,
  pub readonly matches: List<Match> = [],
  pub readonly rounds: List<Round> = [],
}
  claim @matches.all(it => not it.is_in_group())
  // A match only takes the results of earlier ones.
  claim every at, next in @matches {
    is_settled(next.home, @first_id, at) and is_settled(next.away, @first_id, at)
  }

// Whether a seat is filled by one of the `count` matches whose ids start at `first_id`.
pub spec fn is_result(seat: Seat, first_id: Int, count: Int) -> Bool {
  seat is :winner(id) | :loser(id) and first_id <= id < first_id + count
}

// Whether it's known who takes a seat, once those matches are over.
pub spec fn is_settled(seat: Seat, first_id: Int, count: Int) -> Bool {
  seat is :player(_) | :place(_, _) or is_result(seat, first_id, count)
}

spec fn copies(line: [Seat?], seat: Seat) -> Int { line.count_of(some(seat)) }

spec fn Bracket.can_seat(self, line: [Seat?]) -> Bool {
  every seat: Seat {
    if copies(line, seat) > 0 { is_settled(seat, @first_id, @matches.size) }
  }
}

// How many more times a seat has been filled than this bracket's own results account for.
pub spec fn Bracket.drawn(self, seat: Seat) -> Int {
  seatings(@matches, seat) - Int(is_result(seat, @first_id, @matches.size))
}

// Who comes out of a round. Both lists keep a gap where there's nobody, so that ties stay in line.
data Outcome { winners: List<Seat?> = [], losers: List<Seat?> = [] }

pub fn Bracket.new(seeds: [Seat], format: Format, first_id: Size) -> Bracket {
  proved require every seat in seeds { seat is :player(_) | :place(_, _) }
  claim result.first_id == first_id and are_as_chosen(result.matches, format)

  // No seed or result fills two seats.
  claim every seat: Seat { result.drawn(seat) <= seeds.count_of(seat) }

  var bracket = Bracket { first_id }
  if seeds.size < 2 { return bracket }
  line = seeding.line_up(seeds)
  match format.second_chance {
    :sudden_death => bracket.add_single_elimination(line, format)
    :losers_bracket | :two_lives => bracket.add_double_elimination(line, format)
  }

  bracket
}

fn Bracket.add_single_elimination(edit self, line: [Seat?], format: Format) {
  proved require format.second_chance == :sudden_death and @matches.is_empty() and @can_seat(line)
  claim @first_id == old @first_id and are_as_chosen(@matches, format)
  claim every seat: Seat { @drawn(seat) <= copies(line, seat) }

  var round = Outcome { winners: line }
  while round.winners.size > 2 {
    invariant @first_id == old @first_id and are_as_chosen(@matches, format)
    invariant every seat: Seat {
      @drawn(seat) + copies(round.winners, seat) + copies(round.losers, seat) <= copies(line, seat)
    }

    round = @play(round.winners, :knockout, format.knockout_series)
  }

  if format.has_third_place {
    _ = @play(round.losers, :third_place, format.knockout_series)
  }

  _ = @play(round.winners, :final, format.final_series)
}

fn Bracket.add_double_elimination(edit self, line: [Seat?], format: Format) {
  proved require format.second_chance != :sudden_death and @matches.is_empty() and @can_seat(line)
  claim @first_id == old @first_id and are_as_chosen(@matches, format)
  claim every seat: Seat { @drawn(seat) <= copies(line, seat) }

  series = format.knockout_series
  opening = @play(line, :knockout, series)
  var upper = opening.winners, lower = opening.losers
  while upper.size > 1 {
    invariant @first_id == old @first_id and lower.size == upper.size
    invariant are_as_chosen(@matches, format)
    invariant every seat: Seat {
      @drawn(seat) + copies(upper, seat) + copies(lower, seat) <= copies(line, seat)
    }

    round = @play(upper, :knockout, series)
    upper = round.winners
    lower = @play(lower, :second_chance, series).winners

    // Every other round's losers drop in upside down, which puts off rematches.
    is_flipped = @rounds.count(it => it.stage == :knockout) % 2 == 0
    dropped = if is_flipped { round.losers.reversed() } else { round.losers }
    lower = @play(interleave(dropped, lower), :second_chance, series).winners
  }

  final = @play(upper + lower, :final, format.final_series)
  if format.second_chance == :two_lives {
    _ = @play(final.winners + final.losers, :decider, format.final_series)
  }
}

fn interleave(homes: [Seat?], aways: [Seat?]) -> List<Seat?> {
  proved require homes.size == aways.size
  claim result.size == 2 * homes.size
  claim every seat: Seat {
    copies(result, seat) == copies(homes, seat) + copies(aways, seat)
  }

  var line = List<Seat?>()
  for at, home in homes {
    invariant line.size == 2 * at
    invariant every seat: Seat {
      copies(line, seat) == copies(homes[..at], seat) + copies(aways[..at], seat)
    }

    line.push(home)
    line.push(aways[at])
  }

  line
}

// Adds a round in which neighbors in the line play each other, unless it would have no match.
fn Bracket.play(edit self, line: [Seat?], stage: Stage, series: Series) -> Outcome {
  require stage is not :group(_) and line.size % 2 == 0
  proved require @can_seat(line)
  spec before = old @matches.size
  claim @first_id == old @first_id
    and @matches.size >= before
    and @matches[..before] == old @matches
  claim every id in before..@matches.size {
    @matches[id].stage == stage and @matches[id].series == series
  }

  claim result.winners.size == line.size / 2 and result.losers.size == line.size / 2

  // Each seat in the line is either filled or passed on, and each new result comes out once.
  claim every seat: Seat {
    @drawn(seat) + copies(result.winners, seat) + copies(result.losers, seat)
      == (old self).drawn(seat) + copies(line, seat)
  }

  var ties = List<Tie>()
  for at in 0..line.size / 2 {
    invariant ties.size == at
    invariant every id in before..@matches.size {
      @matches[id].stage == stage and @matches[id].series == series
    }

    invariant @first_id == old @first_id
      and @matches.size >= before
      and @matches[..before] == old @matches
    invariant every seat: Seat {
      @drawn(seat) + copies(ties.map(winner_of), seat) + copies(ties.map(loser_of), seat)
        == (old self).drawn(seat) + copies(line[..2 * at], seat)
    }

    prove if line[2 * at] is some(home) { copies(line, home) > 0 }
    prove if line[2 * at + 1] is some(away) { copies(line, away) > 0 }
    prove every seat: Seat {
      copies(line[..2 * at + 2], seat)
        == copies(line[..2 * at], seat)
          + Int(line[2 * at] == some(seat))
          + Int(line[2 * at + 1] == some(seat))
    }

    match (line[2 * at], line[2 * at + 1]) {
      (some(home), some(away)) => {
        ties.push(:played(@first_id + @matches.size))
        @matches.push(Match { stage, home, away, series })
      }
      (some(seat), none) | (none, some(seat)) => ties.push(:bye(seat))
      (none, none) => ties.push(:empty)
    }
  }

  if ties.any(tie => tie is :played(_)) { @rounds.push(Round { stage, ties }) }
  Outcome { winners: ties.map(winner_of), losers: ties.map(loser_of) }
}

pub fn winner_of(tie: Tie) -> Seat? {
  match tie {
    :played(id) => Seat.winner(id)
    :bye(seat) => seat
    :empty => none
  }
}

fn loser_of(tie: Tie) -> Seat? {
  if tie is :played(id) { Seat.loser(id) } else { none }
}
