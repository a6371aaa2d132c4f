// The knockout rounds, with their byes and second chances.
import ./format { Format, Series }
import ./matches { Match, Seat, Stage, are_as_chosen, seatings }
import ./seeding

part proofs/knockout

// One position in a round. A `pairing` has its match's id. It's `empty` where byes have left nobody
// to drop to the losers' bracket.
pub type Spot = pairing(Size) | bye(Seat) | empty

pub data Round { stage: Stage, spots: List<Spot> }

pub fn Round.byes(self) -> List<Seat> {
  @spots.filter_map(spot => if spot is :bye(seat) { some(seat) } else { none })
}

pub type Bracket {
  // The group matches come before these in the draw, and take the lower ids.
  pub readonly first_id: Size,
  pub readonly matches: List<Match> = [],
  pub readonly rounds: List<Round> = [],
}
  claim @matches.all(it => not it.is_in_group())
  // A match only takes the results of earlier ones.
  claim every at, next in @matches {
    is_settled(next.home, @first_id, at) and is_settled(next.away, @first_id, at)
  }

// Whether a seat is filled by one of the `count` matches whose ids start at `first_id`.
pub spec fn is_result(seat: Seat, first_id: Int, count: Int) -> Bool {
  seat is :winner(id) | :loser(id) and first_id <= id < first_id + count
}

// Whether it's known who takes a seat, once those matches are over.
pub spec fn is_settled(seat: Seat, first_id: Int, count: Int) -> Bool {
  seat is :player(_) | :place(_, _) or is_result(seat, first_id, count)
}

// How many more times a seat has been filled than this bracket's own results account for.
pub spec fn Bracket.drawn(self, seat: Seat) -> Int {
  seatings(@matches, seat) - Int(is_result(seat, @first_id, @matches.size))
}

// Before the final, each winner plays again, and so does each loser in the winners' bracket. Only
// those who have been beaten are in the losers' bracket.
pub spec fn gives_second_chances(matches: [Match], first_id: Int) -> Bool {
  only_beaten_drop(matches, first_id) and every seat: Seat {
    stage = stage_behind(matches, first_id, seat)
    if stage == :knockout or (stage == :second_chance and seat is :winner(_)) {
      seatings(matches, seat) > 0
    }
  }
}

pub spec fn only_beaten_drop(matches: [Match], first_id: Int) -> Bool {
  every next in matches {
    if next.stage == :second_chance {
      is_beaten(matches, first_id, next.home) and is_beaten(matches, first_id, next.away)
    }
  }
}

pub spec fn is_beaten(matches: [Match], first_id: Int, seat: Seat) -> Bool {
  seat is :loser(_) or stage_behind(matches, first_id, seat) == :second_chance
}

// The stage of the match whose result fills a seat.
pub spec fn stage_behind(matches: [Match], first_id: Int, seat: Seat) -> Stage? {
  match seat {
    :winner(id) | :loser(id) if first_id <= id < first_id + matches.size =>
      matches[id - first_id].stage
    else => none
  }
}

// Who comes out of a round. Both lists keep a gap where there's nobody, so that spots stay in line.
data Outcome { winners: List<Seat?> = [], losers: List<Seat?> = [] }

pub fn Bracket.new(seeds: [Seat], format: Format, first_id: Size) -> Bracket {
  proved require every seat in seeds { seat is :player(_) | :place(_, _) }
  proved require every seat: Seat { seeds.count_of(seat) <= 1 }
  claim result.first_id == first_id and are_as_chosen(result.matches, format)
  claim if seeds.is_empty() { result.matches.is_empty() }
  claim if format.second_chance != :sudden_death { gives_second_chances(result.matches, first_id) }

  // No seed or result fills two seats.
  claim every seat: Seat { result.drawn(seat) <= seeds.count_of(seat) }

  var bracket = Bracket { first_id }
  if seeds.size < 2 { return bracket }
  line = seeding.line_up(seeds)
  match format.second_chance {
    :sudden_death => bracket.add_single_elimination(line, format)
    :losers_bracket | :two_lives => bracket.add_double_elimination(line, format)
  }

  bracket
}

fn Bracket.add_single_elimination(edit self, line: [Seat?], format: Format) {
  proved require format.second_chance == :sudden_death and @matches.is_empty() and @can_seat(line)
  claim @first_id == old @first_id and are_as_chosen(@matches, format)
  claim every seat: Seat { @drawn(seat) <= copies(line, seat) }

  var round = Outcome { winners: line }
  while round.winners.size > 2 {
    invariant every seat: Seat {
      @drawn(seat) + copies(round.winners, seat) + copies(round.losers, seat) <= copies(line, seat)
    }

    round = @play(round.winners, :knockout, format.knockout_series)
  }

  if format.has_third_place {
    _ = @play(round.losers, :third_place, format.knockout_series)
  }

  _ = @play(round.winners, :final, format.final_series)
}

fn Bracket.add_double_elimination(edit self, line: [Seat?], format: Format) {
  proved require format.second_chance != :sudden_death and @matches.is_empty() and @can_seat(line)
  proved require people(line) >= 2
  claim gives_second_chances(@matches, @first_id)
  claim @first_id == old @first_id and are_as_chosen(@matches, format)
  claim every seat: Seat { @drawn(seat) <= copies(line, seat) }

  series = format.knockout_series
  opening = @play(line, :knockout, series)
  var upper = opening.winners, lower = opening.losers
  while upper.size > 1 {
    invariant @first_id == old @first_id and are_as_chosen(@matches, format)
    invariant lower.size == upper.size and people(upper) >= 1 and people(upper) + people(lower) >= 2
    invariant @accounts_for(line, upper, lower)

    spec start = self
    round = @play(upper, :knockout, series)
    proof winners_round(start, self, line, upper, lower, series, round)
    spec middle = self
    survivors = @play(lower, :second_chance, series)
    proof losers_round(middle, self, line, round.winners, round.losers, lower, series, survivors)

    // Every other round's losers drop in upside down, which puts off rematches.
    is_flipped = @rounds.count(it => it.stage == :knockout) % 2 == 0
    dropped = if is_flipped { round.losers.reversed() } else { round.losers }
    mixed = interleave(dropped, survivors.winners)
    upper = round.winners
    spec last = self
    drop_in = @play(mixed, :second_chance, series)
    proof losers_round(last, self, line, upper, [], mixed, series, drop_in)
    lower = drop_in.winners
  }

  spec before_final = self
  spec unbeaten = upper
  spec beaten = lower
  @add_final(upper + lower, format)
  proof final_seats_the_rest(before_final, self, line, unbeaten, beaten)
}

fn Bracket.add_final(edit self, finalists: [Seat?], format: Format) {
  proved require @can_seat(finalists) and people(finalists) == finalists.size
  proved require are_as_chosen(@matches, format)
  claim @extends(old self) and are_as_chosen(@matches, format)
  claim every at in (old @matches.size)..@matches.size { @matches[at].stage is :final | :decider }
  claim every seat: Seat {
    seatings(@matches, seat) >= seatings(old @matches, seat) + copies(finalists, seat)
      and @drawn(seat) <= (old self).drawn(seat) + copies(finalists, seat)
  }

  final = @play(finalists, :final, format.final_series)
  if format.second_chance == :two_lives {
    spec before = self
    again = final.winners + final.losers
    decider = @play(again, :decider, format.final_series)
    proof round_fills_seats(before, self, again, :decider, format.final_series, decider)
  }
}

fn interleave(homes: [Seat?], aways: [Seat?]) -> List<Seat?> {
  proved require homes.size == aways.size
  claim result.size == 2 * homes.size and people(result) == people(homes) + people(aways)
  claim every seat: Seat {
    copies(result, seat) == copies(homes, seat) + copies(aways, seat)
  }

  var line = List<Seat?>()
  for at, home in homes {
    invariant line.size == 2 * at and people(line) == people(homes[..at]) + people(aways[..at])

    line.push(home)
    line.push(aways[at])
  }

  line
}

// Adds a round in which neighbors in the line play each other, unless it would have no match.
fn Bracket.play(edit self, line: [Seat?], stage: Stage, series: Series) -> Outcome {
  require stage is not :group(_) and line.size % 2 == 0
  proved require @can_seat(line)
  claim has_played(old self, self, line, stage, series, result.winners, result.losers)

  var spots = List<Spot>()
  for at in 0..line.size / 2 {
    invariant has_played(
      old self,
      self,
      line[..2 * at],
      stage,
      series,
      spots.map(winner_of),
      spots.map(loser_of),
    )

    proof next_pair(line, at)
    match (line[2 * at], line[2 * at + 1]) {
      (some(home), some(away)) => {
        spots.push(:pairing(@first_id + @matches.size))
        @matches.push(Match { stage, home, away, series })
      }
      (some(seat), none) | (none, some(seat)) => spots.push(:bye(seat))
      (none, none) => spots.push(:empty)
    }
  }

  if spots.any(spot => spot is :pairing(_)) { @rounds.push(Round { stage, spots }) }
  Outcome { winners: spots.map(winner_of), losers: spots.map(loser_of) }
}

pub fn winner_of(spot: Spot) -> Seat? {
  match spot {
    :pairing(id) => Seat.winner(id)
    :bye(seat) => seat
    :empty => none
  }
}

fn loser_of(spot: Spot) -> Seat? {
  if spot is :pairing(id) { Seat.loser(id) } else { none }
}
