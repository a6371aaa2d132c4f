// The proof that the rounds lose nobody and seat nobody twice. It's bookkeeping: every seed and
// every result has filled one seat, or is waiting in one line, or is out.
part of knockout

spec fn copies(line: [Seat?], seat: Seat) -> Int { line.count_of(some(seat)) }

spec fn people(line: [Seat?]) -> Int { line.count(it => it is not none) }

spec fn Bracket.can_seat(self, line: [Seat?]) -> Bool {
  every seat: Seat {
    if copies(line, seat) > 0 { is_settled(seat, @first_id, @matches.size) }
  }
}

spec fn Bracket.extends(self, before: Bracket) -> Bool {
  @first_id == before.first_id
    and @matches.size >= before.matches.size
    and @matches[..before.matches.size] == before.matches
}

// What a round does. Each seat in the line is either filled or passed on, and each new result comes
// out once.
spec fn has_played(
  before: Bracket,
  after: Bracket,
  line: [Seat?],
  stage: Stage,
  series: Series,
  winners: [Seat?],
  losers: [Seat?],
) -> Bool {
  (from, to) = (before.matches.size, after.matches.size)
  after.extends(before)
    and winners.size * 2 == line.size
    and losers.size == winners.size
    and people(winners) + people(losers) == people(line)
    and to - from == people(losers)
    and people(losers) <= people(winners)
    and every at in from..to {
      after.matches[at].stage == stage and after.matches[at].series == series
    }
    and every seat: Seat {
      is_new = is_result(seat, before.first_id + from, to - from)
      byes = copies(winners, seat) - Int(is_new and seat is :winner(_))
      after.drawn(seat) + copies(winners, seat) + copies(losers, seat)
          == before.drawn(seat) + copies(line, seat)
        and copies(losers, seat) == Int(is_new and seat is :loser(_))
        and 0 <= byes <= copies(line, seat)
        and (if people(winners) == people(losers) { byes == 0 })
    }
}

proof fn next_pair(line: [Seat?], at: Size) {
  require 2 * at + 1 < line.size

  spec home = line[2 * at]
  spec away = line[2 * at + 1]
  claim if home is some(seat) { copies(line, seat) > 0 }
  claim if away is some(seat) { copies(line, seat) > 0 }
  claim people(line[..2 * at + 2])
    == people(line[..2 * at]) + Int(home is not none) + Int(away is not none)
  claim every seat: Seat {
    copies(line[..2 * at + 2], seat)
      == copies(line[..2 * at], seat) + Int(home == seat) + Int(away == seat)
  }
}

// Between rounds with a losers' bracket, the only way to be out is to have lost in it.
spec fn Bracket.accounts_for(self, seeds: [Seat?], upper: [Seat?], lower: [Seat?]) -> Bool {
  only_beaten_drop(@matches, @first_id) and every seat: Seat {
    is_out = seat is :loser(_) and stage_behind(@matches, @first_id, seat) == :second_chance
    @drawn(seat) + copies(upper, seat) + copies(lower, seat) + Int(is_out) == copies(seeds, seat)
      and (if copies(lower, seat) > 0 { is_beaten(@matches, @first_id, seat) })
  }
}

proof fn winners_round(
  before: Bracket,
  after: Bracket,
  seeds: [Seat?],
  upper: [Seat?],
  lower: [Seat?],
  series: Series,
  round: Outcome,
) {
  require before.accounts_for(seeds, upper, lower)
  require has_played(before, after, upper, :knockout, series, round.winners, round.losers)
  claim after.accounts_for(seeds, round.winners, round.losers + lower)
}

proof fn losers_round(
  before: Bracket,
  after: Bracket,
  seeds: [Seat?],
  upper: [Seat?],
  resting: [Seat?],
  playing: [Seat?],
  series: Series,
  round: Outcome,
) {
  require before.accounts_for(seeds, upper, resting + playing)
  require has_played(before, after, playing, :second_chance, series, round.winners, round.losers)
  claim after.accounts_for(seeds, upper, resting + round.winners)

  prove every at in 0..after.matches.size {
    next = after.matches[at]
    if next.stage == :second_chance {
      is_beaten(after.matches, after.first_id, next.home)
        and is_beaten(after.matches, after.first_id, next.away)
    }
  } by {
    if at >= before.matches.size {
      comes_from_the_line(
        before,
        after,
        playing,
        :second_chance,
        series,
        round,
        at,
        after.matches[at].home,
      )
      comes_from_the_line(
        before,
        after,
        playing,
        :second_chance,
        series,
        round,
        at,
        after.matches[at].away,
      )
    }
  }
}

proof fn final_seats_the_rest(
  before: Bracket,
  after: Bracket,
  seeds: [Seat?],
  upper: [Seat?],
  lower: [Seat?],
) {
  require before.accounts_for(seeds, upper, lower) and after.extends(before)
  require every at in before.matches.size..after.matches.size {
    after.matches[at].stage is :final | :decider
  }

  require every seat: Seat {
    seatings(after.matches, seat)
      >= seatings(before.matches, seat) + copies(upper, seat) + copies(lower, seat)
  }

  claim gives_second_chances(after.matches, after.first_id)
}

proof fn round_fills_seats(
  before: Bracket,
  after: Bracket,
  line: [Seat?],
  stage: Stage,
  series: Series,
  round: Outcome,
) {
  require has_played(before, after, line, stage, series, round.winners, round.losers)
  claim every seat: Seat {
    filled = seatings(after.matches, seat) - seatings(before.matches, seat)
    0 <= filled <= copies(line, seat)
      and (if people(line) == line.size { filled == copies(line, seat) })
  }
}

proof fn comes_from_the_line(
  before: Bracket,
  after: Bracket,
  line: [Seat?],
  stage: Stage,
  series: Series,
  round: Outcome,
  at: Size,
  seat: Seat,
) {
  require has_played(before, after, line, stage, series, round.winners, round.losers)
  require before.matches.size <= at < after.matches.size and after.matches[at].has(seat)
  claim copies(line, seat) > 0
}
