// The proof that nobody is on two screens at once, whoever wins.
//
// A timetable only knows seats, such as "the loser of match 3". This follows a person through them.
// In the knockout they can only come from the last match that they played, since no result fills
// two seats. So each of their matches feeds the next, and the timetable keeps those in order.
import ./draw { Draw }
import ./matches { Seat }
import ./progress { Progress }
import ./timetable { Slot, Timetable }

// One way that the evening might go for a player: where they finish in their group, and which
// matches are won by the home side.
pub data Fate { player: Size, rank: Size, home_wins: Set<Int> }

pub proof fn nobody_is_on_two_screens(timetable: Timetable, fate: Fate, a: Size, b: Size) {
  require a < b < timetable.slots.size
  require plays(timetable.draw, fate, a) and plays(timetable.draw, fate, b)
  claim is_before(timetable, a, b) or is_before(timetable, b, a)

  if not timetable.draw.matches[b].is_in_group() {
    knockout_match_waits(timetable.draw, timetable.slots, timetable.evening.changeover, fate, a, b)
  }
}

// The same goes for the times that follow from the scores, and nobody's matches change their order.
pub proof fn nor_once_there_are_scores(progress: Progress, fate: Fate, a: Size, b: Size) {
  spec planned = progress.plan.timetable
  spec changeover = planned.evening.changeover

  require a < b < progress.slots.size
  require plays(progress.sheet.draw, fate, a) and plays(progress.sheet.draw, fate, b)

  claim if is_before(planned, a, b) {
    ends_before(progress.slots, changeover, a, b)
  } else {
    ends_before(progress.slots, changeover, b, a)
  }

  if not planned.draw.matches[b].is_in_group() {
    knockout_match_waits(planned.draw, planned.slots, changeover, fate, a, b)
    knockout_match_waits(planned.draw, progress.slots, changeover, fate, a, b)
  }
}

pub spec fn is_before(timetable: Timetable, a: Size, b: Size) -> Bool {
  require a < timetable.slots.size and b < timetable.slots.size

  ends_before(timetable.slots, timetable.evening.changeover, a, b)
}

spec fn ends_before(slots: [Slot], changeover: Int, a: Size, b: Size) -> Bool {
  require a < slots.size and b < slots.size

  slots[a].end + changeover <= slots[b].start
}

pub spec fn plays(draw: Draw, fate: Fate, id: Size) -> Bool {
  require id < draw.matches.size

  sits(draw, fate, id, draw.matches[id].home) or sits(draw, fate, id, draw.matches[id].away)
}

// Whether the player is the one who takes this seat in match `id`.
pub spec fn sits(draw: Draw, fate: Fate, id: Size, seat: Seat) -> Bool {
  require id < draw.matches.size
  decreases id

  match seat {
    :player(player) => player == fate.player
    :place(group, rank) => draw.group_of.get(fate.player) == group and rank == fate.rank
    :winner(source) | :loser(source) =>
      source < id and sits(draw, fate, source, side(draw, fate, source, seat is :winner(_)))
  }
}

// The side that wins match `id`, or the side that loses it.
pub spec fn side(draw: Draw, fate: Fate, id: Size, wins: Bool) -> Seat {
  require id < draw.matches.size

  if fate.home_wins.has(id) == wins { draw.matches[id].home } else { draw.matches[id].away }
}

spec fn seat_taken(draw: Draw, fate: Fate, id: Size) -> Seat {
  require id < draw.matches.size

  home = draw.matches[id].home
  if sits(draw, fate, id, home) { home } else { draw.matches[id].away }
}

// The match whose result fills a seat, or -1 for a seat by which players enter the knockout.
spec fn source_of(seat: Seat) -> Int {
  match seat {
    :winner(id) | :loser(id) => id
    else => -1
  }
}

spec fn feeders_come_first(draw: Draw, slots: [Slot], changeover: Int) -> Bool {
  slots.size == draw.matches.size and changeover >= 0 and every b in 0..slots.size {
    slots[b].start <= slots[b].end and every a in 0..b {
      if draw.matches[b].is_fed_by(a, draw.matches[a]) { ends_before(slots, changeover, a, b) }
    }
  }
}

// A knockout match starts after every earlier match that one of its players was in.
proof fn knockout_match_waits(
  draw: Draw,
  slots: [Slot],
  changeover: Int,
  fate: Fate,
  a: Size,
  b: Size,
) {
  require feeders_come_first(draw, slots, changeover)
  require a < b < slots.size and not draw.matches[b].is_in_group()
  require plays(draw, fate, a) and plays(draw, fate, b)
  claim ends_before(slots, changeover, a, b)
  decreases b

  seat = seat_taken(draw, fate, b)
  if not draw.matches[a].is_in_group() { comes_from_last_match(draw, fate, a, b, seat) }
  if source_of(seat) > a {
    knockout_match_waits(draw, slots, changeover, fate, a, source_of(seat))
  }
}

spec fn takes_knockout_seat(draw: Draw, fate: Fate, id: Size, seat: Seat) -> Bool {
  id < draw.matches.size
    and not draw.matches[id].is_in_group()
    and draw.matches[id].has(seat)
    and sits(draw, fate, id, seat)
}

// Once someone has played knockout match `a`, no result from before it can seat them again.
proof fn comes_from_last_match(draw: Draw, fate: Fate, a: Size, b: Size, seat: Seat) {
  require a < b and takes_knockout_seat(draw, fate, b, seat)
  require not draw.matches[a].is_in_group() and plays(draw, fate, a)
  claim source_of(seat) >= a
  decreases a + b

  earlier_seat = seat_taken(draw, fate, a)

  // No result fills two seats, so they can't have reached both matches in the same way.
  prove earlier_seat != seat

  (from, earlier_from) = (source_of(seat), source_of(earlier_seat))
  if earlier_from > from {
    comes_from_last_match(draw, fate, earlier_from, b, seat)
  } else if earlier_from < from < a {
    comes_from_last_match(draw, fate, from, a, earlier_seat)
  } else if 0 <= from < a {
    nobody_plays_themselves(draw, fate, from)
  }
}

proof fn nobody_plays_themselves(draw: Draw, fate: Fate, id: Size) {
  require id < draw.matches.size and not draw.matches[id].is_in_group()
  claim not (sits(draw, fate, id, draw.matches[id].home)
    and sits(draw, fate, id, draw.matches[id].away))
  decreases id + id

  (home, away) = (draw.matches[id].home, draw.matches[id].away)
  if not (sits(draw, fate, id, home) and sits(draw, fate, id, away)) { return }
  if source_of(home) > source_of(away) {
    comes_from_last_match(draw, fate, source_of(home), id, away)
  } else if source_of(away) > source_of(home) {
    comes_from_last_match(draw, fate, source_of(away), id, home)
  } else if source_of(home) >= 0 {
    nobody_plays_themselves(draw, fate, source_of(home))
  }
}
