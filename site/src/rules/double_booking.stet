// The proof that nobody is on two screens at once, whoever wins.
//
// A timetable only knows seats, such as "the loser of match 3". This follows a person through them.
// In the knockout they can only come from the last match that they played, since no result fills
// two seats. So each of their matches feeds the next, and the timetable keeps those in order.
import ./draw { Draw }
import ./matches { Seat }
import ./timetable { Timetable }

// One way that the evening might go for a player: where they finish in their group, and which
// matches are won by the home side.
pub data Fate { player: Size, rank: Size, home_wins: Set<Int> }

pub proof fn nobody_is_on_two_screens(timetable: Timetable, fate: Fate, a: Size, b: Size) {
  require a < b < timetable.slots.size
  require plays(timetable.draw, fate, a) and plays(timetable.draw, fate, b)
  claim is_before(timetable, a, b) or is_before(timetable, b, a)

  matches = timetable.draw.matches
  if not matches[b].is_in_group() { knockout_match_waits(timetable, fate, a, b) }
}

pub spec fn is_before(timetable: Timetable, a: Size, b: Size) -> Bool {
  require a < timetable.slots.size and b < timetable.slots.size

  timetable.slots[a].end + timetable.evening.changeover <= timetable.slots[b].start
}

pub spec fn plays(draw: Draw, fate: Fate, id: Size) -> Bool {
  require id < draw.matches.size

  sits(draw, fate, id, draw.matches[id].home) or sits(draw, fate, id, draw.matches[id].away)
}

// Whether the player is the one who takes this seat in match `id`.
pub spec fn sits(draw: Draw, fate: Fate, id: Size, seat: Seat) -> Bool {
  require id < draw.matches.size
  decreases id

  match seat {
    :player(player) => player == fate.player
    :place(group, rank) => draw.group_of.get(fate.player) == group and rank == fate.rank
    :winner(source) | :loser(source) =>
      source < id and sits(draw, fate, source, side(draw, fate, source, seat is :winner(_)))
  }
}

// The side that wins match `id`, or the side that loses it.
pub spec fn side(draw: Draw, fate: Fate, id: Size, wins: Bool) -> Seat {
  require id < draw.matches.size

  if fate.home_wins.has(id) == wins { draw.matches[id].home } else { draw.matches[id].away }
}

spec fn seat_taken(draw: Draw, fate: Fate, id: Size) -> Seat {
  require id < draw.matches.size

  home = draw.matches[id].home
  if sits(draw, fate, id, home) { home } else { draw.matches[id].away }
}

// The match whose result fills a seat, or -1 for a seat by which players enter the knockout.
spec fn source_of(seat: Seat) -> Int {
  match seat {
    :winner(id) | :loser(id) => id
    else => -1
  }
}

// A knockout match starts after every earlier match that one of its players was in.
proof fn knockout_match_waits(timetable: Timetable, fate: Fate, a: Size, b: Size) {
  require a < b < timetable.slots.size and not timetable.draw.matches[b].is_in_group()
  require plays(timetable.draw, fate, a) and plays(timetable.draw, fate, b)
  claim is_before(timetable, a, b)
  decreases b

  draw = timetable.draw
  seat = seat_taken(draw, fate, b)
  if not draw.matches[a].is_in_group() { comes_from_last_match(draw, fate, a, b, seat) }
  if source_of(seat) > a { knockout_match_waits(timetable, fate, a, source_of(seat)) }
}

spec fn takes_knockout_seat(draw: Draw, fate: Fate, id: Size, seat: Seat) -> Bool {
  id < draw.matches.size
    and not draw.matches[id].is_in_group()
    and draw.matches[id].has(seat)
    and sits(draw, fate, id, seat)
}

// Once someone has played knockout match `a`, no result from before it can seat them again.
proof fn comes_from_last_match(draw: Draw, fate: Fate, a: Size, b: Size, seat: Seat) {
  require a < b and takes_knockout_seat(draw, fate, b, seat)
  require not draw.matches[a].is_in_group() and plays(draw, fate, a)
  claim source_of(seat) >= a
  decreases a + b

  earlier_seat = seat_taken(draw, fate, a)

  // No result fills two seats, so they can't have reached both matches in the same way.
  prove earlier_seat != seat

  (from, earlier_from) = (source_of(seat), source_of(earlier_seat))
  if earlier_from > from {
    comes_from_last_match(draw, fate, earlier_from, b, seat)
  } else if earlier_from < from < a {
    comes_from_last_match(draw, fate, from, a, earlier_seat)
  } else if 0 <= from < a {
    nobody_plays_themselves(draw, fate, from)
  }
}

proof fn nobody_plays_themselves(draw: Draw, fate: Fate, id: Size) {
  require id < draw.matches.size and not draw.matches[id].is_in_group()
  claim not (sits(draw, fate, id, draw.matches[id].home)
    and sits(draw, fate, id, draw.matches[id].away))
  decreases id + id

  (home, away) = (draw.matches[id].home, draw.matches[id].away)
  if not (sits(draw, fate, id, home) and sits(draw, fate, id, away)) { return }
  if source_of(home) > source_of(away) {
    comes_from_last_match(draw, fate, source_of(home), id, away)
  } else if source_of(away) > source_of(home) {
    comes_from_last_match(draw, fate, source_of(away), id, home)
  } else if source_of(home) >= 0 {
    nobody_plays_themselves(draw, fate, source_of(home))
  }
}
