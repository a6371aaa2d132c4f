// The proof that a second chance is real, whoever wins. `Draw.new` claims `gives_second_chances`,
// which is about seats, and this says what it means for a person.
import ./double_booking { Fate, plays, side, sits }
import ./draw { Draw }
import ./knockout { gives_second_chances, is_beaten, stage_behind }
import ./matches { Seat, seatings }

// If someone's last match is in the knockout and before the final, they lost it and one before it.
pub proof fn it_takes_two_defeats_to_go_out(draw: Draw, fate: Fate, last: Size) {
  require gives_second_chances(draw.matches, 0)
  require last < draw.matches.size and draw.matches[last].stage is :knockout | :second_chance
  require plays(draw, fate, last)
  require every later in last + 1..draw.matches.size { not plays(draw, fate, later) }
  claim loses_in_knockout(draw, fate, last)
  claim any earlier in 0..last { loses_in_knockout(draw, fate, earlier) }

  // Had they won it, they would play again.
  plays_again(draw, fate, last, true)

  // So they would if they had lost it in the winners' bracket.
  plays_again(draw, fate, last, false)

  // That leaves the losers' bracket, and it took a defeat to get there.
  was_beaten(draw, fate, last, side(draw, fate, last, false))
}

pub spec fn loses_in_knockout(draw: Draw, fate: Fate, id: Size) -> Bool {
  require id < draw.matches.size

  not draw.matches[id].is_in_group() and sits(draw, fate, id, side(draw, fate, id, false))
}

// Whoever has a result that fills a seat plays a later match.
proof fn plays_again(draw: Draw, fate: Fate, id: Size, wins: Bool) {
  require id < draw.matches.size

  spec seat = if wins { Seat.winner(id) } else { Seat.loser(id) }
  claim if sits(draw, fate, id, side(draw, fate, id, wins)) and seatings(draw.matches, seat) > 0 {
    any later in id + 1..draw.matches.size { plays(draw, fate, later) }
  }
}

proof fn was_beaten(draw: Draw, fate: Fate, id: Size, seat: Seat) {
  require gives_second_chances(draw.matches, 0) and is_beaten(draw.matches, 0, seat)
  require id < draw.matches.size and draw.matches[id].has(seat) and sits(draw, fate, id, seat)
  claim any earlier in 0..id { loses_in_knockout(draw, fate, earlier) }
  decreases id

  if seat is :winner(source) {
    was_beaten(draw, fate, source, side(draw, fate, source, true))
  }
}
