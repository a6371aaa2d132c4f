// A screen and a time for every match. The scheduler proposes them, and this file decides.
import ./draw { Draw }
import ./evening { Evening }
import ./matches { Match }

// Times are in minutes from the start of the evening.
pub data Slot { screen: Size, start: Int, end: Int }

pub type Timetable {
  pub readonly draw: Draw,
  pub readonly evening: Evening,
  // Each match's slot is at the same position as the match is in the draw.
  pub readonly slots: List<Slot>,
}
  claim @slots.size == @draw.matches.size
  claim keeps_the_rules(@draw.matches, @evening, @slots)

pub spec fn keeps_the_rules(matches: [Match], evening: Evening, slots: [Slot]) -> Bool {
  require slots.size <= matches.size

  every b in 0..slots.size {
    slots[b].screen < evening.screens
      and slots[b].start >= 0
      and slots[b].end == slots[b].start + matches[b].series.most_games * evening.game_minutes
      and every a in 0..b {
        a_is_first = slots[a].end + evening.changeover <= slots[b].start
        b_is_first = slots[b].end + evening.changeover <= slots[a].start
        compete = slots[a].screen == slots[b].screen or matches[a].shares_seat(matches[b])
        (if compete { a_is_first or b_is_first })
          and (if matches[b].is_fed_by(a, matches[a]) { a_is_first })
      }
  }
}

// This says the rule about feeders again, without `is_fed_by`, which the code relies on too.
pub proof fn no_match_starts_before_its_feeders(
  timetable: Timetable,
  id: Size,
  feeder: Size,
  rank: Size,
) {
  require id < timetable.slots.size and feeder < timetable.slots.size

  spec matches = timetable.draw.matches
  spec seats = [matches[id].home, matches[id].away]
  spec waits =
    timetable.slots[feeder].end + timetable.evening.changeover <= timetable.slots[id].start
  claim if seats.has(:winner(feeder)) or seats.has(:loser(feeder)) { waits }
  claim if matches[feeder].stage is :group(group) and seats.has(:place(group, rank)) { waits }
}

// Takes each proposed slot that keeps the rules. Any other match goes after all those before it.
pub fn Timetable.new(take draw: Draw, evening: Evening, proposed: [Slot]) -> Timetable {
  claim result.draw == draw and result.evening == evening

  var slots = List<Slot>(), all_clear = 0
  for id, next in draw.matches {
    invariant slots.size == id and keeps_the_rules(draw.matches, evening, slots)
    invariant all_clear >= 0 and slots.all(it => it.end + evening.changeover <= all_clear)

    slot = if proposed.get(id) is some(wanted) and can_book(draw.matches, evening, slots, wanted) {
      wanted
    } else {
      Slot { screen: 0, start: all_clear, end: all_clear + evening.full_length(next.series) }
    }

    all_clear = max(all_clear, slot.end + evening.changeover)
    slots.push(slot)
  }

  Timetable { draw, evening, slots }
}

// Whether the first match that isn't booked yet can have this slot.
fn can_book(matches: [Match], evening: Evening, booked: [Slot], slot: Slot) -> Bool {
  require booked.size < matches.size

  next = matches[booked.size]
  if slot.screen >= evening.screens or slot.start < 0 or slot.end < slot.start { return false }
  if slot.end - slot.start != evening.full_length(next.series) { return false }
  for id, other in booked {
    if other.end + evening.changeover <= slot.start { continue }
    if next.is_fed_by(id, matches[id]) { return false }
    if slot.end + evening.changeover <= other.start { continue }
    if other.screen == slot.screen or matches[id].shares_seat(next) { return false }
  }

  true
}

// When a match is over if one side wins every game.
pub fn Timetable.soonest_end(self, id: Size) -> Int {
  @slots[id].start + @draw.matches[id].series.fewest_games * @evening.game_minutes
}

pub fn Timetable.finish(self) -> Int {
  claim every slot in @slots { slot.end <= result }
  claim @slots.is_empty() or any slot in @slots { slot.end == result }

  @slots.map(slot => slot.end).max() else 0
}

pub fn Timetable.fits(self) -> Bool {
  // A format fits just when every series can go to its last game and still be over in time.
  claim result == every id, slot in @slots {
    slot.start + @draw.matches[id].series.most_games * @evening.game_minutes <= @evening.length
  }

  @finish() <= @evening.length
}
