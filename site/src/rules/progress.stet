// The evening as it's going: the plan, the scores and cuts so far, and the times that follow.
import ./cuts { Cuts }
import ./matches { Score }
import ./plan { Plan }
import ./scoresheet { Scoresheet }
import ./timetable { Slot, Timetable }

pub type Progress {
  pub readonly plan: Plan,
  pub readonly sheet: Scoresheet,
  // These take the place of the plan's slots.
  pub readonly slots: List<Slot>,
}
  claim @sheet.draw == @plan.timetable.draw
  claim @slots.size == @plan.timetable.slots.size
  claim keeps_to(@plan.timetable, @sheet, @slots)

// Each match has its planned screen and its turn, lasts for its games, and is no later than
// planned.
spec fn keeps_to(planned: Timetable, sheet: Scoresheet, slots: [Slot]) -> Bool {
  require slots.size == planned.slots.size and sheet.draw == planned.draw

  every b in 0..slots.size {
    slots[b].screen == planned.slots[b].screen
      and 0 <= slots[b].start <= planned.slots[b].start
      and slots[b].start <= slots[b].end <= planned.slots[b].end
      and slots[b].end == slots[b].start + sheet.games(b) * planned.evening.game_minutes
      and every a in 0..slots.size {
        if waits_for(planned, b, a) { slots[a].end + planned.evening.changeover <= slots[b].start }
      }
  }
}

// Whether match `a` is planned before match `b`, and has its screen or a player, or feeds it.
fn waits_for(planned: Timetable, b: Size, a: Size) -> Bool {
  require a < planned.slots.size and b < planned.slots.size

  matches = planned.draw.matches
  planned.slots[a].end + planned.evening.changeover <= planned.slots[b].start
    and (planned.slots[a].screen == planned.slots[b].screen
      or matches[a].shares_seat(matches[b])
      or matches[b].is_fed_by(a, matches[a]))
}

// This says the rules about feeders and screens again, without the helpers that the code relies on.
pub proof fn scores_never_make_a_clash(progress: Progress, id: Size, other: Size, rank: Size) {
  require id < progress.slots.size and other < progress.slots.size

  spec (planned, slots) = (progress.plan.timetable, progress.slots)
  spec seats = [planned.draw.matches[id].home, planned.draw.matches[id].away]
  spec waits = slots[other].end + planned.evening.changeover <= slots[id].start
  claim if seats.has(:winner(other)) or seats.has(:loser(other)) { waits }
  claim if planned.draw.matches[other].stage is :group(group) and seats.has(:place(group, rank)) {
    waits
  }

  claim if other != id
      and slots[other].screen == slots[id].screen
      and planned.slots[other].start <= planned.slots[id].start {
    waits
  }
}

// This says what a cut does to the times again, without the helpers that the code relies on.
pub proof fn a_match_has_room_just_for_its_series(progress: Progress, id: Size) {
  require id < progress.slots.size and progress.sheet.is_unplayed(id)

  spec (planned, slot) = (progress.plan.timetable, progress.slots[id])
  spec next = planned.draw.matches[id]
  spec series = match next.stage {
    :group(_) => next.series
    :knockout | :second_chance | :third_place => progress.sheet.cuts.get(:knockout) else next.series
    :final | :decider => progress.sheet.cuts.get(:final) else next.series
  }

  claim progress.sheet.series(id) == series
  claim slot.end == slot.start + series.most_games * planned.evening.game_minutes
  claim slot.start <= planned.slots[id].start and slot.end <= planned.slots[id].end
}

pub fn Progress.new(take plan: Plan, scores: Map<Size, Score>, cuts: Cuts = Map()) -> Progress {
  claim result.plan == plan and result.sheet == Scoresheet(plan.timetable.draw, scores, cuts: cuts)
  claim if scores.is_empty() {
    result.slots == plan.timetable.slots
  } else {
    every id in 0..result.slots.size { is_held_up(plan.timetable, result.slots, id) }
  }

  sheet = Scoresheet(plan.timetable.draw, scores, cuts: cuts)
  slots = if scores.is_empty() { plan.timetable.slots } else { brought_forward(plan, sheet) }
  Progress { plan, sheet, slots }
}

// Shortens each match to its games, and then moves each in turn as early as it can go.
fn brought_forward(plan: Plan, sheet: Scoresheet) -> List<Slot> {
  proved require sheet.draw == plan.timetable.draw
  claim result.size == plan.timetable.slots.size and keeps_to(plan.timetable, sheet, result)
  claim every id in 0..result.size { is_held_up(plan.timetable, result, id) }

  planned = plan.timetable
  var slots = List.filled_by(planned.slots.size, id => {
    slot = planned.slots[id]
    Slot { ..slot, end: slot.start + sheet.games(id) * planned.evening.game_minutes }
  })

  for at, id in plan.order {
    invariant slots.size == planned.slots.size and keeps_to(planned, sheet, slots)
    invariant every moved in 0..at { is_held_up(planned, slots, plan.order[moved]) }

    (slot, start) = (slots[id], soonest_start(planned, slots, id))
    slots[id] = Slot { ..slot, start, end: start + slot.end - slot.start }
  }

  slots
}

// Whether a match can start no sooner, since it opens the evening or is right after one that it
// waits for.
spec fn is_held_up(planned: Timetable, slots: [Slot], id: Size) -> Bool {
  require slots.size == planned.slots.size and id < slots.size

  slots[id].start == 0 or any other in 0..slots.size {
    waits_for(planned, id, other)
      and slots[other].end + planned.evening.changeover == slots[id].start
  }
}

fn soonest_start(planned: Timetable, slots: [Slot], id: Size) -> Int {
  require slots.size == planned.slots.size and id < slots.size
  claim result >= 0 and every other in 0..slots.size {
    if waits_for(planned, id, other) { slots[other].end + planned.evening.changeover <= result }
  }

  claim result == 0 or any other in 0..slots.size {
    waits_for(planned, id, other) and slots[other].end + planned.evening.changeover == result
  }

  var start = 0
  for other, slot in slots {
    free_at = slot.end + planned.evening.changeover
    if free_at > start and waits_for(planned, id, other) { start = free_at }
  }

  start
}

// The time that the evening now ends by.
pub fn Progress.finish(self) -> Int {
  claim every id, slot in @slots {
    if @sheet.is_needed(id) { slot.end <= result }
  }

  claim result <= @plan.timetable.finish()

  var finish = 0
  for id, slot in @slots {
    if @sheet.is_needed(id) { finish = max(finish, slot.end) }
  }

  finish
}

// Returns the matches that a screen has had or will have, in order.
pub fn Progress.on_screen(self, screen: Size) -> List<Size> {
  @plan.order.filter(id => @slots[id].screen == screen and @sheet.is_needed(id))
}

pub fn Progress.next_on(self, screen: Size) -> Size? {
  @on_screen(screen).first_where(id => @sheet.scores[id] is none)
}
