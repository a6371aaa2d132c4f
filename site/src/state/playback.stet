// The running clock, which plays the evening through in fast forward.
import ../rules/scale
import ./choices
import ./scoring

const tick = 80ms
const most_ticks = 240

// This is none until the clock is first run or dragged.
var position: Int? = none
pub var is_running = false

pub live span = scale.span(choices.planned.timetable)
pub live minute: Int? = if @position is some(position) { some(min(position, @span)) } else { none }

task run {
  run while @is_running

  while @minute is some(minute) and minute < @span {
    @position = minute + @span.ceil_div(most_ticks)
    await sleep(tick)
  }

  @is_running = false
}

pub fn toggle() {
  if not @is_running and (@minute is none or @minute == @span) { @position = 0 }
  @is_running = not @is_running
}

pub fn move_to(target: Int?) {
  @is_running = false
  @position = target
}

pub fn is_on(id: Size) -> Bool {
  slot = scoring.so_far.slots[id]
  @minute is some(minute) and slot.start <= minute < slot.end
}

pub fn is_over(id: Size) -> Bool {
  @minute is some(minute) and scoring.so_far.slots[id].end <= minute
}
