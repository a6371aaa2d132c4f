// The time axis that all the timelines share.
import ./timetable { Timetable }

const most_ticks = 7

// It covers the evening, and any overrun too.
pub fn span(timetable: Timetable) -> Int { max(timetable.finish(), timetable.evening.length) }

// Returns the minutes to label, which are those when the clock shows a round time.
pub fn ticks(starts_at: Int, minutes: Int) -> List<Int> {
  var step = 15
  while minutes / step >= most_ticks { step *= 2 }
  var found = List<Int>(), minute = (-starts_at).floor_mod(min(step, 60))
  while minute <= minutes {
    found.push(minute)
    minute += step
  }

  found
}

expect ticks(19 * 60, 180) == [0, 30, 60, 90, 120, 150, 180]
expect ticks(19 * 60 + 20, 240) == [40, 100, 160, 220]
