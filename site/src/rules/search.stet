// Looks for a better order of play, by shuffling one a little at a time. A fixed number of shuffles
// is drawn from a fixed seed, so every device finds the same order.
import random
import ./draw { Draw }
import ./evening { Evening }
import ./matches { Seat }
import ./timetable { Slot, Timetable }

const shuffles = 1000

// This is later than any order of play ends.
const not_yet = 1_000_000

// A match, reduced to numbers. `home`, `away` and `outcome` are positions in a Trial's `sitters`.
data Booking {
  is_in_group: Bool,
  home: Size,
  away: Size,
  outcome: Size,
  length: Int,
  shortest: Int,
}

// A player, or whoever comes out of a group or a knockout match.
data Sitter { matches_left: Int = 0, ready_at: Int, idle_since: Int }

data Puzzle {
  bookings: List<Booking>,
  sitters: List<Sitter>,
  // How many matches come before the playoff and the finals, which are never moved.
  movable: Size,
  screens: Size,
  changeover: Int,
}

// An order of play, or as much of one as has been booked.
data Trial {
  order: List<Size> = [],
  slots: List<Slot>,
  screen_free_at: List<Int>,
  sitters: List<Sitter>,
  finish: Int = 0,
  // This is the page's Longest wait, for which each series ends as soon as it can. The scheduler's
  // `longest_gap` has them go full length, and the times of codes that have been sent rest on both.
  longest_wait: Int = 0,
}

// Returns slots that end sooner than the given ones, or as soon with a shorter longest wait.
pub fn improve(given: Timetable) -> List<Slot>? {
  puzzle = Puzzle(given.draw, given.evening)
  if puzzle.movable < 2 { return none }
  to_beat = puzzle.replay(given.slots)
  var rng = random.new(1), best = to_beat, latest = to_beat
  for count in 0..shuffles {
    // Waits are ignored at first, since the way to an earlier end may lead through longer ones.
    minds_waits = count >= shuffles / 2
    if count == shuffles / 2 { latest = best }
    next = puzzle.play(puzzle.shuffled(latest.order, edit rng))
    if next.cost() < best.cost() { best = next }
    is_no_worse = if minds_waits {
      next.cost() <= latest.cost()
    } else {
      next.finish <= latest.finish
    }

    if is_no_worse { latest = next }
  }

  if best.cost() < to_beat.cost() { some(best.slots) } else { none }
}

fn Puzzle.new(draw: Draw, evening: Evening) -> Puzzle {
  outcomes = draw.group_count() + draw.matches.size
  var sitters = List.filled(draw.player_count(), Sitter { ready_at: 0, idle_since: 0 })
  sitters.grow_by(outcomes, Sitter { ready_at: not_yet, idle_since: not_yet })
  var bookings = List<Booking>()
  for id, next in draw.matches {
    outcome: Seat = if next.stage is :group(group) { :place(group, 0) } else { :winner(id) }
    booking = Booking {
      is_in_group: next.is_in_group(),
      home: sitter_of(draw, next.home),
      away: sitter_of(draw, next.away),
      outcome: sitter_of(draw, outcome),
      length: evening.full_length(next.series),
      shortest: next.series.fewest_games * evening.game_minutes,
    }

    sitters[booking.outcome].matches_left += 1
    if booking.is_in_group {
      for player in [booking.home, booking.away] { sitters[player].matches_left += 1 }
    }

    bookings.push(booking)
  }

  movable = draw.matches.count(it => it.stage is not :third_place | :final | :decider)
  Puzzle { bookings, sitters, movable, screens: evening.screens, changeover: evening.changeover }
}

fn sitter_of(draw: Draw, seat: Seat) -> Size {
  match seat {
    :player(player) => player
    :place(group, _) => draw.player_count() + group
    :winner(id) | :loser(id) => draw.player_count() + draw.group_count() + id
  }
}

// Moves a few matches, or now and then a whole group to the front or the back.
fn Puzzle.shuffled(self, order: [Size], edit rng: random.Rng) -> List<Size> {
  var next: List<Size> = copy order
  picked = @bookings[order[rng.below(@movable)]]
  if picked.is_in_group and rng.below(3) == 0 {
    goes_last = rng.below(2) == 0
    next[..@movable].sort_by(id => (@bookings[id].outcome == picked.outcome) == goes_last)
  } else {
    for _ in 0..=rng.below(3) {
      id = next.remove(rng.below(@movable))
      next.insert(rng.below(@movable), id)
    }
  }

  next
}

// Always books a match that can start soonest, and of those the one that's first in `waiting`.
fn Puzzle.play(self, take waiting: List<Size>) -> Trial {
  var trial = Trial(self), now = 0
  while not waiting.is_empty() {
    now = max(now, trial.screen_free_at.min() else panic("there are no screens"))
    var chosen = 0, soonest = not_yet
    for at, id in waiting {
      booking = @bookings[id]
      ready_at = max(trial.sitters[booking.home].ready_at, trial.sitters[booking.away].ready_at)
      if ready_at < soonest { (chosen, soonest) = (at, ready_at) }
      if ready_at <= now { break }
    }

    now = max(now, soonest)
    trial.book(self, waiting.remove(chosen), now)
  }

  trial
}

fn Puzzle.replay(self, slots: [Slot]) -> Trial {
  var trial = Trial(self)
  for id in List.filled_by(slots.size, id => Size(id)).sorted_by(id => slots[id].start) {
    trial.book(self, id, slots[id].start)
  }

  trial
}

fn Trial.new(puzzle: Puzzle) -> Trial {
  Trial {
    slots: List.filled(puzzle.bookings.size, Slot { screen: 0, start: 0, end: 0 }),
    screen_free_at: List.filled(puzzle.screens, 0),
    sitters: puzzle.sitters,
  }
}

fn Trial.cost(self) -> (Int, Int) { (@finish, @longest_wait) }

// Matches have to be booked in the order that they start.
fn Trial.book(edit self, puzzle: Puzzle, id: Size, start: Int) {
  booking = puzzle.bookings[id]
  end = start + booking.length
  (clear_at, soonest_end) = (end + puzzle.changeover, start + booking.shortest)
  screen = @screen_free_at.find_where(free_at => free_at <= start) else panic("no screen is free")
  @order.push(id)
  @slots[id] = Slot { screen, start, end }
  @screen_free_at[screen] = clear_at
  @finish = max(@finish, end)

  // Anyone in a group may go through, so its outcome waits from when the first of them is done.
  var is_anyone_done = not booking.is_in_group
  for side in [booking.home, booking.away] {
    edit sitter = @sitters[side]
    @longest_wait = max(@longest_wait, start - sitter.idle_since)
    if booking.is_in_group {
      (sitter.ready_at, sitter.idle_since) = (clear_at, soonest_end)
      sitter.matches_left -= 1
      if sitter.matches_left == 0 { is_anyone_done = true }
    }
  }

  edit outcome = @sitters[booking.outcome]
  outcome.matches_left -= 1
  if is_anyone_done { outcome.idle_since = min(outcome.idle_since, soonest_end) }
  if outcome.matches_left == 0 { outcome.ready_at = clear_at }
}
