// Looks for an order of play that ends early and keeps the waits short. Nothing here has to be
// trusted, since a Timetable moves any match that would break a rule.
import ./draw { Draw }
import ./evening { Evening }
import ./matches { Seat }
import ./priorities
import ./search
import ./timetable { Slot, Timetable }

// The search would keep a larger party's host waiting.
const most_players_to_search = 12

// How to choose among matches that could start at the same time. None is always the best.
type Tactic = round_by_round | longest_rested | most_left_to_play

data Attempt {
  slots: List<Slot?>,
  screen_free_at: List<Int>,
  // When the last match of each group player ended, and how many they have still to play.
  last_played: List<Int?>,
  matches_left: List<Int>,
  // The longest that anyone sits out if every series goes full length. It isn't the page's Longest
  // wait, which counts from a series' soonest end, as search.stet does. Counting that way here
  // would pick other orders, and so change the times of codes that have been sent.
  longest_gap: Int = 0,
}

// When whoever takes a seat can play, and the earliest that their gap may have begun.
data Readiness { ready_at: Int, idle_since: Int }

pub fn schedule(draw: Draw, evening: Evening) -> Timetable {
  claim result.draw == draw and result.evening == evening
  claim result.finish() <= first_order(draw, evening).finish()

  improved(first_order(draw, evening))
}

// The search never makes an order end later, so it's skipped if the first one fits.
pub fn fits(draw: Draw, evening: Evening) -> Bool {
  claim if schedule(draw, evening) returns timetable { result == timetable.fits() }

  first = first_order(draw, evening)
  first.fits() or improved(first).fits()
}

fn first_order(draw: Draw, evening: Evening) -> Timetable {
  Timetable(draw, evening, propose(draw, evening))
}

fn improved(take first: Timetable) -> Timetable {
  claim result.draw == first.draw and result.evening == first.evening
  claim result.finish() <= first.finish()

  if first.draw.player_count() > most_players_to_search { return first }
  found = Timetable(first.draw, first.evening, search.improve(first) else return first)
  if found.finish() <= first.finish() { found } else { first }
}

fn propose(draw: Draw, evening: Evening) -> List<Slot> {
  ranks = priorities.rank_matches(draw)
  attempts = Tactic.all.map(tactic => Attempt(draw, evening, ranks, tactic))
  best = attempts.min_by(it => (it.screen_free_at.max() else 0, it.longest_gap))
    else panic("there are no tactics")
  best.slots.map(slot => slot else panic("every match gets booked"))
}

// Books the group stage and then the knockout, always taking a match that can start soonest.
fn Attempt.new(draw: Draw, evening: Evening, ranks: [Int], tactic: Tactic) -> Attempt {
  var attempt = Attempt {
    slots: List.filled(draw.matches.size, none),
    screen_free_at: List.filled(evening.screens, 0),
    last_played: List.filled(draw.group_of.size, none),
    matches_left: draw.group_of.map(group => draw.members(group).size - 1),
  }

  for is_group_stage in [true, false] {
    var waiting = draw.ids_where(it => it.is_in_group() == is_group_stage)
    while attempt.choose(draw, evening, waiting, ranks, tactic) is some((id, readiness)) {
      attempt.book(draw, evening, id, readiness)
      waiting.retain(other => other != id)
    }
  }

  attempt
}

fn Attempt.choose(
  self,
  draw: Draw,
  evening: Evening,
  waiting: [Size],
  ranks: [Int],
  tactic: Tactic,
) -> (Size, Readiness)? {
  first_free = @first_free()
  var chosen: (Size, Readiness)? = none, best = (Int.max_value(), 0, 0, 0)
  for id in waiting {
    next = draw.matches[id]
    home = @readiness(draw, evening, next.home) else continue
    away = @readiness(draw, evening, next.away) else continue
    both = home.joined_with(away)
    start = max(both.ready_at, first_free)
    score = match (tactic, next.home, next.away) {
      (:longest_rested, _, _) =>
        (start, both.idle_since, home.idle_since + away.idle_since, ranks[id])
      (:most_left_to_play, :player(a), :player(b)) if next.is_in_group() =>
        (start, -@matches_left[a] - @matches_left[b], both.idle_since, ranks[id])
      else => (start, ranks[id], both.idle_since, 0)
    }

    if score < best { (chosen, best) = (some((id, both)), score) }
  }

  chosen
}

fn Attempt.book(edit self, draw: Draw, evening: Evening, id: Size, readiness: Readiness) {
  next = draw.matches[id]
  start = max(readiness.ready_at, @first_free())
  end = start + evening.full_length(next.series)
  screen = @screen_free_at.find_where(free_at => free_at <= start) else panic("no screen is free")
  @slots[id] = Slot { screen, start, end }
  @screen_free_at[screen] = end + evening.changeover
  @longest_gap = max(@longest_gap, start - readiness.idle_since)
  for seat in [next.home, next.away] {
    if next.is_in_group() and seat is :player(player) {
      @last_played[player] = end
      @matches_left[player] -= 1
    }
  }
}

fn Attempt.first_free(self) -> Int { @screen_free_at.min() else panic("there are no screens") }

// Returns none while the match that fills the seat isn't booked.
fn Attempt.readiness(self, draw: Draw, evening: Evening, seat: Seat) -> Readiness? {
  match seat {
    :player(_) if draw.group_of.is_empty() => after(none, evening)
    :player(player) => after(@last_played[player], evening)
    :winner(id) | :loser(id) => after((try @slots[id]).end, evening)
    :place(group, _) => {
      var everyone = Readiness { ready_at: 0, idle_since: Int.max_value() }
      for player in draw.members(group) {
        everyone = everyone.joined_with(after(@last_played[player], evening))
      }

      everyone
    }
  }
}

fn after(last_played: Int?, evening: Evening) -> Readiness {
  end = last_played else return Readiness { ready_at: 0, idle_since: 0 }
  Readiness { ready_at: end + evening.changeover, idle_since: end }
}

fn Readiness.joined_with(self, other: Readiness) -> Readiness {
  Readiness {
    ready_at: max(@ready_at, other.ready_at),
    idle_since: min(@idle_since, other.idle_since),
  }
}
