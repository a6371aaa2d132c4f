// A time before which no order of play can end. It's far quicker to find than an order.
import ./draw { Draw }
import ./evening { Evening }
import ./matches { Seat }

pub fn soonest_finish(draw: Draw, evening: Evening) -> Int {
  // Here a match takes in the changeover that follows it.
  lengths = draw.matches.map(it => evening.full_length(it.series) + evening.changeover)

  // Each match and each group has a run of matches that can only follow it, one after another.
  var after_match = List.filled(lengths.size, 0), after_group = List.filled(draw.group_count(), 0)
  for id, next in reverse draw.matches {
    if next.stage is :group(group) { after_match[id] = after_group[group] }
    run = lengths[id] + after_match[id]
    for seat in [next.home, next.away] {
      match seat {
        :player(_) => {}
        :place(group, _) => after_group[group] = max(after_group[group], run)
        :winner(source) | :loser(source) => after_match[source] = max(after_match[source], run)
      }
    }
  }

  // A group can only use a screen for each pair of its players.
  var finish = 0
  for group, run in after_group {
    ids = draw.ids_where(it => it.stage == :group(group))
    screens = min(evening.screens, draw.members(group).size / 2)
    finish = max(finish, time_for(ids.map(id => lengths[id]), screens) + run)
  }

  // All the matches with at least some run after them have to be over in time for it.
  for run in Set.of(after_match) {
    ids = List.filled_by(lengths.size, id => id).filter(id => after_match[id] >= run)
    finish = max(finish, time_for(ids.map(id => lengths[id]), evening.screens) + run)
  }

  finish - evening.changeover
}

// The least time that these matches could take, if any could be played beside any other.
fn time_for(lengths: [Int], screens: Int) -> Int {
  turns = lengths.size.ceil_div(screens)
  max(lengths.sum().ceil_div(screens), max(lengths.sorted()[..turns].sum(), lengths.max() else 0))
}
