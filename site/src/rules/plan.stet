// Everything that the page works out from the host's choices.
import ./draw { Draw }
import ./evening { Evening }
import ./format { Format, PlayerCount }
import ./matches { are_as_chosen, chosen_series }
import ./outlook { Outlook }
import ./scheduler
import ./timetable { Timetable }

pub type Plan {
  pub readonly timetable: Timetable,
  pub readonly outlooks: List<Outlook>,
  // The matches' ids in the order that they're played, which is how people see them numbered.
  pub readonly order: List<Size>,
}
  claim @order.size == @timetable.slots.size
  claim every id in 0..@order.size { @order.has(id) }
  claim every id in @order { id < @timetable.slots.size }
  claim every at in 1..@order.size {
    @timetable.slots[@order[at - 1]].start <= @timetable.slots[@order[at]].start
  }

pub fn Plan.new(players: PlayerCount, format: Format, evening: Evening) -> Plan {
  claim result.timetable.draw == Draw(players, format) and result.timetable.evening == evening
  claim are_as_chosen(result.timetable.draw.matches, format)
  claim result.outlooks.size == players
  claim every player, outlook in result.outlooks { outlook == Outlook(result.timetable, player) }

  // It fits just when every match has time for all the games that the host chose for its stage.
  claim result.timetable.fits() == every id, slot in result.timetable.slots {
    series = chosen_series(format, result.timetable.draw.matches[id].stage)
    slot.start + series.most_games * evening.game_minutes <= evening.length
  }

  timetable = scheduler.schedule(Draw(players, format), evening)
  slots = timetable.slots
  outlooks = List.filled_by(players, player => Outlook(timetable, player))
  ids = List.filled_by(slots.size, id => Size(id))
  order = ids.sorted_by(id => (slots[id].start, slots[id].screen))
  Plan { timetable, outlooks, order }
}

pub fn Plan.number(self, id: Size) -> Int {
  claim 1 <= result <= @order.size and @order[result - 1] == id

  (@order.find(id) else panic("no such match")) + 1
}
