// Everything that the page works out from the host's choices.
import ./draw { Draw }
import ./evening { Evening }
import ./format { Format, PlayerCount }
import ./outlook { Outlook }
import ./scheduler
import ./timetable { Timetable }

pub type Plan {
  pub readonly timetable: Timetable,
  pub readonly outlooks: List<Outlook>,
  // The matches' ids in the order that they're played, which is how people see them numbered.
  pub readonly order: List<Size>,
}

pub fn Plan.new(players: PlayerCount, format: Format, evening: Evening) -> Plan {
  timetable = scheduler.schedule(Draw(players, format), evening)
  slots = timetable.slots
  outlooks = List.filled_by(players, player => Outlook(timetable, player))
  order = timetable.draw.ids_where(_ => true).sorted_by(id => (slots[id].start, slots[id].screen))
  Plan { timetable, outlooks, order }
}

pub fn Plan.number(self, id: Size) -> Int { (@order.find(id) else panic("no such match")) + 1 }
