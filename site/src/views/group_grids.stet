// Each group as a grid, which says when any two of its players meet.
import ../playback
import ../rules/plan { Plan }
import ../rules/words
import ./colors { color_of }

pub view GroupGrids(plan: Plan, names: [Text]) {
  <div class="groups">
    for group in 0..plan.timetable.draw.group_count() {
      <GroupGrid plan={plan} names={names} group={group}/>
    }
  </div>
}

view GroupGrid(plan: Plan, names: [Text], group: Size) {
  members = plan.timetable.draw.members(group)

  <div class="group" style.--stage={color_of(:group(group))} style.--members="{members.size}">
    <table aria-label="When {words.group_name(group)} meet">
      <thead>
        <tr>
          <td class="title">{words.group_name(group)}</td>
          for player in members { <th scope="col">{names[player]}</th> }
        </tr>
      </thead>
      <tbody>
        for player in members {
          <Row plan={plan} name={names[player]} player={player} members={members}/>
        }
      </tbody>
    </table>
  </div>
}

view Row(plan: Plan, name: Str, player: Size, members: [Size]) {
  timetable = plan.timetable
  own = timetable.draw.ids_where(it => it.has(:player(player)))

  <tr>
    <th scope="row">{name}</th>
    for other in members {
      if other != player
          and own.first_where(id => timetable.draw.matches[id].has(:player(other))) is some(id) {
        slot = timetable.slots[id]
        <td
          class="meeting"
          class.on={playback.is_on(id)}
          class.over={playback.is_over(id)}
          data-tip="#{plan.number(id)}, on screen {slot.screen + 1}"
        >
          {words.clock(timetable.evening, slot.start)}
        </td>
      } else {
        <td></td>
      }
    }
  </tr>
}
