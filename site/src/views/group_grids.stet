// Each group as a grid, which says when any two of its players meet, and how that went.
import ../rules/progress { Progress }
import ../state/playback
import ../wording/words
import ./colors { color_of }

pub view GroupGrids(progress: Progress, names: [Text]) {
  <div class="groups">
    for group in 0..progress.sheet.draw.group_count() {
      <GroupGrid progress={progress} names={names} group={group}/>
    }
  </div>
}

view GroupGrid(progress: Progress, names: [Text], group: Size) {
  members = progress.sheet.draw.members(group)

  <div class="group" style.--stage={color_of(:group(group))} style.--members="{members.size}">
    <table aria-label="When {words.group_name(group)} meet">
      <thead>
        <tr>
          <td class="title">{words.group_name(group)}</td>
          for player in members { <th scope="col">{names[player]}</th> }
        </tr>
      </thead>
      <tbody>
        for player in members {
          <Row progress={progress} name={names[player]} player={player} members={members}/>
        }
      </tbody>
    </table>
  </div>
}

view Row(progress: Progress, name: Str, player: Size, members: [Size]) {
  timetable = progress.plan.timetable
  own = timetable.draw.ids_where(it => it.has(:player(player)))

  <tr>
    <th scope="row">{name}</th>
    for other in members {
      if other != player
          and own.first_where(id => timetable.draw.matches[id].has(:player(other))) is some(id) {
        slot = progress.slots[id]
        <td
          class="meeting"
          class.on={playback.is_on(id)}
          class.over={playback.is_over(id)}
          data-tip="#{progress.plan.number(id)}, on screen {slot.screen + 1}"
        >
          if progress.sheet.scores[id] is some(score) {
            <span class="games" class.won={score.winner == player}>
              "{score.games_of(player)}–{score.games_of(other)} "
            </span>
          }
          {words.clock(timetable.evening, slot.start)}
        </td>
      } else {
        <td></td>
      }
    }
  </tr>
}
