// Each group as a grid, which says when any two of its players meet, and how that went.
import ../state/choices
import ../state/playback
import ../state/scoring
import ../wording/words
import ./colors { color_of }

pub view GroupGrids() {
  <div class="groups">
    for group in 0..choices.planned.timetable.draw.group_count() { <GroupGrid group={group}/> }
  </div>
}

view GroupGrid(group: Size) {
  members = choices.planned.timetable.draw.members(group)

  <div class="group" style.--stage={color_of(:group(group))} style.--members="{members.size}">
    <table aria-label="When {words.group_name(group)} meet">
      <thead>
        <tr>
          <td class="title">{words.group_name(group)}</td>
          for player in members { <th scope="col">{choices.shown_names[player]}</th> }
        </tr>
      </thead>
      <tbody>
        for player in members { <Row player={player} members={members}/> }
      </tbody>
    </table>
  </div>
}

view Row(player: Size, members: [Size]) {
  (progress, timetable) = (scoring.so_far, choices.planned.timetable)
  own = timetable.draw.ids_where(it => it.has(:player(player)))

  <tr>
    <th scope="row">{choices.shown_names[player]}</th>
    for other in members {
      if other != player
          and own.first_where(id => timetable.draw.matches[id].has(:player(other))) is some(id) {
        slot = progress.slots[id]
        <td
          class="meeting"
          class.on={playback.is_on(id)}
          class.over={playback.is_over(id)}
          data-tip="#{progress.plan.number(id)}, on screen {slot.screen + 1}"
        >
          if progress.sheet.scores[id] is some(score) {
            <span class="games" class.won={score.winner == player}>
              "{score.games_of(player)}–{score.games_of(other)} "
            </span>
          }
          {words.clock(timetable.evening, slot.start)}
        </td>
      } else {
        <td></td>
      }
    }
  </tr>
}
