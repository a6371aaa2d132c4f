// The parts of a chart that has a lane for each player or screen, and time running across it.
import ../choices
import ../playback
import ../rules/scale
import ../rules/words
import ./colors { color_of }

fn percent(minutes: Int) -> F64 { F64(minutes * 10_000 / playback.span) / 100.0 }

pub view Lane(label: view(), children: view()) {
  <div class="lane">
    <div class="label">label()</div>
    <div class="track">
      if playback.span > choices.tonight.length {
        <Stretch class="overtime" from={choices.tonight.length} to={playback.span}>""</Stretch>
      }
      children()
      if playback.minute is some(minute) { <div class="now" style.left="{percent(minute)}%"></div> }
    </div>
  </div>
}

pub view Stretch(from: Int, to: Int, children: view(), ...div) {
  <div class="stretch" style.left="{percent(from)}%" style.width="{percent(to - from)}%" ...>
    children()
  </div>
}

pub view MatchBlock(id: Size, end: Int) {
  plan = choices.planned
  number = plan.number(id)

  <Stretch
    class="block"
    from={plan.timetable.slots[id].start}
    to={end}
    style.background-color={color_of(plan.timetable.draw.matches[id].stage)}
    data-tip={words.fixture(plan, choices.names, id)}
  >
    <b class.tens={number >= 10} class.hundreds={number >= 100}>
      <span class="hash">"#"</span>"{number}"
    </b>
    <span class="stage">{words.match_name(plan.timetable.draw, id)}</span>
  </Stretch>
}

pub view Axis() {
  <div class="lane" aria-hidden="true">
    <div class="axis">
      for minute in scale.ticks(choices.tonight.starts_at, playback.span) {
        <span style.left="{percent(minute)}%">{words.clock(choices.tonight, minute)}</span>
      }
    </div>
  </div>
}
