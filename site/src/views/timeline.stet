// The parts of a chart that has a lane for each player or screen, and time running across it.
import ../rules/progress { Progress }
import ../rules/scale
import ../state/choices
import ../state/playback
import ../wording/words
import ./colors { color_of }

fn percent(minutes: Int) -> F64 { F64(minutes * 10_000 / playback.span) / 100.0 }

pub view Lane(label: view(), children: view()) {
  <div class="lane">
    <div class="label">label()</div>
    <div class="track">
      if playback.span > choices.evening.length {
        <Stretch class="overtime" from={choices.evening.length} to={playback.span}>""</Stretch>
      }
      children()
      if playback.minute is some(minute) { <div class="now" style.left="{percent(minute)}%"></div> }
    </div>
  </div>
}

pub view Stretch(from: Int, to: Int, children: view(), ...div) {
  <div class="stretch" style.left="{percent(from)}%" style.width="{percent(to - from)}%" ...>
    children()
  </div>
}

// This is handed its `progress`, since the screens follow the scores and the players' rows don't.
pub view MatchBlock(progress: Progress, id: Size, end: Int) {
  (sheet, number) = (progress.sheet, progress.plan.number(id))

  <Stretch
    class="block"
    from={progress.slots[id].start}
    to={end}
    style.background-color={color_of(sheet.draw.matches[id].stage)}
    data-tip={words.fixture(progress, choices.shown_names, id)}
  >
    <b class.tens={number >= 10} class.hundreds={number >= 100}>
      <span class="hash">"#"</span>"{number}"
    </b>
    <span class="stage">{words.match_name(sheet.draw, id)}</span>
    if sheet.scores[id] is some(score) {
      <span class="caption">
        <span class="who">{choices.shown_names[score.winner]}</span>" {score.won}–{score.lost}"
      </span>
    } else if sheet.count() > 0 and sheet.players(id) is not none {
      <span class="caption">
        <span class="who">{words.pairing(progress, choices.shown_names, id)}</span>
      </span>
    }
  </Stretch>
}

pub view Axis() {
  <div class="lane" aria-hidden="true">
    <div class="axis">
      for minute in scale.ticks(choices.evening.starts_at, playback.span) {
        <span style.left="{percent(minute)}%">{words.clock(choices.evening, minute)}</span>
      }
    </div>
  </div>
}
