// The running clock, and what's on each screen through the evening.
import icons { Icon }
import ../state/choices
import ../state/playback
import ../state/scoring
import ../wording/words
import ./timeline { Axis, Lane, MatchBlock }

pub view Screens() {
  <section class="panel screens" aria-label="The running clock">
    <ClockControls/>
    for screen in 0..choices.evening.screens { <ScreenLane screen={screen}/> }
    <Axis/>
  </section>
}

view ClockControls() {
  minute = playback.minute else 0
  time = words.clock(choices.evening, minute)

  <div class="clock">
    <div class="dial">
      <button
        class="icon run"
        aria-label={if playback.is_running { "Pause the clock" } else { "Run the clock" }}
        on.click={playback.toggle()}
      >
        <Icon name={if playback.is_running { icons.pause } else { icons.play }}/>
      </button>
      <span class="time">{time}</span>
      if playback.minute is none {
        <span class="hint">"Play it through"</span>
      } else {
        <button class="ghost small" on.click={playback.move_to(none)}>"Rewind"</button>
      }
    </div>
    <input
      type="range"
      aria-label="Time in the evening"
      aria-valuetext={time}
      min="0"
      max={playback.span}
      value={minute}
      on.input={playback.move_to(value)}
    />
  </div>
}

view ScreenLane(screen: Size) {
  progress = scoring.so_far
  booked = progress.on_screen(screen)

  <Lane>
    view label() {
      <div class="lane-title">
        <strong>"Screen {screen + 1}"</strong>
        <small>
          if playback.minute is none {
            {booked.size.with_noun("match", "matches")}
          } else if booked.first_where(id => playback.is_on(id)) is some(id) {
            {words.pairing_and_result(progress, choices.shown_names, id)}
          } else {
            "Free"
          }
        </small>
      </div>
    }
    for id in booked {
      <MatchBlock progress={progress} id={id} end={progress.slots[id].end}/>
    }
  </Lane>
}
