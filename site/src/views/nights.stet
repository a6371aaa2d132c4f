// Each player's evening, to show who would go home early or sit idle longest.
import ../rules/outlook { Night, Outlook }
import ../state/choices
import ../state/scoring
import ../wording/headline
import ../wording/words
import ./timeline { Axis, Lane, MatchBlock, Stretch }

table Scenario  | label: Str       | meaning: Str {
  earliest_exit | "Out earliest"   | "the results that would end their evening soonest"
  most_idle     | "Idle longest"   | "the results that would give them their longest wait"
  unbeaten      | "Winning it all" | "their road to the title, if they never lose"
}

fn Scenario.night(self, outlook: Outlook) -> Night {
  match self {
    :earliest_exit => outlook.earliest_exit
    :most_idle => outlook.most_idle
    :unbeaten => outlook.unbeaten
  }
}

var scenario = Scenario.earliest_exit

pub view Nights() {
  <section class="panel nights">
    <header>
      <hgroup>
        <h2>"Everyone's evening"</h2>
        <p class="hint">"Each row follows one player through {@scenario.meaning}."</p>
        <p class="hint">"Matches start on time, and each series ends as soon as it can."</p>
        if scoring.has_scores {
          <p class="hint"><strong>"These rows describe the plan, whatever the scores."</strong></p>
        }
      </hgroup>
      <div class="segmented" role="group" aria-label="Results to follow">
        for choice in Scenario.all {
          <button aria-pressed={choice == @scenario} on.click={@scenario = choice}>
            {choice.label}
          </button>
        }
      </div>
    </header>
    for player, outlook in choices.planned.outlooks key player {
      <NightLane name={choices.shown_names[player]} night={@scenario.night(outlook)}/>
    }
    <Axis/>
  </section>
}

view NightLane(name: Str, night: Night) {
  wait = night.longest_wait
  timetable = choices.planned.timetable
  finish = timetable.finish()

  <Lane>
    view label() {
      <div class="lane-title">
        <strong>{name}</strong>
        <small>
          "{headline.games(timetable.draw, night)} · waits {words.duration(wait.minutes())} · done {words.clock(choices.evening, night.over_at)}"
        </small>
      </div>
    }
    <Stretch class="idle" from={wait.from} to={wait.to}>
      <span class="minutes">{words.duration(wait.minutes())}</span>
    </Stretch>
    // Whoever plays in the last match is there at the end, however soon that comes.
    if night.matches.all(id => timetable.slots[id].end < finish) {
      <Stretch class="gone" from={night.over_at} to={finish}>
        <span class="early">"done {words.duration(finish - night.over_at)} before the end"</span>
      </Stretch>
    }
    for id in night.matches {
      <MatchBlock progress={scoring.before_scores} id={id} end={timetable.soonest_end(id)}/>
    }
  </Lane>
}
