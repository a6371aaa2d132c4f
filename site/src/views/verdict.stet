// Whether the format fits the evening, and what it costs the unluckiest players.
import icons { Icon }
import ../rules/outlook
import ../state/choices
import ../state/scoring
import ../wording/headline
import ../wording/results
import ../wording/words

pub view Verdict() {
  (plan, timetable) = (choices.planned, choices.planned.timetable)
  (evening, finish) = (timetable.evening, timetable.finish())

  <header class="verdict" class.overruns={not timetable.fits()} role="status">
    <Icon name={if timetable.fits() { icons.circle_check } else { icons.alarm_clock }}/>
    <h2>{headline.verdict(timetable)}</h2>
    <p>
      if scoring.has_scores { <strong>"As planned: "</strong> }
      "{plan.order.size.with_noun("match", "matches")}, ending at {words.clock(evening, finish)} "
      "if every series goes full length"
    </p>
  </header>
}

pub view Figures() {
  (plan, names) = (choices.planned, choices.shown_names)
  games = outlook.fewest_games(plan.outlooks)
  wait = outlook.longest_wait(plan.outlooks)
  exit = outlook.first_out(plan.outlooks)
  draw = plan.timetable.draw
  byes = (draw.byes() + draw.later_byes()).map(seat => words.seat_name(plan, names, seat))

  <dl class="figures">
    <Figure
      title="Fewest games"
      amount="{games.amount}"
      detail={headline.who(names, games.players)}
    />
    <Figure
      title="Longest wait"
      amount={words.duration(wait.amount)}
      detail={if wait.amount == 0 { "Nobody waits" } else { headline.who(names, wait.players) }}
    />
    <Figure
      title="First one out"
      amount={words.clock(plan.timetable.evening, exit.amount)}
      detail={headline.who(names, exit.players)}
    />
    <Figure
      title="Byes"
      amount="{byes.size}"
      detail={if byes.is_empty() { "Nobody gets a free pass" } else { "For {words.listing(byes)}" }}
    />
  </dl>
}

view Figure(title: Str, amount: Str, detail: Str) {
  <div><dt>{title}</dt><dd class="amount">{amount}</dd><dd class="detail">{detail}</dd></div>
}

// Goes under the figures, once there's a score.
pub view SoFar() {
  (progress, names) = (scoring.so_far, choices.shown_names)

  <p class="so-far">
    <span class="hint">
      "The headline and these figures describe the plan, whatever the scores. "
    </span>
    <strong>
      if progress.sheet.podium() is some(podium) { "{results.honors(names, podium)} " }
      {results.ending(progress)}
    </strong>
  </p>
}
