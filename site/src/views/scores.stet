// Where the host keeps score: what's next on each screen, the cuts, and a card for every match.
import icons { Icon }
import ../rules/matches { Score }
import ../rules/scoresheet { Podium }
import ../state/choices
import ../state/scoring
import ../wording/results
import ../wording/words
import ./clicks
import ./colors { color_of }
import ./cut_controls { CutControls }
import ./group_tables { GroupTables }
import ./receipts { enter_score }

pub view Scores() {
  <section class="panel next" tabindex="-1">
    if scoring.so_far.sheet.podium() is some(podium) {
      <TopThree podium={podium}/>
    } else {
      <UpNext/>
    }
  </section>
  <CutControls/>
  <GroupTables/>
  <AllMatches/>
}

view UpNext() {
  progress = scoring.so_far

  <header>
    <hgroup>
      <h2>"Next on each screen"</h2>
      <p class="hint">"Tap the score beside the winner's name."</p>
    </hgroup>
    <strong class="ending">{results.ending(progress)}</strong>
  </header>
  <ul class="cards">
    for screen in 0..choices.evening.screens {
      if progress.next_on(screen) is some(id) {
        <ScoreCard id={id} is_next={true} key={id}/>
      } else {
        <li class="free">"Screen {screen + 1} has no match to come."</li>
      }
    }
  </ul>
}

view TopThree(podium: Podium) {
  <header>
    <h2>"The result"</h2>
    <strong class="ending">{results.ending(scoring.so_far)}</strong>
  </header>
  <dl class="podium">
    <div class="champion">
      <dt><Icon name={icons.trophy}/>"Champion"</dt>
      <dd>{choices.shown_names[podium.champion]}</dd>
    </div>
    <div><dt>"Runner-up"</dt><dd>{choices.shown_names[podium.runner_up]}</dd></div>
    if podium.third is some(third) {
      <div><dt>"Third"</dt><dd>{choices.shown_names[third]}</dd></div>
    }
  </dl>
}

view AllMatches() {
  <section class="panel matches" tabindex="-1">
    <header>
      <hgroup>
        <h2>"All matches"</h2>
        <p class="hint">"Scores can come in any order. To change one, tap another."</p>
      </hgroup>
      <button
        class="screen-only"
        disabled={not scoring.has_scores}
        on.click={await scoring.ask_to_clear_scores()}
      >
        "Clear all scores"
      </button>
    </header>
    <ul class="cards">
      for id in choices.planned.order { <ScoreCard id={id} is_next={false}/> }
    </ul>
  </section>
}

view ScoreCard(id: Size, is_next: Bool) {
  live number = choices.planned.number(id)
  live is_needed = scoring.so_far.sheet.is_needed(id)
  live heading = words.number_and_time(scoring.so_far, id)
  live screen = scoring.so_far.slots[id].screen
  live score = scoring.so_far.sheet.scores[id]
  live players = scoring.so_far.sheet.players(id)
  live series = scoring.so_far.sheet.series(id)
  drawn = choices.planned.timetable.draw.matches[id]

  <li class="score-card" data-number="{@number}" style.--stage={color_of(drawn.stage)}>
    <div class="when">
      <strong>{@heading}</strong>
      " "<span>"Screen {@screen + 1}"</span>
    </div>
    <div class="kind">
      <span class="hint">{words.match_kind(scoring.so_far.sheet, id)}</span>
      if @score is not none {
        <button
          class="link screen-only"
          aria-label="Clear #{@number}"
          on.click={enter_score(id, none)}
        >
          "Clear"
        </button>
      }
    </div>
    if not @is_needed {
      <p class="unneeded">{words.not_needed}</p>
    } else if @players is some((home, away)) {
      for at, (winner, loser) in [(home, away), (away, home)] key at {
        <div class="side" class.won={@score?.winner == winner}>
          <span class="name">{choices.shown_names[winner]}</span>
          for lost in 0..@series.fewest_games {
            offered = Score { winner, loser, won: @series.fewest_games, lost }

            // The next match takes this card's place, and a double tap mustn't score that too.
            <button
              aria-label="#{@number}: {words.who_won(choices.typed_names, offered)}"
              aria-pressed={@score == offered}
              on.click={if not (is_next and clicks.is_repeat(event)) { enter_score(id, offered) }}
            >
              "{offered.won}–{offered.lost}"
            </button>
          }
        </div>
      }
    } else {
      for at, seat in [drawn.home, drawn.away] key at {
        <div class="side waiting">
          <span class="name">{words.occupant_name(scoring.so_far, choices.shown_names, seat)}</span>
        </div>
      }
    }
  </li>
}
