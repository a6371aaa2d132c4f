// The buttons on Scores that cut the knockout or the final to a shorter series.
import ../rules/cuts { Phase }
import ../state/scoring
import ./fields { SeriesPicker }
import ./receipts { enter_cut }

pub view CutControls() {
  sheet = scoring.so_far.sheet
  offered = Phase.all.filter(phase => sheet.offers_cut(phase))

  if offered.is_empty() { return }

  <section class="panel cuts screen-only">
    <header>
      <hgroup>
        <h2>"Running late? Cut a series short"</h2>
        <p class="hint">
          "A match with a score keeps the length that it was played at, unless you clear it."
        </p>
      </hgroup>
    </header>
    <div class="lengths">
      for phase in offered {
        planned = phase.planned(sheet.draw) else panic("an offered phase is played")
        <SeriesPicker
          label="{phase.label} tonight"
          chosen={sheet.cuts.get(phase) else planned}
          longest={planned}
          on.change={enter_cut(phase, value)}
        />
      }
    </div>
  </section>
}
