// Every match in the order that it's played, to read out, paste into a chat or print.
import fields
import icons { Icon }
import extra/data_table
import ../rules/progress { Progress }
import ../state/choices
import ../state/scoring
import ../wording/chat
import ../wording/words
import ./colors { color_of }
import ./copying

pub data Fixture {
  id: Size,
  number: Int,
  time: Text,
  // The table indents the column after a number, which would leave a round's name too little room.
  screen: Text,
  round: Text,
  pairing: Text,
  best_of: Int,
}

pub Fixture is fields.Fields

fn Fixture.new(progress: Progress, names: [Text], id: Size) -> Fixture {
  (plan, sheet, slot) = (progress.plan, progress.sheet, progress.slots[id])
  (draw, evening) = (sheet.draw, plan.timetable.evening)
  time = "{words.clock(evening, slot.start)}–{words.clock(evening, slot.end)}"
  Fixture {
    id,
    number: plan.number(id),
    time: if sheet.is_needed(id) { time } else { "–" },
    screen: "{slot.screen + 1}",
    round: words.match_name(draw, id),
    pairing: words.pairing_and_result(progress, names, id),
    best_of: sheet.series(id).most_games,
  }
}

pub view OrderOfPlay() {
  live fixtures = choices.planned.order.map(id => Fixture(scoring.so_far, choices.shown_names, id))
  live columns = [
    data_table.column("number", "#", sortable: false, width: 56),
    data_table.column("pairing", "Match", sortable: false, cell_class: "wrap card-top"),
    data_table.column("time", "Time", sortable: false, width: 132, cell_class: "wrap"),
    data_table.column("screen", "Screen", sortable: false, width: 84),
    data_table.column("round", "Round", sortable: false, width: 164, cell_class: "wrap"),
    data_table.column("best_of", "Best of", sortable: false, width: 72),
  ]
  live table = data_table.table(@fixtures, fixture => "{fixture.id}", @columns, is_paged: false)

  <section class="panel order">
    <header>
      <hgroup>
        <h2>"Order of play"</h2>
        <p class="hint">
          if scoring.has_scores {
            "A match with a score lasts for its games, and the others have room for the whole series."
          } else {
            "Each slot leaves room for the whole series."
          }
        </p>
      </hgroup>
      <div class="row screen-only">
        <button
          on.click={copying.copy_text(
            "The order of play",
            chat.order_of_play(scoring.so_far, choices.typed_names),
          )}
        >
          <Icon name={icons.clipboard_copy}/>"Copy as text"
        </button>
        <button on.click={Window.print()}><Icon name={icons.printer}/>"Print"</button>
      </div>
    </header>
    <data_table.Table table={@table} label="Matches" class="in-pane listing">
      view cell(fixture, field) {
        if field == "round" {
          stage = choices.planned.timetable.draw.matches[fixture.id].stage
          <span class="stage-badge" style.background-color={color_of(stage)}>{fixture.round}</span>
        } else {
          {@table.cell_text(fixture, field)}
        }
      }
    </data_table.Table>
  </section>
}
