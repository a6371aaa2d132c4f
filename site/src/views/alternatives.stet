// A table of the formats that fit, to compare and pick from.
import fields
import extra/data_table
import ../rules/format { Format }
import ../rules/outlook
import ../rules/plan { Plan }
import ../rules/suggestions
import ../state/choices
import ../state/scoring
import ../wording/format_names
import ../wording/words

pub data Alternative { id: Size, games: Int, wait: Int, first_out: Int, finish: Int }
pub Alternative is fields.Fields

fn Alternative.new(id: Size, plan: Plan) -> Alternative {
  Alternative {
    id,
    games: outlook.fewest_games(plan.outlooks).amount,
    wait: outlook.longest_wait(plan.outlooks).amount,
    first_out: outlook.first_out(plan.outlooks).amount,
    finish: plan.timetable.finish(),
  }
}

fn columns() -> List<data_table.Column> {
  [
    data_table.column("format", "Format", cell_class: "wrap", has_data: false),
    data_table.column("games", "Fewest games"),
    data_table.column("wait", "Longest wait"),
    data_table.column("first_out", "First one out"),
    data_table.column("finish", "Ends"),
    data_table.actions_column("Choose", width: 72),
  ]
}

pub view Alternatives(on.pick: Format) {
  // An alternative's id is the position of its format here.
  var formats: List<Format> = []
  var found: List<Alternative> = []
  var is_searching = true
  live has_third_place = choices.wanted_format.has_third_place
  live table = data_table.table(@found, it => "{it.id}", columns(), default_sort: "-games,wait")

  task search {
    restart on choices.players, choices.evening, @has_third_place

    (@formats, @found, @is_searching) = ([], [], true)
    var rested_at = Clock.monotonic()
    for shape in suggestions.shapes(choices.players, @has_third_place) {
      if suggestions.stretch_to_fit(choices.players, shape, choices.evening) is some(format) {
        @found.push(Alternative(@formats.size, Plan(choices.players, format, choices.evening)))
        @formats.push(format)
      }

      // A large party has hundreds of shapes, and the page has to stay usable meanwhile.
      if Clock.monotonic() - rested_at > 50ms {
        await sleep(1ms)
        rested_at = Clock.monotonic()
      }
    }

    @is_searching = false
  }

  <section class="panel">
    <header>
      <hgroup>
        <h2>
          if @is_searching {
            "Trying formats…"
          } else {
            {@found.size.with_noun("format fits", "formats fit")}
          }
        </h2>
        <p class="hint">
          "Each mix of groups, rounds and second chances is tried, with longer series where there's time."
        </p>
        if scoring.has_scores {
          <p class="hint">
            <strong>"These are plans for the whole evening, whatever the scores."</strong>
          </p>
        }
      </hgroup>
    </header>
    if not @found.is_empty() {
      <data_table.Table table={@table} label="Formats" class="in-pane listing">
        view cell(alternative, field) {
          format = @formats.get(alternative.id) else return
          <Cell alternative={alternative} format={format} field={field} on.pick={on.pick(format)}/>
        }
      </data_table.Table>
      if @table.page_count > 1 { <data_table.Footer table={@table}/> }
    } else if not @is_searching {
      <p class="empty">"Nothing fits. Try shorter games, another screen or a longer evening."</p>
    }
  </section>
}

view Cell(alternative: Alternative, format: Format, field: Str, on.pick) {
  name = format_names.format_name(format, choices.players)

  match field {
    "format" => <div class="format">
      <strong>{name}</strong>" "
      <span class="hint">{format_names.series_lengths(format, choices.players)}</span>
    </div>
    "games" => "{alternative.games}"
    "wait" => "{words.duration(alternative.wait)}"
    "first_out" => "{words.clock(choices.evening, alternative.first_out)}"
    "finish" => "{words.clock(choices.evening, alternative.finish)}"
    else => <button class="small" aria-label="Use {name}" on.click={on.pick()}>"Use"</button>
  }
}
