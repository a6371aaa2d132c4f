// Each group's table, and what settled its ties.
import fields
import extra/data_table
import ../rules/standings { Standing }
import ../state/choices
import ../state/scoring
import ../wording/results
import ../wording/words
import ./colors { color_of }

pub data TableRow { place: Text, name: Text, matches: Text, games: Text }
pub TableRow is fields.Fields

fn TableRow.new(rank: Size, standing: Standing, names: [Text]) -> TableRow {
  TableRow {
    place: "{rank + 1}",
    name: names[standing.player],
    matches: "{standing.won}–{standing.lost}",
    games: "{standing.games_won}–{standing.games_lost}",
  }
}

fn columns() -> List<data_table.Column> {
  [
    data_table.column("place", "#", sortable: false, width: 48),
    data_table.column("name", "Player", sortable: false, cell_class: "wrap"),
    data_table.column("matches", "Matches", sortable: false, width: 72, numeric: true),
    data_table.column("games", "Games", sortable: false, width: 72, numeric: true),
  ]
}

pub view GroupTables() {
  groups = choices.planned.timetable.draw.group_count()

  if groups > 0 {
    <section class="panel">
      <header>
        <hgroup>
          <h2>"Tables"</h2>
          <p class="hint">
            "Matches and games are won–lost. A tie goes to wins between those who are level, then to games won minus lost, and then to the higher seed."
          </p>
        </hgroup>
      </header>
      <div class="tables">
        for group in 0..groups { <GroupTable group={group}/> }
      </div>
    </section>
  }
}

view GroupTable(group: Size) {
  live standings = scoring.so_far.sheet.standings(group)
  live rows = List.filled_by(
    @standings.rows.size,
    at => TableRow(at, @standings.rows[at], choices.shown_names),
  )
  live table = data_table.table(@rows, row => row.place, columns(), is_paged: false)
  played = @standings.rows.sum(row => row.won)
  matches = choices.planned.timetable.draw.matches.count(it => it.stage == :group(group))

  <div class="group-table">
    <h3>
      <span class="stage-badge" style.background-color={color_of(:group(group))}>
        {words.group_name(group)}
      </span>
      " "
      <span class="hint">
        if played == matches { "Finished" } else { "So far, with {played} of {matches} played" }
      </span>
    </h3>
    <data_table.Table table={@table} label="{words.group_name(group)}'s table" cards={false}/>
    if played > 0 {
      for at, note in results.tie_notes(@standings, choices.shown_names) key at {
        <p class="hint tie-note">{note}</p>
      }
    }
  </div>
}
