// What's said about the results: when the evening ends, the top three, and what settled a tie.
import ../rules/progress { Progress }
import ../rules/scoresheet { Podium }
import ../rules/standings { Standings, Tiebreak }
import ./words

pub fn ending(progress: Progress) -> Text {
  time = words.clock(progress.plan.timetable.evening, progress.finish())
  if progress.sheet.podium() is none {
    "The evening now ends by {time}."
  } else {
    "The evening ended at {time}."
  }
}

pub fn honors(names: [Text], podium: Podium) -> Text {
  var parts: List<Text> = [
    "{names[podium.champion]} is champion",
    "{names[podium.runner_up]} is runner-up",
  ]
  if podium.third is some(third) { parts.push("{names[third]} is third") }
  "{words.listing(parts)}."
}

// A sentence for each tie in a table, which says what settled it.
pub fn tie_notes(standings: Standings, names: [Text]) -> List<Text> {
  var notes = List<Text>()
  for at, tie in standings.ties {
    first = tie.players[0]
    row = standings.rows.first_where(it => it.player == first) else panic("a tie is in its table")
    is_again = standings.ties[..at].any(earlier => earlier.players.has(first))
    level = if is_again {
      "are still level"
    } else {
      "have {row.won.with_noun("win", "wins")} each"
    }

    players = words.whole_listing(tie.players.map(player => names[player]))
    notes.push("{players} {level}, and are ranked by {tiebreak(tie.settled_by, tie.players.size)}.")
  }

  notes
}

table tiebreak(step: Tiebreak, players: Int) -> Str {
  :between_them | 2 => "their own match"
  :between_them | _ => "wins in the matches between them"
  :games        | _ => "games won minus games lost"
  :seed         | _ => "seed"
}
