// What's said about the plan: whether it fits, and what it costs the players.
import ../rules/draw { Draw }
import ../rules/outlook { Night }
import ../rules/timetable { Timetable }
import ./words

pub fn verdict(timetable: Timetable) -> Text {
  // The headline says "Fits" just when every series can go to its last game and be over in time.
  claim result.starts_with("Fits") == every id, slot in timetable.slots {
    most_games = timetable.draw.matches[id].series.most_games
    slot.start + most_games * timetable.evening.game_minutes <= timetable.evening.length
  }

  spare = timetable.evening.length - timetable.finish()
  if not timetable.fits() { return "Runs {words.duration(-spare)} over" }
  if spare == 0 { "Fits, to the minute" } else { "Fits, with {words.duration(spare)} to spare" }
}

pub fn who(names: [Text], players: [Size]) -> Text {
  if players.size == names.size {
    "Could be anyone"
  } else {
    "At risk: {words.listing(players.map(player => names[player]))}"
  }
}

pub fn games(draw: Draw, night: Night) -> Text {
  most = night.matches.sum(id => draw.matches[id].series.most_games)
  if most == night.games { most.with_noun("game", "games") } else { "{night.games}–{most} games" }
}
