// How times, seats and rounds are written.
import ./cuts { Phase }
import ./draw { Draw }
import ./evening { Evening, minutes_in_day }
import ./format { Format, PlayerCount, SecondChance, Series }
import ./matches { Score, Seat }
import ./outlook { Night }
import ./plan { Plan }
import ./progress { Progress }
import ./scoresheet { Podium, Scoresheet }
import ./standings { Standings, Tiebreak }
import ./timetable { Timetable }

pub fn clock(evening: Evening, minutes_in: Int) -> Text {
  minute = (evening.starts_at + minutes_in) % minutes_in_day
  time = "{(minute / 60).zero_pad(2)}:{(minute % 60).zero_pad(2)}"
  if minutes_in < minutes_in_day {
    time
  } else {
    "{time} +{(evening.starts_at + minutes_in) / minutes_in_day}d"
  }
}

pub fn duration(minutes: Int) -> Text {
  match (minutes / 60, minutes % 60) {
    (0, rest) => "{rest} min"
    (hours, 0) => "{hours} h"
    (hours, rest) => "{hours} h {rest} min"
  }
}

pub fn verdict(timetable: Timetable) -> Text {
  // The headline says "Fits" just when every series can go to its last game and be over in time.
  claim result.starts_with("Fits") == every id, slot in timetable.slots {
    most_games = timetable.draw.matches[id].series.most_games
    slot.start + most_games * timetable.evening.game_minutes <= timetable.evening.length
  }

  spare = timetable.evening.length - timetable.finish()
  if not timetable.fits() { return "Runs {duration(-spare)} over" }
  if spare == 0 { "Fits, to the minute" } else { "Fits, with {duration(spare)} to spare" }
}

pub fn group_name(group: Size) -> Text { "Group {Char('A' + u8(group))}" }

fn ordinal(number: Int) -> Text {
  if 11 <= number <= 13 { return "{number}th" }
  match number % 10 {
    1 => "{number}st"
    2 => "{number}nd"
    3 => "{number}rd"
    else => "{number}th"
  }
}

pub fn seat_name(plan: Plan, names: [Text], seat: Seat) -> Text {
  match seat {
    :player(player) => names[player]
    :place(group, rank) => "{ordinal(rank + 1)} in {group_name(group)}"
    :winner(id) => "Winner of #{plan.number(id)}"
    :loser(id) => "Loser of #{plan.number(id)}"
  }
}

// The player's own name, once it's known who takes the seat.
pub fn occupant_name(progress: Progress, names: [Text], seat: Seat) -> Text {
  player = progress.sheet.occupant(seat) else return seat_name(progress.plan, names, seat)
  names[player]
}

pub fn listing(items: [Text]) -> Text {
  if items.size <= 4 { return whole_listing(items) }
  "{items[..3].join(", ")} and {items.size - 3} more"
}

fn whole_listing(items: [Text]) -> Text {
  if items.size <= 1 { return items.join("") }
  "{items[..items.size - 1].join(", ")} and {items[items.size - 1]}"
}

pub fn who(names: [Text], players: [Size]) -> Text {
  if players.size == names.size {
    "Could be anyone"
  } else {
    "At risk: {listing(players.map(player => names[player]))}"
  }
}

pub fn round_name(draw: Draw, index: Size) -> Text {
  round = draw.rounds[index]
  match round.stage {
    :group(group) => group_name(group)
    :knockout if draw.has_second_chances() => "Winners' {numbered_round(draw, index)}"
    :knockout if round.ties.size == 2 => "Semi-final"
    :knockout if round.ties.size == 4 => "Quarter-final"
    :knockout => "Round of {round.ties.size * 2}"
    :second_chance => "Losers' {numbered_round(draw, index)}"
    :third_place => "Third place"
    :final => "Final"
    :decider => "Decider, if needed"
  }
}

fn numbered_round(draw: Draw, index: Size) -> Text {
  stage = draw.rounds[index].stage
  if draw.rounds[index + 1..].all(round => round.stage != stage) { return "final" }
  "round {draw.rounds[..index].count(round => round.stage == stage) + 1}"
}

pub fn match_name(draw: Draw, id: Size) -> Text {
  if draw.matches[id].stage is :group(group) { return group_name(group) }
  index = draw.rounds.find_where(round => round.ties.has(:played(id)))
  round_name(draw, index else panic("a knockout match is in no round"))
}

pub fn knockout_choice(format: Format, players: PlayerCount) -> Text {
  entrants = format.knockout_size(players)
  if entrants == 0 { return "None: the table decides" }
  "{opening_round(entrants)}: {who_qualifies(format, players)}"
}

table opening_round(entrants: Int) -> Str {
  2      => "A final"
  3..=4  => "Semi-finals"
  5..=8  => "Quarter-finals"
  9..=16 => "Round of 16"
  else   => "Round of 32"
}

fn who_qualifies(format: Format, players: PlayerCount) -> Text {
  if format.knockout_size(players) == players { return "everyone" }
  if format.groups == 1 { return "top {format.qualifiers}" }
  if format.qualifiers == 1 { "group winners" } else { "top {format.qualifiers} per group" }
}

pub table second_chance_name(choice: SecondChance) -> Str {
  :sudden_death   => "None"
  :losers_bracket => "Losers' bracket"
  :two_lives      => "Two lives each"
}

pub fn format_name(format: Format, players: PlayerCount) -> Text {
  var parts: List<Text> = match format.groups {
    0 => ["Straight knockout"]
    1 => ["League"]
    else => ["{format.groups} groups"]
  }

  if format.qualifiers > 0 { parts.push(knockout_choice(format, players)) }
  if format.second_chance != :sudden_death { parts.push(second_chance_name(format.second_chance)) }
  if format.has_third_place { parts.push("Playoff for third") }
  parts.join(" · ")
}

// Names only the stages that are played, and that have more than one game to a match.
pub fn series_lengths(format: Format, players: PlayerCount) -> Text {
  stages = [
    ("group matches", format.groups > 0, format.group_series),
    ("knockout", format.has_rounds_before_final(players), format.knockout_series),
    ("final", format.knockout_size(players) > 0, format.final_series),
  ]
  var parts = List<Text>()
  for (stage, is_played, series) in stages {
    if is_played and series != :single { parts.push("best-of-{series.most_games} {stage}") }
  }

  if parts.is_empty() { "Single games throughout" } else { "With {listing(parts)}" }
}

pub const not_needed = "Not needed"

pub fn pairing(progress: Progress, names: [Text], id: Size) -> Text {
  if not progress.sheet.is_needed(id) { return not_needed }
  played = progress.sheet.draw.matches[id]
  "{occupant_name(progress, names, played.home)} v {occupant_name(progress, names, played.away)}"
}

pub fn who_won(names: [Text], score: Score) -> Text {
  "{names[score.winner]} won {score.won}–{score.lost}"
}

// A match's round, and its length if that's more than a game.
pub fn match_kind(sheet: Scoresheet, id: Size) -> Text {
  series = sheet.series(id)
  length = if series == :single { "" } else { ", best of {series.most_games}" }
  "{match_name(sheet.draw, id)}{length}"
}

// One line that says all about a match.
pub fn fixture(progress: Progress, names: [Text], id: Size) -> Text {
  (plan, sheet, slot) = (progress.plan, progress.sheet, progress.slots[id])
  (number, screen) = (plan.number(id), slot.screen + 1)
  if not sheet.is_needed(id) { return "#{number}, screen {screen}: {not_needed} (Decider)" }
  when = "#{number} at {clock(plan.timetable.evening, slot.start)}, screen {screen}"
  ending = if sheet.scores[id] is some(score) { ". {who_won(names, score)}" } else { "" }
  "{when}: {pairing(progress, names, id)} ({match_kind(sheet, id)}){ending}"
}

pub fn games(draw: Draw, night: Night) -> Text {
  most = night.matches.sum(id => draw.matches[id].series.most_games)
  if most == night.games { most.with_noun("game", "games") } else { "{night.games}–{most} games" }
}

pub fn order_of_play(progress: Progress, names: [Text]) -> Text {
  (evening, finish) = (progress.plan.timetable.evening, progress.finish())
  fixtures = progress.plan.order.map(id => fixture(progress, names, id)).join("\n")
  outcome = if progress.sheet.podium() is some(podium) { "\n{honors(names, podium)}" } else { "" }
  "Game night: from {clock(evening, 0)}, and over by {clock(evening, finish)}\n{fixtures}{outcome}"
}

pub fn ending(progress: Progress) -> Text {
  time = clock(progress.plan.timetable.evening, progress.finish())
  if progress.sheet.podium() is none {
    "The evening now ends by {time}."
  } else {
    "The evening ended at {time}."
  }
}

pub fn honors(names: [Text], podium: Podium) -> Text {
  var parts: List<Text> = [
    "{names[podium.champion]} is champion",
    "{names[podium.runner_up]} is runner-up",
  ]
  if podium.third is some(third) { parts.push("{names[third]} is third") }
  "{listing(parts)}."
}

// What entering or clearing a score did. `cleared` has the other matches that lost theirs.
pub fn receipt(plan: Plan, names: [Text], id: Size, score: Score?, cleared: [Size]) -> Text {
  own = if score is some(entered) {
    "#{plan.number(id)}: {who_won(names, entered)}."
  } else {
    "#{plan.number(id)} has no score now."
  }

  if cleared.is_empty() { return own }
  others = whole_listing(cleared.map(it => "#{plan.number(it)}"))
  "{own} {others} {if cleared.size == 1 { "was" } else { "were" }} cleared."
}

// What choosing this length for a phase did. `sheet` is as that left it.
pub fn cut_receipt(sheet: Scoresheet, phase: Phase, series: Series) -> Text {
  change = if sheet.cuts.has(phase) { "cut" } else { "back" }
  "{phase.label} is {change} to best of {series.most_games}."
}

// A sentence for each tie in a table, which says what settled it.
pub fn tie_notes(standings: Standings, names: [Text]) -> List<Text> {
  var notes = List<Text>()
  for at, tie in standings.ties {
    first = tie.players[0]
    row = standings.rows.first_where(it => it.player == first) else panic("a tie is in its table")
    is_again = standings.ties[..at].any(earlier => earlier.players.has(first))
    level = if is_again {
      "are still level"
    } else {
      "have {row.won.with_noun("win", "wins")} each"
    }

    players = whole_listing(tie.players.map(player => names[player]))
    notes.push("{players} {level}, and are ranked by {tiebreak(tie.settled_by, tie.players.size)}.")
  }

  notes
}

table tiebreak(step: Tiebreak, players: Int) -> Str {
  :between_them | 2 => "their own match"
  :between_them | _ => "wins in the matches between them"
  :games        | _ => "games won minus games lost"
  :seed         | _ => "seed"
}
