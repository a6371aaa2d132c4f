// How times, lists, seats, rounds and matches are written. The other files here build on these.
import ../rules/draw { Draw }
import ../rules/evening { Evening, minutes_in_day }
import ../rules/matches { Score, Seat }
import ../rules/plan { Plan }
import ../rules/progress { Progress }
import ../rules/scoresheet { Scoresheet }

pub fn clock(evening: Evening, minutes_in: Int) -> Text {
  minute = (evening.starts_at + minutes_in) % minutes_in_day
  time = "{(minute / 60).zero_pad(2)}:{(minute % 60).zero_pad(2)}"
  if minutes_in < minutes_in_day {
    time
  } else {
    "{time} +{(evening.starts_at + minutes_in) / minutes_in_day}d"
  }
}

pub fn duration(minutes: Int) -> Text {
  match (minutes / 60, minutes % 60) {
    (0, rest) => "{rest} min"
    (hours, 0) => "{hours} h"
    (hours, rest) => "{hours} h {rest} min"
  }
}

pub fn listing(items: [Text]) -> Text {
  if items.size <= 4 { return whole_listing(items) }
  "{items[..3].join(", ")} and {items.size - 3} more"
}

pub fn whole_listing(items: [Text]) -> Text {
  if items.size <= 1 { return items.join("") }
  "{items[..items.size - 1].join(", ")} and {items[items.size - 1]}"
}

pub fn group_name(group: Size) -> Text { "Group {Char('A' + u8(group))}" }

fn ordinal(number: Int) -> Text {
  if 11 <= number <= 13 { return "{number}th" }
  match number % 10 {
    1 => "{number}st"
    2 => "{number}nd"
    3 => "{number}rd"
    else => "{number}th"
  }
}

pub fn seat_name(plan: Plan, names: [Text], seat: Seat) -> Text {
  match seat {
    :player(player) => names[player]
    :place(group, rank) => "{ordinal(rank + 1)} in {group_name(group)}"
    :winner(id) => "Winner of #{plan.number(id)}"
    :loser(id) => "Loser of #{plan.number(id)}"
  }
}

// The player's own name, once it's known who takes the seat.
pub fn occupant_name(progress: Progress, names: [Text], seat: Seat) -> Text {
  player = progress.sheet.occupant(seat) else return seat_name(progress.plan, names, seat)
  names[player]
}

pub fn round_name(draw: Draw, index: Size) -> Text {
  round = draw.rounds[index]
  match round.stage {
    :group(group) => group_name(group)
    :knockout if draw.has_second_chances() => "Winners' {numbered_round(draw, index)}"
    :knockout if round.spots.size == 2 => "Semi-final"
    :knockout if round.spots.size == 4 => "Quarter-final"
    :knockout => "Round of {round.spots.size * 2}"
    :second_chance => "Losers' {numbered_round(draw, index)}"
    :third_place => "Third place"
    :final => "Final"
    :decider => "Decider, if needed"
  }
}

fn numbered_round(draw: Draw, index: Size) -> Text {
  stage = draw.rounds[index].stage
  if draw.rounds[index + 1..].all(round => round.stage != stage) { return "final" }
  "round {draw.rounds[..index].count(round => round.stage == stage) + 1}"
}

pub fn match_name(draw: Draw, id: Size) -> Text {
  if draw.matches[id].stage is :group(group) { return group_name(group) }
  index = draw.rounds.find_where(round => round.spots.has(:pairing(id)))
  round_name(draw, index else panic("a knockout match is in no round"))
}

pub const not_needed = "Not needed"

pub fn pairing(progress: Progress, names: [Text], id: Size) -> Text {
  if not progress.sheet.is_needed(id) { return not_needed }
  drawn = progress.sheet.draw.matches[id]
  "{occupant_name(progress, names, drawn.home)} v {occupant_name(progress, names, drawn.away)}"
}

pub fn who_won(names: [Text], score: Score) -> Text {
  "{names[score.winner]} won {score.won}–{score.lost}"
}

// As in "Gus v Cleo · Gus won 2–0", or just "Gus v Cleo" until there's a score.
pub fn pairing_and_result(progress: Progress, names: [Text], id: Size) -> Text {
  sides = pairing(progress, names, id)
  score = progress.sheet.scores[id] else return sides
  "{sides} · {who_won(names, score)}"
}

// As in "#10 · 20:15". A match that isn't needed has no time.
pub fn number_and_time(progress: Progress, id: Size) -> Text {
  number = "#{progress.plan.number(id)}"
  if not progress.sheet.is_needed(id) { return number }
  "{number} · {clock(progress.plan.timetable.evening, progress.slots[id].start)}"
}

// A match's round, and its length if that's more than a game.
pub fn match_kind(sheet: Scoresheet, id: Size) -> Text {
  series = sheet.series(id)
  length = if series == :single { "" } else { ", best of {series.most_games}" }
  "{match_name(sheet.draw, id)}{length}"
}

// One line that says all about a match.
pub fn fixture(progress: Progress, names: [Text], id: Size) -> Text {
  (plan, sheet, slot) = (progress.plan, progress.sheet, progress.slots[id])
  (number, screen) = (plan.number(id), slot.screen + 1)
  if not sheet.is_needed(id) { return "#{number}, screen {screen}: {not_needed} (Decider)" }
  when = "#{number} at {clock(plan.timetable.evening, slot.start)}, screen {screen}"
  ending = if sheet.scores[id] is some(score) { ". {who_won(names, score)}" } else { "" }
  "{when}: {pairing(progress, names, id)} ({match_kind(sheet, id)}){ending}"
}
