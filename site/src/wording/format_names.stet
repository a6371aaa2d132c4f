// How a format and its choices are named.
import ../rules/format { Format, PlayerCount, SecondChance }
import ./words

pub fn knockout_choice(format: Format, players: PlayerCount) -> Text {
  entrants = format.knockout_size(players)
  if entrants == 0 { return "None: the table decides" }
  "{opening_round(entrants)}: {who_qualifies(format, players)}"
}

table opening_round(entrants: Int) -> Str {
  2      => "A final"
  3..=4  => "Semi-finals"
  5..=8  => "Quarter-finals"
  9..=16 => "Round of 16"
  else   => "Round of 32"
}

fn who_qualifies(format: Format, players: PlayerCount) -> Text {
  if format.knockout_size(players) == players { return "everyone" }
  if format.groups == 1 { return "top {format.qualifiers}" }
  if format.qualifiers == 1 { "group winners" } else { "top {format.qualifiers} per group" }
}

pub table second_chance_name(choice: SecondChance) -> Str {
  :sudden_death   => "None"
  :losers_bracket => "Losers' bracket"
  :two_lives      => "Two lives each"
}

pub fn format_name(format: Format, players: PlayerCount) -> Text {
  var parts: List<Text> = match format.groups {
    0 => ["Straight knockout"]
    1 => ["League"]
    else => ["{format.groups} groups"]
  }

  if format.qualifiers > 0 { parts.push(knockout_choice(format, players)) }
  if format.second_chance != :sudden_death { parts.push(second_chance_name(format.second_chance)) }
  if format.has_third_place { parts.push("Playoff for third") }
  parts.join(" · ")
}

// Names only the stages that are played, and that have more than one game to a match.
pub fn series_lengths(format: Format, players: PlayerCount) -> Text {
  stages = [
    ("group matches", format.groups > 0, format.group_series),
    ("knockout", format.has_rounds_before_final(players), format.knockout_series),
    ("final", format.knockout_size(players) > 0, format.final_series),
  ]
  var parts = List<Text>()
  for (stage, is_played, series) in stages {
    if is_played and series != :single { parts.push("best-of-{series.most_games} {stage}") }
  }

  if parts.is_empty() { "Single games throughout" } else { "With {words.listing(parts)}" }
}
