// The host's choices about how the tournament is played.

pub const max_players = 32
pub const max_groups = 8

pub type PlayerCount = Int where 2 <= it <= max_players
pub type GroupCount = Int where 0 <= it <= max_groups
pub type Qualifiers = Int where 0 <= it <= max_players

// A match is a series of games, which stops once someone has won more than half of them.
pub table Series | most_games: Int | fewest_games: Int {
  single         | 1               | 1
  best_of_3      | 3               | 2
  best_of_5      | 5               | 3
  best_of_7      | 7               | 4
}

claim every series: Series { series.fewest_games == series.most_games / 2 + 1 }

// With `two_lives`, the final is played again if it's the unbeaten finalist who loses it.
pub type SecondChance = sudden_death | losers_bracket | two_lives

pub data Format {
  groups: GroupCount = 0,
  // How many go through from each group. With 0, the one group's table decides the evening.
  qualifiers: Qualifiers = 2,
  second_chance: SecondChance = :sudden_death,
  has_third_place: Bool = false,
  group_series: Series = :single,
  knockout_series: Series = :single,
  final_series: Series = :single,
}

// A group needs at least two players.
pub fn most_groups(players: PlayerCount) -> GroupCount { min(players / 2, max_groups) }

pub fn Format.largest_group(self, players: PlayerCount) -> Qualifiers {
  if @groups == 0 { 0 } else { players.ceil_div(@groups) }
}

pub fn Format.knockout_size(self, players: PlayerCount) -> Size {
  if @groups == 0 { players } else { min(@groups * @qualifiers, players) }
}

// A playoff needs two beaten semi-finalists, and a losers' bracket settles third place by itself.
pub fn Format.allows_third_place(self, players: PlayerCount) -> Bool {
  @second_chance == :sudden_death and @knockout_size(players) >= 4
}

// With only two in the knockout, a losers' bracket would make their first match count for nothing.
pub fn Format.allows_losers_bracket(self, players: PlayerCount) -> Bool {
  @knockout_size(players) >= 3
}

// Returns the nearest format that this many people can play.
pub fn Format.for_players(self, players: PlayerCount) -> Format {
  claim result.groups * 2 <= players

  // Either one table or a knockout names the winner.
  claim result.knockout_size(players) >= 2 or (result.groups == 1 and result.qualifiers == 0)
  claim if result.has_third_place { result.allows_third_place(players) }
  claim if result.knockout_size(players) == 2 and @second_chance == :losers_bracket {
    result.second_chance == :sudden_death
  }

  // A choice is only changed if it can't be played.
  claim result.groups == min(@groups, players / 2)
  claim if result.groups > 0
      and result.groups * @qualifiers >= 2
      and (@qualifiers - 1) * result.groups < players {
    result.qualifiers == @qualifiers
  }

  claim if result.groups == 1 and @qualifiers == 0 { result.qualifiers == 0 }
  claim if result.knockout_size(players) > 2
      or (result.knockout_size(players) == 2 and @second_chance != :losers_bracket) {
    result.second_chance == @second_chance
  }

  claim if result.allows_third_place(players) { result.has_third_place == @has_third_place }
  claim result.group_series == @group_series
    and result.knockout_series == @knockout_series
    and result.final_series == @final_series

  var format = Format { ..self, groups: min(@groups, most_groups(players)) }
  format.qualifiers = min(@qualifiers, format.largest_group(players))
  if format.groups == 1 and format.qualifiers == 1 { format.qualifiers = 2 }
  if format.groups > 1 and format.qualifiers == 0 { format.qualifiers = 1 }
  if format.knockout_size(players) == 0 { format.second_chance = :sudden_death }
  if format.second_chance == :losers_bracket and not format.allows_losers_bracket(players) {
    format.second_chance = :sudden_death
  }

  if not format.allows_third_place(players) { format.has_third_place = false }
  format
}

pub fn Format.qualifier_choices(self, players: PlayerCount) -> List<Qualifiers> {
  var choices = List<Qualifiers>()
  for qualifiers in 0..=@largest_group(players) {
    adjusted = Format { ..self, qualifiers }.for_players(players)
    if adjusted.qualifiers == qualifiers { choices.push(qualifiers) }
  }

  choices
}

pub fn Format.has_rounds_before_final(self, players: PlayerCount) -> Bool {
  @knockout_size(players) > 2 or @second_chance != :sudden_death
}
