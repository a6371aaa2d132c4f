import ./format { Format, PlayerCount, SecondChance, most_groups }

// Returns each mix of groups, qualifiers, second chances and a playoff that this many can play.
pub fn every_shape(players: PlayerCount) -> List<Format> {
  var found = List<Format>()
  for groups in 0..=most_groups(players) {
    for qualifiers in 0..=(Format { groups }).largest_group(players) {
      for second_chance in SecondChance.all {
        for has_third_place in [false, true] {
          shape = Format { groups, qualifiers, second_chance, has_third_place }
          if shape.for_players(players) == shape { found.push(shape) }
        }
      }
    }
  }

  found
}
