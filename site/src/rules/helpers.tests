import random
import ./draw { Draw }
import ./format { Format, PlayerCount, SecondChance, most_groups }
import ./matches { Score }
import ./scoresheet { Scoresheet }

// The sample's code before any score, once its groups are over, and at the end. Codes that people
// have sent have to keep working, so these must never change.
pub const plain_sample = "AgICAAEAAQICEwAMCgVBbmEKQmVuCkNsZW8KRGV2CkVtaQpGaW5uCkd1c7sBUFk"

pub const sample_with_nine_scores =
  "AwICAAEAAQICEwAMCgUACREIARgBICEYCSgpEDEAGTAxIEFuYQpCZW4KQ2xlbwpEZXYKRW1pCkZpbm4KR3VzBO7fgA"

pub const finished_sample = "AwICAAEAAQICEwAMCgUADREIARgBICEYCSgpEDEAGTAxIDIQAggKEQMxQW5hCkJlbgpDbGVvCkRldgpFbWkKRmlubgpHdXP6KE3J"

// Returns each mix of groups, qualifiers, second chances and a playoff that this many can play.
pub fn every_shape(players: PlayerCount) -> List<Format> {
  var found = List<Format>()
  for groups in 0..=most_groups(players) {
    for qualifiers in 0..=(Format { groups }).largest_group(players) {
      for second_chance in SecondChance.all {
        for has_third_place in [false, true] {
          shape = Format { groups, qualifiers, second_chance, has_third_place }
          if shape.for_players(players) == shape { found.push(shape) }
        }
      }
    }
  }

  found
}

pub fn beat(winner: Size, loser: Size, won: Size = 1, lost: Size = 0) -> Score {
  Score { winner, loser, won, lost }
}

// Returns any finished series between the two who are in a match, if it takes a score.
pub fn any_score(sheet: Scoresheet, id: Size, edit rng: random.Rng) -> Score? {
  (home, away) = try sheet.players(id)
  (winner, loser) = if rng.below(2) == 0 { (home, away) } else { (away, home) }
  won = sheet.series(id).fewest_games
  Score { winner, loser, won, lost: rng.below(won) }
}

// Gives random scores to the matches before `end` that take one.
pub fn played_up_to(draw: Draw, end: Size, edit rng: random.Rng) -> Scoresheet {
  var sheet = Scoresheet(draw, Map())
  for id in 0..end { sheet = sheet.with_score(id, any_score(sheet, id, edit rng)) }
  sheet
}

// Each stage has a different length, so that mixing two up changes the answer.
pub fn with_mixed_series(shape: Format) -> Format {
  Format {
    ..shape,
    group_series: :best_of_3,
    knockout_series: :best_of_5,
    final_series: :best_of_7,
  }
}

// The stages differ here too, but as in the sample, whose groups play single games.
pub fn with_sample_series(shape: Format) -> Format {
  Format { ..shape, group_series: :single, knockout_series: :best_of_3, final_series: :best_of_5 }
}
