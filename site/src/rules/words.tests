import ./format { Format }

expect [5, 310, 1445].map(minutes => clock(Evening {}, minutes)) == ["19:05", "00:10", "19:05 +1d"]
expect [0, 59, 60, 135].map(duration) == ["0 min", "59 min", "1 h", "2 h 15 min"]
expect [1, 2, 3, 4, 12, 21].map(ordinal) == ["1st", "2nd", "3rd", "4th", "12th", "21st"]
expect listing(["A", "B", "C", "D"]) == "A, B, C and D"
expect listing(["A", "B", "C", "D", "E"]) == "A, B, C and 2 more"

fn round_names(draw: Draw) -> List<Text> {
  List.filled_by(draw.rounds.size, index => round_name(draw, index))
}

expect round_names(Draw(9, Format { has_third_place: true }))
  == ["Round of 16", "Quarter-final", "Semi-final", "Third place", "Final"]

expect round_names(Draw(4, Format { second_chance: :losers_bracket }))
  == ["Winners' round 1", "Winners' final", "Losers' round 1", "Losers' final", "Final"]

expect who(["Ana", "Ben", "Cleo"], [0, 2]) == "At risk: Ana and Cleo"
expect who(["Ana", "Ben", "Cleo"], [0, 1, 2]) == "Could be anyone"

expect [1439, 1440].map(minutes => clock(Evening {}, minutes)) == ["18:59", "19:00 +1d"]
expect [11, 13].map(ordinal) == ["11th", "13th"]

test "a series length is only given for a stage that's played" {
  long = Format { group_series: :best_of_3, knockout_series: :best_of_5, final_series: :best_of_7 }
  expect series_lengths(long, 2) == "With best-of-7 final"
  expect series_lengths(long, 3) == "With best-of-5 knockout and best-of-7 final"
  expect series_lengths(Format { ..long, second_chance: :two_lives }, 2) == series_lengths(long, 3)
  expect series_lengths(Format { ..long, groups: 1, qualifiers: 0 }, 3)
    == "With best-of-3 group matches"
}
