test "a series length is only given for a stage that's played" {
  long = Format { group_series: :best_of_3, knockout_series: :best_of_5, final_series: :best_of_7 }
  expect series_lengths(long, 2) == "With best-of-7 final"
  expect series_lengths(long, 3) == "With best-of-5 knockout and best-of-7 final"
  expect series_lengths(Format { ..long, second_chance: :two_lives }, 2) == series_lengths(long, 3)
  expect series_lengths(Format { ..long, groups: 1, qualifiers: 0 }, 3)
    == "With best-of-3 group matches"
}
