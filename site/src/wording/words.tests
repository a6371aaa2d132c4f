import ../rules/format { Format }

expect [5, 310, 1445].map(minutes => clock(Evening {}, minutes)) == ["19:05", "00:10", "19:05 +1d"]
expect [0, 59, 60, 135].map(duration) == ["0 min", "59 min", "1 h", "2 h 15 min"]
expect [1, 2, 3, 4, 12, 21].map(ordinal) == ["1st", "2nd", "3rd", "4th", "12th", "21st"]
expect listing(["A", "B", "C", "D"]) == "A, B, C and D"
expect listing(["A", "B", "C", "D", "E"]) == "A, B, C and 2 more"

fn round_names(draw: Draw) -> List<Text> {
  List.filled_by(draw.rounds.size, index => round_name(draw, index))
}

expect round_names(Draw(9, Format { has_third_place: true }))
  == ["Round of 16", "Quarter-final", "Semi-final", "Third place", "Final"]

expect round_names(Draw(4, Format { second_chance: :losers_bracket }))
  == ["Winners' round 1", "Winners' final", "Losers' round 1", "Losers' final", "Final"]

expect [1439, 1440].map(minutes => clock(Evening {}, minutes)) == ["18:59", "19:00 +1d"]
expect [11, 13].map(ordinal) == ["11th", "13th"]
