import ../wording/words
import ./evening { Evening }

expect ["12", " 12 ", "١٢", "１２"].all(typed => whole_number(typed) == 12)
expect ["2.5", "2,5", "", "ten", "1 2"].all(typed => whole_number(typed) is none)

expect ["09:30", "9:30", "9.30", "930", " 0930 "].all(typed => time_of_day(typed) == 9 * 60 + 30)
expect time_of_day("19") == 19 * 60

expect [
  "", "24:00", "19:60", "19:5", ":30", "-1", "19300", "7:00 PM", "99999999999999999999:00",
].all(typed => time_of_day(typed) is none)

test "every time reads back as the page writes it" {
  for starts_at in 0..24 * 60 {
    expect time_of_day(words.clock(Evening { starts_at }, 0)) == starts_at
  }
}
