// The sample evening starts at 19:00, with games of 10 minutes and 5 between matches. Its nine
// group matches take five turns on two screens, so the semi-finals are at 20:15 and the final at
// 20:50.
import test_tabs { css, open_tab }

with test_tabs

test "the sample evening fits" {
  tab = open_tab("/")
  expect tab.is_visible("Fits, with 20 min to spare")
  expect tab.is_visible("13 matches, ending at 21:40 if every series goes full length")

  // Dev sits out from 19:25 to 20:00. Finn's group matches are over at 19:40.
  expect tab.texts(css(".amount")) == ["2", "35 min", "19:40", "0"]
  expect tab.texts(css(".detail")) == [
    "At risk: Ben, Cleo and Finn",
    "At risk: Dev and Finn",
    "At risk: Finn",
    "Nobody gets a free pass",
  ]
}
