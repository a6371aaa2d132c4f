import test_tabs { css, open_tab }
import ./helpers { enter }

with test_tabs

test "one minute either side of the evening's end changes the headline" {
  (game_minutes, headline, warnings) = each(
    ("59", "Fits, with 1 min to spare", 0),
    ("60", "Fits, to the minute", 0),
    ("61", "Runs 1 min over", 1),
  )

  // The whole tournament is one game.
  tab = open_tab("/")
  enter(tab, "Players", "2")
  enter(tab, "Groups", "0")
  tab.click("Final, best of 1")
  tab.type("Time available", "1 h")
  enter(tab, "Minutes per game", game_minutes)
  expect tab.texts(css(".verdict h2")) == [headline]
  expect tab.count(css(".verdict.overruns")) == warnings
}
