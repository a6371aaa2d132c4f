import test_tabs { css, open_tab }
import ./helpers { enter }

with test_tabs

test "one minute either side of the evening's end changes the headline" {
  (game_minutes, headline, warnings) = each(
    ("59", "Fits, with 1 min to spare", 0),
    ("60", "Fits, to the minute", 0),
    ("61", "Runs 1 min over", 1),
  )

  // The whole tournament is one game.
  tab = open_tab("/")
  enter(tab, "Players", "2")
  enter(tab, "Groups", "0")
  tab.click("Final, best of 1")
  tab.type("Time available", "1 h")
  enter(tab, "Minutes per game", game_minutes)
  expect tab.texts(css(".verdict h2")) == [headline]
  expect tab.count(css(".verdict.overruns")) == warnings
}

test "a series that's over early counts toward the longest wait and the first one out" {
  tab = open_tab("/")
  enter(tab, "Players", "4")
  enter(tab, "Groups", "0")
  enter(tab, "Minutes to swap seats", "0")
  tab.click("Playoff for third place")
  tab.click("Knockout, best of 7")

  // A semi-final that's won 4–0 is over at 19:40, and the other may go on until 20:10.
  expect tab.texts(css(".amount")) == ["4", "30 min", "19:40", "0"]
}
