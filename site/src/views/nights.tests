import test_tabs { css, open_tab }
import ./helpers { enter, sample_after }

with test_tabs

test "each player's row shows their shortest evening" {
  tab = open_tab("/")
  expect tab.texts(css(".nights strong")) == ["Ana", "Ben", "Cleo", "Dev", "Emi", "Finn", "Gus"]
  expect tab.texts(css(".nights small")) == [
    "3 games · waits 20 min · done 20:10",
    "2 games · waits 30 min · done 19:55",
    "2 games · waits 20 min · done 19:55",
    "3 games · waits 35 min · done 20:10",
    "3 games · waits 20 min · done 19:55",
    "2 games · waits 15 min · done 19:40",
    "3 games · waits 20 min · done 19:55",
  ]
}

test "Finn waits longest if he goes through, and plays most if he wins" {
  tab = open_tab("/")
  tab.click("Idle longest")
  expect tab.texts(css(".nights small"))[5].ends_with("waits 35 min · done 21:10")
  tab.click("Winning it all")
  expect tab.texts(css(".nights small"))[5] == "7–10 games · waits 35 min · done 21:20"
}

test "a series is drawn as far as its soonest end, and no finalist is done before the end" {
  tab = open_tab("/")
  tab.resize(1440, 900)
  expect tab.count(css(".nights .gone")) == 7
  tab.click("Winning it all")
  expect tab.count(css(".nights .gone")) == 0
  track = tab.bounding_box(css(".nights .lane:nth-of-type(1) .track"))
  final = tab.bounding_box(css(".nights .lane:nth-of-type(1) .block[data-tip^='#13 ']"))
  expect (final.width / track.width * 180.0).round() == 30.0
}

test "a wait is drawn where it falls in the evening" {
  tab = open_tab("/")
  tab.resize(1440, 900)
  track = tab.bounding_box(css(".nights .lane:nth-of-type(4) .track"))
  wait = tab.bounding_box(css(".nights .lane:nth-of-type(4) .idle"))
  expect ((wait.x - track.x) / track.width * 180.0).round() == 25.0
  expect (wait.width / track.width * 180.0).round() == 35.0
  expect tab.texts(css(".nights .lane:nth-of-type(4) .block b")) == ["#2", "#4", "#9"]
  expect tab.texts(css(".nights .lane:nth-of-type(4) .early")) == ["done 1 h 30 min before the end"]
}

test "the rows follow the party as it shrinks, and mark the time that runs over" {
  tab = open_tab("/")
  expect tab.count(css(".overtime")) == 0
  enter(tab, "Players", "2")
  tab.type("Time available", "15 min")
  expect tab.texts(css(".nights strong")) == ["Ana", "Ben"]
  expect tab.count(css(".nights .overtime")) == 2
}

test "the clock's line passes behind the words that say how early someone is done" {
  tab = open_tab("/")
  tab.resize(1440, 900)

  // Finn is gone from minute 40 to 160, so this is the middle of his words.
  tab.type("Time in the evening", "100")
  words = css(".nights .lane:nth-of-type(6) .early")
  (box, line) =
    (tab.bounding_box(words), tab.bounding_box(css(".nights .lane:nth-of-type(6) .now")))
  expect box.overlaps(line)

  // This fails if the pointer would hit something that's on top of them.
  tab.point_at(words, line.x + 1.0 - box.x, box.height / 2.0)
}

test "scores change nothing in the players' rows" {
  (planned, scored) = (open_tab("/", browser: "phone"), sample_after(13))
  for tab in [planned, scored] { tab.click("Winning it all") }
  expect scored.texts(css(".nights .lane")) == planned.texts(css(".nights .lane"))
  final = css(".nights .lane:nth-of-type(1) .block[data-tip^='#13 ']")
  expect scored.attribute(final, "data-tip")
    == "#13 at 20:50, screen 2: Winner of #10 v Winner of #11 (Final, best of 5)"
  expect scored.attribute(final, "style") == planned.attribute(final, "style")
}
