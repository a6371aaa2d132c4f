import test_tabs { BrowserTab, css, open_tab, role }
import ./helpers { enter, sample_after }

with test_tabs

test "one minute either side of the evening's end changes the headline" {
  (game_minutes, headline, warnings) = each(
    ("59", "Fits, with 1 min to spare", 0),
    ("60", "Fits, to the minute", 0),
    ("61", "Runs 1 min over", 1),
  )

  // The whole tournament is one game.
  tab = open_tab("/")
  enter(tab, "Players", "2")
  enter(tab, "Groups", "0")
  tab.click("Final, best of 1")
  tab.type("Time available", "1 h")
  enter(tab, "Minutes per game", game_minutes)
  expect tab.texts(css(".verdict h2")) == [headline]
  expect tab.count(css(".verdict.overruns")) == warnings
}

test "a series that's over early counts toward the longest wait and the first one out" {
  tab = open_tab("/")
  enter(tab, "Players", "4")
  enter(tab, "Groups", "0")
  enter(tab, "Minutes to swap seats", "0")
  tab.click("Playoff for third place")
  tab.click("Knockout, best of 7")

  // A semi-final that's won 4–0 is over at 19:40, and the other may go on until 20:10.
  expect tab.texts(css(".amount")) == ["4", "30 min", "19:40", "0"]
}

test "the sample fits with three groups and everyone through" {
  tab = open_tab("/")
  enter(tab, "Groups", "3")
  tab.type("Knockout rounds", "Quarter-finals: everyone")
  expect tab.is_checked("Playoff for third place")
  expect tab.is_visible("Fits, to the minute")
  expect tab.has_text(css(".verdict"), "12 matches, ending at 22:00")
}

fn open_three_group_winners(players: Str) -> BrowserTab {
  tab = open_tab("/")
  enter(tab, "Players", players)
  enter(tab, "Groups", "3")
  tab.type("Knockout rounds", "Semi-finals: group winners")
  tab.type("Second chances", "Two lives each")
  tab.click("Final, best of 3")
  tab
}

test "nine players fit with three group winners and two lives, in the same order when they don't" {
  tab = open_three_group_winners("9")
  tab.click("Knockout, best of 1")
  expect tab.is_visible("Fits, with 10 min to spare")
  expect tab.has_text(css(".verdict"), "14 matches, ending at 21:50")
  times = tab.texts(css(".meeting, .match-card"))
  tab.type("Time available", "1 h")
  expect tab.is_visible("Runs 1 h 50 min over")
  expect tab.texts(css(".meeting, .match-card")) == times
}

test "ten players fit on three screens, with three group winners and two lives" {
  tab = open_three_group_winners("10")
  enter(tab, "Screens", "3")
  tab.type("Time available", "3 h 45 min")
  expect tab.is_visible("Fits, with 10 min to spare")
  expect tab.has_text(css(".verdict"), "17 matches, ending at 22:35")
}

test "once there's a score, whatever still describes the plan says so" {
  (planned, scored) = (open_tab("/", browser: "phone"), sample_after(each(1, 13)))
  for place in [".verdict h2", ".figures"] {
    expect scored.texts(css(place)) == planned.texts(css(place))
  }

  expect scored.is_visible(
    "As planned: 13 matches, ending at 21:40 if every series goes full length"
  )
  for note in [
    "The headline and these figures describe the plan, whatever the scores.",
    "These rows describe the plan, whatever the scores.",
  ] {
    expect scored.is_visible(note) and not planned.is_visible(note)
  }

  for tab in [planned, scored] { tab.click(role(:tab, "Formats that fit")) }
  note = "These are plans for the whole evening, whatever the scores."
  expect scored.is_visible(note) and not planned.is_visible(note)
}

test "every tab says how the evening stands" {
  (matches, line) = each(
    (11, "The evening now ends by 21:30."),
    (13, "Ana is champion, Gus is runner-up and Ben is third. The evening ended at 21:20."),
  )
  expect sample_after(matches).texts(css(".so-far strong")) == [line]
}
