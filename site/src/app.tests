// The sample evening starts at 19:00, with games of 10 minutes and 5 between matches. Its nine
// group matches take five turns on two screens, so the semi-finals are at 20:15 and the final at
// 20:50.
import test_tabs { BrowserTab, css, open_tab, role, wait }
import ./rules/evening { Evening }
import ./rules/format { Format }
import ./rules/setup { Setup }
import ./views/helpers {
  cards, ends_by, enter, on_scores, open_scored, open_with_saved, sample_after, sample_results,
  saved_text, shared,
}

with test_tabs

test "the sample evening fits" {
  tab = open_tab("/")
  expect tab.is_visible("Fits, with 20 min to spare")
  expect tab.is_visible("13 matches, ending at 21:40 if every series goes full length")

  // Dev sits out from 19:25 to 20:00. Finn's group matches are over at 19:40.
  expect tab.texts(css(".amount")) == ["2", "35 min", "19:40", "0"]
  expect tab.texts(css(".detail")) == [
    "At risk: Ben, Cleo and Finn",
    "At risk: Dev and Finn",
    "At risk: Finn",
    "Nobody gets a free pass",
  ]
}

test "the example in README.md runs as shown" {
  set_time_limit(120s)
  tab = open_tab("/")
  expect tab.is_visible("Fits, with 20 min to spare")
  tab.click("Screens: one fewer")
  expect tab.is_visible("Runs 1 h 50 min over")

  format = "2 groups · A final: group winners"
  tab.click(role(:tab, "Formats that fit"))
  wait(10s)
  expect tab.is_visible("10 formats fit") and tab.texts(css(".format strong"))[1] == format
  tab.click("Use {format}")
  expect tab.is_visible("Fits, with 15 min to spare")
    and tab.texts(css(".amount"))[1] == "1 h 5 min"

  code = shared(tab)
  expect code == "AgIBAAEAAQEBEwAMCgVBbmEKQmVuCkNsZW8KRGV2CkVtaQpGaW5uCkd1c7d7ohw"
  friend = open_tab("/#{code}", browser: "phone")
  expect friend.is_visible("Opened that evening.")
  expect friend.texts(css("main")) == tab.texts(css("main"))

  expect cards(on_scores(tab), ".next") == ["#1 · 19:00 Screen 1, Ana, Gus"]
  tab.click(css(".next [aria-label='#1: Gus won 1–0']"))
  expect tab.is_visible("#1: Gus won 1–0.") and ends_by(tab, "21:45")
  expect cards(tab, ".next") == ["#2 · 19:15 Screen 1, Dev, Emi"]
}

test "on a phone the plan comes first, and nothing sticks out sideways" {
  tab = open_tab("/")
  tab.resize(360, 740)
  expect not tab.is_visible("Screens: one more")
  tab.click("Players, screens and format")
  expect tab.is_visible("Screens: one more")
  enter(tab, "Players", "12")
  enter(tab, "Groups", "1")
  for part in Part.all {
    tab.click(role(:tab, part.label))
    expect not tab.overflows_horizontally(css("html"))
  }
}

test "the largest tournament can be drawn" {
  set_time_limit(120s)
  tab = open_tab("/")
  enter(tab, "Players", "32")
  enter(tab, "Screens", "8")
  tab.type("Second chances", "Two lives each")
  enter(tab, "Groups", "1")
  tab.type("Knockout rounds", "Round of 32: everyone")
  expect tab.count(css(".screens .block")) == 496 + 63
  expect tab.texts(css(".amount"))[0] == "35"
}

test "nothing that someone clicks or types breaks the page" {
  set_time_limit(120s)
  open_tab("/").run_random_steps(120)
}

test "the longest names are drawn whole, in the groups, the bracket and the players' rows" {
  names = ["Maximiliane Weissman", "MOHAMMED ABDULLAH AL", "山田".repeat(10)]
  tab = open_tab("/")
  tab.resize(each(360, 1280), 800)
  if tab.is_visible("Players, screens and format") { tab.click("Players, screens and format") }
  enter(tab, "Players", "3")
  for at, old_name in ["Ana", "Ben", "Cleo"] { enter(tab, "Rename {old_name}", names[at]) }
  for place in [".group thead th", ".group tbody th", ".nights strong"] {
    expect tab.texts(css(place)) == names and not tab.overflows_horizontally(css(place))
  }

  enter(tab, "Groups", "0")
  expect tab.texts(css(".bracket .seat"))[..4] == names[..] + [names[0]]
  (seats, cards) =
    (tab.bounding_boxes(css(".match-card .seat")), tab.bounding_boxes(css(".match-card .body")))
  for at, seat in seats {
    expect seat.x + seat.width <= cards[at / 2].x + cards[at / 2].width
  }

  expect not tab.bounding_box(css(".bye .seat")).overlaps(tab.bounding_box(css(".bye .pass")))
  expect not tab.overflows_horizontally(css("html"))
}

test "nothing on any tab is too wide for the paper" {
  set_time_limit(120s)
  tab = open_tab("/")
  enter(tab, "Players", each("12", "32"))
  enter(tab, "Groups", "1")
  enter(tab, "Rename Ana", "Maximiliane Weissman")
  enter(tab, "Minutes per game", "5")
  tab.resize(720, 900)
  for part in Part.all {
    tab.click(role(:tab, part.label))
    tab.set_printing(true)
    frames = if part == :overview { ".group, .group th, .group td, .bracket" } else { ".listing" }
    expect not tab.overflows_horizontally(css("html, .panel, {frames}"))
    tab.set_printing(false)
  }
}

// The sample after its semi-finals, with long series and the longest names.
fn crowded_evening() -> BrowserTab {
  format = Format { ..Setup.sample().format, final_series: :best_of_7 }
  tab = open_scored(Setup { ..Setup.sample(), format }, sample_results[..11])
  enter(tab, "Rename Ana", "MOHAMMED ABDULLAH AL")
  enter(tab, "Rename Gus", "Maximilianeweissmann")
  tab
}

test "with scores, nothing is cut off on a phone or on paper" {
  set_time_limit(120s)
  tab = crowded_evening()
  (width, is_printed) = each((360, false), (720, true))
  tab.resize(width, 800)
  for part in Part.all {
    tab.click(role(:tab, part.label))
    tab.set_printing(is_printed)
    expect not tab.overflows_horizontally(css("html, .panel, [role=tablist]"))
    if part == :scores {
      expect not tab.overflows_horizontally(css(".score-card, .group-table :is(div, th, td)"))
    }

    tab.set_printing(false)
  }
}

test "a long name keeps clear of its games in the bracket" {
  tab = crowded_evening()
  boxes = tab.bounding_boxes(css(".match-card .won text"))
  expect boxes.size == 4 and not boxes[0].overlaps(boxes[1]) and not boxes[2].overlaps(boxes[3])
}

test "nothing that someone clicks or types breaks an evening that has scores" {
  set_time_limit(120s)
  tab = sample_after(11)
  tab.click(role(:tab, "Scores"))
  tab.run_random_steps(120)
}

const unreadable = "Your saved evening couldn't be read, so the sample is showing."

test "a saved code that's cut off gives the sample and a message, until a choice is changed" {
  tab = open_with_saved(`"AQICAAEAAQ"`)
  wait(1h)
  expect tab.is_visible(unreadable) and tab.is_visible("Fits, with 20 min to spare")
  enter(tab, "Screens", "3")
  expect not tab.is_visible(unreadable)
  tab.reload()
  expect tab.value("Screens") == "3" and not tab.is_visible(unreadable)
}

test "whatever is saved, the page shows that evening or says that it can't" {
  own = Setup { ..Setup.sample(), evening: Evening { screens: 5 } }.code()
  whole = "\"{own}\""
  at = each(0, 1, 2, 11, 21, own.size - 1)
  (saved, is_readable) = each(
    (whole, true),
    ("\"{own[..at]}\"", false),
    ("\"{own[..at]}_{own[at + 1..]}\"", false),
    (whole[..at + 1], false),
    (own[..at + 1], false),
    ("[{whole}]", false),
  )
  tab = open_with_saved(saved)
  expect tab.value("Screens") == if is_readable { "5" } else { "2" }
  expect tab.is_visible(unreadable) == not is_readable
}

test "a first visit has no message" { expect not open_tab("/").is_visible(unreadable) }

test "the message can be dismissed, which leaves what was saved alone" {
  tab = open_with_saved("AQICAAEAAQ")
  tab.click(role(:tab, "Order of play"))
  expect tab.is_visible(unreadable)
  tab.click("Dismiss")
  expect not tab.is_visible(unreadable) and saved_text(tab) == "AQICAAEAAQ"
}

test "a change ends the message for good, even if it's undone or can't be saved" {
  tab = open_with_saved(`"AQICAAEAAQ"`)
  tab.set_storage_full(each(false, true))
  tab.click("Screens: one more")
  expect not tab.is_visible(unreadable)
  tab.click("Undo")
  expect tab.value("Screens") == "2" and not tab.is_visible(unreadable)
}

test "a link doesn't keep the sample as if it were the evening that couldn't be read" {
  tab = open_with_saved(`"AQICAAEAAQ"`)
  tab.visit("/#{Setup { ..Setup.sample(), evening: Evening { screens: 5 } }.code()}")
  expect tab.is_visible("Opened that evening.") and not tab.is_visible(unreadable)
}
