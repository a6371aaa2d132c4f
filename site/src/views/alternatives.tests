import test_tabs { css, open_tab, role }
import ./helpers { enter, rows }

with test_tabs

test "the formats for three players in an hour are listed, with the most games first" {
  tab = open_tab("/")
  tab.click(role(:tab, "Formats that fit"))
  enter(tab, "Players", "3")
  tab.type("Time available", "1 h")
  expect tab.is_visible("4 formats fit")

  // Three players can only use one screen, which has time for four matches.
  expect rows(tab, 6) == [
    "Straight knockout · Losers' bracket Single games throughout | 2 | 20 min | 19:40 | 19:55 | Use",
    "League Single games throughout | 2 | 20 min | 19:25 | 19:40 | Use",
    "League · A final: top 2 Single games throughout | 2 | 20 min | 19:25 | 19:55 | Use",
    "Straight knockout With best-of-3 final | 1 | 15 min | 19:10 | 19:45 | Use",
  ]
}

test "picking a format rescues an evening that ran over, and shows its bracket" {
  tab = open_tab("/")
  tab.type("Time available", "1 h")
  expect tab.is_visible("Runs 1 h 40 min over")
  tab.click(role(:tab, "Formats that fit"))
  tab.click("Use Straight knockout · Playoff for third")
  expect tab.is_visible("Fits, with 5 min to spare")
  expect tab.value("Groups") == "0" and tab.count(css(".match-card")) == 7
}

test "the page says so when nothing fits" {
  tab = open_tab("/")
  tab.type("Time available", "15 min")
  tab.click(role(:tab, "Formats that fit"))
  expect tab.is_visible("Nothing fits. Try shorter games, another screen or a longer evening.")
}

test "the list follows the switch for third place" {
  tab = open_tab("/")
  tab.type("Time available", "1 h")
  tab.click(role(:tab, "Formats that fit"))
  tab.click("Playoff for third place")

  // With three groups, the one semi-final is played beside Group A's last match.
  expect tab.texts(css(".format strong"))
    == ["Straight knockout", "3 groups · Semi-finals: group winners"]
}

test "a format that only fits without the playoff is listed, and is played without it" {
  tab = open_tab("/")
  enter(tab, "Screens", "1")
  tab.type("Time available", "1 h 30 min")
  tab.click(role(:tab, "Formats that fit"))

  // Six matches take 85 minutes, and a seventh would take 15 more.
  expect tab.texts(css(".format strong")).has("Straight knockout")
  tab.click("Use Straight knockout")
  expect tab.is_visible("Fits, with 5 min to spare")
  expect not tab.is_checked("Playoff for third place")
}

test "a knockout of two is listed with and without two lives each, but not with a losers' bracket" {
  tab = open_tab("/")
  tab.type("Second chances", "Losers' bracket")
  tab.type("Knockout rounds", "A final: group winners")
  tab.click(role(:tab, "Formats that fit"))
  final = "2 groups · A final: group winners"
  expect tab.texts(css(".format strong")).filter(it => it.starts_with(final)).sorted()
    == [final, "{final} · Two lives each"]
}

test "a format that only fits after the search is listed, and ends when the headline says" {
  tab = open_tab("/")
  tab.click(role(:tab, "Formats that fit"))
  name = "3 groups · Quarter-finals: everyone · Playoff for third"
  row = rows(tab, 6).first_where(it => it.starts_with(name)) else panic("it isn't listed")
  expect row.contains("With best-of-3 knockout and best-of-5 final")
    and row.ends_with("22:00 | Use")
  tab.click("Use {name}")
  expect tab.is_visible("Fits, to the minute")
}
