import test_tabs { BrowserTab, css, open_tab }
import ./helpers { enter, league_won_by_dev, on_scores, outcome, sample_after, score }

with test_tabs

fn standings(tab: BrowserTab) -> List<Text> {
  tab.texts(css(".group-table tbody td:not([colspan])")).chunks(4).list().map(row => row.join(" "))
}

test "the sample's tables say what settled each tie" {
  tab = on_scores(sample_after(8))
  expect tab.texts(css(".group-table h3"))
    == ["Group A So far, with 5 of 6 played", "Group B Finished"]
  score(tab, 9, "Ana won 1–0")
  expect standings(tab) == [
    "1 Gus 2–1 2–1",
    "2 Ana 2–1 2–1",
    "3 Emi 1–2 1–2",
    "4 Dev 1–2 1–2",
    "1 Ben 1–1 1–1",
    "2 Cleo 1–1 1–1",
    "3 Finn 1–1 1–1",
  ]

  expect tab.texts(css(".tie-note")) == [
    "Gus and Ana have 2 wins each, and are ranked by their own match.",
    "Emi and Dev have 1 win each, and are ranked by their own match.",
    "Ben, Cleo and Finn have 1 win each, and are ranked by seed.",
  ]

  score(tab, 8, "Ben won 1–0")
  expect standings(tab)[4..] == ["1 Ben 2–0 2–0", "2 Finn 1–1 1–1", "3 Cleo 0–2 0–2"]
  expect tab.count(css(".tie-note")) == 2
}

test "a tie that takes two steps has a sentence for each" {
  tab = on_scores(league_won_by_dev())
  expect standings(tab) == ["1 Dev 2–1 5–2", "2 Cleo 2–1 4–3", "3 Ben 2–1 4–3", "4 Ana 0–3 1–6"]
  expect tab.texts(css(".tie-note")) == [
    "Dev, Cleo and Ben have 2 wins each, and are ranked by games won minus games lost.",
    "Cleo and Ben are still level, and are ranked by their own match.",
  ]
}

test "three who are level in a league of five are ranked by the matches between them" {
  set_time_limit(120s)
  tab = on_scores(open_tab("/#AgEAAAAAAQICEwAMCgVBbmEKQmVuCkNsZW8KRGV2CkVtaeszosc"))
  for (winner, loser) in [
    ("Emi", "Ben"), ("Emi", "Cleo"), ("Emi", "Dev"), ("Cleo", "Ana"), ("Cleo", "Ben"),
    ("Ben", "Ana"), ("Ben", "Dev"), ("Ana", "Dev"), ("Ana", "Emi"), ("Dev", "Cleo"),
  ] {
    meeting = ".matches li:has([aria-label$='{loser} won 1–0'])"
    tab.click(css("{meeting} [aria-label$='{winner} won 1–0']"))
  }

  expect standings(tab)
    == ["1 Emi 3–1 3–1", "2 Cleo 2–2 2–2", "3 Ben 2–2 2–2", "4 Ana 2–2 2–2", "5 Dev 1–3 1–3"]
  expect tab.texts(css(".tie-note"))
    == ["Cleo, Ben and Ana have 2 wins each, and are ranked by wins in the matches between them."]
  expect outcome(tab) == "Emi, Cleo, Ben | The evening ended at 20:10."
}

test "a group with no scores has no ties to settle, and a straight knockout has no tables" {
  tab = on_scores(open_tab("/"))
  expect standings(tab).size == 7 and tab.count(css(".tie-note")) == 0 and tab.is_visible("Tables")
  enter(tab, "Groups", "0")
  expect not tab.is_visible("Tables")
}

test "a league of 32 has all of its rows, however far down the page they are" {
  set_time_limit(120s)
  tab = open_tab("/")
  enter(tab, "Players", "32")
  enter(tab, "Groups", "1")
  expect standings(on_scores(tab)).size == 32
}
