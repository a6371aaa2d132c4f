import test_tabs { css, open_tab, role }
import ../rules/evening { Evening }
import ../rules/format { Format }
import ../rules/roster { Roster }
import ../rules/setup { Setup }
import ./helpers { enter, rows, sample_after, two_lives_won_by_ana }

with test_tabs

test "the order of play lists every match by time, and then by screen" {
  tab = open_tab("/")
  tab.click(role(:tab, "Order of play"))
  expect rows(tab, 6) == [
    "1 | Ana v Gus | 19:00–19:10 | 1 | Group A | 1",
    "2 | Dev v Emi | 19:00–19:10 | 2 | Group A | 1",
    "3 | Cleo v Finn | 19:15–19:25 | 1 | Group B | 1",
    "4 | Dev v Gus | 19:15–19:25 | 2 | Group A | 1",
    "5 | Ana v Emi | 19:30–19:40 | 1 | Group A | 1",
    "6 | Ben v Finn | 19:30–19:40 | 2 | Group B | 1",
    "7 | Emi v Gus | 19:45–19:55 | 1 | Group A | 1",
    "8 | Ben v Cleo | 19:45–19:55 | 2 | Group B | 1",
    "9 | Ana v Dev | 20:00–20:10 | 1 | Group A | 1",
    "10 | 1st in Group A v 2nd in Group B | 20:15–20:45 | 1 | Semi-final | 3",
    "11 | 1st in Group B v 2nd in Group A | 20:15–20:45 | 2 | Semi-final | 3",
    "12 | Loser of #10 v Loser of #11 | 20:50–21:20 | 1 | Third place | 3",
    "13 | Winner of #10 v Winner of #11 | 20:50–21:40 | 2 | Final | 5",
  ]
}

test "the order of play can be copied for a chat" {
  tab = open_tab("/")
  enter(tab, "Players", "3")
  enter(tab, "Groups", "0")
  tab.click(role(:tab, "Order of play"))
  tab.click("Copy as text")
  expect tab.is_visible("The order of play is copied.")
  expect tab.copied() == """
    Game night: from 19:00, and over by 20:25
    #1 at 19:00, screen 1: Ben v Cleo (Semi-final, best of 3)
    #2 at 19:35, screen 1: Ana v Winner of #1 (Final, best of 5)
    """
}

test "a long order of play is printed whole, without the controls" {
  set_time_limit(120s)
  tab = open_tab("/")
  tab.click(role(:tab, "Order of play"))
  enter(tab, "Players", "32")

  // Two groups of 16 have 120 matches each, and the knockout has 4. A screen only draws some.
  expect 0 < rows(tab, 6).size < 244
  expect tab.is_visible("Print") and tab.is_visible("Screens: one more")

  // These are about the widths of a sheet that's upright, and of one on its side.
  tab.resize(each(720, 1050), 900)
  tab.set_printing(true)
  printed = rows(tab, 6)
  expect printed.map(row => row.cut(' ').0.to_int()) == List.filled_by(244, at => some(at + 1))
  expect printed[243].starts_with("244 | Winner of #241 v Winner of #242 |")
  expect not tab.is_visible("Print") and not tab.is_visible("Screens: one more")

  // Paper can't scroll, so the last row has to be inside all that frames it.
  last = tab.bounding_box(css(".listing td", text: "Winner of #241 v Winner of #242"))
  for selector in [".listing", ".order", ".page"] {
    frame = tab.bounding_box(css(selector))
    expect last.y + last.height <= frame.y + frame.height
    expect not tab.overflows_horizontally(css(selector))
  }

  expect not tab.overflows_horizontally(css("html"))
}

test "names, scores and new times are in the order of play, as it's shown, printed and copied" {
  tab = sample_after(11)
  tab.click(role(:tab, "Order of play"))
  tab.click("Copy as text")
  lines = (tab.copied() else "").lines()
  expect lines[0] == "Game night: from 19:00, and over by 21:30"
  expect lines[9..] == [
    "#9 at 20:00, screen 1: Ana v Dev (Group A). Ana won 1–0",
    "#10 at 20:15, screen 1: Gus v Cleo (Semi-final, best of 3). Gus won 2–0",
    "#11 at 20:15, screen 2: Ben v Ana (Semi-final, best of 3). Ana won 2–0",
    "#12 at 20:40, screen 1: Cleo v Ben (Third place, best of 3)",
    "#13 at 20:40, screen 2: Gus v Ana (Final, best of 5)",
  ]

  tab.set_printing(each(false, true))
  expect rows(tab, 6)[9..] == [
    "10 | Gus v Cleo · Gus won 2–0 | 20:15–20:35 | 1 | Semi-final | 3",
    "11 | Ben v Ana · Ana won 2–0 | 20:15–20:35 | 2 | Semi-final | 3",
    "12 | Cleo v Ben | 20:40–21:10 | 1 | Third place | 3",
    "13 | Gus v Ana | 20:40–21:30 | 2 | Final | 5",
  ]
}

test "a decider that isn't needed keeps its number and its screen, and has no time" {
  tab = two_lives_won_by_ana()
  tab.click(role(:tab, "Order of play"))
  expect rows(tab, 6)[6] == "7 | Not needed | – | 1 | Decider, if needed | 3"
  tab.click("Copy as text")
  lines = (tab.copied() else "").lines()
  expect lines[0] == "Game night: from 19:00, and over by 20:05"
  expect lines[7..] == [
    "#7, screen 1: Not needed (Decider)",
    "Ana is champion, Ben is runner-up and Cleo is third.",
  ]
}

test "right-to-left names are copied, edited and shared just as they were typed" {
  (code, winner, loser) = each(
    ("AwAAAAEAAQICEwAMCgUAAQMJ15PXoNeUCteZ15XXodeZsUJo8g", "דנה", "יוסי"),
    ("AwAAAAEAAQICEwAMCgUAAQMJ2LPYp9ix2KkK2LnZhNmKLcK6Ww", "سارة", "علي"),
  )
  tab = open_tab("/#{code}")
  expect tab.value("Rename {winner}") == winner
  tab.click(role(:tab, "Order of play"))
  tab.click("Copy as text")
  expect (tab.copied() else "").lines()[1..] == [
    "#1 at 19:00, screen 1: {winner} v {loser} (Final, best of 5). {winner} won 3–1",
    "{winner} is champion and {loser} is runner-up.",
  ]

  tab.click("Share")
  expect tab.value("Code") == code
}

test "with two lives each, the rounds' names are whole at any width" {
  set_time_limit(120s)
  tab = open_tab("/#AgACAgEAAQICEwAMCgVBbmEKQmVuCkNsZW8KRGV2CkVtaQpGaW5uCkd1cwpIYW5h7L7W0Q")
  tab.click(role(:tab, "Order of play"))
  for width in [390, 1200, 1280, 1440, 1920] {
    tab.resize(width, 3000)
    rounds = tab.texts(css(".listing .stage-badge"))
    expect [rounds[0], rounds[11], rounds[14]]
      == ["Winners' round 1", "Losers' round 3", "Decider, if needed"]
    expect not tab.overflows_horizontally(css("html, .listing, .listing td:has(.stage-badge)"))
  }
}

// Between them these have every kind of round, the widest names, and times on the next day.
test "no cell of the order of play is cut off, on a screen or on paper" {
  set_time_limit(120s)
  format = each(Format { second_chance: :two_lives }, Format { has_third_place: true })
  roster = Roster(["W".repeat(20), "M".repeat(20)]).resized(17)
  evening = Evening { screens: 1, game_minutes: 60 }
  tab = open_tab("/#{Setup { roster, format, evening }.code()}")
  tab.click(role(:tab, "Order of play"))
  for (width, is_printed) in [
    (390, false), (840, false), (1170, false), (1200, false), (1920, false), (720, true),
    (800, true), (1050, true),
  ] {
    tab.set_printing(is_printed)
    tab.resize(width, 9000)
    expect tab.texts(css(".listing .stage-badge")).has("Final")
    expect not tab.overflows_horizontally(css("html, .listing, .listing :is(th, td)"))
  }
}
