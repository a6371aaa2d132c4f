import test_tabs { BrowserTab, css, open_tab, wait }
import ../rules/format { Format }
import ../rules/setup { Setup }
import ./helpers { enter, open_scored, sample_after, two_lives_won_by_ana }

with test_tabs

test "the bracket has each knockout match's round, time, screen and seats" {
  tab = open_tab("/")
  expect tab.texts(css(".round")) == ["Semi-final", "Third place", "Final"]
  expect tab.texts(css(".match-card text")).chunks(4).list().map(card => card.join(", ")) == [
    "#10 · 20:15, Screen 1, 1st in Group A, 2nd in Group B",
    "#11 · 20:15, Screen 2, 1st in Group B, 2nd in Group A",
    "#12 · 20:50, Screen 1, Loser of #10, Loser of #11",
    "#13 · 20:50, Screen 2, Winner of #10, Winner of #11",
  ]

  // The semi-finals' middles are at 68 and 152, and the final's is between them.
  expect tab.count(css(".onward")) == 2
  expect tab.attribute(css(".onward:nth-of-type(1)"), "d") == "M172 68 H190 V110 H208"
  expect tab.attribute(css(".onward:nth-of-type(2)"), "d") == "M172 152 H190 V110 H208"
}

test "byes are drawn, and counted, in both brackets" {
  tab = open_tab("/")
  enter(tab, "Groups", "0")
  tab.type("Second chances", "Losers' bracket")

  // Dev and Emi's match is beside Ana's bye, so its loser has nobody to meet.
  expect tab.texts(css(".match-card text"))[..4] == ["#3 · 19:35", "Screen 1", "Dev", "Emi"]
  expect tab.texts(css(".bye .seat")) == ["Ana", "Loser of #3"]
  expect tab.is_visible("For Ana and Loser of #3")
}

test "two players whose names differ in their last letter can be told apart" {
  tab = open_tab("/")
  enter(tab, "Players", "2")
  enter(tab, "Groups", "0")
  enter(tab, "Rename Ana", "Mohammed Abdullah A")
  enter(tab, "Rename Ben", "Mohammed Abdullah B")
  expect tab.texts(css(".match-card .seat")) == ["Mohammed Abdullah A", "Mohammed Abdullah B"]
}

test "with the top two from four groups, each half has two winners and the others' runners-up" {
  tab = open_tab("/")
  enter(tab, "Players", "16")
  enter(tab, "Groups", "4")
  expect tab.texts(css(".match-card .seat"))[..8].chunks(2).list().map(it => it.join(" v ")) == [
    "1st in Group A v 2nd in Group C",
    "1st in Group D v 2nd in Group B",
    "1st in Group B v 2nd in Group D",
    "1st in Group C v 2nd in Group A",
  ]
}

test "with the top two from three groups, the top seeds' byes lead to the other groups' players" {
  tab = open_tab("/")
  enter(tab, "Players", "12")
  enter(tab, "Groups", "3")
  expect tab.texts(css(".bye .seat")) == ["1st in Group A", "1st in Group B"]
  numbers = tab.texts(css(".match-card .when")).map(it => it.cut(' ').0)
  expect tab.texts(css(".match-card .seat"))[..8].chunks(2).list().map(it => it.join(" v ")) == [
    "2nd in Group C v 2nd in Group B",
    "1st in Group C v 2nd in Group A",
    "1st in Group A v Winner of {numbers[0]}",
    "1st in Group B v Winner of {numbers[1]}",
  ]
}

fn cards_in_frame(tab: BrowserTab) -> Int {
  wait(1s)
  frame = tab.bounding_box(css(".bracket"))
  tab.bounding_boxes(css(".match-card .body")).count(card => {
    frame.x <= card.x <= frame.x + frame.width - card.width
      and frame.y <= card.y <= frame.y + frame.height - card.height
  })
}

test "on a phone a wide bracket opens readable, moves sideways, and is shown and printed whole" {
  tab = open_tab("/")
  tab.set_reduced_motion(true)
  enter(tab, "Groups", "0")
  tab.type("Second chances", "Losers' bracket")
  tab.resize(390, 844)

  // It opens at the two brackets' first rounds, which have four matches.
  expect cards_in_frame(tab) == 4
  expect tab.bounding_boxes(css(".match-card .body")).all(card => card.width > 150.0)
  expect not tab.overflows_horizontally(css("html"))
  tab.set_printing(true)
  expect cards_in_frame(tab) == 12
  tab.set_printing(false)

  // At the far side there's only the final.
  for _ in 0..20 { tab.press_in("Knockout bracket", "right") }
  expect cards_in_frame(tab) == 1
  tab.click("Show all")
  tab.resize(390, 760)
  expect cards_in_frame(tab) == 12
}

test "a bracket that can be read whole opens whole" {
  tab = open_tab("/")
  tab.resize(390, 844)
  expect cards_in_frame(tab) == 4
  tab.resize(1280, 900)
  enter(tab, "Groups", "0")
  tab.type("Second chances", "Losers' bracket")
  expect cards_in_frame(tab) == 12
}

test "a group's places are named once all its matches have scores, and not before" {
  expect sample_after(8).texts(css(".match-card .seat"))[..4]
    == ["1st in Group A", "Cleo", "Ben", "2nd in Group A"]
}

test "each card has its players, their games and its new time" {
  tab = sample_after(11)
  expect tab.texts(css(".match-card text")).join(", ").split('#').list()[1..] == [
    "10 · 20:15, Screen 1, Gus, 2, Cleo, 0, ",
    "11 · 20:15, Screen 2, Ben, 0, Ana, 2, ",
    "12 · 20:40, Screen 1, Cleo, Ben, ",
    "13 · 20:40, Screen 2, Gus, Ana",
  ]

  expect tab.texts(css(".match-card .won .seat")) == ["Gus", "Ana"]
}

test "a bye is named in the bracket, while the figure still describes the plan" {
  setup = Setup { ..Setup.sample(), format: Format { second_chance: :losers_bracket } }
  tab = open_scored(setup, [("Ben", 1, 0), ("Cleo", 1, 0), ("Emi", 1, 0)])
  expect tab.texts(css(".bye .seat")) == ["Ana", "Dev"]
  expect tab.is_visible("For Ana and Loser of #3")
}

test "a decider that isn't needed says so" {
  expect two_lives_won_by_ana()
    .texts(css(".match-card text"))
    .join(", ")
    .ends_with("#7, Screen 1, Not needed")
}
