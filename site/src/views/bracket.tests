import test_tabs { css, open_tab }
import ./helpers { enter }

with test_tabs

test "the bracket has each knockout match's round, time, screen and seats" {
  tab = open_tab("/")
  expect tab.texts(css(".round")) == ["Semi-final", "Third place", "Final"]
  expect tab.texts(css(".tie text")).chunks(4).list().map(card => card.join(", ")) == [
    "#10 · 20:15, Screen 1, 1st in Group A, 2nd in Group B",
    "#11 · 20:15, Screen 2, 1st in Group B, 2nd in Group A",
    "#12 · 20:50, Screen 1, Loser of #10, Loser of #11",
    "#13 · 20:50, Screen 2, Winner of #10, Winner of #11",
  ]

  // The semi-finals' middles are at 68 and 152, and the final's is between them.
  expect tab.count(css(".onward")) == 2
  expect tab.attribute(css(".onward:nth-of-type(1)"), "d") == "M172 68 H190 V110 H208"
  expect tab.attribute(css(".onward:nth-of-type(2)"), "d") == "M172 152 H190 V110 H208"
}

test "byes are drawn, and counted, in both brackets" {
  tab = open_tab("/")
  enter(tab, "Groups", "0")
  tab.type("Second chances", "Losers' bracket")
  expect tab.texts(css(".bye .seat")) == ["Ana", "Loser of #1"]
  expect tab.is_visible("For Ana and Loser of #1")
}

test "two players whose names differ in their last letter can be told apart" {
  tab = open_tab("/")
  enter(tab, "Players", "2")
  enter(tab, "Groups", "0")
  enter(tab, "Rename Ana", "Mohammed Abdullah A")
  enter(tab, "Rename Ben", "Mohammed Abdullah B")
  expect tab.texts(css(".tie .seat")) == ["Mohammed Abdullah A", "Mohammed Abdullah B"]
}
