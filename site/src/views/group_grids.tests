import test_tabs { css, open_tab }
import ./helpers { enter }

test "a group's grid says when each pair meets" with test_tabs {
  tab = open_tab("/")
  expect tab.texts(css(".group tbody th")) == ["Ana", "Dev", "Emi", "Gus", "Ben", "Cleo", "Finn"]
  expect tab.texts(css(".group:last-child tbody td")).chunks(3).list().map(row => row.join("|"))
    == [
      "|19:45|19:30",
      "19:45||19:15",
      "19:30|19:15|",
    ]
}

test "a meeting's tip gives its number and its screen" with test_tabs {
  ana_and_gus = css(".group:first-child tbody tr:first-child td:last-child")
  expect open_tab("/").attribute(ana_and_gus, "data-tip") == "#1, on screen 1"
}

test "a group of 16 is printed with all of its columns" with test_tabs {
  tab = open_tab("/")
  enter(tab, "Players", "16")
  enter(tab, "Groups", "1")
  tab.resize(720, 900)
  tab.set_printing(true)
  expect not tab.overflows_horizontally(css(".group"))
}
