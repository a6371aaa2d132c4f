import test_tabs { css, open_tab }
import ../rules/format { Format }
import ../rules/setup { Setup }
import ./helpers { enter, open_scored }

test "a group's grid says when each pair meets" with test_tabs {
  tab = open_tab("/")
  expect tab.texts(css(".group tbody th")) == ["Ana", "Dev", "Emi", "Gus", "Ben", "Cleo", "Finn"]
  expect tab.texts(css(".group:last-child tbody td")).chunks(3).list().map(row => row.join("|"))
    == [
      "|19:45|19:30",
      "19:45||19:15",
      "19:30|19:15|",
    ]
}

test "a meeting's tip gives its number and its screen" with test_tabs {
  ana_and_gus = css(".group:first-child tbody tr:first-child td:last-child")
  expect open_tab("/").attribute(ana_and_gus, "data-tip") == "#1, on screen 1"
}

test "a group of 16 is printed with all of its columns" with test_tabs {
  tab = open_tab("/")
  enter(tab, "Players", "16")
  enter(tab, "Groups", "1")
  tab.resize(720, 900)
  tab.set_printing(true)
  expect not tab.overflows_horizontally(css(".group"))
}

test "a grid has each score from its row's side, and the new times" with test_tabs {
  sample = Setup.sample()
  format = Format { groups: 1, qualifiers: 0, group_series: :best_of_3 }
  tab = open_scored(Setup { ..sample, roster: sample.roster.resized(4), format }, [
    ("Dev", 2, 0), ("Cleo", 2, 0), ("Ben", 2, 1),
  ])
  expect tab.texts(css(".group tbody td")).chunks(4).list().map(row => row.join("|")) == [
    "|20:00|19:25|0–2 19:00",
    "20:00||0–2 19:00|2–1 19:25",
    "19:25|2–0 19:00||20:00",
    "2–0 19:00|1–2 19:25|20:00|",
  ]
}
