import test_tabs { css, open_tab, role, wait }
import ./helpers { enter, on_scores, sample_after, score, two_lives_won_by_ana }

with test_tabs

test "the clock shows what's on each screen, and lights it up in the bracket" {
  tab = open_tab("/")
  expect tab.texts(css(".screens small")) == ["7 matches", "6 matches"]
  tab.type("Time in the evening", "9")
  expect tab.texts(css(".screens small")) == ["Ana v Gus", "Dev v Emi"]
  expect tab.texts(css(".meeting.on")) == ["19:00", "19:00", "19:00", "19:00"]
  tab.type("Time in the evening", "10")
  expect tab.texts(css(".screens small")) == ["Free", "Free"]
  tab.type("Time in the evening", "75")
  expect tab.texts(css(".time")) == ["20:15"]
  expect tab.texts(css(".match-card.on .when")) == ["#10 · 20:15", "#11 · 20:15"]
  expect tab.count(css(".meeting.over")) == 18
  tab.click("Rewind")
  expect tab.count(css(".on, .over")) == 0
}

test "the clock runs, pauses, stops at the end, and starts over" {
  tab = open_tab("/")
  tab.click("Run the clock")
  wait(2s)
  tab.click("Pause the clock")
  paused = tab.texts(css(".time"))
  wait(2s)
  expect paused != ["19:00"] and tab.texts(css(".time")) == paused
  tab.click("Run the clock")
  wait(20s)
  expect tab.texts(css(".time")) == ["22:00"]
  tab.click("Run the clock")
  expect tab.has_text(css(".time"), "19:0")
}

test "the evening can shrink under a running clock" {
  tab = open_tab("/")
  tab.type("Time in the evening", "120")
  tab.click("Run the clock")
  enter(tab, "Players", "2")
  tab.type("Time available", "1 h 15 min")
  wait(1s)
  expect tab.texts(css(".time")) == ["20:15"] and tab.is_visible("Run the clock")
}

test "the final is drawn from 20:50 to 21:40, over an axis that covers the evening" {
  tab = open_tab("/")
  expect tab.texts(css(".screens .axis span")).join(" ")
    == "19:00 19:30 20:00 20:30 21:00 21:30 22:00"
  axis = tab.bounding_box(css(".screens .axis"))
  final = tab.bounding_box(css(".screens .block[data-tip^='#13 ']"))
  expect ((final.x - axis.x) / axis.width * 180.0).round() == 110.0
  expect (final.width / axis.width * 180.0).round() == 50.0
}

test "on a phone, each single game has its whole number, on the screens and in the players' rows" {
  (control, choice, matches) =
    each(("Groups", "2", 13), ("Groups", "1", 22), ("Second chances", "Two lives each", 16))
  tab = open_tab("/")
  enter(tab, control, choice)
  tab.resize(390, 844)
  numbers = tab.texts(css(".screens .block b")).filter_map(it => it.replace("#", "").to_int())
  expect numbers.sorted() == List.filled_by(matches, at => at + 1)
  (blocks, labels) = (tab.bounding_boxes(css(".block")), tab.bounding_boxes(css(".block b")))
  expect labels.size == blocks.size
  for at, label in labels { expect 0.0 < label.width <= blocks[at].width }
}

test "the timelines and the clock follow the scores" {
  tab = sample_after(11)
  expect tab.texts(css(".screens .caption")).join(", ").ends_with("Ana 2–0, Gus v Ana")
  expect tab.attribute(css(".screens .block[data-tip^='#10 ']"), "data-tip")
    == "#10 at 20:15, screen 1: Gus v Cleo (Semi-final, best of 3). Gus won 2–0"
  axis = tab.bounding_box(css(".screens .axis"))
  for (number, start, minutes) in [(10, 75.0, 20.0), (13, 100.0, 50.0)] {
    block = tab.bounding_box(css(".screens .block[data-tip^='#{number} ']"))
    expect ((block.x - axis.x) / axis.width * 180.0).round() == start
    expect (block.width / axis.width * 180.0).round() == minutes
  }

  tab.type("Time in the evening", "94")
  expect tab.texts(css(".screens small")) == ["Gus v Cleo · Gus won 2–0", "Ben v Ana · Ana won 2–0"]
  tab.type("Time in the evening", "100")
  expect tab.texts(css(".screens small")) == ["Cleo v Ben", "Gus v Ana"]
  expect tab.texts(css(".match-card.over .when")) == ["#10 · 20:15", "#11 · 20:15"]
}

test "the screens' blocks name their players from the first score on, and the players' rows never" {
  tab = open_tab("/#AgACAAAAAQICEwAGCgVBbmEKQmVuCkNsZW8KRGV2wNBDew")
  tab.resize(1280, 800)
  expect tab.count(css(".block")) > 0 and tab.count(css(".caption")) == 0
  tab.click(role(:tab, "Order of play"))
  expect tab.is_visible("Each slot leaves room for the whole series.")

  score(on_scores(tab), 1, "Ana won 2–0")
  tab.click(role(:tab, "Bracket and clock"))
  captions = [1, 2, 3].map(it => tab.texts(css(".screens [data-tip^='#{it} '] .caption")).join(""))
  expect captions == ["Ana 2–0", "Ben v Cleo", ""] and tab.count(css(".nights .caption")) == 0
  tab.click(role(:tab, "Order of play"))
  expect tab.is_visible(
    "A match with a score lasts for its games, and the others have room for the whole series."
  )
}

test "a decider that isn't needed is on no screen" {
  tab = two_lives_won_by_ana()
  expect tab.texts(css(".screens small")) == ["4 matches", "2 matches"]
  expect tab.count(css(".screens .block")) == 6
}
