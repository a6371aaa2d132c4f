import test_tabs { BrowserTab, css, open_blank_tab, open_tab, wait }
import ./helpers {
  card, cards, ends_by, enter, expect_same_everywhere, league_won_by_dev, on_scores, outcome,
  sample_after, sample_results, score, scored, two_lives_won_by_ana, undo,
}

with test_tabs

fn takes_a_score(tab: BrowserTab, number: Int) -> Bool {
  tab.count(css(".matches [data-number='{number}'] .side button")) > 0
}

test "it begins with each screen's first match, and when the evening ends" {
  tab = on_scores(open_tab("/"))
  expect cards(tab, ".next") == ["#1 · 19:00 Screen 1, Ana, Gus", "#2 · 19:00 Screen 2, Dev, Emi"]
  expect ends_by(tab, "21:40") and tab.is_disabled("Clear all scores")
  score(tab, 3, "Finn won 1–0")
  score(tab, 1, "Gus won 1–0")
  expect cards(tab, ".next") == ["#5 · 19:30 Screen 1, Ana, Emi", "#2 · 19:00 Screen 2, Dev, Emi"]
}

test "the semi-finals take scores once both groups are over" {
  set_time_limit(120s)
  tab = on_scores(open_tab("/"))
  for at, (name, _, _) in sample_results[..8] { score(tab, at + 1, "{name} won 1–0") }
  expect cards(tab, ".matches")[9..11]
    == ["#10 · 20:15 Screen 1, 1st in Group A, Cleo", "#11 · 20:15 Screen 2, Ben, 2nd in Group A"]
  expect not takes_a_score(tab, 10) and not takes_a_score(tab, 11)
  score(tab, 9, "Ana won 1–0")
  expect cards(tab, ".next")
    == ["#10 · 20:15 Screen 1, Gus, Cleo", "#11 · 20:15 Screen 2, Ben, Ana"]
  expect takes_a_score(tab, 10) and takes_a_score(tab, 11)
}

test "only a finished series is offered, either way round" {
  tab = on_scores(sample_after(11))
  expect card(tab, 12) == "Third place, best of 3 Cleo 2–0 2–1 Ben 2–0 2–1"
  expect card(tab, 13) == "Final, best of 5 Gus 3–0 3–1 3–2 Ana 3–0 3–1 3–2"
}

test "short semi-finals bring the last two matches forward, once both are over" {
  tab = on_scores(sample_after(9))
  score(tab, 10, "Gus won 2–0")
  expect cards(tab, ".matches")[11..]
    == ["#12 · 20:50 Screen 1, Cleo, Loser of #11", "#13 · 20:50 Screen 2, Gus, Winner of #11"]
  score(tab, 11, "Ana won 2–0")
  expect cards(tab, ".next")
    == ["#12 · 20:40 Screen 1, Cleo, Ben", "#13 · 20:40 Screen 2, Gus, Ana"]
  expect ends_by(tab, "21:30")
  score(tab, 12, "Ben won 2–1")
  expect tab.is_visible("Screen 1 has no match to come.")
    and tab.is_visible("Fits, with 20 min to spare")
}

test "a correction clears just the scores whose players change, and says which" {
  set_time_limit(120s)
  tab = on_scores(sample_after(13))
  score(tab, 11, "Ana won 2–1")
  expect tab.is_visible("#11: Ana won 2–1.") and scored(tab) == 13
  expect cards(tab, ".matches")[11..]
    == ["#12 · 20:50 Screen 1, Cleo, Ben", "#13 · 20:50 Screen 2, Gus, Ana"]

  score(tab, 8, "Ben won 1–0")
  wait(1h)
  expect tab.is_visible("#8: Ben won 1–0. #10, #12 and #13 were cleared.")
  expect cards(tab, ".matches")[9] == "#10 · 20:15 Screen 1, Gus, Finn" and scored(tab) == 10
  expect tab.texts(css("[data-number='11'] [aria-pressed=true]")) == ["2–1"]
  undo(tab)
  expect scored(tab) == 13 and tab.count(css(".toast")) == 0

  tab.click("Clear #9")
  expect tab.is_visible("#9 has no score now. #10, #11, #12 and #13 were cleared.")
  score(tab, 9, "Ana won 1–0")
  expect scored(tab) == 9
}

test "a decider takes a score only if the unbeaten finalist loses the final" {
  tab = on_scores(two_lives_won_by_ana())
  expect tab.texts(css("[data-number='7'] .unneeded")) == ["Not needed"]
    and not takes_a_score(tab, 7)
  score(tab, 6, "Ben won 2–0")
  expect cards(tab, ".next") == ["#7 · 20:10 Screen 1, Ben, Ana"] and takes_a_score(tab, 7)
  expect ends_by(tab, "20:40")
}

test "a notice's Undo takes back its own entry, and no later change" {
  tab = on_scores(sample_after(13))
  tab.click("Clear #10")
  tab.click(css(".toast button", text: "Undo"))
  expect scored(tab) == 13
  tab.click("Clear #10")
  expect tab.count(css(".toast")) == 1
  tab.type("Time available", "4 h")
  expect tab.count(css(".toast")) == 0
}

test "all the scores can be cleared, and brought back" {
  tab = on_scores(sample_after(13))
  tab.click("Clear all scores")
  tab.click("Cancel")
  expect scored(tab) == 13
  tab.click("Clear all scores")
  tab.click(css("dialog button", text: "Clear"))
  expect scored(tab) == 0 and ends_by(tab, "21:40")
  undo(tab)
  expect scored(tab) == 13
}

test "two tabs can keep score in turn, and neither can undo the other's" {
  (tab, other) = (on_scores(open_tab("/")), on_scores(open_tab("/")))
  score(tab, 1, "Gus won 1–0")
  score(other, 2, "Emi won 1–0")
  expect tab.is_disabled("Undo") and tab.count(css(".toast")) == 0
  score(tab, 3, "Finn won 1–0")
  other.reload()
  expect scored(tab) == 3 and scored(on_scores(other)) == 3
}

test "on a phone a score takes one tap, and a double click doesn't score the next match too" {
  tab = open_blank_tab()
  tab.add_touch_screen()
  tab.resize(360, 740)
  tab.visit("/")
  on_scores(tab).tap(css(".next [aria-label='#2: Emi won 1–0']"))
  expect scored(tab) == 1
  tab.double_click(css(".next [aria-label='#1: Gus won 1–0']"))
  expect scored(tab) == 2
}

test "the champion is named once every match has a score, the playoff included" {
  tab = on_scores(sample_after(11))
  score(tab, 13, "Ana won 3–1")
  expect outcome(tab) == " | The evening now ends by 21:20."
  score(tab, 12, "Ben won 2–1")
  expect tab.texts(css(".podium :is(dt, dd)"))
    == ["Champion", "Ana", "Runner-up", "Gus", "Third", "Ben"]
  expect tab.is_visible("The evening ended at 21:20.")
    and tab.is_visible("Fits, with 20 min to spare")
}

test "a correction can take the title away, and Undo gives it back" {
  tab = on_scores(sample_after(13))
  score(tab, 11, "Ana won 2–1")
  expect outcome(tab) == "Ana, Gus, Ben | The evening ended at 21:30."
  score(tab, 8, "Ben won 1–0")
  expect outcome(tab) == " | The evening now ends by 21:40."
  undo(tab)
  expect outcome(tab) == "Ana, Gus, Ben | The evening ended at 21:30."
}

test "a league's table names the top three" {
  tab = on_scores(league_won_by_dev())
  expect outcome(tab) == "Dev, Cleo, Ben | The evening ended at 20:20."
  expect tab.texts(css(".matches .when strong"))[2..]
    == ["#3 · 19:25", "#4 · 19:25", "#5 · 20:00", "#6 · 20:00"]
}

test "with two lives each, there's no champion while a decider is to come" {
  tab = on_scores(two_lives_won_by_ana())
  expect outcome(tab) == "Ana, Ben, Cleo | The evening ended at 20:05."
  expect tab.is_visible("Runs 20 min over")
  score(tab, 6, "Ben won 2–0")
  expect outcome(tab) == " | The evening now ends by 20:40."
  score(tab, 7, "Ben won 2–1")
  expect outcome(tab) == "Ben, Ana, Cleo | The evening ended at 20:40."
}

test "a final's score stays with its players when they change sides" {
  tab = on_scores(open_tab("/"))
  enter(tab, "Players", "2")
  enter(tab, "Groups", "0")
  tab.type("Second chances", "Two lives each")
  for stage in ["Knockout", "Final"] { tab.click("{stage}, best of 1") }
  for at, name in ["Ana", "Ben", "Ana"] { score(tab, at + 1, "{name} won 1–0") }
  expect outcome(tab) == "Ana, Ben | The evening ended at 19:40."
  score(tab, 1, "Ben won 1–0")
  expect tab.is_visible("#1: Ben won 1–0. #3 was cleared.") and tab.is_visible("Not needed")
  expect tab.texts(css("[data-number='2'] .name")) == ["Ben", "Ana"]
  expect tab.texts(css("[data-number='2'] .won .name")) == ["Ben"]
  expect outcome(tab) == "Ben, Ana | The evening ended at 19:25."
}

test "the scores outlast a new name, a new start and a reload, and travel in the link" {
  set_time_limit(120s)
  tab = sample_after(13)
  enter(tab, "Rename Ana", "Anna")
  enter(tab, "Starts at", "19:30")
  expect_same_everywhere(on_scores(tab))
  expect outcome(tab) == "Anna, Gus, Ben | The evening ended at 21:50." and scored(tab) == 13
}
