import test_tabs { BrowserTab, css, open_tab, role, wait }
import ../rules/format { Format }
import ../rules/helpers as rule_helpers { finished_sample }
import ../rules/setup { Setup }
import ./helpers {
  card, cards, ends_by, enter, expect_same_everywhere, on_scores, open_scored, outcome, rows,
  sample_after, score, scored, shared, two_lives_for_four, undo,
}

with test_tabs

fn cut_to(tab: BrowserTab, stage: Str, games: Int) { tab.click("{stage} tonight, best of {games}") }

// Each stage that can be cut, and its lengths.
fn offers(tab: BrowserTab) -> Text { tab.texts(css(".cuts .setting :is(span, button)")).join(" ") }

fn lengths_tonight(tab: BrowserTab) -> List<Text> { tab.texts(css(".cuts [aria-pressed=true]")) }

fn nine_and_both_cuts() -> BrowserTab {
  tab = on_scores(sample_after(9))
  cut_to(tab, "Final", 3)
  cut_to(tab, "Knockout", 1)
  tab
}

test "once there's a score, the final can be cut without asking, and put back" {
  expect on_scores(open_tab("/", browser: "phone")).count(css(".cuts")) == 0
  tab = on_scores(sample_after(9))
  code = shared(tab)
  expect offers(tab) == "Knockout tonight, best of 1 3 Final tonight, best of 1 3 5"
  expect lengths_tonight(tab) == ["3", "5"] and ends_by(tab, "21:40")
  cut_to(tab, "Final", 5)
  expect tab.is_disabled("Undo") and tab.count(css(".toast")) == 0

  cut_to(tab, "Final", 3)
  expect tab.count(css("dialog")) == 0 and scored(tab) == 9 and ends_by(tab, "21:20")
  expect tab.texts(css(".matches .when strong"))[11..] == ["#12 · 20:50", "#13 · 20:50"]
  expect tab.attribute("Final, best of 5", "aria-pressed") == "true"
  expect tab.is_visible("Fits, with 20 min to spare") and lengths_tonight(tab) == ["3", "3"]
  expect tab.is_visible("Final is cut to best of 3.")

  cut_to(tab, "Final", 5)
  expect tab.is_visible("Final is back to best of 5.")
  expect ends_by(tab, "21:40") and shared(tab) == code
}

test "a cut knockout takes shorter scores and less time, until one Undo" {
  tab = nine_and_both_cuts()
  expect cards(tab, ".matches")[9..] == [
    "#10 · 20:15 Screen 1, Gus, Cleo",
    "#11 · 20:15 Screen 2, Ben, Ana",
    "#12 · 20:30 Screen 1, Loser of #10, Loser of #11",
    "#13 · 20:30 Screen 2, Winner of #10, Winner of #11",
  ]
  expect card(tab, 10) == "Semi-final Gus 1–0 Cleo 1–0"
    and card(tab, 11) == "Semi-final Ben 1–0 Ana 1–0"
  expect ends_by(tab, "21:00")
  tab.click(css("{each(".masthead", ".toast")} button", text: "Undo"))
  expect tab.texts(css(".matches .when strong"))[11..] == ["#12 · 20:50", "#13 · 20:50"]
  expect ends_by(tab, "21:20") and lengths_tonight(tab) == ["3", "3"]
}

test "the new lengths and times are in the order of play, the bracket and the timelines" {
  tab = nine_and_both_cuts()
  final = "#13 at 20:30, screen 2: Winner of #10 v Winner of #11 (Final, best of 3)"
  tab.click(role(:tab, "Bracket and clock"))
  expect tab.attribute(css(".screens .block[data-tip^='#13 ']"), "data-tip") == final
  expect tab.texts(css(".match-card .when"))
    == ["#10 · 20:15", "#11 · 20:15", "#12 · 20:30", "#13 · 20:30"]
  tab.click(role(:tab, "Order of play"))
  tab.click("Copy as text")
  lines = (tab.copied() else "").lines()
  expect lines[0] == "Game night: from 19:00, and over by 21:00" and lines[13] == final
  tab.set_printing(each(false, true))
  expect rows(tab, 6)[9..] == [
    "10 | Gus v Cleo | 20:15–20:25 | 1 | Semi-final | 1",
    "11 | Ben v Ana | 20:15–20:25 | 2 | Semi-final | 1",
    "12 | Loser of #10 v Loser of #11 | 20:30–20:40 | 1 | Third place | 1",
    "13 | Winner of #10 v Winner of #11 | 20:30–21:00 | 2 | Final | 3",
  ]
}

test "cuts change nothing that describes the plan" {
  set_time_limit(120s)
  tab = on_scores(sample_after(9))
  var seen = List<List<Text>>()
  for games in [3, 1] {
    for stage in ["Knockout", "Final"] { cut_to(on_scores(tab), stage, games) }
    tab.click(role(:tab, "Bracket and clock"))
    tab.click("Winning it all")
    plan = tab.texts(css(".verdict, .figures, .nights, .controls [aria-pressed=true]"))
    tip = tab.attribute(css(".nights .lane:nth-of-type(1) .block[data-tip^='#13 ']"), "data-tip")
    expect tip == "#13 at 20:50, screen 2: Winner of #10 v Winner of #11 (Final, best of 5)"
    tab.click(role(:tab, "Formats that fit"))
    wait(10s)
    seen.push(plan + tab.texts(css(".listing")))
  }

  expect seen[0] == seen[1]
}

test "a cut evening is played to its end, and a reload and the link show the same" {
  set_time_limit(120s)
  tab = nine_and_both_cuts()
  for at, name in ["Gus", "Ana", "Ben"] { score(tab, 10 + at, "{name} won 1–0") }
  expect card(tab, 13) == "Final, best of 3 Gus 2–0 2–1 Ana 2–0 2–1"
  score(tab, 13, "Ana won 2–0")
  expect outcome(tab) == "Ana, Gus, Ben | The evening ended at 20:50."
  expect_same_everywhere(tab)
}

test "cuts outlast a new name and a new start, and go with the scores" {
  set_time_limit(120s)
  tab = nine_and_both_cuts()
  enter(tab, "Rename Ana", "Anna")
  enter(tab, "Starts at", "19:30")
  tab.type("Time available", "4 h")
  expect lengths_tonight(tab) == ["1", "3"] and ends_by(tab, "21:30")
  tab.click(each("Clear all scores", "Playoff for third place"))
  tab.click(css("dialog button", text: "Clear"))
  kinds = tab.texts(css(".matches .kind .hint"))
  expect kinds[9] == "Semi-final, best of 3" and kinds.last() == "Final, best of 5"
  expect ends_by(tab, "22:10") and tab.count(css(".cuts")) == 0
  undo(tab)
  expect scored(tab) == 9 and lengths_tonight(tab) == ["1", "3"] and ends_by(tab, "21:30")
}

test "clearing the last score by itself takes the cuts too" {
  tab = on_scores(sample_after(1))
  cut_to(tab, "Final", 1)
  score(tab, 1, "Ana won 1–0")
  expect lengths_tonight(tab) == ["3", "1"]
  tab.click(css(".matches [aria-label='Clear #1']"))
  expect shared(tab) == Setup.sample().code()
  score(tab, 1, "Ana won 1–0")
  expect lengths_tonight(tab) == ["3", "5"]
}

test "a cut final takes its decider with it, and single games can't be cut" {
  winners: List<Text> = ["Ana", "Cleo", "Ana", "Ben", "Ben"]
  tab = on_scores(open_scored(two_lives_for_four(), winners.map(name => (name, Size(1), Size(0)))))
  expect offers(tab) == "Final tonight, best of 1 3"
  expect tab.texts(css(".matches .when strong"))[5..] == ["#6 · 19:45", "#7 · 20:20"]
  cut_to(tab, "Final", 1)
  expect tab.texts(css(".matches .when strong"))[5..] == ["#6 · 19:45", "#7 · 20:00"]
  expect ends_by(tab, "20:10") and tab.is_visible("Runs 20 min over")
  score(tab, 6, "Ana won 1–0")
  expect outcome(tab) == "Ana, Ben, Cleo | The evening ended at 19:55."
}

test "a stage that isn't played isn't offered, whatever its length in the format" {
  (groups, qualifiers, offered) = each((2, 1, "Final tonight, best of 1 3 5"), (1, 0, ""))
  format = Format { ..Setup.sample().format, groups, qualifiers, group_series: :best_of_3 }
  tab = on_scores(open_scored(Setup { ..Setup.sample(), format }, []))
  tab.click(css(".next li:first-child .side:nth-of-type(3) button", text: "2–0"))
  expect scored(tab) == 1 and offers(tab) == offered
  expect tab.count(css(".cuts")) == qualifiers
}

test "a code from before there were cuts opens as it did, and is shared unchanged" {
  tab = on_scores(open_tab("/#{finished_sample}"))
  expect scored(tab) == 13 and lengths_tonight(tab) == ["3", "5"]
  expect outcome(tab) == "Ana, Gus, Ben | The evening ended at 21:20."
    and shared(tab) == finished_sample
}

test "a match that's been played keeps its score and its length, through a cut and back" {
  set_time_limit(120s)
  tab = on_scores(sample_after(10))
  cut_to(tab, "Knockout", 1)
  expect card(tab, 10) == "Semi-final, best of 3 Gus 2–0 2–1 Cleo 2–0 2–1" and scored(tab) == 10
  score(tab, 11, "Ana won 1–0")
  expect cards(tab, ".next")
    == ["#12 · 20:40 Screen 1, Cleo, Ben", "#13 · 20:40 Screen 2, Gus, Ana"]
  cut_to(tab, "Knockout", 3)
  expect card(tab, 11) == "Semi-final Ben 1–0 Ana 1–0" and scored(tab) == 11
  expect card(tab, 12) == "Third place, best of 3 Cleo 2–0 2–1 Ben 2–0 2–1"
  expect_same_everywhere(tab)
  tab.click("Clear #11")
  expect card(tab, 11) == "Semi-final, best of 3 Ben 2–0 2–1 Ana 2–0 2–1"
}

test "two tabs can cut and score in turn, and a question that's up can't erase the other's cut" {
  (tab, other) = (on_scores(sample_after(9)), on_scores(open_tab("/")))
  cut_to(tab, "Knockout", 1)
  score(other, 10, "Gus won 1–0")
  tab.click("Clear all scores")
  cut_to(other, "Final", 3)
  tab.click(css("dialog button", text: "Clear"))
  for either in [tab, other] {
    expect scored(either) == 10 and lengths_tonight(either) == ["1", "3"]
  }
}
