import test_tabs { BrowserTab, css, open_blank_tab, open_tab, role, wait }
import ../rules/format { Format }
import ../rules/helpers as rule_helpers { finished_sample }
import ./helpers {
  enter, league_won_by_dev, on_scores, open_scored, rows, sample_after, sample_results, score,
  shared, two_lives_for_four, two_lives_won_by_ana,
}

with test_tabs

// Returns each card's number, time, screen and players.
fn cards(tab: BrowserTab, section: Str) -> List<Text> {
  tab.texts(css("{section} :is(.when, .name)")).chunks(3).list().map(card => card.join(", "))
}

fn scored(tab: BrowserTab) -> Int { tab.count(css(".matches [aria-pressed=true]")) }

fn takes_a_score(tab: BrowserTab, number: Int) -> Bool {
  tab.count(css(".matches [data-number='{number}'] .side button")) > 0
}

// The champion first, and then when the evening ends.
fn outcome(tab: BrowserTab) -> Text {
  tab.texts(css(".podium dd")).join(", ") + " | " + tab.texts(css(".ending"))[0]
}

fn undo(tab: BrowserTab) { tab.click(css(".masthead button", text: "Undo")) }

test "it begins with each screen's first match, and when the evening ends" {
  tab = on_scores(open_tab("/"))
  expect cards(tab, ".next") == ["#1 · 19:00 Screen 1, Ana, Gus", "#2 · 19:00 Screen 2, Dev, Emi"]
  expect tab.is_visible("The evening now ends by 21:40.") and tab.is_disabled("Clear all scores")
  score(tab, 3, "Finn won 1–0")
  score(tab, 1, "Gus won 1–0")
  expect cards(tab, ".next") == ["#5 · 19:30 Screen 1, Ana, Emi", "#2 · 19:00 Screen 2, Dev, Emi"]
}

test "the semi-finals take scores once both groups are over" {
  set_time_limit(120s)
  tab = on_scores(open_tab("/"))
  for at, (name, _, _) in sample_results[..8] { score(tab, at + 1, "{name} won 1–0") }
  expect cards(tab, ".matches")[9..11]
    == ["#10 · 20:15 Screen 1, 1st in Group A, Cleo", "#11 · 20:15 Screen 2, Ben, 2nd in Group A"]
  expect not takes_a_score(tab, 10) and not takes_a_score(tab, 11)
  score(tab, 9, "Ana won 1–0")
  expect cards(tab, ".next")
    == ["#10 · 20:15 Screen 1, Gus, Cleo", "#11 · 20:15 Screen 2, Ben, Ana"]
  expect takes_a_score(tab, 10) and takes_a_score(tab, 11)
}

test "only a finished series is offered, either way round" {
  tab = on_scores(sample_after(11))
  expect tab.texts(css(".matches [data-number='12'] .side > *")).join(" ")
    == "Cleo 2–0 2–1 Ben 2–0 2–1"
  expect tab.texts(css(".matches [data-number='13'] .side > *")).join(" ")
    == "Gus 3–0 3–1 3–2 Ana 3–0 3–1 3–2"
}

test "short semi-finals bring the last two matches forward, once both are over" {
  tab = on_scores(sample_after(9))
  score(tab, 10, "Gus won 2–0")
  expect cards(tab, ".matches")[11..]
    == ["#12 · 20:50 Screen 1, Cleo, Loser of #11", "#13 · 20:50 Screen 2, Gus, Winner of #11"]
  score(tab, 11, "Ana won 2–0")
  expect cards(tab, ".next")
    == ["#12 · 20:40 Screen 1, Cleo, Ben", "#13 · 20:40 Screen 2, Gus, Ana"]
  expect tab.is_visible("The evening now ends by 21:30.")
  score(tab, 12, "Ben won 2–1")
  expect tab.is_visible("Screen 1 has no match to come.")
    and tab.is_visible("Fits, with 20 min to spare")
}

test "a correction clears just the scores whose players change, and says which" {
  set_time_limit(120s)
  tab = on_scores(sample_after(13))
  score(tab, 11, "Ana won 2–1")
  expect tab.is_visible("#11: Ana won 2–1.") and scored(tab) == 13
  expect cards(tab, ".matches")[11..]
    == ["#12 · 20:50 Screen 1, Cleo, Ben", "#13 · 20:50 Screen 2, Gus, Ana"]

  score(tab, 8, "Ben won 1–0")
  wait(1h)
  expect tab.is_visible("#8: Ben won 1–0. #10, #12 and #13 were cleared.")
  expect cards(tab, ".matches")[9] == "#10 · 20:15 Screen 1, Gus, Finn" and scored(tab) == 10
  expect tab.texts(css("[data-number='11'] [aria-pressed=true]")) == ["2–1"]
  undo(tab)
  expect scored(tab) == 13 and tab.count(css(".toast")) == 0

  tab.click("Clear #9")
  expect tab.is_visible("#9 has no score now. #10, #11, #12 and #13 were cleared.")
  score(tab, 9, "Ana won 1–0")
  expect scored(tab) == 9
}

test "a decider takes a score only if the unbeaten finalist loses the final" {
  tab = on_scores(two_lives_won_by_ana())
  expect tab.texts(css("[data-number='7'] .unneeded")) == ["Not needed"]
    and not takes_a_score(tab, 7)
  score(tab, 6, "Ben won 2–0")
  expect cards(tab, ".next") == ["#7 · 20:10 Screen 1, Ben, Ana"] and takes_a_score(tab, 7)
  expect tab.is_visible("The evening now ends by 20:40.")
}

test "a notice's Undo takes back its own entry, and no later change" {
  tab = on_scores(sample_after(13))
  tab.click("Clear #10")
  tab.click(css(".toast button", text: "Undo"))
  expect scored(tab) == 13
  tab.click("Clear #10")
  expect tab.count(css(".toast")) == 1
  tab.type("Time available", "4 h")
  expect tab.count(css(".toast")) == 0
}

test "all the scores can be cleared, and brought back" {
  tab = on_scores(sample_after(13))
  tab.click("Clear all scores")
  tab.click("Cancel")
  expect scored(tab) == 13
  tab.click("Clear all scores")
  tab.click(css("dialog button", text: "Clear"))
  expect scored(tab) == 0 and tab.is_visible("The evening now ends by 21:40.")
  undo(tab)
  expect scored(tab) == 13
}

test "two tabs can keep score in turn, and neither can undo the other's" {
  (tab, other) = (on_scores(open_tab("/")), on_scores(open_tab("/")))
  score(tab, 1, "Gus won 1–0")
  score(other, 2, "Emi won 1–0")
  expect tab.is_disabled("Undo") and tab.count(css(".toast")) == 0
  score(tab, 3, "Finn won 1–0")
  other.reload()
  expect scored(tab) == 3 and scored(on_scores(other)) == 3
}

test "on a phone a score takes one tap, and a double click doesn't score the next match too" {
  tab = open_blank_tab()
  tab.add_touch_screen()
  tab.resize(360, 740)
  tab.visit("/")
  on_scores(tab).tap(css(".next [aria-label='#2: Emi won 1–0']"))
  expect scored(tab) == 1
  tab.double_click(css(".next [aria-label='#1: Gus won 1–0']"))
  expect scored(tab) == 2
}

test "the champion is named once every match has a score, the playoff included" {
  tab = on_scores(sample_after(11))
  score(tab, 13, "Ana won 3–1")
  expect outcome(tab) == " | The evening now ends by 21:20."
  score(tab, 12, "Ben won 2–1")
  expect tab.texts(css(".podium :is(dt, dd)"))
    == ["Champion", "Ana", "Runner-up", "Gus", "Third", "Ben"]
  expect tab.is_visible("The evening ended at 21:20.")
    and tab.is_visible("Fits, with 20 min to spare")
}

test "a correction can take the title away, and Undo gives it back" {
  tab = on_scores(sample_after(13))
  score(tab, 11, "Ana won 2–1")
  expect outcome(tab) == "Ana, Gus, Ben | The evening ended at 21:30."
  score(tab, 8, "Ben won 1–0")
  expect outcome(tab) == " | The evening now ends by 21:40."
  undo(tab)
  expect outcome(tab) == "Ana, Gus, Ben | The evening ended at 21:30."
}

test "a league's table names the top three" {
  tab = on_scores(league_won_by_dev())
  expect outcome(tab) == "Dev, Cleo, Ben | The evening ended at 20:20."
  expect tab.texts(css(".matches .when strong"))[2..]
    == ["#3 · 19:25", "#4 · 19:25", "#5 · 20:00", "#6 · 20:00"]
}

test "with two lives each, there's no champion while a decider is to come" {
  tab = on_scores(two_lives_won_by_ana())
  expect outcome(tab) == "Ana, Ben, Cleo | The evening ended at 20:05."
  expect tab.is_visible("Runs 20 min over")
  score(tab, 6, "Ben won 2–0")
  expect outcome(tab) == " | The evening now ends by 20:40."
  score(tab, 7, "Ben won 2–1")
  expect outcome(tab) == "Ben, Ana, Cleo | The evening ended at 20:40."
}

test "a final's score stays with its players when they change sides" {
  tab = on_scores(open_tab("/"))
  enter(tab, "Players", "2")
  enter(tab, "Groups", "0")
  tab.type("Second chances", "Two lives each")
  for stage in ["Knockout", "Final"] { tab.click("{stage}, best of 1") }
  for at, name in ["Ana", "Ben", "Ana"] { score(tab, at + 1, "{name} won 1–0") }
  expect outcome(tab) == "Ana, Ben | The evening ended at 19:40."
  score(tab, 1, "Ben won 1–0")
  expect tab.is_visible("#1: Ben won 1–0. #3 was cleared.") and tab.is_visible("Not needed")
  expect tab.texts(css("[data-number='2'] .name")) == ["Ben", "Ana"]
  expect tab.texts(css("[data-number='2'] .won .name")) == ["Ben"]
  expect outcome(tab) == "Ben, Ana | The evening ended at 19:25."
}

test "the scores outlast a new name, a new start and a reload, and travel in the link" {
  set_time_limit(120s)
  tab = sample_after(13)
  enter(tab, "Rename Ana", "Anna")
  enter(tab, "Starts at", "19:30")
  tab.reload()
  tab.click("Share")
  friend = open_tab("/#{tab.value("Link").cut('#').1 else ""}", browser: "phone")
  tab.click("Done")
  for either in [tab, friend] {
    expect outcome(on_scores(either)) == "Anna, Gus, Ben | The evening ended at 21:50."
    expect scored(either) == 13
  }
}

fn cut_to(tab: BrowserTab, stage: Str, games: Int) { tab.click("{stage} tonight, best of {games}") }

// Each stage that can be cut, and its lengths.
fn offers(tab: BrowserTab) -> Text { tab.texts(css(".cuts .setting :is(span, button)")).join(" ") }

fn lengths_tonight(tab: BrowserTab) -> List<Text> { tab.texts(css(".cuts [aria-pressed=true]")) }

// A card's round and length, its players, and the scores that it offers.
fn card(tab: BrowserTab, number: Int) -> Text {
  tab.texts(css(".matches [data-number='{number}'] :is(.hint, .side > *)")).join(" ")
}

fn ends_by(tab: BrowserTab, time: Str) -> Bool {
  tab.texts(css(".ending")) == ["The evening now ends by {time}."]
}

fn nine_and_both_cuts() -> BrowserTab {
  tab = on_scores(sample_after(9))
  cut_to(tab, "Final", 3)
  cut_to(tab, "Knockout", 1)
  tab
}

// Expects that a reload, and the link in another browser, show all that the host's tab does.
fn expect_same_everywhere(tab: BrowserTab) {
  shown = tab.texts(css("main, main [aria-pressed=true]"))
  friend = open_tab("/#{shared(tab, "Link").cut('#').1 else ""}", browser: "phone")
  tab.reload()
  for either in [tab, friend] {
    expect on_scores(either).texts(css("main, main [aria-pressed=true]")) == shown
  }
}

test "once there's a score, the final can be cut without asking, and put back" {
  expect on_scores(open_tab("/", browser: "phone")).count(css(".cuts")) == 0
  tab = on_scores(sample_after(9))
  code = shared(tab)
  expect offers(tab) == "Knockout tonight, best of 1 3 Final tonight, best of 1 3 5"
  expect lengths_tonight(tab) == ["3", "5"] and ends_by(tab, "21:40")
  cut_to(tab, "Final", 5)
  expect tab.is_disabled("Undo") and tab.count(css(".toast")) == 0

  cut_to(tab, "Final", 3)
  expect tab.count(css("dialog")) == 0 and scored(tab) == 9 and ends_by(tab, "21:20")
  expect tab.texts(css(".matches .when strong"))[11..] == ["#12 · 20:50", "#13 · 20:50"]
  expect tab.attribute("Final, best of 5", "aria-pressed") == "true"
  expect tab.is_visible("Fits, with 20 min to spare") and lengths_tonight(tab) == ["3", "3"]
  expect tab.is_visible("Final is cut to best of 3.")

  cut_to(tab, "Final", 5)
  expect tab.is_visible("Final is back to best of 5.")
  expect ends_by(tab, "21:40") and shared(tab) == code
}

test "a cut knockout takes shorter scores and less time, until one Undo" {
  tab = nine_and_both_cuts()
  expect cards(tab, ".matches")[9..] == [
    "#10 · 20:15 Screen 1, Gus, Cleo",
    "#11 · 20:15 Screen 2, Ben, Ana",
    "#12 · 20:30 Screen 1, Loser of #10, Loser of #11",
    "#13 · 20:30 Screen 2, Winner of #10, Winner of #11",
  ]
  expect card(tab, 10) == "Semi-final Gus 1–0 Cleo 1–0"
    and card(tab, 11) == "Semi-final Ben 1–0 Ana 1–0"
  expect ends_by(tab, "21:00")
  tab.click(css("{each(".masthead", ".toast")} button", text: "Undo"))
  expect tab.texts(css(".matches .when strong"))[11..] == ["#12 · 20:50", "#13 · 20:50"]
  expect ends_by(tab, "21:20") and lengths_tonight(tab) == ["3", "3"]
}

test "the new lengths and times are in the order of play, the bracket and the timelines" {
  tab = nine_and_both_cuts()
  final = "#13 at 20:30, screen 2: Winner of #10 v Winner of #11 (Final, best of 3)"
  tab.click(role(:tab, "Bracket and clock"))
  expect tab.attribute(css(".screens .block[data-tip^='#13 ']"), "data-tip") == final
  expect tab.texts(css(".tie .when"))
    == ["#10 · 20:15", "#11 · 20:15", "#12 · 20:30", "#13 · 20:30"]
  tab.click(role(:tab, "Order of play"))
  tab.click("Copy as text")
  lines = (tab.copied() else "").lines()
  expect lines[0] == "Game night: from 19:00, and over by 21:00" and lines[13] == final
  tab.set_printing(each(false, true))
  expect rows(tab, 6)[9..] == [
    "10 | Gus v Cleo | 20:15–20:25 | 1 | Semi-final | 1",
    "11 | Ben v Ana | 20:15–20:25 | 2 | Semi-final | 1",
    "12 | Loser of #10 v Loser of #11 | 20:30–20:40 | 1 | Third place | 1",
    "13 | Winner of #10 v Winner of #11 | 20:30–21:00 | 2 | Final | 3",
  ]
}

test "cuts change nothing that describes the plan" {
  set_time_limit(120s)
  tab = on_scores(sample_after(9))
  var seen = List<List<Text>>()
  for games in [3, 1] {
    for stage in ["Knockout", "Final"] { cut_to(on_scores(tab), stage, games) }
    tab.click(role(:tab, "Bracket and clock"))
    tab.click("Winning it all")
    plan = tab.texts(css(".verdict, .figures, .nights, .controls [aria-pressed=true]"))
    tip = tab.attribute(css(".nights .lane:nth-of-type(1) .block[data-tip^='#13 ']"), "data-tip")
    expect tip == "#13 at 20:50, screen 2: Winner of #10 v Winner of #11 (Final, best of 5)"
    tab.click(role(:tab, "Formats that fit"))
    wait(10s)
    seen.push(plan + tab.texts(css(".listing")))
  }

  expect seen[0] == seen[1]
}

test "a cut evening is played to its end, and a reload and the link show the same" {
  set_time_limit(120s)
  tab = nine_and_both_cuts()
  for at, name in ["Gus", "Ana", "Ben"] { score(tab, 10 + at, "{name} won 1–0") }
  expect card(tab, 13) == "Final, best of 3 Gus 2–0 2–1 Ana 2–0 2–1"
  score(tab, 13, "Ana won 2–0")
  expect outcome(tab) == "Ana, Gus, Ben | The evening ended at 20:50."
  expect_same_everywhere(tab)
}

test "cuts outlast a new name and a new start, and go with the scores" {
  set_time_limit(120s)
  tab = nine_and_both_cuts()
  enter(tab, "Rename Ana", "Anna")
  enter(tab, "Starts at", "19:30")
  tab.type("Time available", "4 h")
  expect lengths_tonight(tab) == ["1", "3"] and ends_by(tab, "21:30")
  tab.click(each("Clear all scores", "Playoff for third place"))
  tab.click(css("dialog button", text: "Clear"))
  kinds = tab.texts(css(".matches .kind .hint"))
  expect kinds[9] == "Semi-final, best of 3" and kinds.last() == "Final, best of 5"
  expect ends_by(tab, "22:10") and tab.count(css(".cuts")) == 0
  undo(tab)
  expect scored(tab) == 9 and lengths_tonight(tab) == ["1", "3"] and ends_by(tab, "21:30")
}

test "clearing the last score by itself takes the cuts too" {
  tab = on_scores(sample_after(1))
  cut_to(tab, "Final", 1)
  score(tab, 1, "Ana won 1–0")
  expect lengths_tonight(tab) == ["3", "1"]
  tab.click(css(".matches [aria-label='Clear #1']"))
  expect shared(tab) == Setup.sample().code()
  score(tab, 1, "Ana won 1–0")
  expect lengths_tonight(tab) == ["3", "5"]
}

test "a cut final takes its decider with it, and single games can't be cut" {
  winners: List<Text> = ["Ana", "Cleo", "Ana", "Ben", "Ben"]
  tab = on_scores(open_scored(two_lives_for_four(), winners.map(name => (name, Size(1), Size(0)))))
  expect offers(tab) == "Final tonight, best of 1 3"
  expect tab.texts(css(".matches .when strong"))[5..] == ["#6 · 19:45", "#7 · 20:20"]
  cut_to(tab, "Final", 1)
  expect tab.texts(css(".matches .when strong"))[5..] == ["#6 · 19:45", "#7 · 20:00"]
  expect ends_by(tab, "20:10") and tab.is_visible("Runs 20 min over")
  score(tab, 6, "Ana won 1–0")
  expect outcome(tab) == "Ana, Ben, Cleo | The evening ended at 19:55."
}

test "a stage that isn't played isn't offered, whatever its length in the format" {
  (groups, qualifiers, offered) = each((2, 1, "Final tonight, best of 1 3 5"), (1, 0, ""))
  format = Format { ..Setup.sample().format, groups, qualifiers, group_series: :best_of_3 }
  tab = on_scores(open_scored(Setup { ..Setup.sample(), format }, []))
  tab.click(css(".next li:first-child .side:nth-of-type(3) button", text: "2–0"))
  expect scored(tab) == 1 and offers(tab) == offered
  expect tab.count(css(".cuts")) == qualifiers
}

test "a code from before there were cuts opens as it did, and is shared unchanged" {
  tab = on_scores(open_tab("/#{finished_sample}"))
  expect scored(tab) == 13 and lengths_tonight(tab) == ["3", "5"]
  expect outcome(tab) == "Ana, Gus, Ben | The evening ended at 21:20."
    and shared(tab) == finished_sample
}

test "a match that's been played keeps its score and its length, through a cut and back" {
  set_time_limit(120s)
  tab = on_scores(sample_after(10))
  cut_to(tab, "Knockout", 1)
  expect card(tab, 10) == "Semi-final, best of 3 Gus 2–0 2–1 Cleo 2–0 2–1" and scored(tab) == 10
  score(tab, 11, "Ana won 1–0")
  expect cards(tab, ".next")
    == ["#12 · 20:40 Screen 1, Cleo, Ben", "#13 · 20:40 Screen 2, Gus, Ana"]
  cut_to(tab, "Knockout", 3)
  expect card(tab, 11) == "Semi-final Ben 1–0 Ana 1–0" and scored(tab) == 11
  expect card(tab, 12) == "Third place, best of 3 Cleo 2–0 2–1 Ben 2–0 2–1"
  expect_same_everywhere(tab)
  tab.click("Clear #11")
  expect card(tab, 11) == "Semi-final, best of 3 Ben 2–0 2–1 Ana 2–0 2–1"
}

test "two tabs can cut and score in turn, and a question that's up can't erase the other's cut" {
  (tab, other) = (on_scores(sample_after(9)), on_scores(open_tab("/")))
  cut_to(tab, "Knockout", 1)
  score(other, 10, "Gus won 1–0")
  tab.click("Clear all scores")
  cut_to(other, "Final", 3)
  tab.click(css("dialog button", text: "Clear"))
  for either in [tab, other] {
    expect scored(either) == 10 and lengths_tonight(either) == ["1", "3"]
  }
}
