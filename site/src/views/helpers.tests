import json
import test_tabs { BrowserTab, css, open_blank_tab, open_tab, role }
import ../rules/evening { Evening }
import ../rules/format { Format }
import ../rules/matches { Score }
import ../rules/plan { Plan }
import ../rules/scoresheet { Scoresheet }
import ../rules/setup { Setup }

// Types into a field and leaves it, which is when the page takes the entry.
pub fn enter(tab: BrowserTab, label: Str, text: Str) {
  tab.type(label, text)
  tab.press("tab")
}

// Returns each row of the table that's showing, as one line.
pub fn rows(tab: BrowserTab, columns: Size) -> List<Text> {
  tab.texts(css(".listing tbody td:not([colspan])"))
    .chunks(columns)
    .list()
    .map(row => row.join(" | "))
}

// Returns the code that Share gives, or else its "Link".
pub fn shared(tab: BrowserTab, label: Str = "Code") -> Text {
  tab.click("Share")
  text = tab.value(label)
  tab.click("Done")
  text
}

// Browsers already have evenings under this key, so the tests don't take it from the page.
const saved_key = "game-night"

// Saves an evening, as another tab would. A frozen tab doesn't hear of that.
pub fn save(tab: BrowserTab, code: Str, is_heard: Bool = true) {
  tab.store(:local, saved_key, json.encode(code), is_heard: is_heard)
}

pub fn saved_text(tab: BrowserTab) -> Text? { tab.stored(:local, saved_key) }

// Opens the page with this text where its evening is saved.
pub fn open_with_saved(text: Str) -> BrowserTab {
  tab = open_blank_tab()
  tab.store(:local, saved_key, text)
  tab.visit("/")
  tab
}

// The sample played to its end: each match's winner and games, in the order of play.
pub const sample_results: List<(Text, Size, Size)> = [
  ("Gus", 1, 0),
  ("Emi", 1, 0),
  ("Finn", 1, 0),
  ("Dev", 1, 0),
  ("Ana", 1, 0),
  ("Ben", 1, 0),
  ("Gus", 1, 0),
  ("Cleo", 1, 0),
  ("Ana", 1, 0),
  ("Gus", 2, 0),
  ("Ana", 2, 0),
  ("Ben", 2, 1),
  ("Ana", 3, 1),
]

// Opens the page on a saved evening, whose first matches have these results.
pub fn open_scored(setup: Setup, results: [(Text, Size, Size)]) -> BrowserTab {
  plan = Plan(setup.roster.count(), setup.format, setup.evening)
  var sheet = Scoresheet(plan.timetable.draw, Map())
  for at, (name, won, lost) in results {
    (home, away) = sheet.players(plan.order[at]) else panic("that match takes no score")
    winner = setup.roster.typed_names.find(name) else panic("there's no such player")
    score = Score { winner, loser: home + away - winner, won, lost }
    sheet = sheet.with_score(plan.order[at], score)
  }

  open_with_saved(json.encode(Setup { ..setup, scores: sheet.by_match() }.code()))
}

pub fn sample_after(matches: Size) -> BrowserTab {
  open_scored(Setup.sample(), sample_results[..matches])
}

pub fn two_lives_for_four() -> Setup {
  sample = Setup.sample()
  Setup {
    roster: sample.roster.resized(4),
    format: Format { second_chance: :two_lives, final_series: :best_of_3 },
    evening: Evening { ..sample.evening, length: 90 },
  }
}

// Ana wins the final unbeaten, so #7 isn't needed.
pub fn two_lives_won_by_ana() -> BrowserTab {
  open_scored(two_lives_for_four(), [
    ("Ana", 1, 0), ("Cleo", 1, 0), ("Ana", 1, 0), ("Ben", 1, 0), ("Ben", 1, 0), ("Ana", 2, 0),
  ])
}

// A league of four, in which three have two wins.
pub fn league_won_by_dev() -> BrowserTab {
  sample = Setup.sample()
  format = Format { groups: 1, qualifiers: 0, group_series: :best_of_3 }
  open_scored(Setup { ..sample, roster: sample.roster.resized(4), format }, [
    ("Dev", 2, 0), ("Cleo", 2, 0), ("Ben", 2, 1), ("Cleo", 2, 1), ("Dev", 2, 0), ("Ben", 2, 0),
  ])
}

pub fn on_scores(tab: BrowserTab) -> BrowserTab {
  tab.click(role(:tab, "Scores"))
  tab
}

// Taps a score in the list of all matches, as in `score(tab, 10, "Gus won 2–0")`.
pub fn score(tab: BrowserTab, number: Int, result: Str) {
  tab.click(css(".matches [aria-label='#{number}: {result}']"))
}

// Returns each card's number, time, screen and players, in one section of Scores.
pub fn cards(tab: BrowserTab, section: Str) -> List<Text> {
  tab.texts(css("{section} :is(.when, .name)")).chunks(3).list().map(card => card.join(", "))
}

// Returns one card's round and length, its players, and the scores that it offers.
pub fn card(tab: BrowserTab, number: Int) -> Text {
  tab.texts(css(".matches [data-number='{number}'] :is(.hint, .side > *)")).join(" ")
}

pub fn scored(tab: BrowserTab) -> Int { tab.count(css(".matches [aria-pressed=true]")) }

pub fn ends_by(tab: BrowserTab, time: Str) -> Bool {
  tab.texts(css(".ending")) == ["The evening now ends by {time}."]
}

// The champion first, and then when the evening ends.
pub fn outcome(tab: BrowserTab) -> Text {
  tab.texts(css(".podium dd")).join(", ") + " | " + tab.texts(css(".ending"))[0]
}

// A notice may have an Undo too, and this is the page's own.
pub fn undo(tab: BrowserTab) { tab.click(css(".masthead button", text: "Undo")) }

// Expects that a reload, and the link in another browser, show all that the host's tab does.
pub fn expect_same_everywhere(tab: BrowserTab) {
  shown = tab.texts(css("main, main [aria-pressed=true]"))
  friend = open_tab("/#{shared(tab, "Link").cut('#').1 else ""}", browser: "phone")
  tab.reload()
  for either in [tab, friend] {
    expect on_scores(either).texts(css("main, main [aria-pressed=true]")) == shown
  }
}
