import random
import test_tabs { BrowserTab, css, open_blank_tab, open_tab }
import ../rules/evening { Evening }
import ../rules/format { Format }
import ../rules/helpers as rule_helpers { finished_sample, plain_sample, sample_with_nine_scores }
import ../rules/matches { Score }
import ./helpers { enter, on_scores, open_with_saved, sample_after, save, score, shared }

with test_tabs

const opened_and_kept = "Opened that evening. Your last one is under “Open a code”."

fn enter_code(tab: BrowserTab, code: Str) {
  tab.click("Open a code")
  tab.type("Their code or link", code)
  tab.click("Open")
}

test "a friend who enters the code sees the same plan" {
  host = open_tab("/")
  enter(host, "Rename Ana", "Zoë")
  host.type("Second chances", "Two lives each")
  host.click("Share")
  host.click("Copy code")
  code = host.value("Code")
  expect host.copied() == code
  host.click("Done")

  friend = open_tab("/", browser: "phone")
  friend.click("Open a code")
  friend.type("Their code or link", code)
  friend.click("Open")
  expect friend.texts(css("main")) == host.texts(css("main"))
  friend.click("Undo")
  expect friend.is_visible("Rename Ana")
}

// A code carries only the choices, so if these times change, so do those of codes that were sent.
test "a code gives the same searched order of play to everyone who opens it" {
  sample = Setup.sample()
  setup = Setup { ..sample, format: Format { ..sample.format, groups: 3, qualifiers: 3 } }
  friend = open_tab("/#{setup.code()}", browser: each("phone", "laptop"))
  expect friend.texts(css(".meeting")).join(" ")
    == "19:45 19:30 19:45 19:15 19:30 19:15 19:00 19:00 19:00 19:00"
  expect friend.texts(css(".match-card .when")).map(it => it.cut_last(' ').1 else "").sorted()
    == ["19:15", "20:00", "20:00", "20:35", "20:35", "21:10", "21:10"]
}

test "a link opens the evening once, and later changes outlast a reload" {
  host = open_tab("/")
  enter(host, "Screens", "4")
  host.click("Share")
  host.click("Copy link")
  expect host.copied() == host.value("Link")
  expect host.value("Link").starts_with("http")
    and host.value("Link").ends_with("/#{host.value("Code")}")

  friend = open_tab("/#{host.value("Code")}", browser: "phone")
  expect friend.value("Screens") == "4"
  friend.click("Screens: one more")
  friend.reload()
  expect friend.value("Screens") == "5"
  friend.visit("/#{host.value("Code")}")
  expect friend.value("Screens") == "4"
}

test "a damaged code or link is refused, and changes nothing" {
  tab = open_tab("/#AQICAAEAAQ")
  expect tab.is_visible("That link is damaged, so your own evening is showing.")
  tab.click("Open a code")
  expect tab.is_disabled("Open")
  tab.type("Their code or link", "see you at seven!")
  tab.click("Open")
  expect tab.is_visible("That code can't be read. Check that you have all of it.")
  tab.click("Cancel")
  expect tab.is_disabled("Undo")
}

test "following a link in another tab doesn't cost the host their own evening" {
  friend = open_tab("/", browser: "phone")
  enter(friend, "Screens", "4")
  friend.click("Share")

  host = open_tab("/")
  enter(host, "Rename Ana", "Zoë")
  glance = open_tab("/#{friend.value("Code")}")
  expect glance.value("Screens") == "4"
  glance.close()

  host.click("Open a code")
  expect host.texts(css(".earlier-evenings li")) == [
    "Zoë, Ben, Cleo and 4 more 2 groups · Semi-finals: top 2 per group · Playoff for third 2 screens, for 3 h from 19:00 0 scores Bring back",
  ]

  host.click("Bring back")
  expect host.is_visible("Rename Zoë") and host.value("Screens") == "2"
}

type Step = change | follow_link | enter_code | bring_back | undo | reload

// Each evening in this test is known by its minutes per game.
fn code_with(game_minutes: Int) -> Text {
  sample = Setup.sample()
  Setup { ..sample, evening: Evening { ..sample.evening, game_minutes } }.code()
}

fn bring_back_oldest(tab: BrowserTab) {
  tab.click("Open a code")
  is_empty = tab.count(css(".earlier-evenings li")) == 0
  tab.click(if is_empty { "Cancel" } else { css(".earlier-evenings li:last-child button") })
}

test "each evening that's been replaced can be brought back, after any steps" {
  set_time_limit(120s)
  var rng = random.new(each(1, 2, 3, 4, 5, 6)), steps = List<Step>()
  for _ in 0..2 { steps.extend(Step.all) }
  rng.shuffle(edit steps)

  tab = open_tab("/")
  enter(tab, "Minutes per game", "20")
  var replaced = Set<Text>()
  for at, step in steps {
    minutes = 21 + at
    before = tab.value("Minutes per game")
    match step {
      :change => enter(tab, "Minutes per game", "{minutes}")
      :follow_link => open_tab("/#{code_with(minutes)}").close()
      :enter_code => enter_code(tab, code_with(minutes))
      :bring_back => bring_back_oldest(tab)
      :undo => if tab.is_enabled("Undo") { tab.click("Undo") }
      :reload => tab.reload()
    }

    is_replaced = tab.value("Minutes per game") != before and step is not :change | :undo
    if is_replaced { replaced.add(before) }
  }

  // What's brought back trades places with what's showing, so this goes round them all.
  tab.reload()
  var found = Set.of([tab.value("Minutes per game")])
  for _ in replaced {
    bring_back_oldest(tab)
    found.add(tab.value("Minutes per game"))
  }

  for evening in replaced { expect found.has(evening) }
}

test "choices that were saved as a version 1 code are still there" {
  tab = open_with_saved(`"AQICAAEAAQIDEwAMCgVab8OrCllhbm7D"`)
  expect tab.texts(css(".nights strong")) == ["Zoë", "Yan"] and tab.value("Screens") == "3"
}

test "an old code opens with no scores, and the evening that it replaces keeps its own" {
  tab = sample_after(13)
  enter_code(tab, plain_sample)
  expect tab.count(css("dialog")) == 0 and tab.is_visible(opened_and_kept)
  expect tab.count(css(".so-far")) == 0 and shared(tab) == plain_sample
  tab.reload()
  tab.click("Open a code")
  expect tab.texts(css(".earlier-evenings small:last-child")) == ["13 scores"]
  tab.click("Bring back")
  expect tab.has_text(css(".so-far"), "Ana is champion")
}

test "a link whose scores couldn't have happened is refused as damaged" {
  // This is a semi-final, with the groups still to play.
  var forged = Setup.sample()
  forged.scores[9] = Score { winner: 6, loser: 2, won: 2, lost: 0 }
  tab = sample_after(11)
  tab.visit("/#{forged.code()}")
  expect tab.is_visible("That link is damaged, so your own evening is showing.")
  expect tab.is_visible("The evening now ends by 21:30.")
}

test "with the storage full, the host is asked before a code or a link costs them their evening" {
  warning = "Your evening with 13 scores would be lost"
  tab = open_tab("/#{finished_sample}")
  tab.set_storage_full(true)
  enter_code(tab, plain_sample)
  expect tab.has_text(css("body"), warning)
  tab.click("Cancel")
  tab.reload()
  expect tab.has_text(css(".so-far"), "Ana is champion") and tab.has_text(css(".so-far"), "21:20")
  expect shared(tab) == finished_sample

  tab.visit("/#{plain_sample}")
  expect tab.has_text(css("body"), warning)
  tab.click("Open anyway")
  expect tab.is_visible("Opened that evening.") and not tab.is_visible(opened_and_kept)
  expect shared(tab) == plain_sample
}

type Way = by_code | by_link | by_bring_back

// Each way opens the evening that has games of 25 minutes.
fn Way.follow(self, tab: BrowserTab) {
  match self {
    :by_code => enter_code(tab, code_with(25))
    :by_link => tab.visit("/#{code_with(25)}")
    :by_bring_back => bring_back_oldest(tab)
  }
}

// How the host came by their evening. `own` has the scores of the one that shows, and then of the
// saved one if that differs.
table Past          | own: List<Int> | is_listed: Bool {
  first_visit       | []             | false
  scored            | [1]            | false
  brought_back      | [1]            | true
  change_not_saved  | [0, 1]         | false
  other_tab_unheard | [1, 13]        | false
}

fn host_with(past: Past) -> BrowserTab {
  tab = if past == :first_visit { open_tab("/") } else { sample_after(1) }
  tab.store(:local, "game-night-replaced", "\{\"codes\":[\"{code_with(25)}\"]}")
  match past {
    :first_visit | :scored => {}
    :brought_back => {
      enter_code(tab, code_with(25))
      tab.click("Open a code")
      tab.click("Bring back")
    }
    :change_not_saved => {
      tab.set_storage_full(true)
      tab.click("Screens: one more")
      tab.click("Clear")
    }
    :other_tab_unheard => save(tab, finished_sample, is_heard: false)
  }

  tab
}

// The evening that shows, those that are offered to bring back, and all that's stored.
fn state(tab: BrowserTab) -> List<Text> {
  [shared(tab), tab.address()]
    + earlier_scores(tab)
    + tab.stored_keys(:local).map(key => "{key}: {tab.stored(:local, key) else ""}")
}

fn earlier_scores(tab: BrowserTab) -> List<Text> {
  tab.click("Open a code")
  found = tab.texts(css(".earlier-evenings small:last-child"))
  tab.click("Cancel")
  found
}

test "however an evening is opened, the host's own is kept, or they're told and have to agree" {
  set_time_limit(120s)
  (past, way, is_full) = (each(Past.all), each(Way.all), each(false, true))
  own = past.own.map(scores => scores.with_noun("score", "scores"))
  is_lost = is_full and not own.is_empty() and not past.is_listed
  tab = host_with(past)
  tab.set_storage_full(is_full)
  if is_lost {
    before = state(tab)
    way.follow(tab)
    expect tab.count(css("dialog"), showing: "would be lost") == 1
    for scores in own { expect tab.has_text(css("dialog"), "with {scores} ") }
    tab.click("Cancel")
    expect state(tab) == before
  }

  way.follow(tab)
  if is_lost { tab.click("Open anyway") }
  expect tab.count(css("dialog")) == 0 and tab.value("Minutes per game") == "25"
  is_kept = not is_lost and not own.is_empty()
  expect tab.is_visible(if is_kept { opened_and_kept } else { "Opened that evening." })
  kept = if is_kept { own } else { [] }
  expect earlier_scores(tab) == kept

  // What's listed has to be in the storage, and not just in this tab.
  save(tab, code_with(25))
  tab.reload()
  expect earlier_scores(tab) == kept
}

test "agreeing can't lose what another tab did while the question was up" {
  tab = sample_after(1)
  other = on_scores(open_tab("/"))
  tab.set_storage_full(true)
  enter_code(tab, plain_sample)
  tab.set_storage_full(false)
  score(other, 2, "Emi won 1–0")
  scored = shared(other)
  tab.click("Open anyway")
  expect tab.is_visible("The evening changed while you were asked, so nothing was opened.")
  tab.reload()
  expect shared(tab) == scored
}

test "a list of earlier evenings that can't be read is copied to another key, and a new one is begun" {
  tab = sample_after(13)
  tab.store(:local, "game-night-replaced", "\{\"codes")
  enter_code(tab, plain_sample)
  expect earlier_scores(tab) == ["13 scores"]
  expect tab.stored(:local, "game-night-replaced.unread") == "\{\"codes"
}

test "opening the evening that's showing changes nothing and asks nothing, even with no room" {
  tab = open_tab("/#{finished_sample}")
  tab.reload()
  tab.set_storage_full(true)
  is_by_link = each(false, true)
  if is_by_link { tab.visit("/#{finished_sample}") } else { enter_code(tab, finished_sample) }
  expect tab.is_visible("That's the evening that you already have.")
  expect tab.count(css("dialog")) == 0 and tab.is_disabled("Undo")
  expect earlier_scores(tab) == []
}

test "earlier evenings are listed newest first, and one that's brought back outlasts an Undo" {
  tab = open_tab("/")
  for code in [finished_sample, sample_with_nine_scores, plain_sample] { enter_code(tab, code) }
  expect earlier_scores(tab) == ["9 scores", "13 scores"]
  bring_back_oldest(tab)
  expect earlier_scores(tab) == ["0 scores", "9 scores"]
  tab.click("Undo")
  expect shared(tab) == plain_sample
  tab.reload()
  expect earlier_scores(tab) == ["9 scores", "13 scores"]
}

test "the evening, the party and the earlier evenings that a browser already has are all read" {
  tab = open_blank_tab()
  save(tab, "AgICAAEAAQICEwAMCgVBbmEKQmVuCkNsZW8KRGV2CkVtabSB_c8")
  tab.store(:local, "game-night-party", `{"names":["Ana","Ben","Cleo","Dev","Emi","Finn","Zoë"]}`)
  tab.store(:local, "game-night-replaced", "\{\"codes\":[\"{finished_sample}\"]}")
  tab.visit("/")
  expect tab.texts(css(".nights strong")) == ["Ana", "Ben", "Cleo", "Dev", "Emi"]
  expect earlier_scores(tab) == ["13 scores"]
  enter(tab, "Players", "8")
  expect tab.texts(css(".nights strong"))[5..] == ["Finn", "Zoë", "Player 8"]
}

test "a code of version 1, or of version 3 with no scores, opens and is shared as version 2" {
  code = each("AQACAAAAAQICEwAMCgVBbmEKQmVulf8", "AwACAAAAAQICEwAMCgUAAEFuYQpCZW6JraAu")
  expect shared(open_tab("/#{code}")) == "AgACAAAAAQICEwAMCgVBbmEKQmVujzoXHA"
}

test "a link of version 0 or 5 is refused as damaged, even under a good checksum" {
  code = each("AAACAAAAAQICEwAMCgVBbmEKQmVua_4WYQ", "BQACAAAAAQICEwAMCgUAAQMJQW5hCkJlbghwHkU")
  tab = open_tab("/#{code}")
  expect tab.is_visible("That link is damaged, so your own evening is showing.")
  expect shared(tab) == plain_sample
}
