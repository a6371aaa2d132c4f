import test_tabs { BrowserTab, css, open_tab, role, wait }
import ../rules/helpers as rule_helpers { sample_with_nine_scores }
import ../views/helpers { enter, on_scores, open_with_saved, sample_after, saved_text }

with test_tabs

fn saved_scores(tab: BrowserTab) -> Int? {
  code = try json.try_decode<Text>(try saved_text(tab))
  (try Setup.from_code(code)).scores.size
}

test "renaming a player, or changing the start or the time available, keeps the scores" {
  tab = sample_after(13)
  enter(tab, "Rename Ana", "Anna")
  enter(tab, "Starts at", "19:30")
  tab.type("Time available", "4 h")
  expect tab.is_visible("Rename Anna") and tab.is_visible("Fits, with 1 h 20 min to spare")
  expect tab.has_text(css(".verdict"), "ending at 22:10") and saved_scores(tab) == 13
}

test "an entry that changes nothing asks nothing" {
  tab = sample_after(13)
  tab.click("Final, best of 5")
  enter(tab, "Screens", "02")
  expect tab.count(css("dialog")) == 0 and saved_scores(tab) == 13
}

type Change = click(Text) | pick(Text, Text) | typed(Text, Text) | move_up

fn make(tab: BrowserTab, step: Change) {
  match step {
    :click(label) => tab.click(label)
    :pick(label, option) => tab.type(label, option)
    :typed(label, text) => {
      tab.type(label, text)
      tab.press("enter")
    }
    :move_up => {
      tab.press_in(css("[aria-label=Seeding] li:nth-child(3) > button"), "space")
      for key in ["up", "space"] { tab.press(key) }
    }
  }
}

// What the controls show, and all that's saved.
fn state(tab: BrowserTab) -> List<Text> {
  labels = ["Players", "Screens", "Minutes per game", "Groups", "Knockout rounds", "Second chances"]
  labels.map(label => tab.value(label))
    + List.filled_by(7, at => tab.value(css("[aria-label=Seeding] li:nth-child({at + 1}) input")))
    + tab.texts(css(".series [aria-pressed=true], main"))
    + ["{tab.is_checked("Playoff for third place")}", saved_text(tab) else ""]
}

test "any other change asks first, Cancel changes nothing, and one Undo takes it all back" {
  set_time_limit(120s)
  step: Change = each(
    :click("Players: one fewer"),
    :typed("Players", "9"),
    :typed("Screens", "3"),
    :click("Minutes per game: one more"),
    :click("Minutes to swap seats: one fewer"),
    :click("Groups: one more"),
    :click("Groups, best of 3"),
    :pick("Knockout rounds", "A final: group winners"),
    :pick("Second chances", "Two lives each"),
    :click("Knockout, best of 1"),
    :click("Final, best of 7"),
    :click("Playoff for third place"),
    :click("Remove Gus"),
    :typed("Names to add", "Hana"),
    :move_up,
  )
  tab = sample_after(13)
  before = state(tab)
  make(tab, step)
  expect tab.is_visible("Clear 13 scores?")
  tab.click("Cancel")
  expect state(tab) == before and tab.is_disabled("Undo")
  expect tab.stored(:local, "game-night-party") is none

  make(tab, step)
  tab.click("Clear")
  expect saved_scores(tab) == 0 and tab.count(css("dialog")) == 0
  expect saved_text(tab) != "\"{Setup.sample().code()}\""
  tab.click("Undo")
  expect state(tab) == before and tab.is_disabled("Undo")
}

test "a change and Clear all scores ask the same question, and each says what it would do" {
  tab = on_scores(open_with_saved(json.encode(sample_with_nine_scores)))
  for (control, detail) in [
    ("Screens: one more", "That change starts the evening over. Undo takes it all back."),
    ("Clear all scores", "The players and the format stay, to play again."),
  ] {
    tab.click(control)
    expect tab.texts(css("dialog")) == ["Clear 9 scores? {detail} Cancel Clear"]
    tab.click("Cancel")
  }
}

test "agreeing makes the change that was asked about" {
  tab = sample_after(13)
  tab.click("Screens: one more")
  tab.click("Clear")
  expect tab.value("Screens") == "3" and saved_scores(tab) == 0
  tab.click("Undo")
  expect tab.value("Screens") == "2" and saved_scores(tab) == 13
}

test "names that weren't added after all stay in their field" {
  tab = sample_after(1)
  make(tab, :typed("Names to add", "Hana"))
  expect tab.is_visible("Clear 1 score?")
  tab.press("escape")
  expect tab.value("Names to add") == "Hana" and tab.value("Players") == "7"
}

test "Use asks too, and only leaves the list if it's agreed to" {
  set_time_limit(120s)
  tab = sample_after(9)
  tab.click(role(:tab, "Formats that fit"))
  wait(10s)
  tab.click("Use League")
  expect tab.is_visible("Clear 9 scores?")
  tab.click("Cancel")
  expect saved_scores(tab) == 9 and tab.value("Groups") == "2"
  tab.click("Use League")
  tab.click("Clear")
  expect saved_scores(tab) == 0 and tab.value("Groups") == "1" and tab.is_visible("Run the clock")
}

test "agreeing can't erase what another tab did while the question was up" {
  tab = sample_after(13)
  other = open_tab("/")
  tab.click("Screens: one more")
  enter(other, "Rename Ana", "Anna")
  tab.click("Clear")
  expect tab.is_visible("The evening changed while you were asked, so nothing was cleared.")
  expect tab.is_visible("Rename Anna") and tab.value("Screens") == "2" and saved_scores(tab) == 13
}
