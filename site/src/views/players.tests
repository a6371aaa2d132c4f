import test_tabs { BrowserTab, css, open_blank_tab, open_tab, wait }
import ../rules/setup { Setup }
import ./helpers { enter, sample_after, save }

with test_tabs

test "players can be added, renamed and removed" {
  tab = open_tab("/")
  tab.type("Names to add", "Hana, Ivo")
  tab.press("enter")
  expect tab.value("Names to add") == "" and tab.value("Players") == "9"
  enter(tab, "Rename Ben", " Bea ")
  expect tab.is_focused("Remove Bea")
  tab.click("Remove Cleo")
  expect tab.texts(css(".nights strong"))
    == ["Ana", "Bea", "Dev", "Emi", "Finn", "Gus", "Hana", "Ivo"]
}

test "a name that's taken is refused, and stays in the field to be mended" {
  tab = open_tab("/")
  tab.type("Names to add", "Hana, ana")
  tab.click("Add")
  expect tab.texts(css(".problem"))
    == ["Ana is already playing. Add an initial to tell them apart."]
  expect tab.value("Names to add") == "Hana, ana" and tab.value("Players") == "7"
  tab.click("Remove Ana")
  expect tab.count(css(".problem")) == 0
}

test "a name that's too long, or a player too many, is refused with the limit" {
  (players, name, complaint) = each(
    ("7", "a".repeat(21), "Keep each name to 20 letters."),
    ("32", "Hana", "There's room for 32 players."),
  )
  tab = open_tab("/")
  enter(tab, "Players", players)
  tab.type("Names to add", name)
  tab.click("Add")
  expect tab.texts(css(".problem")) == [complaint] and tab.value("Players") == players
}

test "a name that's rubbed out comes back" {
  tab = open_tab("/")
  enter(tab, "Rename Ben", "")
  expect tab.value("Rename Ben") == "Ben" and tab.is_visible("A player needs a name.")
}

test "a player who's half renamed can be removed" {
  tab = open_tab("/")
  tab.type("Rename Ben", "Be")
  tab.click("Remove Ben")
  expect tab.texts(css(".nights strong")) == ["Ana", "Cleo", "Dev", "Emi", "Finn", "Gus"]
}

test "the last two players can't be removed" {
  tab = open_tab("/")
  enter(tab, "Players", "2")
  expect tab.is_disabled("Remove Ana") and tab.is_disabled("Players: one fewer")
}

test "moving someone to the top gives them the bye" {
  tab = open_tab("/")
  enter(tab, "Groups", "0")
  tab.press_in(css("[aria-label=Seeding] li:nth-child(3) > button"), "space")
  for key in ["up", "up", "space"] { tab.press(key) }
  expect tab.is_visible("For Cleo")
  expect tab.texts(css(".nights strong"))[..4] == ["Cleo", "Ana", "Ben", "Dev"]
}

test "trying the evening with one player fewer doesn't forget their name" {
  tab = open_tab("/")
  enter(tab, "Rename Gus", "Zoë")
  tab.click("Players: one fewer")
  tab.click("Players: one more")
  expect tab.texts(css(".nights strong")).last() == "Zoë"
}

test "whatever counts are tried on the way, each player comes back in their place" {
  tab = open_tab("/")
  enter(tab, "Rename Gus", "Zoë")
  party = tab.texts(css(".nights strong")) + ["Player 8", "Player 9"]
  for count in [each(2, 6, 9), each(3, 8), 7] {
    enter(tab, "Players", "{count}")
    expect tab.texts(css(".nights strong")) == party[..count]
    tab.click("Screens: one more")
    tab.reload()
  }
}

fn seeding(tab: BrowserTab) -> Text { tab.texts(css(".nights strong")).join(" ") }

test "a double click on Remove removes one player, and one Undo brings them back" {
  tab = open_tab("/")
  tab.double_click("Remove Cleo")
  expect seeding(tab) == "Ana Ben Dev Emi Finn Gus"
  tab.click("Undo")
  expect seeding(tab) == "Ana Ben Cleo Dev Emi Finn Gus" and tab.is_disabled("Undo")
}

test "so does a double tap on a phone" {
  tab = open_blank_tab()
  tab.add_touch_screen()
  tab.resize(390, 800)
  tab.visit("/")
  tab.tap("Players, screens and format")
  tab.focus("Names to add")
  place = tab.bounding_box("Remove Cleo")
  page = tab.bounding_box(css(".page"))
  for _ in 0..2 {
    tab.finger_down(css(".page"), place.x - page.x + 10.0, place.y - page.y + 10.0)
    tab.finger_up()
  }

  expect seeding(tab) == "Ana Ben Dev Emi Finn Gus"
}

test "players can be removed one after another, by separate clicks or by the keyboard" {
  tab = open_tab("/")
  tab.click("Remove Cleo")
  wait(2s)
  tab.click("Remove Dev")
  expect seeding(tab) == "Ana Ben Emi Finn Gus"
  tab.press_in("Remove Ben", "enter")
  expect tab.is_focused("Remove Emi")
  tab.press("space")
  expect seeding(tab) == "Ana Finn Gus"
}

test "the keyboard goes on to the next player after the question about scores too" {
  tab = sample_after(1)
  tab.press_in("Remove Ben", "enter")
  tab.press_in("Clear", "enter")
  expect tab.is_focused("Remove Cleo")
}

test "a name that a rename has freed can be given to another player, who has a row of their own" {
  tab = open_tab("/")
  enter(tab, "Rename Ben", "Bea")
  enter(tab, "Rename Ana", "Ben")
  expect tab.is_focused("Remove Ben")
  tab.type("Names to add", "Ana")
  tab.press("enter")
  tab.click("Remove Bea")
  expect seeding(tab) == "Ben Cleo Dev Emi Finn Gus Ana" and tab.count(css(".player")) == 7
}

fn handle_of(name: Str) -> Text { css("li:has([aria-label='Rename {name}']) > button") }

test "a name from a rename that was undone can be added, and is moved as a player of its own" {
  tab = open_tab("/")
  enter(tab, "Rename Ben", "Bea")
  tab.click("Undo")
  tab.type("Names to add", "Bea")
  tab.press("enter")
  for name in ["Bea", "Ana"] { tab.click(handle_of(name)) }
  tab.click("Remove Ben")
  expect seeding(tab) == "Bea Ana Cleo Dev Emi Finn Gus"
}

test "the player who was picked up is moved, even if another tab removes someone meanwhile" {
  (is_removed, expected) =
    each((false, "Ana Ben Dev Emi Finn Cleo Gus"), (true, "Ben Dev Emi Finn Cleo Gus"))
  (tab, other) = (open_tab("/"), open_tab("/"))
  tab.click(handle_of("Cleo"))
  if is_removed { other.click("Remove Ana") }
  tab.click(handle_of("Finn"))
  expect seeding(tab) == expected
}

// What the host can be in the middle of doing to Cleo.
type Act = move_by_clicks | move_by_drag | move_by_keys | remove_by_click | remove_by_key | rename

fn Act.begin(self, tab: BrowserTab) {
  match self {
    :move_by_clicks => tab.click(handle_of("Cleo"))
    :move_by_drag => {
      tab.hover(handle_of("Cleo"))
      tab.pointer_down()
      tab.point_at(css("[aria-label=Seeding]"), 15.0, 130.0)
    }
    :move_by_keys => tab.press_in(handle_of("Cleo"), "space")
    :remove_by_click => {
      tab.hover("Remove Cleo")
      tab.pointer_down()
    }
    :remove_by_key => tab.focus("Remove Cleo")
    :rename => tab.type("Rename Cleo", "Chloe")
  }
}

fn Act.finish(self, tab: BrowserTab) {
  match self {
    :move_by_clicks => tab.click(handle_of("Finn"))
    :move_by_drag => {
      tab.point_at(css("[aria-label=Seeding]"), 15.0, 165.0)
      tab.pointer_up()
    }
    :move_by_keys => for key in ["down", "down", "space"] { tab.press(key) }
    :remove_by_click => tab.pointer_up()
    :remove_by_key | :rename => tab.press("enter")
  }
}

test "whatever another tab does to the players meanwhile, only the one who was chosen is touched" {
  set_time_limit(120s)
  act = each(Act.all)
  meanwhile = each(
    "Ana Ben Cleo Dev Emi Finn Gus",
    "Ben Cleo Dev Emi Finn Gus",
    "Ana Ben Dev Emi Finn Gus",
    "Gus Ana Ben Cleo Dev Emi Finn",
    "Ivo Hana Jo Kit Finn Lou Max",
  )
  tab = open_tab("/")
  tab.resize(1280, 1400)
  act.begin(tab)
  changed = Setup { ..Setup.sample(), roster: Roster(meanwhile.split(' ').list()) }
  save(tab, changed.code())
  act.finish(tab)

  others = tab.texts(css(".nights strong")).filter(name => name != "Cleo" and name != "Chloe")
  expect others == changed.roster.typed_names.filter(name => name != "Cleo")
  if changed == Setup.sample() { expect seeding(tab) != meanwhile }
}
