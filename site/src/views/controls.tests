import random
import test_tabs { BrowserTab, css, open_tab }
import ../rules/draw { Draw }
import ../rules/helpers as rule_helpers { every_shape, played_up_to }
import ../rules/setup { Setup }
import ./helpers { enter, save }

with test_tabs

test "a straight knockout gives the top seed a bye" {
  tab = open_tab("/")
  tab.click("Groups: one fewer")
  tab.click("Groups: one fewer")
  expect tab.is_disabled("Groups: one fewer")

  // There are three turns of 35 minutes, and then a final of 50. Ana's semi-final is in the second.
  // A best of 3 can be over in 20 minutes, which leaves 50 until the turn after next.
  expect tab.is_visible("Fits, with 25 min to spare")
  expect tab.texts(css(".amount")) == ["2", "50 min", "19:20", "1"]
  expect tab.is_visible("For Ana")
}

test "the verdict turns as soon as a full-length final would end late" {
  tab = open_tab("/")
  tab.click("Final, best of 7")
  expect tab.is_visible("Fits, to the minute")
  tab.click("Minutes to swap seats: one more")
  expect tab.is_visible("Runs 6 min over")
  tab.type("Time available", "3 h 15 min")
  expect tab.is_visible("Fits, with 9 min to spare")
}

test "each control changes when the evening ends" {
  (control, ending) = each(
    ("Screens: one fewer", "13 matches, ending at 23:50"),
    ("Players: one more", "16 matches, ending at 21:55"),
    ("Minutes per game: one fewer", "13 matches, ending at 21:27"),
    ("Groups, best of 3", "13 matches, ending at 23:20"),
    ("Knockout, best of 1", "13 matches, ending at 21:20"),
    ("Playoff for third place", "12 matches, ending at 21:40"),
  )
  tab = open_tab("/")
  tab.click(control)
  expect tab.is_visible("{ending} if every series goes full length")
}

test "a late start runs past midnight" {
  tab = open_tab("/")
  tab.type("Starts at", "22:45")
  tab.press("enter")
  expect tab.has_text(css(".verdict"), "ending at 01:25 if")
}

test "the start is shown like every other time, and says what it takes" {
  (typed, shown, is_refused) =
    each(("730", "07:30", false), ("19", "19:00", false), ("25:00", "19:00", true))
  tab = open_tab("/")
  expect tab.attribute("Starts at", "type") != "time"
  tab.type("Starts at", typed)
  tab.press("tab")
  expect tab.value("Starts at") == shown and tab.texts(css(".time")) == [shown]
  expect tab.is_visible("Enter a time from 00:00 to 23:59, as in 19:30 or 1930.") == is_refused
}

test "a league has no knockout to set up" {
  tab = open_tab("/")
  tab.click("Groups: one fewer")
  expect tab.is_visible("Second chances")
  tab.type("Knockout rounds", "None: the table decides")
  expect not tab.is_visible("Second chances")
  expect tab.has_text(css(".verdict"), "21 matches, ending at 21:40")
  expect tab.texts(css(".amount"))[0] == "6"
}

test "a losers' bracket takes the place of the playoff, which comes back without it" {
  tab = open_tab("/")
  tab.type("Second chances", "Two lives each")
  expect tab.is_disabled("Playoff for third place")
    and not tab.is_checked("Playoff for third place")
  expect tab.has_text(css(".verdict"), "16 matches, ending at 23:45")
  tab.type("Second chances", "None")
  expect tab.is_checked("Playoff for third place")
}

test "a knockout of two has no losers' bracket, which comes back with more players" {
  tab = open_tab("/")
  offered = css("select:has(option[value='two_lives']) option")
  tab.type("Second chances", "Losers' bracket")
  tab.type("Knockout rounds", "A final: group winners")
  expect tab.value("Second chances") == "sudden_death"
  expect tab.texts(offered) == ["None", "Two lives each"]
  expect tab.has_text(css(".verdict"), "10 matches, ending at 21:05")
  tab.reload()
  tab.type("Knockout rounds", "Semi-finals: top 2 per group")
  expect tab.value("Second chances") == "losers_bracket"
  expect tab.texts(offered) == ["None", "Losers' bracket", "Two lives each"]
  tab.type("Knockout rounds", "A final: group winners")
  tab.type("Knockout rounds", "Semi-finals: top 2 per group")
  expect tab.value("Second chances") == "losers_bracket"
}

test "a number that's out of range becomes the nearest, and other text is ignored" {
  (typed, kept) = each(("99", "8"), ("-3", "1"), ("lots", "2"), ("", "2"))
  tab = open_tab("/")
  tab.type("Screens", typed)
  tab.press("tab")
  expect tab.value("Screens") == kept
}

test "each number field says what it takes, and keeps its number" {
  (label, range, kept) = each(
    ("Players", "2 to 32", "7"),
    ("Screens", "1 to 8", "2"),
    ("Minutes per game", "1 to 120", "10"),
    ("Minutes to swap seats", "0 to 30", "5"),
    ("Groups", "0 to 3", "2"),
  )
  tab = open_tab("/")
  tab.type(label, "2.5")
  tab.press(each("tab", "enter"))
  expect tab.is_visible("Enter a whole number from {range}.") and tab.value(label) == kept
  expect not tab.screen().contains("valid")
}

test "stepping straight after typing goes on from what was typed" {
  tab = open_tab("/")
  tab.type("Screens", "5")
  tab.click("Screens: one more")
  expect tab.value("Screens") == "6"
}

test "choices outlast a reload, and Undo takes back one at a time" {
  tab = open_tab("/")
  expect tab.is_disabled("Undo")
  tab.click("Screens: one more")
  tab.click("Players: one fewer")
  tab.click("Undo")
  tab.reload()
  expect tab.value("Players") == "7" and tab.value("Screens") == "3"
}

test "Undo can't erase what another tab chose" {
  (tab, other) = (open_tab("/"), open_tab("/"))
  tab.click("Screens: one more")
  other.click("Players: one more")
  expect tab.value("Players") == "8" and tab.is_disabled("Undo")
}

test "the controls still work when the browser can't save" {
  tab = open_tab("/")
  tab.set_storage_full(true)
  tab.click("Screens: one more")
  expect tab.value("Screens") == "3"
}

test "each choice of knockout rounds says who goes through" {
  (choice, matches) = each(
    ("A final: group winners", 1),
    ("Semi-finals: top 2 per group", 4),
    ("Quarter-finals: top 3 per group", 6),
    ("Quarter-finals: everyone", 7),
  )
  tab = open_tab("/")
  tab.type("Knockout rounds", choice)
  expect tab.count(css(".match-card")) == matches
}

fn format_hints(tab: BrowserTab) -> List<Text> {
  tab.texts(css("section:has([role=switch]) :is(label, .setting) + .hint"))
    .filter(hint => not hint.starts_with("With no groups"))
}

test "with two lives each in a knockout of two, the hints speak of the final and not of a bracket" {
  for_two: List<Text> = [
    "Whoever loses the first match gets another go in the final, which is played again if they win it.",
    "That takes four players in the knockout.",
  ]
  tab = open_tab("/")
  tab.type("Second chances", "Two lives each")
  tab.type("Knockout rounds", "A final: group winners")
  expect format_hints(tab) == for_two
  enter(tab, "Groups", "0")
  enter(tab, "Players", "2")
  expect format_hints(tab) == for_two
  expect tab.texts(css(".match-card .when")) == ["#1 · 19:00", "#2 · 19:35", "#3 · 20:30"]
  enter(tab, "Players", "3")
  expect format_hints(tab) == [
    "A losers' bracket, and the final is played again if the unbeaten finalist loses it.",
    "The losers' bracket settles third place.",
  ]
}

test "in every shape, the hints only speak of a losers' bracket or a third place that there is" {
  set_time_limit(120s)
  (players, sample) = (each(2, 3, 4, 5), Setup.sample())
  tab = open_tab("/")
  var rng = random.new(players)
  for format in every_shape(players).filter(it => it.knockout_size(players) > 0) {
    setup = Setup { ..sample, roster: sample.roster.resized(players), format }
    save(tab, setup.code())
    (hints, draw) = (format_hints(tab).join(" "), Draw(players, format))
    podium = played_up_to(draw, draw.matches.size, edit rng).podium() else panic("it's all played")
    expect hints.contains("losers' bracket") == draw.matches.any(it => it.stage == :second_chance)
    expect hints.contains("settles third")
      == (podium.third is not none and not format.has_third_place)
  }
}
