// The players, the evening and the format that the host has chosen, and the plan that follows.
import json { Json }
import storage
import ../rules/evening { Evening }
import ../rules/format { Format, PlayerCount }
import ../rules/plan { Plan }
import ../rules/roster { Roster }
import ../rules/setup { Setup }
import ./current
import ./questions

data Party { names: List<Text> = [] }
Party is Json

// The names as they were before the count was lowered, so that raising it brings them back.
live full_party = storage.slot("game-night-party", Party {})

// Whatever is drawn uses `shown_names`, whose unseen marks keep each name in its place. Fields,
// labels and the clipboard use `typed_names`.
pub live shown_names = current.setup.roster.shown_names()
pub live typed_names = current.setup.roster.typed_names
pub live players = current.setup.roster.count()
pub live evening = current.setup.evening

// The format that was asked for is kept, so that it comes back when there are players enough.
pub live wanted_format = current.setup.format
pub live playable_format = @wanted_format.for_players(@players)
pub live planned = Plan(@players, @playable_format, @evening)

// Asks first if the change would clear the scores. Returns false if it isn't made.
fn ask_to_change(take next: Setup) -> Bool {
  if not current.setup.scores.is_empty() and not current.setup.keeps_scores_in(next) {
    detail = "That change starts the evening over. Undo takes it all back."
    if not await questions.ask_to_lose_scores(detail) { return false }
    next = next.without_scores()
  }

  current.set(next)
  true
}

pub fn ask_to_change_roster(next: Roster) -> ignorable Bool {
  await ask_to_change(Setup { ..current.setup, roster: next })
}

pub fn ask_to_change_players(count: PlayerCount) {
  everyone = current.setup.roster.uncut(@full_party.value.names)
  if await ask_to_change_roster(everyone.resized(count)) {
    @full_party.set(Party { names: everyone.typed_names })
  }
}

pub fn ask_to_change_format(adjust: fn(edit Format)) -> ignorable Bool {
  var next = copy @wanted_format
  adjust(edit next)
  await ask_to_change(Setup { ..current.setup, format: next })
}

pub fn ask_to_change_evening(adjust: fn(edit Evening)) {
  var next = @evening
  adjust(edit next)
  _ = await ask_to_change(Setup { ..current.setup, evening: next })
}
