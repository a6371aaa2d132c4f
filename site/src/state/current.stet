// The evening that's showing, which is saved in the browser, and the Undo of changes to it.
import json
import storage
import extra/undo
import ../rules/setup { Setup }

const saved_key = "game-night"

var history = undo.History<Setup>.new()

// It's saved as its code, so there's only one way to write an evening and to check it.
live saved = storage.slot(saved_key, "", from_text: read_code, on.outside_change: @history.clear())

fn read_code(text: Str) -> Text? {
  code = try json.try_decode<Text>(text)
  if Setup.from_code(code) is none { none } else { some(code) }
}

pub live setup = Setup.from_code(@saved.value) else Setup.sample()
pub live can_undo = @history.can_undo()

// If the browser can't save a change, the unreadable text stays, but the sample has gone.
pub live is_unreadable = @saved.is_unreadable and @saved.value.is_empty()

pub fn set(next: Setup) {
  if next == @setup { return }
  @history.record(@setup)
  @saved.set(next.code())
}

pub fn undo_change() {
  var before = copy @setup
  if @history.undo(edit before) { @saved.set(before.code()) }
}

// The host's own evenings, which `other` would take the place of. The stored one isn't the one that
// shows if a save has failed, or if this tab has missed another's.
pub fn at_stake(other: Setup) -> List<Setup> {
  stored = read_code(Storage.get(:local, saved_key) else "") else ""
  var own = List<Setup>()
  for found in [@saved.value, stored].filter_map(Setup.from_code) {
    if found != other and not own.has(found) { own.push(found) }
  }

  own
}
