// Opening another evening, and keeping the host's own to bring back.
import json { Json }
import storage
import ../rules/setup { Setup }
import ./current
import ./questions

// Browsers already have their lists under this name.
const key = "game-night-replaced"

// These are newest first. One stays even after it's brought back, since Undo could take it away.
data EarlierEvenings { codes: List<Text> = [] }
EarlierEvenings is Json

live saved = storage.slot(key, EarlierEvenings {})

pub live listed = @saved.value.codes.filter_map(Setup.from_code).filter(it => it != current.setup)

pub type Opening = called_off | opened | opened_and_kept

// Changes to a whole other evening. Undo lasts no longer than its tab, so this keeps the old one,
// and asks first if it can't.
pub fn ask_to_open(other: Setup) -> Opening {
  own = current.at_stake(other)
  is_kept = not own.is_empty() and keep(own)
  is_lost = not own.is_empty() and not is_kept
  if is_lost and not await questions.ask_to_lose_evenings(own, other) { return :called_off }
  current.set(other)
  if is_kept { :opened_and_kept } else { :opened }
}

// Returns whether these can all be brought back after a reload. It writes past the slot, which
// would go on listing what it had failed to save.
fn keep(evenings: [Setup]) -> Bool {
  @saved.read_again()

  // A slot makes this same copy before it saves over text that it can't read. The page never reads
  // it, but the codes in it can still be rescued by hand.
  if @saved.is_unreadable {
    _ = Storage.set(:local, "{key}.unread", Storage.get(:local, key))
  }

  (own, earlier) = (evenings.map(setup => setup.code()), @saved.value.codes)
  next = EarlierEvenings { codes: own + earlier.filter(code => not own.has(code)) }
  Storage.set(:local, key, json.encode(next)) or own.all(code => earlier.has(code))
}
