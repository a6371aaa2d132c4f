// What the host has chosen, scored and cut, and the plan and the times that follow from it.
//
// A function that begins `ask_to_` asks the host first if they would lose something. No other does.
import json { Json }
import storage
import extra/undo
import ./questions
import ./rules/cuts { Phase }
import ./rules/evening { Evening }
import ./rules/format { Format, PlayerCount, Series }
import ./rules/matches { Score }
import ./rules/plan { Plan }
import ./rules/progress { Progress }
import ./rules/roster { Roster }
import ./rules/setup { Setup }

const saved_key = "game-night"
const replaced_key = "game-night-replaced"

data Replaced { codes: List<Text> = [] }
Replaced is Json

data Party { names: List<Text> = [] }
Party is Json

var history = undo.History<Setup>.new()

// The choices are saved as their code, so there's only one way to write them and to check them.
live saved = storage.slot(saved_key, "", from_text: read_code, on.outside_change: @history.clear())

fn read_code(text: Str) -> Text? {
  code = try json.try_decode<Text>(text)
  if Setup.from_code(code) is none { none } else { some(code) }
}

// The codes of the evenings that others have replaced, newest first. One stays here even after it's
// brought back, since Undo could take it away again.
live replaced = storage.slot(replaced_key, Replaced {})

// The names as they were before the count was lowered, so that raising it brings them back.
live full_party = storage.slot("game-night-party", Party {})

pub live chosen = Setup.from_code(@saved.value) else Setup.sample()

// Whatever is drawn uses `shown_names`, whose unseen marks keep each name in its place. Fields,
// labels and the clipboard use `typed_names`.
pub live shown_names = @chosen.roster.shown_names()
pub live typed_names = @chosen.roster.typed_names
pub live players = @chosen.roster.count()
pub live evening = @chosen.evening

// If the browser can't save a change, the unreadable text stays, but the sample has gone.
pub live is_unreadable = @saved.is_unreadable and @saved.value.is_empty()

// The format that was asked for is kept, so that it comes back when there are players enough.
pub live wanted_format = @chosen.format
pub live playable_format = @wanted_format.for_players(@players)
pub live planned = Plan(@players, @playable_format, @evening)
pub live so_far = Progress(@planned, @chosen.scores, cuts: @chosen.cuts)
pub live before_scores = Progress(@planned, Map())
pub live has_scores = not @chosen.scores.is_empty()
pub live can_undo = @history.can_undo()
pub live set_aside = @replaced.value.codes.filter_map(Setup.from_code).filter(it => it != @chosen)

pub type Opening = called_off | opened | opened_and_kept

// Changes to a whole other evening. Undo lasts no longer than its tab, so this keeps the old one,
// and asks first if it can't.
pub fn ask_to_open(other: Setup) -> Opening {
  own = own_evenings(other)
  is_kept = not own.is_empty() and keep(own)
  if not own.is_empty() and not is_kept and not await ask_to_lose(own, other) { return :called_off }
  set(other)
  if is_kept { :opened_and_kept } else { :opened }
}

// What opening `other` would replace. The stored evening isn't the one that shows if a save has
// failed, or if this tab has missed another's.
fn own_evenings(other: Setup) -> List<Setup> {
  stored = read_code(Storage.get(:local, saved_key) else "") else ""
  var own = List<Setup>()
  for setup in [@saved.value, stored].filter_map(Setup.from_code) {
    if setup != other and not own.has(setup) { own.push(setup) }
  }

  own
}

// Returns whether these can all be brought back after a reload. It writes past the slot, which
// would go on listing what it had failed to save.
fn keep(evenings: [Setup]) -> Bool {
  @replaced.read_again()
  if @replaced.is_unreadable {
    _ = Storage.set(:local, "{replaced_key}.unread", Storage.get(:local, replaced_key))
  }

  (own, earlier) = (evenings.map(setup => setup.code()), @replaced.value.codes)
  next = Replaced { codes: own + earlier.filter(code => not own.has(code)) }
  Storage.set(:local, replaced_key, json.encode(next)) or own.all(code => earlier.has(code))
}

fn ask_to_lose(own: [Setup], other: Setup) -> Bool {
  lost = own.map(setup => "evening with {setup.scores.size.with_noun("score", "scores")}")

  // A step in the tab's history declines a question, so the step to a link has to be over first.
  await sleep(0ms)
  await questions.ask(
    :evening,
    "Your {lost.join(" and your ")} would be lost",
    "This browser has no room to keep it. To keep it yourself, cancel and copy its code from Share.",
    () => own_evenings(other) == own,
  )
}

fn set(next: Setup) {
  if next == @chosen { return }
  @history.record(@chosen)
  @saved.set(next.code())
}

// Asks first if the change would clear the scores. Returns false if it isn't made.
fn ask_to_change(take next: Setup) -> Bool {
  if @has_scores and not @chosen.keeps_scores_in(next) {
    if not await ask_to_lose_scores(
      "That change starts the evening over. Undo takes it all back."
    ) {
      return false
    }

    next = next.without_scores()
  }

  set(next)
  true
}

fn ask_to_lose_scores(detail: Str) -> Bool {
  asked_about = copy @chosen
  question = "Clear {asked_about.scores.size.with_noun("score", "scores")}?"
  await questions.ask(:scores, question, detail, () => @chosen == asked_about)
}

pub fn ask_to_change_roster(next: Roster) -> ignorable Bool {
  await ask_to_change(Setup { ..@chosen, roster: next })
}

pub fn ask_to_change_players(count: PlayerCount) {
  everyone = @chosen.roster.uncut(@full_party.value.names)
  if await ask_to_change_roster(everyone.resized(count)) {
    @full_party.set(Party { names: everyone.typed_names })
  }
}

pub fn ask_to_change_format(adjust: fn(edit Format)) -> ignorable Bool {
  var next = copy @wanted_format
  adjust(edit next)
  await ask_to_change(Setup { ..@chosen, format: next })
}

pub fn ask_to_change_evening(adjust: fn(edit Evening)) {
  var next = @evening
  adjust(edit next)
  _ = await ask_to_change(Setup { ..@chosen, evening: next })
}

// Enters, changes or clears a score. Returns the other matches whose scores had to go, in order.
pub fn set_score(id: Size, score: Score?) -> List<Size> {
  before = copy @so_far.sheet
  after = before.with_score(id, score)
  set(Setup { ..@chosen, scores: after.by_match(), cuts: after.cuts })
  @planned.order.filter(it => it != id and before.scores[it] != after.scores[it])
}

pub fn set_cut(phase: Phase, series: Series) {
  set(Setup { ..@chosen, cuts: @so_far.sheet.with_cut(phase, series).cuts })
}

pub fn ask_to_clear_scores() {
  if await ask_to_lose_scores("The players and the format stay, to play again.") {
    set(@chosen.without_scores())
  }
}

pub fn undo_change() {
  var earlier = copy @chosen
  if @history.undo(edit earlier) { @saved.set(earlier.code()) }
}
