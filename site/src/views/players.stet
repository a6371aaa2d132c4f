// The players' names, to edit and to drag into seeding order.
import icons { Icon }
import extra/sortable { Sortable }
import ../rules/roster { Refusal, Roster }
import ../state/choices
import ../state/current
import ./clicks

data Entry { id: Text, at: Size, name: Text }

var problem = ""

// A complaint is about the roster as it was, so it goes when that changes, as by Undo.
task clear_problem {
  restart on choices.typed_names

  @problem = ""
}

// Returns false if the change is canceled, or if it's refused, and then says why.
fn ask_to_edit_roster(change: fn(Roster) -> Roster fails Refusal) -> ignorable Bool {
  next = change(current.setup.roster) catch refusal {
    @problem = refusal.message()
    return false
  }

  await choices.ask_to_change_roster(next)
}

// A row is known by its player's name and not by its place, so a click, a drag or the focus can't
// pass to someone else when the list changes. To keep a row through a rename in its own field, the
// old name and the new one trade ids, which leaves every name with a different one.
var traded_ids = Map<Text, Text>()

fn row_id(name: Str) -> Text { @traded_ids.get(name) else name }

fn Entry.new(at: Size, name: Str) -> Entry { Entry { id: row_id(name), at, name } }

fn rename(name: Text, typed: Str) {
  at = choices.typed_names.find(name) else return
  if not await ask_to_edit_roster(it => it.renaming(name, typed)) { return }
  renamed = choices.typed_names[at]
  (own_id, spare_id) = (row_id(name), row_id(renamed))
  @traded_ids[name] = spare_id
  @traded_ids[renamed] = own_id
}

// The keyboard goes on to the next player's button, to remove one after another.
fn remove(name: Text, is_by_key: Bool) {
  at = choices.typed_names.find(name) else return
  if await ask_to_edit_roster(it => it.without(name)) and is_by_key { Window.focus("remove-{at}") }
}

pub view Players() {
  live entries = List.filled_by(choices.players, at => Entry(at, choices.typed_names[at]))

  fn move(from: Size, to: Size) {
    await choices.ask_to_change_roster(current.setup.roster.moving(from, to))
  }

  <section class="panel" tabindex="-1">
    <h2>"Who's playing"</h2>
    <p class="hint">"Put the strongest first. Top seeds are kept apart."</p>
    <Sortable
      items={@entries}
      id={entry => entry.id}
      name={entry => entry.name}
      label="Seeding"
      by_handle_only
      on.move={await move(value.from.index, value.to.index)}
    >
      view row(entry) { <PlayerRow name={entry.name} at={entry.at}/> }
    </Sortable>
    <AddPlayers/>
    if not @problem.is_empty() { <p class="hint problem" role="alert">{@problem}</p> }
  </section>
}

view PlayerRow(name: Str, at: Size) {
  <div class="player">
    <input aria-label="Rename {name}" value={name} on.change={await rename(name, value)}/>
    // The next row takes this one's place, and however slow a double click is, it mustn't go too.
    <button
      id="remove-{at}"
      class="ghost icon small"
      aria-label="Remove {name}"
      disabled={choices.players == 2}
      on.click={if not clicks.is_repeat(event) { await remove(name, clicks.is_by_key(event)) }}
    >
      <Icon name={icons.x}/>
    </button>
  </div>
}

view AddPlayers() {
  var typed = ""

  <form on.submit={if await ask_to_edit_roster(it => it.adding(@typed)) { @typed = "" }}>
    <input aria-label="Names to add" placeholder="Hana, Ivo, …" value={edit @typed}/>
    <button disabled={@typed.is_blank()}>"Add"</button>
  </form>
}
