// The players' names, to edit and to drag into seeding order.
import icons { Icon }
import extra/sortable { Sortable }
import ../choices
import ../rules/format { max_players }
import ../rules/roster { Refusal, Roster }

data Entry { id: Int, name: Text }

var problem = ""

// A complaint is about the roster as it was, so it goes when that changes, as by Undo.
task clear_problem {
  restart on choices.typed_names

  @problem = ""
}

// Returns false if the change is canceled, or if it's refused, and then says why.
fn change_roster(change: fn(Roster) -> Roster fails Refusal) -> ignorable Bool {
  next = change(choices.chosen.roster) catch refusal {
    @problem = refusal.message()
    return false
  }

  await choices.set_roster(next)
}

pub view Players() {
  // Rows have ids of their own, so that one keeps the focus when it's renamed or moved.
  var ids = List.filled_by(max_players, id => id)
  live entries =
    List.filled_by(choices.players, at => Entry { id: @ids[at], name: choices.typed_names[at] })

  fn move(from: Size, to: Size) {
    if not await choices.set_roster(choices.chosen.roster.moving(from, to)) { return }
    id = @ids.remove(from)
    @ids.insert(to, id)
  }

  <section class="panel" tabindex="-1">
    <h2>"Who's playing"</h2>
    <p class="hint">"Put the strongest first. Top seeds are kept apart."</p>
    <Sortable
      items={@entries}
      id={entry => entry.id}
      name={entry => entry.name}
      label="Seeding"
      by_handle_only
      on.move={await move(value.from.index, value.to.index)}
    >
      view row(entry) { <PlayerRow name={entry.name}/> }
    </Sortable>
    <AddPlayers/>
    if not @problem.is_empty() { <p class="hint problem" role="alert">{@problem}</p> }
  </section>
}

view PlayerRow(name: Str) {
  <div class="player">
    <input
      aria-label="Rename {name}"
      value={name}
      on.change={await change_roster(it => it.renaming(name, value))}
    />
    <button
      class="ghost icon small"
      aria-label="Remove {name}"
      disabled={choices.players == 2}
      on.click={await change_roster(it => it.without(name))}
    >
      <Icon name={icons.x}/>
    </button>
  </div>
}

view AddPlayers() {
  var typed = ""

  <form on.submit={if await change_roster(it => it.adding(@typed)) { @typed = "" }}>
    <input aria-label="Names to add" placeholder="Hana, Ivo, …" value={edit @typed}/>
    <button disabled={@typed.is_blank()}>"Add"</button>
  </form>
}
