// The players' names, strongest first.
import unicode
import ./direction { isolated }
import ./format { PlayerCount, max_players }

pub const max_name_letters = 20

pub type Refusal = blank | too_long | taken(Text) | full | too_few

pub fn Refusal.message(self) -> Text {
  match self {
    :blank => "A player needs a name."
    :too_long => "Keep each name to {max_name_letters} letters."
    :taken(name) => "{isolated(name)} is already playing. Add an initial to tell them apart."
    :full => "There's room for {max_players} players."
    :too_few => "It takes two to play."
  }
}

pub type Roster { pub readonly typed_names: List<Text> }
  claim 2 <= @typed_names.size <= max_players

pub fn Roster.new(typed: [Str]) -> Roster {
  var names = List<Text>()
  if typed.size > max_players { fail Refusal.full }
  for name in typed { names.push(accept_name(name, names)) }
  if names.size < 2 { fail Refusal.too_few }
  Roster { typed_names: names }
}

pub fn Roster.sample() -> Roster {
  Roster { typed_names: ["Ana", "Ben", "Cleo", "Dev", "Emi", "Finn", "Gus"] }
}

// Tidies a name's spaces, and refuses it if it can't be told from the others.
fn accept_name(typed: Str, others: [Text]) -> Text {
  name = unicode.words(typed).join(" ")
  if name.chars.all(c => c == ' ' or unicode.is_default_ignorable(c)) { fail Refusal.blank }
  if unicode.grapheme_count(name) > max_name_letters { fail Refusal.too_long }
  key = unicode.name_key(name)
  if others.first_where(other => unicode.name_key(other) == key) is some(other) {
    fail Refusal.taken(other)
  }

  name
}

pub fn Roster.count(self) -> PlayerCount { @typed_names.size }

// The names as the page shows them, each of which keeps to its own place in a line.
pub fn Roster.shown_names(self) -> List<Text> { @typed_names.map(name => isolated(name)) }

// Adds names that have commas between them. If one is refused, they all are.
pub fn Roster.adding(self, typed: Str) -> Roster {
  added = typed.split(',').list().filter(name => not name.is_blank())
  if added.is_empty() { fail Refusal.blank }
  Roster(@typed_names.map(name => name[..]) + added)
}

pub fn Roster.renaming(self, old_name: Str, typed: Str) -> Roster {
  Roster(@typed_names.map(name => if name == old_name { typed } else { name[..] }))
}

pub fn Roster.without(self, leaver: Str) -> Roster {
  Roster(@typed_names.map(name => name[..]).filter(name => name != leaver))
}

// If this is a longer roster that's been cut short, and has had no other change, returns that one.
pub fn Roster.uncut(self, longer: [Text]) -> Roster {
  if not longer.starts_with(@typed_names) { return self }
  Roster(longer.map(name => name[..])) catch _ { self }
}

// Drops the lowest seeds, or adds players who have no name yet.
pub fn Roster.resized(self, count: PlayerCount) -> Roster {
  claim result.count() == count

  var names = @typed_names
  names.truncate(count)
  var number = names.size
  while names.size < count {
    number += 1
    names.push(accept_name("Player {number}", names) catch _ { continue })
  }

  Roster { typed_names: names }
}

pub fn Roster.moving(self, from: Size, to: Size) -> Roster {
  claim is_permutation(result.typed_names, @typed_names)
    and result.typed_names.get(to) == @typed_names.get(from)

  var names = @typed_names
  moved = names.remove(from)
  names.insert(to, moved)
  Roster { typed_names: names }
}
