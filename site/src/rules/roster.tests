fn pair() -> Roster { Roster(["Ana", "Ben"]) }

expect pair().adding(" Cleo ,, Dev   Patel,").typed_names == ["Ana", "Ben", "Cleo", "Dev Patel"]
expect pair().adding(" , ") fails Refusal.blank
expect pair().adding("Cleo, ANA") fails Refusal.taken("Ana")
expect pair().adding("é".repeat(20)).count() == 3
expect pair().adding("é".repeat(21)) fails Refusal.too_long
expect pair().resized(31).adding("Zed").count() == 32
expect pair().resized(32).adding("Zed") fails Refusal.full

expect pair().renaming("Ana", "ana").typed_names == ["ana", "Ben"]
expect pair().renaming("Ben", "ana") fails Refusal.taken("Ana")
expect pair().renaming("Ana", "\u{200b}") fails Refusal.blank

expect pair().adding("Cleo").without("Ben").typed_names == ["Ana", "Cleo"]
expect pair().without("Ben") fails Refusal.too_few

expect Roster.sample().resized(2) == pair()

expect Roster(["Ana", "Player 3"]).resized(4).typed_names
  == ["Ana", "Player 3", "Player 4", "Player 5"]

expect pair().uncut(Roster.sample().typed_names) == Roster.sample()
expect Roster(["Ben", "Ana"]).uncut(Roster.sample().typed_names).count() == 2
expect pair().uncut([]) == pair()

// What's saved may have been changed by hand.
expect pair().uncut(["Ana", "Ben", "ana"]) == pair()

// A name is on one line, so nothing that ends a paragraph can break its isolate.
expect pair().adding("א\u{2029}ב\u{85}ג").shown_names() == ["Ana", "Ben", "\u{2068}א ב ג\u{2069}"]
