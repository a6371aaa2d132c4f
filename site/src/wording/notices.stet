// The notices that repeat a score or a cut once it's entered.
import ../rules/cuts { Phase }
import ../rules/format { Series }
import ../rules/matches { Score }
import ../rules/plan { Plan }
import ../rules/scoresheet { Scoresheet }
import ./words

// What entering or clearing a score did. `cleared` has the other matches that lost theirs.
pub fn receipt(plan: Plan, names: [Text], id: Size, score: Score?, cleared: [Size]) -> Text {
  own = if score is some(entered) {
    "#{plan.number(id)}: {words.who_won(names, entered)}."
  } else {
    "#{plan.number(id)} has no score now."
  }

  if cleared.is_empty() { return own }
  others = words.whole_listing(cleared.map(it => "#{plan.number(it)}"))
  "{own} {others} {if cleared.size == 1 { "was" } else { "were" }} cleared."
}

// What choosing this length for a phase did. `sheet` is as that left it.
pub fn cut_receipt(sheet: Scoresheet, phase: Phase, series: Series) -> Text {
  change = if sheet.cuts.has(phase) { "cut" } else { "back" }
  "{phase.label} is {change} to best of {series.most_games}."
}
