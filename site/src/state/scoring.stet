// The scores and the cuts, and the times that follow from them.
import ../rules/cuts { Phase }
import ../rules/format { Series }
import ../rules/matches { Score }
import ../rules/progress { Progress }
import ../rules/setup { Setup }
import ./choices
import ./current
import ./questions

pub live so_far = Progress(choices.planned, current.setup.scores, cuts: current.setup.cuts)
pub live before_scores = Progress(choices.planned, Map())
pub live has_scores = not current.setup.scores.is_empty()

// Enters, changes or clears a score. Returns the other matches whose scores had to go, in order.
pub fn set_score(id: Size, score: Score?) -> List<Size> {
  before = copy @so_far.sheet
  after = before.with_score(id, score)
  current.set(Setup { ..current.setup, scores: after.by_match(), cuts: after.cuts })
  choices.planned.order.filter(it => it != id and before.scores[it] != after.scores[it])
}

pub fn set_cut(phase: Phase, series: Series) {
  current.set(Setup { ..current.setup, cuts: @so_far.sheet.with_cut(phase, series).cuts })
}

pub fn ask_to_clear_scores() {
  if await questions.ask_to_lose_scores("The players and the format stay, to play again.") {
    current.set(current.setup.without_scores())
  }
}
