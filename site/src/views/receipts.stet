// Entering a score or a cut, with a notice that repeats it and offers to undo it.
import widgets/toasts
import ../rules/cuts { Phase }
import ../rules/format { Series }
import ../rules/matches { Score }
import ../rules/setup { Setup }
import ../state/choices
import ../state/current
import ../state/scoring
import ../wording/notices
import ../wording/words

// What the latest entry did, and the evening that it left.
data Receipt { text: Text, cleared_others: Bool, left: Setup }

var receipt: Receipt? = none

// On a phone the page's own Undo is far away, so this offers one. It goes at the next change, which
// it would take back instead.
task show_receipt {
  restart on @receipt, current.setup

  latest = @receipt else return
  if latest.left == current.setup {
    (kind, duration) = if latest.cleared_others {
      (toasts.Kind.warning, 0s)
    } else {
      (toasts.Kind.info, 5s)
    }

    if await toasts.show_with_button(latest.text, "Undo", kind: kind, duration: duration) {
      current.undo_change()
    }
  }

  @receipt = none
}

pub fn enter_score(id: Size, score: Score?) {
  if score == scoring.so_far.sheet.scores[id] { return }
  cleared = scoring.set_score(id, score)
  @receipt = Receipt {
    text: notices.receipt(choices.planned, choices.shown_names, id, score, cleared),
    cleared_others: not cleared.is_empty(),
    left: current.setup,
  }
}

pub fn enter_cut(phase: Phase, series: Series) {
  before = copy current.setup
  scoring.set_cut(phase, series)
  if current.setup == before { return }
  @receipt = Receipt {
    text: notices.cut_receipt(scoring.so_far.sheet, phase, series),
    cleared_others: false,
    left: current.setup,
  }
}
