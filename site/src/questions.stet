// Asking the host before they lose something.
import widgets/dialog
import widgets/toasts

// `outcome` is what agreeing does, as in "nothing was cleared".
pub table Loss | button: Str   | outcome: Str {
  scores       | "Clear"       | "cleared"
  evening      | "Open anyway" | "opened"
}

// Returns whether to go ahead. Another tab, or a link, can change the evening while the question is
// up, so an answer only counts if what was asked about `is_unchanged`.
pub fn ask(loss: Loss, question: Str, detail: Str, is_unchanged: fn() -> Bool) -> Bool {
  if not await dialog.confirm(question, detail: detail, accept: loss.button, is_destructive: true) {
    return false
  }

  if is_unchanged() { return true }
  notice = "The evening changed while you were asked, so nothing was {loss.outcome}."
  toasts.show(notice, kind: :warning)
  false
}
