// The two questions that the host is asked before they lose something.
//
// In this folder, a function that may come to one of them begins `ask_to_`. No other asks anything.
import widgets/dialog
import widgets/toasts
import ../rules/setup { Setup }
import ./current

// `outcome` is what agreeing does, as in "nothing was cleared".
table Loss | button: Str   | outcome: Str {
  scores   | "Clear"       | "cleared"
  evenings | "Open anyway" | "opened"
}

pub fn ask_to_lose_scores(detail: Str) -> Bool {
  asked_about = copy current.setup
  question = "Clear {asked_about.scores.size.with_noun("score", "scores")}?"
  await ask_to_lose(:scores, question, detail, () => current.setup == asked_about)
}

// `own` has the evenings that opening `other` would lose.
pub fn ask_to_lose_evenings(own: [Setup], other: Setup) -> Bool {
  lost = own.map(setup => "evening with {setup.scores.size.with_noun("score", "scores")}")

  // A step in the tab's history declines a question, so the step to a link has to be over first.
  await sleep(0ms)
  await ask_to_lose(
    :evenings,
    "Your {lost.join(" and your ")} would be lost",
    "This browser has no room to keep it. To keep it yourself, cancel and copy its code from Share.",
    () => current.at_stake(other) == own,
  )
}

// Returns whether to go ahead. Another tab, or a link, can change the evening while the question is
// up, so an answer only counts if what was asked about `is_unchanged`.
fn ask_to_lose(loss: Loss, question: Str, detail: Str, is_unchanged: fn() -> Bool) -> Bool {
  if not await dialog.confirm(question, detail: detail, accept: loss.button, is_destructive: true) {
    return false
  }

  if is_unchanged() { return true }
  notice = "The evening changed while you were asked, so nothing was {loss.outcome}."
  toasts.show(notice, kind: :warning)
  false
}
