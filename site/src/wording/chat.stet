// The order of play as plain text, to paste into a chat.
import ../rules/progress { Progress }
import ./results
import ./words

pub fn order_of_play(progress: Progress, names: [Text]) -> Text {
  evening = progress.plan.timetable.evening
  (start, finish) = (words.clock(evening, 0), words.clock(evening, progress.finish()))
  var lines: List<Text> = ["Game night: from {start}, and over by {finish}"]
  for id in progress.plan.order { lines.push(words.fixture(progress, names, id)) }
  if progress.sheet.podium() is some(podium) { lines.push(results.honors(names, podium)) }
  lines.join("\n")
}
