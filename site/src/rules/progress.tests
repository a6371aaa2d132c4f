import random
import ./cuts { Phase }
import ./evening { Evening }
import ./format { Format, Series }
import ./helpers { any_score, every_shape, with_mixed_series }
import ./matches { Match, Seat }

// The most games that the host allows a match in each stage tonight. The plan may have fewer.
data Allowed { knockout: Int = 7, final: Int = 7 }

fn model_best_of(next: Match, allowed: Allowed) -> Int {
  match next.stage {
    :group(_) => next.series.most_games
    :final | :decider => min(allowed.final, next.series.most_games)
    else => min(allowed.knockout, next.series.most_games)
  }
}

// Goes through the order of play with a clock for each screen and each known player. It also
// expects that each match's feeders have had their turn.
fn model_slots(plan: Plan, sheet: Scoresheet, allowed: Allowed) -> List<Slot?> {
  (draw, evening) = (sheet.draw, plan.timetable.evening)
  var slots: List<Slot?> = List.filled(draw.matches.size, none)
  var screen_free_at = List.filled(evening.screens, 0)
  var player_free_at = List.filled(draw.player_count(), 0)
  for id in plan.order {
    if not sheet.is_needed(id) { continue }
    (next, screen) = (draw.matches[id], plan.timetable.slots[id].screen)
    players = [next.home, next.away].filter_map(seat => sheet.occupant(seat))
    var start = screen_free_at[screen]
    for player in players { start = max(start, player_free_at[player]) }
    for feeder in feeders(sheet, next.home) + feeders(sheet, next.away) {
      start =
        max(start, (slots[feeder] else panic("a feeder comes later")).end + evening.changeover)
    }

    games = sheet.scores[id].map(score => score.won + score.lost) else model_best_of(next, allowed)
    end = start + games * evening.game_minutes
    slots[id] = Slot { screen, start, end }
    screen_free_at[screen] = end + evening.changeover
    for player in players { player_free_at[player] = end + evening.changeover }
  }

  slots
}

fn feeders(sheet: Scoresheet, seat: Seat) -> List<Size> {
  match seat {
    :player(_) => []
    :place(group, _) => sheet.draw.ids_where(it => it.stage == :group(group))
    :winner(id) | :loser(id) => [id]
  }
}

fn expect_as_model(progress: Progress, allowed: Allowed) {
  model = model_slots(progress.plan, progress.sheet, allowed)
  for id, slot in progress.slots {
    if model[id] is some(modeled) { expect slot == modeled } else { expect slot.end == slot.start }
  }

  expect progress.finish() == model.filter_map(slot => slot?.end).max()
  for screen in 0..progress.plan.timetable.evening.screens {
    waiting = progress.sheet.draw
      .ids_where(_ => true)
      .filter(id => model[id]?.screen == screen and progress.sheet.scores[id] is none)
    expect progress.next_on(screen) == waiting.min_by(id => progress.slots[id].start)
  }
}

// Enters all the scores in a random order, and compares the times after each one. `with_cuts`
// also cuts a stage or puts it back, at random, between the scores.
fn play_through(plan: Plan, with_cuts: Bool, edit rng: random.Rng) {
  var progress = Progress(plan, Map()), allowed = Allowed {}
  loop {
    expect_as_model(progress, allowed)
    sheet = copy progress.sheet
    if with_cuts and sheet.count() > 0 and rng.below(2) == 0 {
      (phase, series) = (Phase.all[rng.below(2)], Series.all[rng.below(4)])
      match phase {
        :knockout => allowed.knockout = series.most_games
        :final => allowed.final = series.most_games
      }

      progress = Progress(plan, sheet.by_match(), cuts: sheet.with_cut(phase, series).cuts)
      expect progress.sheet.scores == sheet.scores
      continue
    }

    open = plan.order.filter(id => sheet.scores[id] is none and sheet.players(id) is not none)
    if open.is_empty() { break }
    id = open[rng.below(open.size)]
    after = sheet.with_score(id, any_score(sheet, id, edit rng))
    expect after.scores[id]?.won == model_best_of(sheet.draw.matches[id], allowed) / 2 + 1
    progress = Progress(plan, after.by_match(), cuts: after.cuts)
  }

  expect progress.sheet.podium() is not none
}

test "in every shape, the times agree with a plain model from before the first score to the last" {
  set_time_limit(120s)
  (players, screens, changeover) =
    each((2, 1, 5), (3, 2, 0), (4, 2, 5), (5, 1, 2), (6, 3, 0), (7, 2, 5), (8, 3, 30), (13, 4, 3))
  with_cuts = each(false, true)
  var rng = random.new(1)
  for at, shape in every_shape(players) {
    // A larger party has too many shapes to play them all.
    if players > 8 and at % 9 != 0 { continue }
    plan = Plan(players, with_mixed_series(shape), Evening { screens, changeover })
    play_through(plan, with_cuts, edit rng)
  }
}

type UpToNinePlayers = Int where 2 <= it <= 9

test "the times agree with the model for any evening" (
  players: UpToNinePlayers,
  format: Format,
  evening: Evening,
  seed: u8,
) {
  set_time_limit(120s)
  var rng = random.new(seed)
  plan = Plan(players, format, evening)
  for with_cuts in [false, true] { play_through(plan, with_cuts, edit rng) }
}
