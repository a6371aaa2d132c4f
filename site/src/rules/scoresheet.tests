import random
import ./format { Format }
import ./helpers { any_score, beat, every_shape, played_up_to, with_mixed_series }

test "only a finished series between a match's own players counts" {
  blank = Scoresheet(Draw(4, Format { knockout_series: :best_of_3 }), Map())
  var taken = List<(Size, Size, Size, Size)>()
  for way in 0..5.pow(4) {
    score = Score { winner: way / 125, loser: way / 25 % 5, won: way / 5 % 5, lost: way % 5 }
    if blank.with_score(0, score).count() == 1 {
      taken.push((score.winner, score.loser, score.won, score.lost))
    }

    // The final's players aren't known, and there's no fourth match.
    expect blank.with_score(2, score) == blank and blank.with_score(3, score) == blank
  }

  expect taken == [(0, 3, 2, 0), (0, 3, 2, 1), (3, 0, 2, 0), (3, 0, 2, 1)]
}

test "a score stays with its players when they change sides, and a decider's goes if it's not needed" {
  draw = Draw(2, Format { second_chance: :two_lives })
  sheet =
    Scoresheet(draw, Map.of([(0, 0), (1, 1), (2, 0)], ((id, it)) => (Size(id), beat(it, 1 - it))))
  expect sheet.podium() == Podium { champion: 0, runner_up: 1, third: none }
  corrected = sheet.with_score(0, beat(1, 0))
  expect corrected.players(1) == (1, 0) and corrected.players(2) is none
  expect corrected.scores == [some(beat(1, 0)), some(beat(1, 0)), none]
  expect corrected.podium() == Podium { champion: 1, runner_up: 0, third: none }
}

// A plain model of who takes a seat. A place in a group waits for all of that group's scores.
fn model_player(sheet: Scoresheet, seat: Seat) -> Size? {
  match seat {
    :player(player) => player
    :winner(id) => sheet.scores[id]?.winner
    :loser(id) => sheet.scores[id]?.loser
    :place(group, rank) => {
      members = sheet.draw.members(group)
      scores = sheet.draw
        .ids_where(it => it.is_in_group())
        .filter_map(id => sheet.scores[id])
        .filter(score => members.has(score.winner))
      if scores.size < members.size * (members.size - 1) / 2 { return none }
      Standings(members, scores).rows[rank].player
    }
  }
}

// Those who have lost a knockout match before this one, once for each defeat.
fn beaten(sheet: Scoresheet, before: Size) -> List<Size> {
  sheet.draw
    .ids_where(it => not it.is_in_group())
    .filter(id => id < before)
    .filter_map(id => sheet.scores[id]?.loser)
}

fn model_players(sheet: Scoresheet, id: Size) -> (Size, Size)? {
  next = sheet.draw.matches[id]
  (home, away) = (try model_player(sheet, next.home), try model_player(sheet, next.away))
  if next.stage == :decider and not beaten(sheet, id).has(home) { return none }
  (home, away)
}

fn pair(players: (Size, Size)?) -> List<Size> {
  (home, away) = players else return []
  [home, away].sorted()
}

test "after any correction, a score stays just if its match is needed and has the same two players" {
  set_time_limit(120s)
  players = each(2..=9)
  var rng = random.new(1)
  for shape in every_shape(players) {
    draw = Draw(players, with_mixed_series(shape))
    whole = played_up_to(draw, draw.matches.size, edit rng)
    var sheet = whole
    for step in 0..20 {
      before = if step % 4 == 0 { whole } else { sheet }
      changed = rng.below(draw.matches.size)
      entered = if rng.below(4) == 0 { none } else { any_score(before, changed, edit rng) }
      after = before.with_score(changed, entered)
      for id in 0..draw.matches.size {
        expect after.players(id) == model_players(after, id)
        is_same = pair(model_players(after, id)) == pair(model_players(before, id))
        kept = if is_same { before.scores[id] } else { none }
        expect after.scores[id] == if id == changed { entered } else { kept }
      }

      is_over = after.draw
        .ids_where(_ => true)
        .all(id => after.scores[id] is not none or model_players(after, id) is none)
      expect (after.podium() is not none) == is_over
      sheet = after
    }
  }
}

test "in every shape, the top three are those who lasted longest" {
  set_time_limit(120s)
  players = each(2, 3, 4, 5, 6, 7, 8, 9, 12)
  var rng = random.new(each(1, 2, 3))
  for shape in every_shape(players) {
    draw = Draw(players, with_mixed_series(shape))
    sheet = played_up_to(draw, draw.matches.size, edit rng)
    podium = sheet.podium() else panic("every match was played")
    top = [some(podium.champion), some(podium.runner_up), podium.third].filter_map(it => it)
    entrants = shape.knockout_size(players)
    if entrants == 0 {
      expect top == sheet.standings(0).rows.map(row => row.player)[..min(players, 3)]
      continue
    }

    // Going back through the defeats finds the runner-up first, and then whoever went out before.
    defeats = beaten(sheet, draw.matches.size)
    last_out = Set.of(defeats.reversed().filter(it => it != podium.champion)).keys()
    expect podium.runner_up == defeats[defeats.size - 1]
    expect defeats.count(it => it == podium.champion) <= Int(shape.second_chance != :sudden_death)
    if shape.second_chance == :two_lives {
      expect last_out.all(player => defeats.count(it => it == player) == 2)
    }

    expect last_out.size == entrants - 1
    expect podium.third
      == if shape.has_third_place {
        last_out.get(2)
      } else if shape.second_chance != :sudden_death {
        last_out.get(1)
      } else {
        none
      }
  }
}

// Four players, whose semi-finals are matches 0 and 1. The first has ended 2–1.
fn after_one_semi_final() -> Scoresheet {
  format = Format { has_third_place: true, knockout_series: :best_of_3, final_series: :best_of_5 }
  Scoresheet(Draw(4, format), Map()).with_score(0, Score { winner: 0, loser: 3, won: 2, lost: 1 })
}

fn lengths(sheet: Scoresheet) -> List<Int> {
  List.filled_by(sheet.scores.size, id => sheet.series(id).most_games)
}

test "a match with a score keeps its length when its stage is cut, and when it's put back" {
  cut = after_one_semi_final().with_cut(:knockout, :single)
  expect lengths(cut) == [3, 1, 1, 5]
  expect cut.with_score(1, beat(1, 2, won: 2)) == cut
  expect cut.with_score(0, beat(3, 0)) == cut

  both = cut.with_score(1, beat(1, 2))
  expect lengths(both.with_score(0, none)) == [1, 1, 1, 5]
  put_back = both.with_cut(:knockout, :best_of_3)
  expect put_back.cuts.is_empty() and put_back.count() == 2 and lengths(put_back) == [3, 1, 3, 5]
  expect put_back.with_score(1, beat(2, 1)).scores[1] == beat(2, 1)
  expect put_back.with_score(1, none) == after_one_semi_final()
}

test "cuts outlast a correction to the only score, and go when it's cleared" {
  cut = after_one_semi_final().with_cut(:final, :best_of_3)
  expect lengths(cut.with_score(0, beat(3, 0, won: 2))) == [3, 3, 3, 3]
  blank = cut.with_score(0, none)
  expect blank == Scoresheet(cut.draw, Map()) and blank.with_cut(:final, :single) == blank
}

test "in every shape, just the stages that are played can be cut, and only to a shorter series" {
  players = each(2..=9)
  var rng = random.new(1)
  for shape in every_shape(players).map(with_mixed_series) {
    sheet = played_up_to(Draw(players, shape), 1, edit rng)
    taken = Phase.all.map(
      phase => Series.all.filter(series => not sheet.with_cut(phase, series).cuts.is_empty())
    )
    expect taken[0] == if shape.has_rounds_before_final(players) { Series.all[..2] } else { [] }
    expect taken[1] == if shape.knockout_size(players) > 0 { Series.all[..3] } else { [] }
  }
}
