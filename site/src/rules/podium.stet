// Who finishes first, second and third.
part of scoresheet

import ./matches { Stage }

pub data Podium { champion: Size, runner_up: Size, third: Size? }

// Returns none until every match that's needed has a score.
pub fn Scoresheet.podium(self) -> Podium? {
  claim (result is none) == any id in 0..@scores.size { @is_unplayed(id) }

  // The title is won at the top of a league's table, or else in a final or its decider.
  claim if result is some(podium) {
    if @draw.rounds.is_empty() {
      @standings(0).rows[0].player == podium.champion
        and @standings(0).rows[1].player == podium.runner_up
    } else {
      any id in 0..@scores.size {
        @draw.matches[id].stage is :final | :decider
          and @scores[id] is some(score)
          and (score.winner, score.loser) == (podium.champion, podium.runner_up)
      }
    }
  }

  for id in 0..@scores.size {
    if @is_unplayed(id) { return none }
  }

  if @draw.rounds.is_empty() {
    rows = @standings(0).rows
    return Podium {
      champion: rows[0].player,
      runner_up: rows[1].player,
      third: rows.get(2)?.player,
    }
  }

  final = @last_score(:decider) else @last_score(:final) else panic("a knockout has a final")
  third = @last_score(:third_place)?.winner else @last_score(:second_chance)?.loser
  Podium { champion: final.winner, runner_up: final.loser, third }
}

fn Scoresheet.last_score(self, stage: Stage) -> Score? {
  @scores[try @draw.matches.find_last_where(it => it.stage == stage)]
}
