// The scores so far, who they put in each match, and how long its series is.
import ./cuts { Cuts, Phase, can_cut, phase_of, possible_cuts }
import ./draw { Draw }
import ./format { Series }
import ./matches { Score, Seat }
import ./standings { Standings }

part podium

pub type Scoresheet {
  pub readonly draw: Draw,
  // Each match's score is at the same position as the match is in the draw.
  pub readonly scores: List<Score?>,
  pub readonly cuts: Cuts,
}
  claim @scores.size == @draw.matches.size
  claim all_could_happen(@draw, @scores)
  claim every phase, series in @cuts { can_cut(@draw, @scores, phase, series) }

spec fn all_could_happen(draw: Draw, scores: [Score?]) -> Bool {
  require scores.size <= draw.matches.size

  every id in 0..scores.size {
    if scores[id] is some(score) { could_happen(draw, scores[..id], score) }
  }
}

// This says who a score is between again, without the helpers that the code relies on.
pub proof fn nobody_plays_out_of_turn(sheet: Scoresheet, id: Size, score: Score) {
  require id < sheet.scores.size and sheet.scores[id] == score

  spec (draw, earlier, next) = (sheet.draw, sheet.scores[..id], sheet.draw.matches[id])
  claim (has_earned(draw, earlier, next.home, score.winner)
      and has_earned(draw, earlier, next.away, score.loser))
    or (has_earned(draw, earlier, next.away, score.winner)
      and has_earned(draw, earlier, next.home, score.loser))
  spec most_games = sheet.series(id).most_games
  claim score.won == most_games / 2 + 1 and score.won + score.lost <= most_games
  claim most_games <= next.series.most_games
  claim if next.stage is :group(_) { most_games == next.series.most_games }
}

// Whether the draw and these scores put a player in a seat.
spec fn has_earned(draw: Draw, scores: [Score?], seat: Seat, player: Size) -> Bool {
  match seat {
    :player(drawn) => drawn == player
    :winner(id) => scores.get(id) is some(some(score)) and score.winner == player
    :loser(id) => scores.get(id) is some(some(score)) and score.loser == player
    :place(group, rank) => (every id, next in draw.matches {
      if next.stage == :group(group) { id < scores.size and scores[id] is not none }
    }) and standings(draw, scores, group).rows.get(rank)?.player == player
  }
}

// Takes just those of the proposed scores that could have happened, given the ones taken before,
// and just those of the cuts that could be made.
pub fn Scoresheet.new(
  take draw: Draw,
  proposed: Map<Size, Score>,
  cuts: Cuts = Map(),
) -> Scoresheet {
  claim result.draw == draw
  claim every phase: Phase {
    is_possible = cuts.get(phase) is some(series) and can_cut(draw, result.scores, phase, series)
    result.cuts.get(phase) == if is_possible { cuts.get(phase) } else { none }
  }

  claim every id in 0..result.scores.size {
    result.scores[id] == admitted(draw, result.scores[..id], proposed)
  }

  var scores = List<Score?>()
  for id in 0..draw.matches.size {
    invariant scores.size == id and all_could_happen(draw, scores)
    invariant every at in 0..id { scores[at] == admitted(draw, scores[..at], proposed) }

    scores.push(admitted(draw, scores, proposed))
  }

  Scoresheet { draw, scores, cuts: possible_cuts(draw, scores, cuts) }
}

// In these three, `earlier` has the scores of all the matches before the one that's asked about.
fn admitted(draw: Draw, earlier: [Score?], proposed: Map<Size, Score>) -> Score? {
  require earlier.size < draw.matches.size

  score = try proposed.get(earlier.size)
  if could_happen(draw, earlier, score) { some(score) } else { none }
}

fn could_happen(draw: Draw, earlier: [Score?], score: Score) -> Bool {
  require earlier.size < draw.matches.size

  next = draw.matches[earlier.size]
  home = occupant(draw, earlier, next.home) else return false
  away = occupant(draw, earlier, next.away) else return false

  // Outside the groups it may have been played under any cut, even one that's been put back since.
  ((score.winner, score.loser) == (home, away) or (score.winner, score.loser) == (away, home))
    and score.lost < score.won <= next.series.fewest_games
    and (score.won == next.series.fewest_games or not next.is_in_group())
    and is_needed(draw, earlier)
}

// Only a decider can turn out not to be needed. The unbeaten finalist has the final's home seat.
fn is_needed(draw: Draw, earlier: [Score?]) -> Bool {
  require earlier.size < draw.matches.size

  next = draw.matches[earlier.size]
  (:decider, :winner(final)) = (next.stage, next.home) else return true
  score = earlier[final] else return true
  occupant(draw, earlier, draw.matches[final].home) != score.winner
}

// Returns none until these scores settle who takes the seat.
fn occupant(draw: Draw, scores: [Score?], seat: Seat) -> Size? {
  match seat {
    :player(player) => player
    :winner(id) => (try (try scores.get(id))).winner
    :loser(id) => (try (try scores.get(id))).loser
    :place(group, rank) if is_complete(draw, scores, group) =>
      standings(draw, scores, group).rows[rank].player
    :place(_, _) => none
  }
}

fn is_complete(draw: Draw, scores: [Score?], group: Size) -> Bool {
  for id, next in draw.matches {
    if next.stage == :group(group) and scores.get(id) is not some(some(_)) { return false }
  }

  true
}

fn standings(draw: Draw, scores: [Score?], group: Size) -> Standings {
  ids = draw.ids_where(it => it.stage == :group(group))
  Standings(draw.members(group), ids.filter_map(id => scores[id]))
}

pub fn Scoresheet.occupant(self, seat: Seat) -> Size? {
  claim every player: Size {
    (result == player) == has_earned(@draw, @scores, seat, player)
  }

  occupant(@draw, @scores, seat)
}

pub fn Scoresheet.standings(self, group: Size) -> Standings { standings(@draw, @scores, group) }

pub fn Scoresheet.is_needed(self, id: Size) -> Bool { is_needed(@draw, @scores[..id]) }

pub fn Scoresheet.is_unplayed(self, id: Size) -> Bool { @scores[id] is none and @is_needed(id) }

pub fn Scoresheet.count(self) -> Size { @scores.count(score => score is not none) }

// A match with a score keeps the length that it was played at, whatever is cut or put back later.
pub fn Scoresheet.series(self, id: Size) -> Series {
  if @scores[id] is some(score) { return score.series() }
  next = @draw.matches[id]
  phase = phase_of(next.stage) else return next.series
  @cuts.get(phase) else next.series
}

// How many games a match took, or has to have room for.
pub fn Scoresheet.games(self, id: Size) -> Int {
  if @scores[id] is some(score) { return score.won + score.lost }
  if @is_needed(id) { @series(id).most_games } else { 0 }
}

// Returns the home player and the away one, if the match takes a score.
pub fn Scoresheet.players(self, id: Size) -> (Size, Size)? {
  if not @is_needed(id) { return none }
  (next, earlier) = (@draw.matches[id], @scores[..id])
  (try occupant(@draw, earlier, next.home), try occupant(@draw, earlier, next.away))
}

pub fn Scoresheet.by_match(self) -> Map<Size, Score> {
  var found = Map<Size, Score>()
  for id, score in @scores {
    if score is some(entered) { found[id] = entered }
  }

  found
}

// Enters, changes or clears one score, which has to be for the match's own length of series. Any
// later one that couldn't have happened now is dropped.
pub fn Scoresheet.with_score(self, id: Size, score: Score?) -> Scoresheet {
  claim if id < @scores.size and result.scores[id] is some(entered) {
    entered.won == @series(id).fewest_games
  }

  // The cuts go with the last score, and not before.
  claim every phase: Phase {
    result.cuts.get(phase) == if result.count() > 0 { @cuts.get(phase) } else { none }
  }

  var proposed = @by_match()
  if score is some(entered) {
    if id >= @scores.size or entered.won != @series(id).fewest_games { return self }
    proposed[id] = entered
  } else {
    _ = proposed.swap_remove(id)
  }

  Scoresheet(@draw, proposed, cuts: @cuts)
}

pub fn Scoresheet.offers_cut(self, phase: Phase) -> Bool { can_cut(@draw, @scores, phase, :single) }

// Cuts a phase to a shorter series. Its planned length puts it back.
pub fn Scoresheet.with_cut(self, phase: Phase, series: Series) -> Scoresheet {
  // Cutting, or putting back, never costs anyone a result.
  claim result.draw == @draw and result.scores == @scores

  spec lengths =
    @draw.matches.filter(it => phase_of(it.stage) == phase).map(it => it.series.most_games)
  spec is_cut = @count() > 0 and lengths.size > 0 and lengths.all(it => series.most_games < it)
  claim result.cuts.get(phase) == if is_cut { some(series) } else { none }
  claim every other: Phase { other == phase or result.cuts.get(other) == @cuts.get(other) }

  var proposed = copy @cuts
  proposed[phase] = series
  Scoresheet { ..self, cuts: possible_cuts(@draw, @scores, proposed) }
}
