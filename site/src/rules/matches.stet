// A match, and who sits down to play it.
import ./format { Format, Series }

// One side of a match. Players are counted in seeding order, and matches by their position in the
// draw. Like groups and ranks, both count from 0.
pub type Seat = player(Size) | place(group: Size, rank: Size) | winner(Size) | loser(Size)

pub type Stage = group(Size) | knockout | second_chance | third_place | final | decider

pub data Match { stage: Stage, home: Seat, away: Seat, series: Series }

// How a match ended. It names the players and not their sides, so it stays with them if they swap.
// `won` and `lost` count the winner's games.
pub data Score { winner: Size, loser: Size, won: Size, lost: Size }

pub fn Score.games_of(self, player: Size) -> Size {
  if player == @winner { @won } else { @lost }
}

// The length of the series that this score finishes.
pub fn Score.series(self) -> Series {
  claim result.fewest_games == @won

  Series.all.first_where(it => it.fewest_games == @won) else panic("no series ends like that")
}

pub fn Match.is_in_group(self) -> Bool { @stage is :group(_) }

pub fn Match.has(self, seat: Seat) -> Bool { @home == seat or @away == seat }

pub fn Match.shares_seat(self, other: Match) -> Bool { @has(other.home) or @has(other.away) }

// Whether it takes the result of `earlier`, which is match `id`, to know who sits here. A place in
// a group isn't settled until all of that group's matches are.
pub fn Seat.depends_on(self, id: Size, earlier: Match) -> Bool {
  match self {
    :player(_) => false
    :place(group, _) => earlier.stage == :group(group)
    :winner(source) | :loser(source) => source == id
  }
}

pub fn Match.is_fed_by(self, id: Size, earlier: Match) -> Bool {
  @home.depends_on(id, earlier) or @away.depends_on(id, earlier)
}

// How many times a seat is filled, on either side of any of these matches.
pub spec fn seatings(matches: [Match], seat: Seat) -> Int {
  matches.count(it => it.home == seat) + matches.count(it => it.away == seat)
}

// The length that the host chose for a stage. A playoff for third is as long as a semi-final, and
// a replayed final is as long as the first.
pub spec fn chosen_series(format: Format, stage: Stage) -> Series {
  match stage {
    :group(_) => format.group_series
    :knockout | :second_chance | :third_place => format.knockout_series
    :final | :decider => format.final_series
  }
}

// Whether a format has this stage at all.
pub spec fn is_chosen(format: Format, stage: Stage) -> Bool {
  match stage {
    :group(group) => group < format.groups
    :knockout | :final => true
    :second_chance => format.second_chance != :sudden_death
    :third_place => format.has_third_place and format.second_chance == :sudden_death
    :decider => format.second_chance == :two_lives
  }
}

pub spec fn are_as_chosen(matches: [Match], format: Format) -> Bool {
  every next in matches {
    is_chosen(format, next.stage) and next.series == chosen_series(format, next.stage)
  }
}
