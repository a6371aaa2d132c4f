// The draw is all of a tournament's matches, before any has a time or a screen.
import ./format { Format, PlayerCount }
import ./groups
import ./knockout { Bracket, Round }
import ./matches { Match, Seat, are_as_chosen, seatings }
import ./seeding

part proofs/draw

pub type Draw {
  pub readonly group_of: List<Size>,
  pub readonly matches: List<Match>,
  pub readonly rounds: List<Round>,
}
  claim groups.all_meet_once(@group_of, @matches)
  claim is_sound(@group_of, @matches)

pub fn Draw.new(players: PlayerCount, wanted: Format) -> Draw {
  claim result.group_of == groups.deal(players, wanted.for_players(players).groups)
  claim are_as_chosen(result.matches, wanted)
  claim if wanted.second_chance == :two_lives
      or (wanted.second_chance == :losers_bracket
        and wanted.for_players(players).knockout_size(players) != 2) {
    knockout.gives_second_chances(result.matches, 0)
  }

  format = wanted.for_players(players)
  group_of = groups.deal(players, format.groups)
  seeds = if format.groups == 0 {
    List.filled_by(players, player => Seat.player(player))
  } else {
    seeding.qualifiers(group_of, format.groups, format.qualifiers)
  }

  group_matches = groups.round_robin(group_of, format.group_series)
  bracket = Bracket(seeds, format, group_matches.size)
  spec first_stage = group_matches
  spec second_stage = bracket
  matches = group_matches + bracket.matches
  proof stages_make_a_tournament(group_of, first_stage, seeds, second_stage, matches)
  Draw { group_of, matches, rounds: bracket.rounds }
}

// Whether the matches make a tournament. Group matches come first, and name their players. Each
// seat in the knockout is filled from what came before, and no result fills two seats.
pub fn is_sound(group_of: [Size], matches: [Match]) -> Bool {
  claim result == every id in 0..matches.size { can_follow(group_of, matches, id) }

  for id in 0..matches.size {
    if not can_follow(group_of, matches, id) { return false }
  }

  true
}

pub fn can_follow(group_of: [Size], matches: [Match], id: Size) -> Bool {
  require id < matches.size

  (earlier, next) = (matches[..id], matches[id])
  if next.stage is :group(group) {
    is_member(group_of, next.home, group)
      and is_member(group_of, next.away, group)
      and next.home != next.away
      and earlier.all(it => it.is_in_group())
  } else {
    can_be_filled(group_of, earlier, next.home)
      and can_be_filled(group_of, earlier, next.away)
      and next.home != next.away
      and not earlier.any(it => it.shares_seat(next))
  }
}

fn is_member(group_of: [Size], seat: Seat, group: Size) -> Bool {
  seat is :player(player) and group_of.get(player) == group
}

fn can_be_filled(group_of: [Size], earlier: [Match], seat: Seat) -> Bool {
  match seat {
    :player(_) => group_of.is_empty()
    :place(_, _) => not group_of.is_empty()
    :winner(id) | :loser(id) => id < earlier.size and not earlier[id].is_in_group()
  }
}

pub fn Draw.player_count(self) -> Size {
  if not @group_of.is_empty() { return @group_of.size }
  @matches.count(it => it.home is :player(_)) + @matches.count(it => it.away is :player(_))
}

pub fn Draw.group_count(self) -> Size {
  if @group_of.max() is some(last) { last + 1 } else { 0 }
}

pub fn Draw.members(self, group: Size) -> List<Size> {
  List
    .filled_by(@group_of.size, player => Size(player))
    .filter(player => @group_of[player] == group)
}

// Returns who gets a free pass through the knockout's opening round.
pub fn Draw.byes(self) -> List<Seat> {
  opening = @rounds.first() else return []
  opening.byes()
}

// Those byes leave gaps in the losers' bracket, which are free passes too.
pub fn Draw.later_byes(self) -> List<Seat> {
  @rounds.filter(round => round.stage == :second_chance).flat_map(round => round.byes())
}

pub fn Draw.ids_where(self, is_wanted: fn(Match) -> Bool) -> List<Size> {
  List.filled_by(@matches.size, id => Size(id)).filter(id => is_wanted(@matches[id]))
}

pub fn Draw.has_second_chances(self) -> Bool {
  @matches.any(it => it.stage != :third_place and (it.home is :loser(_) or it.away is :loser(_)))
}
