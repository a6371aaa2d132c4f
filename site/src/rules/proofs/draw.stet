// The proof that the groups and the knockout join up into a sound draw.
part of draw

proof fn stages_make_a_tournament(
  group_of: [Size],
  group_matches: [Match],
  seeds: [Seat],
  bracket: Bracket,
  matches: [Match],
) {
  require can_join(group_of, group_matches, seeds, bracket)
  require matches == group_matches + bracket.matches
  claim is_sound(group_of, matches)

  prove every id in 0..matches.size { can_follow(group_of, matches, id) } by {
    if id >= group_matches.size {
      knockout_match_can_follow(group_of, group_matches, seeds, bracket, matches, id)
    }
  }
}

spec fn can_join(
  group_of: [Size],
  group_matches: [Match],
  seeds: [Seat],
  bracket: Bracket,
) -> Bool {
  bracket.first_id == group_matches.size
    and every next in group_matches { groups.is_within_group(group_of, next) }
    and every seat in seeds {
      if group_of.is_empty() { seat is :player(_) } else { seat is :place(_, _) }
    }
    and every seat: Seat { bracket.drawn(seat) <= seeds.count_of(seat) <= 1 }
}

proof fn knockout_match_can_follow(
  group_of: [Size],
  group_matches: [Match],
  seeds: [Seat],
  bracket: Bracket,
  matches: [Match],
  id: Size,
) {
  require can_join(group_of, group_matches, seeds, bracket)
  require matches == group_matches + bracket.matches and group_matches.size <= id < matches.size
  claim can_follow(group_of, matches, id)

  at = id - group_matches.size
  next = bracket.matches[at]

  // Each side comes from a seed or an earlier result, which fills no other seat.
  fills_one_seat(group_of, group_matches, seeds, bracket, at, next.home)
  fills_one_seat(group_of, group_matches, seeds, bracket, at, next.away)
}

proof fn fills_one_seat(
  group_of: [Size],
  group_matches: [Match],
  seeds: [Seat],
  bracket: Bracket,
  at: Size,
  seat: Seat,
) {
  require can_join(group_of, group_matches, seeds, bracket)
  require at < bracket.matches.size and bracket.matches[at].has(seat)
  claim knockout.is_result(seat, bracket.first_id, at) or seeds.has(seat)
  claim bracket.matches[at].home != bracket.matches[at].away
  claim every other in 0..at { not bracket.matches[other].has(seat) }
}
