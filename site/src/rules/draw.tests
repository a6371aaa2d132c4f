import ./helpers { every_shape }

test "seven players in two groups, with three from each going through" {
  draw = Draw(7, Format { groups: 2, qualifiers: 3 })
  expect draw.group_count() == 2
  expect draw.members(0) == [0, 3, 4, 6] and draw.members(1) == [1, 2, 5]
  expect draw.byes() == [:place(0, 0), :place(1, 0)]
  expect draw.matches.size == 6 + 3 + 5
}

test "a league has no knockout" {
  draw = Draw(7, Format { groups: 1, qualifiers: 0 })
  expect draw.matches.size == 21 and draw.rounds.is_empty() and draw.byes().is_empty()
}

test "a bye in the opening round makes another in the losers' bracket" {
  draw = Draw(7, Format { second_chance: :losers_bracket })
  expect draw.byes() == [:player(0)] and draw.later_byes() == [:loser(0)]
}

test "a result that fills two seats, or comes too late, isn't sound" {
  opener = Match { stage: :knockout, home: :player(0), away: :player(1), series: :single }
  final = Match { ..opener, home: :winner(0), away: :player(2) }
  expect is_sound([], [opener, final])
  expect not is_sound([], [final, opener])
  expect not is_sound([], [opener, final, Match { ..final, away: :player(3) }])
}

test "a group match with an outsider, or after the knockout has begun, isn't sound" {
  meeting = Match { stage: :group(0), home: :player(0), away: :player(1), series: :single }
  final = Match { ..meeting, stage: :final, home: :place(0, 0), away: :place(1, 0) }
  expect is_sound([0, 0, 1], [meeting, final])
  expect not is_sound([0, 0, 1], [final, meeting])
  expect not is_sound([0, 0, 1], [Match { ..meeting, home: :player(each(1, 2)) }])
  expect not is_sound([0, 0, 1], [Match { ..meeting, away: :player(2) }])
}

// The proofs are about the draws that get made, so this shows that making one never panics.
test "every shape of tournament can be drawn, and its byes fill the opening round" {
  set_time_limit(120s)
  players: PlayerCount = each(2..=32)
  for format in every_shape(players) {
    entrants = format.knockout_size(players)
    full_size = [0, 2, 4, 8, 16, 32].first_where(size => size >= entrants)
    draw = Draw(players, format)
    expect is_sound(draw.group_of, draw.matches)
    expect full_size == entrants + draw.byes().size
  }
}

// Returns those who should be in the knockout, best first.
fn entrants_of(draw: Draw, players: PlayerCount, format: Format) -> List<Seat> {
  if format.groups == 0 {
    return List.filled_by(players, player => Seat.player(player))
  }

  places = List.filled_by(players, player => {
    group = draw.group_of[player]
    (draw.group_of[..player].count(it => it == group), group)
  })

  places.sorted().filter(it => it.0 < format.qualifiers).map(it => Seat.place(it.1, it.0))
}

test "in every shape, the knockout has its qualifiers and its stages, with byes for the top seeds" {
  set_time_limit(120s)
  players: PlayerCount = each(2..=32)
  for format in every_shape(players) {
    draw = Draw(players, format)
    knockout_matches = draw.matches.filter(it => not it.is_in_group())
    seats = knockout_matches.flat_map(it => [it.home, it.away])
    entrants = entrants_of(draw, players, format)
    expect Set.of(seats.filter(it => it is :player(_) | :place(_, _))) == Set.of(entrants)
    expect Set.of(draw.byes()) == Set.of(entrants[..draw.byes().size])

    stages = knockout_matches.map(it => it.stage)
    expect stages.count(it => it == :final) == Int(not entrants.is_empty())
    expect stages.count(it => it == :third_place) == Int(format.has_third_place)
    expect stages.count(it => it == :decider) == Int(format.second_chance == :two_lives)

    // The bracket is drawn from the rounds, so they have to hold each match once, under its stage.
    var next_id = draw.matches.size - knockout_matches.size
    for round in draw.rounds {
      for spot in round.spots {
        :pairing(id) = spot else continue
        expect id == next_id and draw.matches[id].stage == round.stage
        next_id += 1
      }
    }

    expect next_id == draw.matches.size
  }
}

// Returns the places in the groups from which someone could come to a seat, by any results.
fn places_behind(draw: Draw, seat: Seat) -> List<Seat> {
  :winner(id) | :loser(id) = seat else return [seat]
  places_behind(draw, draw.matches[id].home) + places_behind(draw, draw.matches[id].away)
}

test "with two through from each of several groups, group-mates can't meet again too soon" {
  set_time_limit(120s)
  players: PlayerCount = each(4..=32)
  for format in every_shape(players).filter(it => it.groups >= 2 and it.qualifiers == 2) {
    draw = Draw(players, format)
    var early = draw.ids_where(it => it.stage == :knockout)

    // With second chances, the last of those is the winners' final.
    if format.second_chance != :sudden_death { _ = early.pop() }
    for id in early {
      places = places_behind(draw, :winner(id))
      for group in 0..format.groups {
        expect not (places.has(:place(group, 0)) and places.has(:place(group, 1)))
      }
    }
  }
}
