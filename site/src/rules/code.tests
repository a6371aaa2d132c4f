import random
import ./format { PlayerCount }
import ./helpers { any_score, every_shape, plain_sample, played_up_to, with_mixed_series }

// Codes that people have already sent have to keep working, so these must never change.
const version_1_code = "AQICAAEAAQICEwAMCgVBbmEKQmVuCkNsZW8KRGV2CkVtaQpGaW5uCkd1c0tU"

const scored_code =
  "AwICAAEAAQICEwAMCgUABgAAGQAAAAAAAAApEEFuYQpCZW4KQ2xlbwpEZXYKRW1pCkZpbm4KR3VzLxKm7A"

const cut_code = "BAICAAEAAQICEwAMCgUBAwACAAAZAEFuYQpCZW4KQ2xlbwpEZXYKRW1pCkZpbm4KR3VzABdRgw"

expect Setup.sample().code() == plain_sample
expect Setup.from_code(version_1_code) == Setup.sample()
expect Setup.from_code(" https://example.com/night/#{plain_sample}\n") == Setup.sample()
expect Setup.from_code("{plain_sample[..20]}\n {plain_sample[20..]}") == Setup.sample()

test "a code carries every choice" (names: List<Text>, format: Format, evening: Evening) {
  var roster = Roster(["Zoë #1", "李"])
  for name in names {
    roster = roster.adding(name) catch _ { continue }
  }

  setup = Setup { roster, format, evening }
  expect Setup.from_code(setup.code()) == setup
}

test "a code that's cut short or mistyped is refused" {
  code = each(plain_sample, version_1_code, scored_code, cut_code)
  at = each(0..code.size)
  expect Setup.from_code(code[..at]) is none
  typo = if code[at] == 'A' { "w" } else { "A" }
  expect Setup.from_code("{code[..at]}{typo}{code[at + 1..]}") is none
}

test "a setting that's out of range is refused, even under a good checksum" {
  var bytes: List<u8> = concat([[2, 2, 2, 0, 1, 0, 1, 2, 2, 19, 0, 12, 10, 5], "Ana\nBen"])
  bytes[each(0, 1, 2, 3, 5, 6, 7, 8, 9, 11, 12, 13)] = 200
  bytes.put_be32(crc.crc32(0, bytes))
  expect Setup.from_code(codec.base64_url(bytes)) is none
}

const friends = "Ana, Ben, Cleo, Dev, Emi, Finn, Gus, Hana, Ivo, Jasmine, Karl, Leonie, Marta, Noor"

fn party_of(players: PlayerCount) -> Setup {
  Setup { ..Setup.sample(), roster: Roster(friends.split(',').list()).resized(players) }
}

test "one wrong letter can't merge two of fourteen players" {
  code = party_of(14).code()
  expect code[45] == 'Q'
  expect Setup.from_code("{code[..45]}H{code[46..]}") is none
}

test "no wrong letter, and no swap of two, turns a code into another evening" {
  set_time_limit(120s)
  setup = party_of(each(2..=32))
  code = setup.code()
  for at in 0..code.size {
    var typos = List<Text>()
    for letter in "ABCDEFGHIJKLMNOPQRSTUVWXYZabcdefghijklmnopqrstuvwxyz0123456789-_".chars {
      typos.push("{code[..at]}{letter}{code[at + 1..]}")
    }

    if at > 0 {
      typos.push("{code[..at - 1]}{code[at..at + 1]}{code[at - 1..at]}{code[at + 1..]}")
    }

    for typo in typos { expect (Setup.from_code(typo) else setup) == setup }
  }
}

// In the sample, match 1 is Ana v Dev, 2 is Ana v Emi, 5 is Cleo v Finn, and 9 is a semi-final.
fn sample_with(scores: [(Size, Score)]) -> Setup {
  Setup { ..Setup.sample(), scores: Map.of(scores, it => it) }
}

const dev_beats_ana = Score { winner: 3, loser: 0, won: 1, lost: 0 }
const finn_beats_cleo = Score { winner: 5, loser: 2, won: 1, lost: 0 }

expect sample_with([(1, dev_beats_ana), (5, finn_beats_cleo)]).code() == scored_code
expect Setup.from_code(scored_code) == sample_with([(5, finn_beats_cleo), (1, dev_beats_ana)])

test "a code carries the scores, in every shape and however far the evening has got" {
  set_time_limit(120s)
  players = each(2..=8)
  var rng = random.new(1)
  for shape in every_shape(players).map(with_mixed_series) {
    draw = Draw(players, shape)
    for end in [1, rng.below(draw.matches.size), draw.matches.size] {
      scores = played_up_to(draw, end, edit rng).by_match()
      setup = Setup { ..party_of(players), format: shape, scores }
      expect Setup.from_code(setup.code()) == setup
    }
  }
}

test "a code carries all the scores of the largest tournament" {
  set_time_limit(120s)
  format = with_mixed_series(Format { groups: 1, qualifiers: 32, second_chance: :two_lives })
  var rng = random.new(1)
  scores = played_up_to(Draw(32, format), 559, edit rng).by_match()
  setup = Setup { ..party_of(32), format, scores }
  expect scores.size >= 558 and Setup.from_code(setup.code()) == setup
}

test "scores that couldn't have happened are refused, even under a good checksum" {
  possible = (2, Score { winner: 4, loser: 0, won: 1, lost: 0 })
  expect Setup.from_code(sample_with([(1, dev_beats_ana), possible]).code()) is not none
  impossible = each(
    (2, dev_beats_ana),
    (2, Score { winner: 4, loser: 4, won: 1, lost: 0 }),
    (2, Score { winner: 31, loser: 0, won: 1, lost: 0 }),
    (2, Score { winner: 4, loser: 0, won: 2, lost: 0 }),
    (2, Score { winner: 4, loser: 0, won: 1, lost: 1 }),
    (2, Score { winner: 4, loser: 0, won: 0, lost: 0 }),
    (9, Score { winner: 0, loser: 2, won: 2, lost: 0 }),
    (13, dev_beats_ana),
  )
  expect Setup.from_code(sample_with([(1, dev_beats_ana), impossible]).code()) is none
}

test "a score for a decider that isn't needed is refused" {
  (ana, ben) =
    (Score { winner: 0, loser: 1, won: 1, lost: 0 }, Score { winner: 1, loser: 0, won: 1, lost: 0 })
  final = each(ana, ben)
  var setup = Setup { ..party_of(2), format: Format { second_chance: :two_lives } }
  for id, score in [ana, final, ana] { setup.scores[id] = score }
  expect (Setup.from_code(setup.code()) is none) == (final == ana)
}

test "any bytes in place of the scores are read or refused" (count: u8, scores: List<u8>) {
  var bytes: List<u8> =
    concat([[3, 2, 2, 0, 1, 0, 1, 2, 2, 19, 0, 12, 10, 5, 0, count], scores, "Ana\nBen"])
  bytes.put_be32(crc.crc32(0, bytes))
  if Setup.from_code(codec.base64_url(bytes)) is some(setup) {
    expect Setup.from_code(setup.code()) == setup
  }
}

fn cuts_of(cuts: [(Phase, Series)]) -> Cuts { Map.of(cuts, it => it) }

test "a code with cuts is written and read as it always has been" {
  cuts = cuts_of([(:final, :best_of_3), (:knockout, :single)])
  setup = Setup { ..sample_with([(1, dev_beats_ana)]), cuts }
  expect setup.code() == cut_code and Setup.from_code(cut_code) == setup
}

test "a code carries the same sheet after any scores, corrections, cuts and puttings back" {
  set_time_limit(120s)
  players = each(2..=6)
  var rng = random.new(1)
  for shape in every_shape(players).map(with_mixed_series) {
    draw = Draw(players, shape)
    var sheet = Scoresheet(draw, Map())
    for step in 0..2 * draw.matches.size {
      id = if rng.below(4) == 0 { rng.below(draw.matches.size) } else { step / 2 }
      sheet =
        sheet.with_score(id, if rng.below(8) == 0 { none } else { any_score(sheet, id, edit rng) })
      sheet = sheet.with_cut(Phase.all[rng.below(2)], Series.all[rng.below(4)])
      setup = Setup {
        ..party_of(players),
        format: shape,
        scores: sheet.by_match(),
        cuts: sheet.cuts,
      }

      expect Setup.from_code(setup.code()) == setup
      expect Scoresheet(draw, setup.scores, cuts: setup.cuts) == sheet
    }
  }
}

test "cuts that couldn't have been made are refused, even under a good checksum" {
  scored = sample_with([(1, dev_beats_ana)])
  final_of_two = Format { ..scored.format, qualifiers: 1 }
  impossible = each(
    Setup { ..Setup.sample(), cuts: cuts_of([(:final, :single)]) },
    Setup { ..scored, cuts: cuts_of([(:final, :best_of_5)]) },
    Setup { ..scored, cuts: cuts_of([(:final, :best_of_7)]) },
    Setup { ..scored, cuts: cuts_of([(:final, :single), (:knockout, :best_of_5)]) },
    Setup { ..scored, format: final_of_two, cuts: cuts_of([(:knockout, :single)]) },
  )
  expect Setup.from_code(impossible.code()) is none
}

// A code for Ana and Ben, in which Ana has won their first match to nil. That's planned as a best
// of 3, and is a final unless they're in a group.
fn duel_code(version: u8, groups: u8, cuts: [u8], won: u8) -> Text {
  var bytes: List<u8> = concat([
    [version, groups, 2, 0, 0, 1, 1, 1, 2, 19, 0, 12, 10, 5],
    cuts,
    [0, 1, won, 8],
    "Ana\nBen",
  ])
  bytes.put_be32(crc.crc32(0, bytes))
  codec.base64_url(bytes)
}

test "a short series is only read outside the groups, and not from a code of the old kind" {
  wins: List<u8> = [0, 1, 2, 3]
  expect wins.filter(won => Setup.from_code(duel_code(3, 0, [], won)) is not none) == [2]
  expect wins.filter(won => Setup.from_code(duel_code(4, 0, [0, 0], won)) is not none) == [1]
  expect wins.filter(won => Setup.from_code(duel_code(4, 0, [0, 1], won)) is not none) == [1, 2]
  expect wins.filter(won => Setup.from_code(duel_code(4, 1, [0, 1], won)) is not none) == [2]
}

test "a byte that isn't a possible cut is refused" {
  (knockout, final) = (u8(each(0, 1, 2, 255)), u8(each(0, 1, 2, 3, 4, 5, 7, 255)))
  is_read = Setup.from_code(duel_code(4, 0, [knockout, final], 1)) is not none
  expect is_read == (knockout == 0 and final <= 1)
}

test "a code that ends among its cuts or its scores is refused, even under a good checksum" {
  var bytes: List<u8> = [4, 0, 2, 0, 0, 1, 1, 1, 2, 19, 0, 12, 10, 5, 0, 1, 0, 1, 1, 8]
  bytes.truncate(each(1 + format_size + evening_size..=bytes.size))
  bytes.put_be32(crc.crc32(0, bytes))
  expect Setup.from_code(codec.base64_url(bytes)) is none
}
