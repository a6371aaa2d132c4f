// All of the host's choices and scores, and the code that carries them to a friend.
//
// A code is a version, the settings, any scores, the names and a checksum, in the base64 that suits
// a link.
import codec
import crc
import unicode
import ./draw { Draw }
import ./evening { Changeover, Evening, GameMinutes, Length, MinuteOfDay, ScreenCount, length_step }
import ./format { Format, GroupCount, Qualifiers, SecondChance, Series }
import ./matches { Score }
import ./roster { Roster }
import ./scoresheet { Scoresheet }

const plain_version: u8 = 2
const scored_version: u8 = 3
const format_size = 7
const evening_size = 6
const settings_end = 1 + format_size + evening_size

pub data Setup {
  roster: Roster,
  format: Format,
  evening: Evening,
  // These are by their matches' ids, so they only make sense with this draw.
  scores: Map<Size, Score> = Map(),
}

pub fn Setup.sample() -> Setup {
  format = Format {
    groups: 2,
    has_third_place: true,
    knockout_series: :best_of_3,
    final_series: :best_of_5,
  }

  Setup { roster: Roster.sample(), format, evening: Evening { game_minutes: 10, changeover: 5 } }
}

// Whether the scores outlast a change, which they do if it's to one name, the start or the time
// available. Moving a player changes the names in at least two places.
pub fn Setup.keeps_scores_in(self, next: Setup) -> Bool {
  claim if result {
    Draw(next.roster.count(), next.format) == Draw(@roster.count(), @format)
  }

  if next.roster.count() != @roster.count() { return false }
  renamed = List.filled_by(@roster.count(), at => next.roster.names[at] != @roster.names[at])
  renamed.count(it => it) <= 1
    and next.format == @format
    and Evening { ..next.evening, starts_at: @evening.starts_at, length: @evening.length }
      == @evening
}

pub fn Setup.code(self) -> Text {
  var bytes: List<u8> = [if @scores.is_empty() { plain_version } else { scored_version }]
  bytes.extend(write_format(@format))
  bytes.extend(write_evening(@evening))
  if not @scores.is_empty() { bytes.extend(write_scores(@scores)) }
  bytes.extend(@roster.names.join("\n"))
  bytes.put_be32(crc.crc32(0, bytes))
  codec.base64_url(bytes)
}

// Reads a code, or a link that ends in one. A chat app may have wrapped it, so spaces are ignored.
pub fn Setup.from_code(pasted: Str) -> Setup? {
  claim if result is some(setup) { setup.has_possible_scores() }

  (start, fragment) = pasted.cut_last('#')
  bytes = try codec.from_base64(unicode.words(fragment else start).join(""))
  body = try without_checksum(bytes)
  rest = body[settings_end..]
  (scores, names_at) = if body[0] == scored_version { try read_scores(rest) } else { (Map(), 0) }
  names = try rest[names_at..].utf8()
  setup = Setup {
    roster: Roster(names.lines()) catch _ { return none },
    format: try read_format(body[1..1 + format_size]),
    evening: try read_evening(body[1 + format_size..settings_end]),
    scores,
  }

  if setup.has_possible_scores() { some(setup) } else { none }
}

fn Setup.has_possible_scores(self) -> Bool {
  if @scores.is_empty() { return true }
  players = @roster.count()
  Scoresheet(Draw(players, @format.for_players(players)), @scores).count() == @scores.size
}

// Returns none if the checksum is wrong. Version 1 is still read, and has only half of one.
fn without_checksum(bytes: [u8]) -> [u8]? {
  checksum_size = match try bytes.first() {
    1 => 2
    2 | 3 => 4
    else => return none
  }

  if bytes.size < settings_end + checksum_size { return none }
  body = bytes[..bytes.size - checksum_size]
  var checksum = List<u8>()
  checksum.put_be32(crc.crc32(0, body))
  if checksum.ends_with(bytes[body.size..]) { some(body) } else { none }
}

pub proof fn settings_read_back(format: Format, evening: Evening) {
  claim read_format(write_format(format)) == format
  claim read_evening(write_evening(evening)) == evening
}

fn write_format(format: Format) -> [u8; format_size] {
  [
    u8(format.groups),
    u8(format.qualifiers),
    u8(Int(format.second_chance)),
    if format.has_third_place { 1 } else { 0 },
    u8(Int(format.group_series)),
    u8(Int(format.knockout_series)),
    u8(Int(format.final_series)),
  ]
}

fn read_format(bytes: [u8]) -> Format? {
  [groups, qualifiers, second_chance, third_place, group, knockout, final] = bytes else return none
  Format {
    groups: try GroupCount.of(groups),
    qualifiers: try Qualifiers.of(qualifiers),
    second_chance: try SecondChance.all.get(second_chance),
    has_third_place: third_place != 0,
    group_series: try Series.all.get(group),
    knockout_series: try Series.all.get(knockout),
    final_series: try Series.all.get(final),
  }
}

fn write_evening(evening: Evening) -> [u8; evening_size] {
  [
    u8(evening.screens),
    u8(evening.starts_at / 60),
    u8(evening.starts_at % 60),
    u8(evening.length / length_step),
    u8(evening.game_minutes),
    u8(evening.changeover),
  ]
}

fn read_evening(bytes: [u8]) -> Evening? {
  [screens, hour, minute, steps, game_minutes, changeover] = bytes else return none
  Evening {
    screens: try ScreenCount.of(screens),
    starts_at: try MinuteOfDay.of(Int(hour) * 60 + minute),
    length: try Length.of(Int(steps) * length_step),
    game_minutes: try GameMinutes.of(game_minutes),
    changeover: try Changeover.of(changeover),
  }
}

// A byte holds a player, and the games that they won.
const games_limit = 8

// After a count, each match up to the last that has a score gets a byte for its winner and one for
// its loser. Both are 0 if it has no score.
fn write_scores(scores: Map<Size, Score>) -> List<u8> {
  count = (scores.keys().max() else 0) + 1
  var bytes = List<u8>()
  bytes.put_be16(u16(count))
  for id in 0..count {
    score = scores.get(id) else Score { winner: 0, loser: 0, won: 0, lost: 0 }
    bytes.push(u8(score.winner * games_limit + score.won))
    bytes.push(u8(score.loser * games_limit + score.lost))
  }

  bytes
}

// Returns the scores, and how many bytes they took.
fn read_scores(bytes: [u8]) -> (Map<Size, Score>, Size)? {
  count = Int(try bytes.be16(0))
  size = 2 + 2 * count
  if bytes.size < size { return none }
  var scores = Map<Size, Score>()
  for id in 0..count {
    (winner, loser) = (Int(bytes[2 + 2 * id]), Int(bytes[3 + 2 * id]))
    if winner == 0 and loser == 0 { continue }
    scores[id] = Score {
      winner: winner / games_limit,
      loser: loser / games_limit,
      won: winner % games_limit,
      lost: loser % games_limit,
    }
  }

  (scores, size)
}
