// The code that carries an evening to a friend, and that the browser saves.
//
// In order, it has a version's number, the format, the evening, the cuts and the scores if that
// version carries them, the names and a checksum. It's written in the base64 that suits a link.
part of setup

import codec
import crc
import unicode
import ./cuts { Phase }
import ./evening { Changeover, GameMinutes, Length, MinuteOfDay, ScreenCount, length_step }
import ./format { GroupCount, Qualifiers, SecondChance, Series }

// Codes of every version have been sent, so a row can be added here but never changed. The first
// is only read, since a rare typo gets past its checksum.
table Version | number: u8 | has_cuts: Bool | has_scores: Bool | checksum_size: Size {
  first       | 1          | false          | false            | 2
  plain       | 2          | false          | false            | 4
  scored      | 3          | false          | true             | 4
  cut         | 4          | true           | true             | 4
}

const format_size = 7
const evening_size = 6
const cuts_size = 2

// An evening is written in the oldest version after the first that can carry it. A version without
// cuts only has series of their planned length.
fn Setup.version(self) -> Version {
  if @has_short_series() { :cut } else if @scores.is_empty() { :plain } else { :scored }
}

pub fn Setup.code(self) -> Text {
  version = @version()
  var bytes: List<u8> = [version.number]
  bytes.extend(write_format(@format))
  bytes.extend(write_evening(@evening))
  if version.has_cuts { bytes.extend(write_cuts(@cuts)) }
  if version.has_scores { bytes.extend(write_scores(@scores)) }
  bytes.extend(@roster.typed_names.join("\n"))
  bytes.extend(version.checksum(bytes))
  codec.base64_url(bytes)
}

// Reads a code, or a link that ends in one. A chat app may have wrapped it, so spaces are ignored.
pub fn Setup.from_code(pasted: Str) -> Setup? {
  claim if result is some(setup) { setup.could_have_happened() }

  (start, fragment) = pasted.cut_last('#')
  bytes = try codec.from_base64(unicode.words(fragment else start).join(""))
  version = try Version.all.first_where(it => it.number == bytes.first())
  var body = Reader { rest: try version.body(bytes) }
  format = try read_format(try body.next(format_size))
  evening = try read_evening(try body.next(evening_size))
  cuts = if version.has_cuts { try read_cuts(try body.next(cuts_size)) } else { Map() }
  scores = if version.has_scores { try read_scores(edit body) } else { Map() }
  roster = Roster((try body.rest.utf8()).lines()) catch _ { return none }
  setup = Setup { roster, format, evening, scores, cuts }

  // A Scoresheet would take a short series, since a cut may have been put back. But the page writes
  // a version with cuts just when there's a short series, so any other mix of the two is damage.
  if version.has_cuts != setup.has_short_series() { return none }
  if setup.could_have_happened() { some(setup) } else { none }
}

// A short checksum is the end of a whole one.
fn Version.checksum(self, bytes: [u8]) -> List<u8> {
  var whole = List<u8>()
  whole.put_be32(crc.crc32(0, bytes))
  whole[whole.size - @checksum_size..]
}

// Returns what's between the version's number and the checksum, or none if that checksum is wrong.
fn Version.body(self, bytes: [u8]) -> [u8]? {
  if bytes.size <= @checksum_size { return none }
  end = bytes.size - @checksum_size
  if bytes[end..] == @checksum(bytes[..end]) { some(bytes[1..end]) } else { none }
}

// The bytes of a code that are still to be read.
data Reader { rest: [u8] }

// Returns none if the code ends too soon.
fn Reader.next(edit self, size: Size) -> [u8]? {
  if @rest.size < size { return none }
  taken = @rest[..size]
  @rest = @rest[size..]
  taken
}

pub proof fn settings_read_back(format: Format, evening: Evening) {
  claim read_format(write_format(format)) == format
  claim read_evening(write_evening(evening)) == evening
}

pub proof fn cuts_read_back(cuts: Cuts, phase: Phase) {
  claim read_cuts(write_cuts(cuts)) is some(found) and found.get(phase) == cuts.get(phase)
}

fn write_format(format: Format) -> [u8; format_size] {
  [
    u8(format.groups),
    u8(format.qualifiers),
    u8(Int(format.second_chance)),
    if format.has_third_place { 1 } else { 0 },
    u8(Int(format.group_series)),
    u8(Int(format.knockout_series)),
    u8(Int(format.final_series)),
  ]
}

fn read_format(bytes: [u8]) -> Format? {
  [groups, qualifiers, second_chance, third_place, group, knockout, final] = bytes else return none
  Format {
    groups: try GroupCount.of(groups),
    qualifiers: try Qualifiers.of(qualifiers),
    second_chance: try SecondChance.all.get(second_chance),
    has_third_place: third_place != 0,
    group_series: try Series.all.get(group),
    knockout_series: try Series.all.get(knockout),
    final_series: try Series.all.get(final),
  }
}

fn write_evening(evening: Evening) -> [u8; evening_size] {
  [
    u8(evening.screens),
    u8(evening.starts_at / 60),
    u8(evening.starts_at % 60),
    u8(evening.length / length_step),
    u8(evening.game_minutes),
    u8(evening.changeover),
  ]
}

fn read_evening(bytes: [u8]) -> Evening? {
  [screens, hour, minute, steps, game_minutes, changeover] = bytes else return none
  Evening {
    screens: try ScreenCount.of(screens),
    starts_at: try MinuteOfDay.of(Int(hour) * 60 + minute),
    length: try Length.of(Int(steps) * length_step),
    game_minutes: try GameMinutes.of(game_minutes),
    changeover: try Changeover.of(changeover),
  }
}

// Each phase has a byte for the most games in its shorter series, which is 0 if it isn't cut.
fn write_cuts(cuts: Cuts) -> [u8; cuts_size] {
  [u8(cuts.get(:knockout)?.most_games else 0), u8(cuts.get(:final)?.most_games else 0)]
}

fn read_cuts(bytes: [u8]) -> Cuts? {
  [knockout, final] = bytes else return none
  var cuts = Map<Phase, Series>()
  if knockout != 0 {
    cuts[:knockout] = try Series.all.first_where(it => it.most_games == knockout)
  }

  if final != 0 {
    cuts[:final] = try Series.all.first_where(it => it.most_games == final)
  }

  cuts
}

// A byte holds a player, and the games that they won.
const games_limit = 8

// After a count, each match up to the last that has a score gets a byte for its winner and one for
// its loser. Both are 0 if it has no score.
fn write_scores(scores: Map<Size, Score>) -> List<u8> {
  count = (scores.keys().max() else 0) + 1
  var bytes = List<u8>()
  bytes.put_be16(u16(count))
  for id in 0..count {
    score = scores.get(id) else Score { winner: 0, loser: 0, won: 0, lost: 0 }
    bytes.push(u8(score.winner * games_limit + score.won))
    bytes.push(u8(score.loser * games_limit + score.lost))
  }

  bytes
}

fn read_scores(edit body: Reader) -> Map<Size, Score>? {
  count = Int(try (try body.next(2)).be16(0))
  pairs = try body.next(2 * count)
  var scores = Map<Size, Score>()
  for id in 0..count {
    (winner, loser) = (Int(pairs[2 * id]), Int(pairs[2 * id + 1]))
    if winner == 0 and loser == 0 { continue }
    scores[id] = Score {
      winner: winner / games_limit,
      loser: loser / games_limit,
      won: winner % games_limit,
      lost: loser % games_limit,
    }
  }

  scores
}
