// All of the host's choices, scores and cuts, and the code that carries them to a friend.
//
// A code is a version, the settings, any cuts, any scores, the names and a checksum, in the base64
// that suits a link.
import codec
import crc
import unicode
import ./cuts { Cuts, Phase }
import ./draw { Draw }
import ./evening { Changeover, Evening, GameMinutes, Length, MinuteOfDay, ScreenCount, length_step }
import ./format { Format, GroupCount, Qualifiers, SecondChance, Series }
import ./matches { Score }
import ./roster { Roster }
import ./scoresheet { Scoresheet }

const plain_version: u8 = 2
const scored_version: u8 = 3
const cut_version: u8 = 4
const format_size = 7
const evening_size = 6
const cuts_size = 2
const settings_end = 1 + format_size + evening_size

pub data Setup {
  roster: Roster,
  format: Format,
  evening: Evening,
  // These are by their matches' ids, so they only make sense with this draw.
  scores: Map<Size, Score> = Map(),
  cuts: Cuts = Map(),
}

pub fn Setup.sample() -> Setup {
  format = Format {
    groups: 2,
    has_third_place: true,
    knockout_series: :best_of_3,
    final_series: :best_of_5,
  }

  Setup { roster: Roster.sample(), format, evening: Evening { game_minutes: 10, changeover: 5 } }
}

// Whether the scores and cuts outlast a change, which they do if it's to one name, the start or the
// time available. Moving a player changes the names in at least two places.
pub fn Setup.keeps_scores_in(self, next: Setup) -> Bool {
  claim if result {
    Draw(next.roster.count(), next.format) == Draw(@roster.count(), @format)
  }

  if next.roster.count() != @roster.count() { return false }
  renamed = List.filled_by(@roster.count(), at => next.roster.names[at] != @roster.names[at])
  renamed.count(it => it) <= 1
    and next.format == @format
    and Evening { ..next.evening, starts_at: @evening.starts_at, length: @evening.length }
      == @evening
}

// The same choices, with nothing of the night.
pub fn Setup.unplayed(take self) -> Setup { Setup { ..self, scores: Map(), cuts: Map() } }

fn Setup.draw(self) -> Draw {
  players = @roster.count()
  Draw(players, @format.for_players(players))
}

// The oldest version that can carry this evening. Version 3 only has series of their planned
// length, so it won't do for one that was played under a cut, even if that's been put back since.
fn Setup.version(self) -> u8 {
  if not @cuts.is_empty() { return cut_version }
  if @scores.is_empty() { return plain_version }
  for id, next in @draw().matches {
    if @scores.get(id) is some(score) and score.won < next.series.fewest_games {
      return cut_version
    }
  }

  scored_version
}

pub fn Setup.code(self) -> Text {
  version = @version()
  var bytes: List<u8> = [version]
  bytes.extend(write_format(@format))
  bytes.extend(write_evening(@evening))
  if version == cut_version { bytes.extend(write_cuts(@cuts)) }
  if version != plain_version { bytes.extend(write_scores(@scores)) }
  bytes.extend(@roster.names.join("\n"))
  bytes.put_be32(crc.crc32(0, bytes))
  codec.base64_url(bytes)
}

// Reads a code, or a link that ends in one. A chat app may have wrapped it, so spaces are ignored.
pub fn Setup.from_code(pasted: Str) -> Setup? {
  claim if result is some(setup) { setup.could_have_happened() }

  (start, fragment) = pasted.cut_last('#')
  bytes = try codec.from_base64(unicode.words(fragment else start).join(""))
  body = try without_checksum(bytes)
  is_cut = body[0] == cut_version
  (cuts, scores_at) = if is_cut {
    (try read_cuts(body[settings_end..]), cuts_size)
  } else {
    (Map(), 0)
  }

  rest = body[settings_end + scores_at..]
  (scores, names_at) = if body[0] >= scored_version { try read_scores(rest) } else { (Map(), 0) }
  names = try rest[names_at..].utf8()
  setup = Setup {
    roster: Roster(names.lines()) catch _ { return none },
    format: try read_format(body[1..1 + format_size]),
    evening: try read_evening(body[1 + format_size..settings_end]),
    scores,
    cuts,
  }

  if is_cut != (setup.version() == cut_version) { return none }
  if setup.could_have_happened() { some(setup) } else { none }
}

fn Setup.could_have_happened(self) -> Bool {
  if @scores.is_empty() { return @cuts.is_empty() }
  sheet = Scoresheet(@draw(), @scores, cuts: @cuts)
  sheet.count() == @scores.size and sheet.cuts == @cuts
}

// Returns none if the checksum is wrong. Version 1 is still read, and has only half of one.
fn without_checksum(bytes: [u8]) -> [u8]? {
  checksum_size = match try bytes.first() {
    1 => 2
    2 | 3 | 4 => 4
    else => return none
  }

  if bytes.size < settings_end + checksum_size { return none }
  body = bytes[..bytes.size - checksum_size]
  var checksum = List<u8>()
  checksum.put_be32(crc.crc32(0, body))
  if checksum.ends_with(bytes[body.size..]) { some(body) } else { none }
}

pub proof fn settings_read_back(format: Format, evening: Evening) {
  claim read_format(write_format(format)) == format
  claim read_evening(write_evening(evening)) == evening
}

pub proof fn cuts_read_back(cuts: Cuts, phase: Phase) {
  claim read_cuts(write_cuts(cuts)) is some(found) and found.get(phase) == cuts.get(phase)
}

fn write_format(format: Format) -> [u8; format_size] {
  [
    u8(format.groups),
    u8(format.qualifiers),
    u8(Int(format.second_chance)),
    if format.has_third_place { 1 } else { 0 },
    u8(Int(format.group_series)),
    u8(Int(format.knockout_series)),
    u8(Int(format.final_series)),
  ]
}

fn read_format(bytes: [u8]) -> Format? {
  [groups, qualifiers, second_chance, third_place, group, knockout, final] = bytes else return none
  Format {
    groups: try GroupCount.of(groups),
    qualifiers: try Qualifiers.of(qualifiers),
    second_chance: try SecondChance.all.get(second_chance),
    has_third_place: third_place != 0,
    group_series: try Series.all.get(group),
    knockout_series: try Series.all.get(knockout),
    final_series: try Series.all.get(final),
  }
}

fn write_evening(evening: Evening) -> [u8; evening_size] {
  [
    u8(evening.screens),
    u8(evening.starts_at / 60),
    u8(evening.starts_at % 60),
    u8(evening.length / length_step),
    u8(evening.game_minutes),
    u8(evening.changeover),
  ]
}

fn read_evening(bytes: [u8]) -> Evening? {
  [screens, hour, minute, steps, game_minutes, changeover] = bytes else return none
  Evening {
    screens: try ScreenCount.of(screens),
    starts_at: try MinuteOfDay.of(Int(hour) * 60 + minute),
    length: try Length.of(Int(steps) * length_step),
    game_minutes: try GameMinutes.of(game_minutes),
    changeover: try Changeover.of(changeover),
  }
}

// Each phase has a byte for the most games in its shorter series, which is 0 if it isn't cut.
fn write_cuts(cuts: Cuts) -> [u8; cuts_size] {
  [u8(cuts.get(:knockout)?.most_games else 0), u8(cuts.get(:final)?.most_games else 0)]
}

fn read_cuts(bytes: [u8]) -> Cuts? {
  [knockout, final, ..] = bytes else return none
  var cuts = Map<Phase, Series>()
  if knockout != 0 {
    cuts[:knockout] = try Series.all.first_where(it => it.most_games == knockout)
  }

  if final != 0 {
    cuts[:final] = try Series.all.first_where(it => it.most_games == final)
  }

  cuts
}

// A byte holds a player, and the games that they won.
const games_limit = 8

// After a count, each match up to the last that has a score gets a byte for its winner and one for
// its loser. Both are 0 if it has no score.
fn write_scores(scores: Map<Size, Score>) -> List<u8> {
  count = (scores.keys().max() else 0) + 1
  var bytes = List<u8>()
  bytes.put_be16(u16(count))
  for id in 0..count {
    score = scores.get(id) else Score { winner: 0, loser: 0, won: 0, lost: 0 }
    bytes.push(u8(score.winner * games_limit + score.won))
    bytes.push(u8(score.loser * games_limit + score.lost))
  }

  bytes
}

// Returns the scores, and how many bytes they took.
fn read_scores(bytes: [u8]) -> (Map<Size, Score>, Size)? {
  count = Int(try bytes.be16(0))
  size = 2 + 2 * count
  if bytes.size < size { return none }
  var scores = Map<Size, Score>()
  for id in 0..count {
    (winner, loser) = (Int(bytes[2 + 2 * id]), Int(bytes[3 + 2 * id]))
    if winner == 0 and loser == 0 { continue }
    scores[id] = Score {
      winner: winner / games_limit,
      loser: loser / games_limit,
      won: winner % games_limit,
      lost: loser % games_limit,
    }
  }

  (scores, size)
}
