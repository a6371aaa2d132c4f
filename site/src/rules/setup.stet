// All of the host's choices, and the code that carries them to a friend.
//
// A code is a version, the settings, the names and a checksum, in the base64 that suits a link.
import codec
import crc
import unicode
import ./evening { Changeover, Evening, GameMinutes, Length, MinuteOfDay, ScreenCount, length_step }
import ./format { Format, GroupCount, Qualifiers, SecondChance, Series }
import ./roster { Roster }

const version: u8 = 2
const format_size = 7
const evening_size = 6
const names_at = 1 + format_size + evening_size

pub data Setup { roster: Roster, format: Format, evening: Evening }

pub fn Setup.sample() -> Setup {
  format = Format {
    groups: 2,
    has_third_place: true,
    knockout_series: :best_of_3,
    final_series: :best_of_5,
  }

  Setup { roster: Roster.sample(), format, evening: Evening { game_minutes: 10, changeover: 5 } }
}

pub fn Setup.code(self) -> Text {
  var bytes: List<u8> = [version]
  bytes.extend(write_format(@format))
  bytes.extend(write_evening(@evening))
  bytes.extend(@roster.names.join("\n"))
  bytes.put_be32(crc.crc32(0, bytes))
  codec.base64_url(bytes)
}

// Reads a code, or a link that ends in one. A chat app may have wrapped it, so spaces are ignored.
pub fn Setup.from_code(pasted: Str) -> Setup? {
  (start, fragment) = pasted.cut_last('#')
  bytes = try codec.from_base64(unicode.words(fragment else start).join(""))
  body = try without_checksum(bytes)
  names = try body[names_at..].utf8()
  Setup {
    roster: Roster(names.lines()) catch _ { return none },
    format: try read_format(body[1..1 + format_size]),
    evening: try read_evening(body[1 + format_size..names_at]),
  }
}

// Returns none if the checksum is wrong. Version 1 is still read, and has only half of one.
fn without_checksum(bytes: [u8]) -> [u8]? {
  checksum_size = match try bytes.first() {
    1 => 2
    2 => 4
    else => return none
  }

  if bytes.size < names_at + checksum_size { return none }
  body = bytes[..bytes.size - checksum_size]
  var checksum = List<u8>()
  checksum.put_be32(crc.crc32(0, body))
  if checksum.ends_with(bytes[body.size..]) { some(body) } else { none }
}

pub proof fn settings_read_back(format: Format, evening: Evening) {
  claim read_format(write_format(format)) == format
  claim read_evening(write_evening(evening)) == evening
}

fn write_format(format: Format) -> [u8; format_size] {
  [
    u8(format.groups),
    u8(format.qualifiers),
    u8(Int(format.second_chance)),
    if format.has_third_place { 1 } else { 0 },
    u8(Int(format.group_series)),
    u8(Int(format.knockout_series)),
    u8(Int(format.final_series)),
  ]
}

fn read_format(bytes: [u8]) -> Format? {
  [groups, qualifiers, second_chance, third_place, group, knockout, final] = bytes else return none
  Format {
    groups: try GroupCount.of(groups),
    qualifiers: try Qualifiers.of(qualifiers),
    second_chance: try SecondChance.all.get(second_chance),
    has_third_place: third_place != 0,
    group_series: try Series.all.get(group),
    knockout_series: try Series.all.get(knockout),
    final_series: try Series.all.get(final),
  }
}

fn write_evening(evening: Evening) -> [u8; evening_size] {
  [
    u8(evening.screens),
    u8(evening.starts_at / 60),
    u8(evening.starts_at % 60),
    u8(evening.length / length_step),
    u8(evening.game_minutes),
    u8(evening.changeover),
  ]
}

fn read_evening(bytes: [u8]) -> Evening? {
  [screens, hour, minute, steps, game_minutes, changeover] = bytes else return none
  Evening {
    screens: try ScreenCount.of(screens),
    starts_at: try MinuteOfDay.of(Int(hour) * 60 + minute),
    length: try Length.of(Int(steps) * length_step),
    game_minutes: try GameMinutes.of(game_minutes),
    changeover: try Changeover.of(changeover),
  }
}
