import ./format { PlayerCount }

// Codes that people have already sent have to keep working, so these must never change.
const sample_code = "AgICAAEAAQICEwAMCgVBbmEKQmVuCkNsZW8KRGV2CkVtaQpGaW5uCkd1c7sBUFk"
const version_1_code = "AQICAAEAAQICEwAMCgVBbmEKQmVuCkNsZW8KRGV2CkVtaQpGaW5uCkd1c0tU"

expect Setup.sample().code() == sample_code
expect Setup.from_code(version_1_code) == Setup.sample()
expect Setup.from_code(" https://example.com/night/#{sample_code}\n") == Setup.sample()
expect Setup.from_code("{sample_code[..20]}\n {sample_code[20..]}") == Setup.sample()

test "a code carries every choice" (names: List<Text>, format: Format, evening: Evening) {
  var roster = Roster(["Zoë #1", "李"])
  for name in names {
    roster = roster.adding(name) catch _ { continue }
  }

  setup = Setup { roster, format, evening }
  expect Setup.from_code(setup.code()) == setup
}

test "a code that's cut short or mistyped is refused" {
  code = each(sample_code, version_1_code)
  at = each(0..code.size)
  expect Setup.from_code(code[..at]) is none
  typo = if code[at] == 'A' { "w" } else { "A" }
  expect Setup.from_code("{code[..at]}{typo}{code[at + 1..]}") is none
}

test "a setting that's out of range is refused, even under a good checksum" {
  var bytes: List<u8> = concat([[2, 2, 2, 0, 1, 0, 1, 2, 2, 19, 0, 12, 10, 5], "Ana\nBen"])
  bytes[each(0, 1, 2, 3, 5, 6, 7, 8, 9, 11, 12, 13)] = 200
  bytes.put_be32(crc.crc32(0, bytes))
  expect Setup.from_code(codec.base64_url(bytes)) is none
}

const friends = "Ana, Ben, Cleo, Dev, Emi, Finn, Gus, Hana, Ivo, Jasmine, Karl, Leonie, Marta, Noor"

fn party_of(players: PlayerCount) -> Setup {
  Setup { ..Setup.sample(), roster: Roster(friends.split(',').list()).resized(players) }
}

test "one wrong letter can't merge two of fourteen players" {
  code = party_of(14).code()
  expect code[45] == 'Q'
  expect Setup.from_code("{code[..45]}H{code[46..]}") is none
}

test "no wrong letter, and no swap of two, turns a code into another evening" {
  set_time_limit(120s)
  setup = party_of(each(2..=32))
  code = setup.code()
  for at in 0..code.size {
    var typos = List<Text>()
    for letter in "ABCDEFGHIJKLMNOPQRSTUVWXYZabcdefghijklmnopqrstuvwxyz0123456789-_".chars {
      typos.push("{code[..at]}{letter}{code[at + 1..]}")
    }

    if at > 0 {
      typos.push("{code[..at - 1]}{code[at..at + 1]}{code[at - 1..at]}{code[at + 1..]}")
    }

    for typo in typos { expect (Setup.from_code(typo) else setup) == setup }
  }
}
