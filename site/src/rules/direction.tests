import unicode

test "a name that's written from left to right is shown just as it was typed" {
  name = each("Ana", "Zoë 2", "山田", "Ζωή", "👩‍👩‍👧")
  expect isolated(name) == name
}

test "a name in any right-to-left script is marked off, and takes no more room" {
  name = each("דנה", "Al علي", "٣", "ދިވެހި", "ߒߞߏ", "שׁ", "ﻻ", "𐤀", "𞤀")
  expect isolated(name) == "\u{2068}{name}\u{2069}"
  expect unicode.display_width(isolated(name)) == unicode.display_width(name)
}

expect isolated("\u{202e}Ana") == "\u{2068}\u{202e}Ana\u{2069}"
expect isolated("\u{2069}A\u{1c}na\u{2067}") == "\u{2068}Ana\u{2069}"
