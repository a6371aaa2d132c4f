// Reading what the host types into a field.
import unicode

pub fn whole_number(typed: Str) -> Int? { with_plain_digits(typed).to_int() }

// A phone's keypad may have the digits of its owner's language.
fn with_plain_digits(typed: Str) -> Text {
  var plain = ""
  for letter in unicode.trim(typed).chars {
    if unicode.digit_value(letter) is some(digit) {
      plain.add("{digit}")
    } else {
      plain.push_char(letter)
    }
  }

  plain
}
