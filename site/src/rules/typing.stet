// Reading what the host types into a field.
import unicode
import ./evening { MinuteOfDay }

pub fn whole_number(typed: Str) -> Int? { with_plain_digits(typed).to_int() }

// Reads a time on the 24-hour clock. A phone's keypad has no colon, so it takes 19.30, 1930 and 19.
pub fn time_of_day(typed: Str) -> MinuteOfDay? {
  plain = with_plain_digits(typed).replace(".", ":")
  (hour, minute) = match plain.cut(':') {
    (hours, some(minutes)) if minutes.size == 2 =>
      (try hours.parse_digits(10), try minutes.parse_digits(10))
    (digits, none) if digits.size <= 2 => (try digits.parse_digits(10), 0)
    (digits, none) if digits.size <= 4 => {
      number = try digits.parse_digits(10)
      (number / 100, number % 100)
    }
    else => return none
  }

  if hour < 24 and minute < 60 { MinuteOfDay.of(hour * 60 + minute) } else { none }
}

// A phone's keypad may have the digits of its owner's language.
fn with_plain_digits(typed: Str) -> Text {
  var plain = ""
  for letter in unicode.trim(typed).chars {
    if unicode.digit_value(letter) is some(digit) {
      plain.add("{digit}")
    } else {
      plain.push_char(letter)
    }
  }

  plain
}
