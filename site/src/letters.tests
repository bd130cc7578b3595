const us_letters = "abcdefghijklmnopqrstuvwxyz"
const comma_number = 188

fn place_of(letter: Char) -> Text { "Key{unicode.upper_char(letter)}" }

test "each Russian and Greek letter counts as the US letter in its place" {
  lower = "абвгдеёжзийклмнопрстуфхцчшщъыьэюяαβγδεζηθικλμνξοπρςστυφχψω"
  for typed in (lower + unicode.upper(lower)).chars {
    for letter in us_letters.chars {
      event = KeyEvent { key: "{typed}", code: place_of(letter), shift: unicode.is_upper(typed) }
      expect as_latin(event, 0) == KeyEvent { key: "{letter}", code: event.code }
    }
  }
}

test "Latin letters, named keys and signs without Shift go by what they type, in any place" {
  // These are Unicode's first four blocks, which have the letters of Europe's Latin keyboards.
  latin = List.filled_by(0x250, code => "{Char(code)}")
  for key in latin + ["ẞ", "ư", "ệ", "€", "№", "٣", "\u{301}", "Dead", "Escape", ""] {
    for letter in us_letters.chars {
      event = KeyEvent { key, code: place_of(letter) }
      shifted = KeyEvent { ..event, shift: true }
      expect as_latin(event, Int(unicode.upper_char(letter))) == event
      if key.chars.any(unicode.is_letter) {
        expect as_latin(shifted, Int(unicode.upper_char(letter))) == shifted
      }

      if key.is_ascii() { expect as_latin(shifted, comma_number) == shifted }
    }
  }
}

test "a sign that Shift puts on the key of a letter that isn't Latin counts as that letter" {
  (key, code, number, letter) = each(
    ("?", "KeyM", 77, "m"),
    ("’", "KeyM", 77, "m"),
    ("'", "KeyM", 77, "m"),
    ("\u{64c}", "KeyR", 82, "r"),
  )
  expect as_latin(KeyEvent { key, code, shift: true }, number) == KeyEvent { key: letter, code }
}

test "a letter in a place that has none on a US keyboard stays as it is" {
  event = KeyEvent { key: "ж", code: each("Semicolon", "Digit1", "") }
  expect as_latin(event, 0) == event
}
