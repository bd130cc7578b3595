const us_letters = "abcdefghijklmnopqrstuvwxyz"

fn place_of(letter: Char) -> Text { "Key{unicode.upper_char(letter)}" }

test "each Russian and Greek letter counts as the US letter in its place" {
  lower = "абвгдеёжзийклмнопрстуфхцчшщъыьэюяαβγδεζηθικλμνξοπρςστυφχψω"
  for typed in (lower + unicode.upper(lower)).chars {
    for letter in us_letters.chars {
      event = KeyEvent { key: "{typed}", code: place_of(letter), shift: unicode.is_upper(typed) }
      expect as_latin(event) == KeyEvent { key: "{letter}", code: event.code }
    }
  }
}

test "Latin letters, signs and named keys go by what they type, in any place" {
  // These are Unicode's first four blocks, which have the letters of Europe's Latin keyboards.
  latin = List.filled_by(0x250, code => "{Char(code)}")
  for key in latin + ["ẞ", "ư", "ệ", "€", "№", "٣", "\u{301}", "Dead", "Escape", ""] {
    for letter in us_letters.chars {
      event = KeyEvent { key, code: place_of(letter), shift: true }
      expect as_latin(event) == event
    }
  }
}

test "a letter in a place that has none on a US keyboard stays as it is" {
  event = KeyEvent { key: "ж", code: each("Semicolon", "Digit1", "") }
  expect as_latin(event) == event
}
