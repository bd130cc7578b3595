// Lets a keyboard that has no Latin letters work the shortcuts, which are named by them.
import unicode

// A letter that isn't Latin counts as the one in its place on a US keyboard, whether or not it's a
// capital, and so does a sign that Shift puts on its key. Any other key goes by what it types.
// `number` is the browser's `keyCode`.
pub fn as_latin(event: KeyEvent, number: Int) -> KeyEvent {
  // Ctrl, Alt and Meta still leave a key to the browser.
  claim result.ctrl == event.ctrl and result.alt == event.alt and result.meta == event.meta

  letter = event.code.strip_prefix("Key") else return event
  if not (event.key.chars.any(is_non_latin_letter) or is_sign_over(letter, event, number)) {
    return event
  }

  KeyEvent { ..event, key: letter.lower_ascii(), shift: false }
}

// Shift in the place of M types ? in Thai, where that key is M, and in French, where it's a comma.
// Only the key's number tells them apart, since a letter's key is numbered by its capital.
fn is_sign_over(letter: Str, event: KeyEvent, number: Int) -> Bool {
  event.shift
    and not event.key.chars.any(unicode.is_letter)
    and (not event.key.is_ascii() or letter.bytes.first().map(capital => Int(capital)) == number)
}

// Some scripts' vowels are marks. A sign such as µ belongs to no one script.
fn is_non_latin_letter(typed: Char) -> Bool {
  (unicode.is_letter(typed) or unicode.mark_category(typed) is not none)
    and unicode.script(typed) is not (:latin | :common | :inherited)
}
