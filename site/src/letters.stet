// Lets a keyboard that has no Latin letters work the shortcuts, which are named by them.
import unicode

// A letter that isn't Latin counts as the one in its place on a US keyboard, whether or not it's a
// capital. Any other key goes by what it types.
pub fn as_latin(event: KeyEvent) -> KeyEvent {
  // Ctrl, Alt and Meta still leave a key to the browser.
  claim result.ctrl == event.ctrl and result.alt == event.alt and result.meta == event.meta

  letter = event.code.strip_prefix("Key") else return event
  if not event.key.chars.any(is_non_latin_letter) { return event }
  KeyEvent { ..event, key: letter.lower_ascii(), shift: false }
}

// Some scripts' vowels are marks. A sign such as µ belongs to no one script.
fn is_non_latin_letter(typed: Char) -> Bool {
  (unicode.is_letter(typed) or unicode.mark_category(typed) is not none)
    and unicode.script(typed) is not (:latin | :common | :inherited)
}
