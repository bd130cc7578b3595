// The keys and the fingers that are turning the stone.
import ./handling { Turn }
import ./sounds

pub type Source = key(code: Text) | pointer(id: Int)

// Each key and finger that's down, oldest first. The latest one decides.
var held: List<(Source, Turn)> = []

pub live turn = @held.last().map(((_, latest)) => latest) else Turn.coast

// These are physical keys, so A and D are in the same place on every keyboard.
pub table turn_for_key(code: Str) -> Turn? {
  "ArrowLeft" or "KeyA"  => :left
  "ArrowRight" or "KeyD" => :right
  else                   => none
}

pub fn press(source: Source, turn: Turn) {
  sounds.wake()
  if not @held.any(((other, _)) => other == source) { @held.push((source, turn)) }
}

pub fn release(source: Source) { @held.retain(((other, _)) => other != source) }

pub fn release_pointers() { @held.retain(((source, _)) => source is :key(_)) }

pub fn release_all() { @held.clear() }
