// The page, and its keys.
import browser
import widgets/shortcuts { Command }
import ./choice { Choice }
import ./controls
import ./finish { Finish }
import ./game
import ./hud { Hud }
import ./letters
import ./menu { Menu }
import ./sounds
import ./stage { Stage }
import ./tool_button

type Shortcut = take_back | restart | pause | mute

const commands: List<Command<Shortcut>> = [
  Command { id: :take_back, label: "Take back", keys: "z" },
  Command { id: :take_back, label: "Take back", keys: "shift+z" },
  Command { id: :restart, label: "Start over", keys: "r" },
  Command { id: :restart, label: "Start over", keys: "shift+r" },
  Command { id: :pause, label: "Pause", keys: "escape" },
  Command { id: :mute, label: "Mute", keys: "m" },
  Command { id: :mute, label: "Mute", keys: "shift+m" },
]

var listener = shortcuts.Listener()

view Page() {
  <main
    class="dark"
    on.keydown={press_key(event)}
    on.keyup={controls.release(:key(event.code))}
    on.pointerdown={tool_button.notice_landing(event)}
  >
    <Stage/>
    <div class="vignette"></div>
    match game.flow.screen {
      :cavern => <Hud/>
      :menu => <Menu on.key={press_key(value)}/>
      :finish(is_revisited) => <Finish is_revisited={is_revisited} on.key={run_shortcut(value)}/>
      :choice(name, _) => <Choice name={name} on.key={press_key(value)}/>
    }
  </main>
}

fn press_key(event: KeyEvent) {
  turn = controls.turn_for_key(event.code) else return run_shortcut(event)
  if event.ctrl or event.meta or event.alt { return }
  event.prevent_default()
  game.press(:key(event.code), turn, is_repeat: event.repeat)
}

fn run_shortcut(event: KeyEvent) {
  if event.repeat {
    // The browser would close the dialog that this same press has just opened.
    if event.key == "Escape" { event.prevent_default() }
    return
  }

  number = browser.event_of(event.handle)?.as<KeyboardEvent>()?.key_code else 0
  shortcut = @listener.press(letters.as_latin(event, number), commands) else return
  match shortcut {
    :take_back => game.take_back()
    :restart => game.restart()
    :pause => match game.flow.screen {
      :cavern | :finish(_) => game.open_menu()
      :menu => game.close_menu()
      :choice(_, _) => game.close_choice()
    }
    :mute => sounds.toggle()
  }
}
