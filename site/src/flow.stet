// Which screen is up, and whether the run goes.
import ./caverns { CavernName }
import ./handling { Turn }

pub type Screen =
  | cavern
  | menu
  // A finish opens as its run ends, and is revisited from the menu or a choice.
  | finish(is_revisited: Bool)
  | choice(name: CavernName, origin: Origin)

// Where a choice of stones was opened from, and so goes back to.
pub type Origin = menu | finish

// A stone that isn't being turned lets go of a roof. So a player who was turning when the menu
// opened owes a turn, and the run waits under "Turn to go on." until it's made outside the menu.
// The debt outlasts any screen, and only that turn or a new run settles it.
pub type Flow { pub readonly screen: Screen, owes_turn: Bool = false }

pub fn Flow.first_menu() -> Flow { Flow { screen: :menu } }

pub fn Flow.new_run() -> Flow { Flow { screen: :cavern } }

pub fn Flow.is_going(self) -> Bool { @screen == :cavern and not @owes_turn }

pub fn Flow.is_waiting(self) -> Bool { @owes_turn and not @is_in_menu() }

// A key that has been down since before the page lost the focus still repeats, and that mustn't
// end a pause.
pub fn Flow.heeds_repeats(self) -> Bool { not @owes_turn and not @is_in_menu() }

fn Flow.is_in_menu(self) -> Bool { @screen is :menu | :choice(_, :menu) }

// In these three, `turn` is what the player is holding.
pub fn Flow.open_menu(edit self, turn: Turn) {
  if @is_in_menu() { return }
  @screen = :menu
  if turn != :coast { @owes_turn = true }
}

pub fn Flow.close_menu(edit self, turn: Turn, has_run_ended: Bool) {
  @screen = if has_run_ended { :finish(is_revisited: true) } else { :cavern }
  @notice_turn(turn)
}

pub fn Flow.notice_turn(edit self, turn: Turn) {
  if turn != :coast and not @is_in_menu() { @owes_turn = false }
}

pub fn Flow.open_finish(edit self) { @screen = :finish(is_revisited: false) }

pub fn Flow.open_choice(edit self, name: CavernName) {
  @screen = :choice(name, if @is_in_menu() { :menu } else { :finish })
}

pub fn Flow.close_choice(edit self) {
  :choice(_, origin) = @screen else return
  @screen = if origin == :menu { :menu } else { :finish(is_revisited: true) }
}
