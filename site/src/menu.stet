// The first screen, which is also where the game pauses.
import widgets/dialog
import ./caverns { CavernName }
import ./chart { Chart }
import ./figures { best_text }
import ./game
import ./records
import ./score { Award }
import ./stars { Stars }

// A key press never leaves a dialog by itself, so `on.key` passes it on.
pub view Menu(on.key: KeyEvent) {
  live title = game.current.cavern.title

  <dialog.Sheet
    side={:left}
    class="menu"
    aria-labelledby="name"
    on.close={game.close_menu()}
    on.keydown={on.key(event)}
  >
    <h2 id="name">"Harder Than " <em>"the Hill"</em></h2>
    <p>
      "Roll a crystal down to the daylight. Its corners carve and climb anything softer. "
      "Anything harder grinds it round, fast and small, and what it loses never comes back."
    </p>
    <button class="primary" autofocus on.click={game.close_menu()}>
      match game.current.stage {
        :waiting => "Play {@title}"
        :rolling => "Keep rolling"
        :finished | :dust => "Back to your stone"
      }
    </button>
    <ol aria-label="Caverns">
      for name in CavernName.all { <li><CavernCard name={name}/></li> }
    </ol>
    <p class="keys">
      <span><kbd>"←"</kbd> <kbd>"→"</kbd> " turn"</span>
      <span><kbd>"Z"</kbd> " take back"</span>
      <span><kbd>"R"</kbd> " start over"</span>
      <span><kbd>"M"</kbd> " mute"</span>
      <span><kbd>"Esc"</kbd> " pause"</span>
    </p>
  </dialog.Sheet>
}

view CavernCard(name: CavernName) {
  live cavern = name.plan()
  live stone = name.softest().stone
  live stars = @cavern.offers.sum(offer => records.stars_in(name, offer))
  live total = "{@stars} of {@cavern.offers.size * Award.all.size}"
  live spoken = if name.has_choice() { "{@total} stars" } else { @stars.with_noun("star", "stars") }

  <button class="plain" aria-label="{@cavern.title}, {@spoken}" on.click={game.pick(name)}>
    <span class="thumbnail"><Chart cavern={@cavern}/></span>
    <b>{@cavern.title}</b>
    if name.has_choice() {
      <span class="record">
        <small>"Choose a stone"</small>
        <span class="total">{@total}</span>
        <Stars won={min(@stars, 1)} count={1}/>
      </span>
    } else {
      <span class="record mineral-{@stone.name}">
        <small>
          if records.best_in(name, @stone) is some(best) {
            {best_text(best)}
          } else {
            "Roll a {@stone.name}"
          }
        </small>
        <Stars won={@stars}/>
      </span>
    }
  </button>
}
