// The first screen, which is also where the game pauses.
import icons { Icon }
import widgets/dialog
import ./caverns { CavernName }
import ./chart { Chart }
import ./figures { time_text }
import ./game
import ./records
import ./score { Award }

// A key press never leaves a dialog by itself, so `on.key` passes it on.
pub view Menu(on.key: KeyEvent) {
  live title = game.current.cavern.title

  <dialog.Sheet
    side={:left}
    class="menu"
    aria-labelledby="name"
    on.close={game.close_menu()}
    on.keydown={on.key(event)}
  >
    <h2 id="name">"Harder Than " <em>"the Hill"</em></h2>
    <p>
      "Roll a crystal down to the daylight. Its corners carve and climb anything softer. "
      "Anything harder grinds it round, fast and small, and what it loses never comes back."
    </p>
    <button class="primary" autofocus on.click={game.close_menu()}>
      match game.current.stage {
        :waiting => "Play {@title}"
        :rolling => "Keep rolling"
        :finished | :dust => "Back to your stone"
      }
    </button>
    <ol aria-label="Caverns">
      for name in CavernName.all { <li><CavernCard name={name}/></li> }
    </ol>
    <p class="keys">
      <span><kbd>"←"</kbd> <kbd>"→"</kbd> " turn"</span>
      <span><kbd>"R"</kbd> " start over"</span>
      <span><kbd>"M"</kbd> " mute"</span>
      <span><kbd>"Esc"</kbd> " pause"</span>
    </p>
  </dialog.Sheet>
}

view CavernCard(name: CavernName) {
  live cavern = name.plan()
  live offer = name.softest()
  live best = records.best_in(name)
  live stars = Award.all.count(award => @best?.earns(award, @cavern, @offer) else false)

  <button
    class="plain"
    aria-label="{@cavern.title}, {@stars.with_noun("star", "stars")}"
    on.click={game.start(name, @offer)}
  >
    <span class="thumbnail"><Chart cavern={@cavern}/></span>
    <b>{@cavern.title}</b>
    <span class="record mineral-{@offer.stone.name}">
      <small>
        if @best is some(best) {
          "{time_text(best.tenths)} · {best.percent_kept}% kept"
        } else {
          "Roll a {@offer.stone.name}"
        }
      </small>
      for star in 0..Award.all.size {
        <span class="star" class.won={star < @stars}><Icon name={icons.star}/></span>
      }
    </span>
  </button>
}
