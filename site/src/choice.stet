// A cavern's map, beside the stones that can be rolled in it.
import browser
import widgets/dialog
import ./cavern { Offer }
import ./caverns { CavernName }
import ./chart { Chart }
import ./crystal { Crystal }
import ./figures { best_text }
import ./game
import ./paint/pen { keep_painted }
import ./paint/specimen
import ./records
import ./stars { Stars }

// A key press never leaves a dialog by itself, so `on.key` passes it on.
pub view Choice(name: CavernName, on.key: KeyEvent) {
  live cavern = name.plan()
  live proportions = F64(@cavern.width) / F64(@cavern.height)

  <dialog.Dialog
    class="choice"
    aria-labelledby="question"
    on.close={game.close_choice()}
    on.keydown={
      // The press that opened the choice would go on to choose, and so lose the paused run.
      if event.repeat and event.key == "Enter" { event.prevent_default() }
      on.key(event)
    }
  >
    <header>
      <hgroup id="question"><p>{@cavern.title}</p><h2>"Choose your stone"</h2></hgroup>
      <button class="ghost" title="Back (Esc)" on.click={game.close_choice()}>"Back"</button>
    </header>
    <div class="frame" style.--proportions="{@proportions}">
      <div class="map" role="img" aria-label="A map of {@cavern.title}">
        <Chart cavern={@cavern}>
          for i, glowworm in @cavern.glowworms key i {
            <circle class="glowworm" cx={glowworm.x} cy={glowworm.y} r="50"/>
          }
          <circle class="start" cx={@cavern.start.x} cy={@cavern.start.y} r="80"/>
        </Chart>
      </div>
    </div>
    <ol aria-label="Stones">
      for offer in @cavern.offers key offer.stone {
        <li><StoneCard name={name} offer={offer}/></li>
      }
    </ol>
  </dialog.Dialog>
}

view StoneCard(name: CavernName, offer: Offer) {
  live stone = offer.stone
  live stars = records.stars_in(name, offer)

  <button
    class="plain mineral-{@stone.name}"
    aria-label="{@stone.title}, hardness {@stone.hardness}, {@stars.with_noun("star", "stars")}"
    autofocus={offer == game.suggested_in(name)}
    on.click={game.start(name, offer)}
  >
    <canvas
      aria-hidden="true"
      on.mount={show_stone(element, Crystal(@stone, name.plan().cut))}
    ></canvas>
    <b>{@stone.title}</b>
    <span class="stars"><Stars won={@stars}/></span>
    <small class="hardness">"Hardness {@stone.hardness}"</small>
    if records.best_in(name, @stone) is some(best) { <small class="best">{best_text(best)}</small> }
  </button>
}

fn show_stone(canvas: HTMLCanvasElement, stone: Crystal) {
  keep_painted(canvas, () => specimen.paint(canvas, stone))
}
