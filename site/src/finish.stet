// The end of a run: what's left of the stone, beside what it did to the hill.
import browser
import icons { Icon }
import widgets/dialog
import ./figures { time_text }
import ./game
import ./paint/pen { keep_painted }
import ./paint/specimen
import ./paint/survey
import ./score { Award, Score }

// A tap or a click that begins before a new finish has been open for a second was meant for the
// stone, so it's ignored, however long it lasts. This says which presses are strays: any at all in
// that second, then just one that's still down from it, and none once another has begun.
type Strays = any_press | held_press | no_press

// A key press never leaves a dialog by itself, so `on.key` passes it on.
pub view Finish(is_revisited: Bool, on.key: KeyEvent) {
  live is_out = game.current.stage == :finished

  var strays: Strays = if is_revisited { :no_press } else { :any_press }
  live is_press_stray = @strays != :no_press

  task end_first_second {
    run while @strays == :any_press

    await sleep(1s)
    @strays = :held_press
  }

  // A click that a key made has a count of 0.
  fn ignore_stray_clicks(finish: HTMLElement) {
    finish.on_click(
      click => if @is_press_stray and click.detail > 0 { click.stop_propagation() },
      capture: true,
    )
  }

  <dialog.AlertDialog
    class="finish"
    aria-labelledby="verdict"
    on.close={game.open_menu()}
    on.keydown={on.key(event)}
    on.pointerdown={if @strays == :held_press { @strays = :no_press }}
    on.mousedown={if @is_press_stray { event.prevent_default() }}
    on.mount={ignore_stray_clicks(element)}
  >
    <hgroup>
      <p>{game.current.cavern.title}</p>
      <h2 id="verdict">
        if @is_out { "Out into the daylight" } else { "Ground to dust" }
      </h2>
    </hgroup>
    <Pictures/>
    <Awards/>
    <footer>
      <button class="ghost" on.click={game.open_menu()}>"All caverns"</button>
      if game.cavern_name.has_choice() {
        <button on.click={game.pick(game.cavern_name)}>"Change stone"</button>
      }
      if @is_out and game.cavern_name.next() is some(next) {
        <button on.click={game.restart()}>"Roll again"</button>
        <button class="primary" autofocus on.click={game.pick(next)}>"Next cavern"</button>
      } else {
        <button class="primary" autofocus on.click={game.restart()}>"Roll again"</button>
      }
    </footer>
  </dialog.AlertDialog>
}

view Pictures() {
  live cavern = game.current.cavern
  live stone = game.current.offer.stone
  live proportions = F64(@cavern.width) / F64(@cavern.height)

  <div class="pictures">
    <figure class="stone">
      <div class="frame">
        <canvas
          id="specimen"
          role="img"
          aria-label="The stone's final outline, inside its first one"
          on.mount={show_specimen(element)}
        ></canvas>
      </div>
      <figcaption>"Your {@stone.name}, inside its first outline"</figcaption>
    </figure>
    <figure class="course" style.--proportions="{@proportions}">
      <div class="frame">
        <canvas
          id="survey"
          role="img"
          aria-label="The scarred course"
          on.mount={show_survey(element)}
        ></canvas>
      </div>
      <figcaption>
        "Where " <span class="scars">"you carved the hill"</span> ", and where "
        <span class="streaks mineral-{@stone.name}">"it ground you"</span>
      </figcaption>
    </figure>
  </div>
}

fn show_specimen(canvas: HTMLCanvasElement) {
  keep_painted(canvas, () => specimen.paint(canvas, game.current.world.stone))
}

fn show_survey(canvas: HTMLCanvasElement) {
  keep_painted(canvas, () => survey.paint(canvas, game.current))
}

view Awards() {
  live cavern = game.current.cavern
  live offer = game.current.offer
  live outcome = Score(game.current)

  <dl class="awards">
    <Figure
      award={:swift}
      label="Time"
      figure={time_text(@outcome.tenths)}
      goal="{@offer.par_seconds} seconds or less"
    />
    <Figure
      award={:whole}
      label="Stone kept"
      figure="{@outcome.percent_kept}%"
      goal="at least {@offer.par_percent}%"
    />
    <Figure
      award={:bright}
      label="Glowworms"
      figure="{@outcome.glowworms}"
      goal="all {@cavern.glowworms.size}"
    />
  </dl>
}

view Figure(award: Award, label: Str, figure: Str, goal: Str) {
  live is_earned = game.current.stage == :finished
    and Score(game.current).earns(award, game.current.cavern, game.current.offer)

  <div class.earned={@is_earned}>
    <dt>{label}</dt>
    <dd class="figure">{figure}</dd>
    <dd class="goal">
      <Icon name={icons.star}/>
      if @is_earned { "Won for {goal}" } else { "Try for {goal}" }
    </dd>
  </div>
}
