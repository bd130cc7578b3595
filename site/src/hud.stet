// What's shown over the cavern during a run.
import icons { Icon }
import ./chart { Chart }
import ./controls
import ./figures { time_text }
import ./game
import ./handling { Turn }
import ./mineral { Mineral, Rank }
import ./sounds
import ./tool_button { ToolButton }

pub view Hud() {
  <header class="top">
    <h1>{game.current.cavern.title}</h1>
    <Gauges/>
    <div class="tools">
      <ToolButton
        aria-label="Mute"
        aria-pressed={sounds.is_muted}
        title="Mute (M)"
        on.press={sounds.toggle()}
      >
        <Icon name={if sounds.is_muted { icons.volume_x } else { icons.volume_2 }}/>
      </ToolButton>
      // Each step that passes moves the place that this goes back to. Holding Enter counts once.
      <ToolButton
        acts_at={:landing}
        aria-label="Take back"
        title="Take back five seconds (Z)"
        on.press={game.take_back()}
        on.keydown={if event.repeat and event.key == "Enter" { event.prevent_default() }}
      >
        <Icon name={icons.rewind}/>
      </ToolButton>
      <ToolButton aria-label="Start over" title="Start over (R)" on.press={game.restart()}>
        <Icon name={icons.rotate_ccw}/>
      </ToolButton>
      <ToolButton
        aria-label="Pause"
        title="Pause, or choose a cavern (Esc)"
        on.press={game.open_menu()}
      >
        <Icon name={icons.pause}/>
      </ToolButton>
    </div>
  </header>
  <Minimap/>
  <p class="advice" role="status">
    if game.current.nearest_sign() is some(advice) { <span key={advice}>{advice}</span> }
  </p>
  if game.flow.is_waiting() { <p class="prompt" role="status">"Turn to go on."</p> }
  <footer class="bottom">
    <TurnButton turn={:left}/>
    <HardnessScale/>
    <TurnButton turn={:right}/>
  </footer>
}

view Gauges() {
  <dl class="gauges">
    <div><dt>"Time"</dt><dd id="time">{time_text(game.current.tenths())}</dd></div>
    <div><dt>"Stone"</dt><dd id="kept">"{game.current.percent_kept()}%"</dd></div>
    <div><dt>"Corners"</dt><dd id="corners">{game.current.corners().title}</dd></div>
    <div>
      <dt>"Glowworms"</dt>
      <dd id="found">"{game.current.glowworms_found()} of {game.current.cavern.glowworms.size}"</dd>
    </div>
  </dl>
}

view Minimap() {
  live cavern = game.cavern_name.plan()
  live here = game.current.position()

  <div class="minimap">
    <Chart cavern={@cavern}>
      for i, glowworm in game.current.glowworms_left key i {
        <circle class="glowworm" cx={glowworm.x} cy={glowworm.y} r="60"/>
      }
      <circle class="here" cx={@here.x.round()} cy={@here.y.round()} r="100"/>
    </Chart>
  </div>
}

table effect_of(rank: Rank) -> Str {
  :softer => "you carve it"
  :equal  => "your match"
  :harder => "grinds you"
}

// This is the key to the cavern's colors. It lights up the minerals that the stone is touching.
view HardnessScale() {
  live stone = game.current.offer.stone

  <ol class="scale" aria-label="Hardness">
    for mineral in Mineral.all {
      <li class="mineral-{mineral.name}" class.touched={game.current.is_touching(mineral)}>
        <b>"{mineral.hardness} {mineral.title}"</b>
        <small>{effect_of(mineral.against(@stone))}</small>
      </li>
    }
  </ol>
}

// The empty move handler makes the button follow a pointer that slides off it, and so hear it lift.
// A short touch mustn't end in a click, since a dialog may have opened under it by then.
view TurnButton(turn: Turn) {
  <button
    class="turn"
    class.held={controls.turn == turn}
    aria-label="Turn {turn.name}"
    tabindex="-1"
    on.pointerdown={game.press(:pointer(event.id), turn)}
    on.pointermove={}
    on.pointerup={controls.release(:pointer(event.id))}
    on.pointercancel={controls.release(:pointer(event.id))}
    on.contextmenu.prevent={}
    on.touchstart.prevent={}
  >
    <Icon name={if turn == :left { icons.arrow_left } else { icons.arrow_right }}/>
  </button>
}
