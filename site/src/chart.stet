// A small map of a cavern. Its children are drawn on top, in the cavern's millimeters.
import ./cavern { Cavern }
import ./vector { Vector }

pub view Chart(cavern: Cavern, children: view()) {
  <svg
    viewBox="0 0 {cavern.width} {cavern.height}"
    class="chart mineral-{cavern.bedrock.name}"
    aria-hidden="true"
  >
    for i, layer in cavern.layers key i {
      if layer.mineral is some(mineral) {
        <polygon class="mineral-{mineral.name}" points={points_text(layer.outline)}/>
      } else {
        <polygon class="air" points={points_text(layer.outline)}/>
      }
    }
    <circle class="exit" cx={cavern.exit.x} cy={cavern.exit.y} r="110"/>
    children()
  </svg>
}

fn points_text(outline: [Vector]) -> Text {
  outline.map(point => "{point.x.round()},{point.y.round()}").join(" ")
}
