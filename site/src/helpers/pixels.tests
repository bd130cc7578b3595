// Reads the pixels round a resting stone, and those of the finish's map. For a stone that's moving,
// see replay.tests.
import test_tabs { BrowserTab, TestColor, css }
import ../cavern { Cavern }
import ../vector { Vector }

// In a window that's 720 pixels square, a pixel is a millimeter, and a stone that's at rest is in
// the middle.
pub fn color_near(tab: BrowserTab, from_hub: Vector) -> TestColor {
  tab.color_at(css("#stage"), 360.0 + from_hub.x, 360.0 + from_hub.y)
}

// The nine pixels of the finish's map that are round a place.
pub fn map_patch(tab: BrowserTab, cavern: Cavern, place: Vector) -> List<TestColor> {
  pixel = place.times(tab.bounding_box(css("#survey")).width / F64(cavern.width))
  List.filled_by(
    9,
    i => tab.color_at(css("#survey"), pixel.x + F64(i % 3 - 1), pixel.y + F64(i / 3 - 1)),
  )
}
