// The windows that the page promises to fit, and what it means to fit one.
import test_tabs { BoundingBox, BrowserTab, css }

// Each is tried both ways up. Some are just to either side of a size where the layout changes.
const windows = [
  (568, 320), (640, 360), (700, 320), (701, 320), (800, 390), (844, 390), (568, 560), (568, 561),
  (701, 560), (800, 600), (1280, 320), (1280, 500), (1280, 561), (1920, 1080),
]

pub fn all_windows() -> List<(Int, Int)> { windows + windows.map(((long, short)) => (short, long)) }

// Every part is in the window and in the dialog, and none covers another.
pub fn expect_in_view(tab: BrowserTab, parts: [BoundingBox]) {
  frames = tab.bounding_boxes(css("main, dialog"))
  for i, part in parts {
    expect frames.all(outer => contains(outer, part))
    expect not parts[..i].any(other => other.overlaps(part))
  }
}

fn contains(outer: BoundingBox, box: BoundingBox) -> Bool {
  outer.x <= box.x <= outer.x + outer.width - box.width
    and outer.y <= box.y <= outer.y + outer.height - box.height
}
