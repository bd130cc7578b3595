import test_tabs { BrowserTab, css, wait }
import ./helpers/courses { Course, roll }
import ./helpers/page { hold, open_game }
import ./helpers/pixels { color_near }
import ./run { Run }
import ./surface
import ./vector { Vector }

with test_tabs

// Leaves the page as `color_near` needs it, and gives the same run, played with no page.
fn roll_and_rest(tab: BrowserTab, rolling: Duration, resting: Duration) -> Run {
  tab.resize(720, 720)
  hold(tab, "right", rolling)
  wait(resting)
  var run = Course(:first_scratch).after(:right, rolling)
  roll(edit run, :coast, resting)
  run
}

test "the stone on the screen has the worn outline that it collides with" {
  set_time_limit(180s)
  tab = open_game()
  run = roll_and_rest(tab, 15s, 9s)
  expect run.percent_kept() < 90
  for point in run.world.outline() {
    spoke = point.minus(run.position())
    expect color_near(tab, spoke.times(0.92)).b > 190

    // It's wedged in the gap, so there's only air to its left and right.
    if spoke.y.abs() < 20.0 { expect color_near(tab, spoke.times(1.08)).b < 110 }
  }
}

test "the grooves on the screen are those in the rock" {
  set_time_limit(180s)
  tab = open_game()
  run = roll_and_rest(tab, 5s, 7s)
  scars = surface.scars(run.world.hill, run.cavern.untouched_rock())
  deep = scars.map(facet => facet.from.at).filter(at => 2215.0 < at.x < 2300.0 and at.y > 886.0)
  expect not deep.is_empty()

  // The floor here was at y = 880, and calcite is far brighter than the cave.
  for bottom in deep {
    expect color_near(tab, Vector(bottom.x, 881.0).minus(run.position())).g < 110
    expect color_near(tab, Vector(bottom.x, 900.0).minus(run.position())).g > 120
  }
}
