// Checks of a stone against rock that it can't carve, which overlap.tests measures.
import ../body { Body, step_seconds }
import ../handling { Turn }
import ../overlap
import ../rock { Rock }
import ../run { Run }
import ../world { Touch, World }

// The most that the stone may ever be inside rock that it can't carve, which is about a pixel.
pub const allowed_overlap = 1.0

pub fn firm_overlap(world: World) -> F64 {
  overlap.depth(world.outline(), world.hill, world.stone.mineral)
}

// A touch may begin a step early, to stop a point that's about to land. So it's no further from
// rock of its hardness than that point then moves. `hill` is from before the step, and `moved` is
// from after it.
pub fn expect_reaches_rock(touch: Touch, hill: Rock, moved: Body) {
  hub = moved.position.minus(moved.velocity.times(step_seconds))
  travel = moved.velocity_at(touch.point).length() * step_seconds
  expect overlap.clearance(hub, touch.point, hill, touch.ground) < travel + 0.5
}

// A corner can pass right through a lip in a tenth of a second, so every step is looked at.
pub fn step_clear_of_rock(edit run: Run, turn: Turn) {
  for touch in run.step(turn) {
    is_carved = touch.ground.hardness < run.offer.stone.hardness
    if not is_carved { expect_reaches_rock(touch, run.world.hill, run.world.body) }
  }

  expect firm_overlap(run.world) < allowed_overlap
}
