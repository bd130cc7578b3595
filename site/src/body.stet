// The motion of a rigid body, and the impulses that keep it out of the rock. Its mass is one, so an
// impulse is a change of speed, in millimeters a second.
import ./contact { Contact }
import ./vector { Vector }

pub const steps_per_second = 360
pub const step_seconds = 1.0 / F64(steps_per_second)

const solver_rounds = 8

// An overlap is undone by this share each step, but never so fast that it throws the body.
const overlap_recovery = 0.2
const fastest_recovery = 90.0

// Friction can lock a wedged body so that no push undoes its overlap, and it then creeps further
// in. So it slips, once it's this many millimeters into rock that doesn't give way.
const wedged_depth = 0.25

// `spin` is in radians a second, clockwise.
pub data Body { position: Vector, velocity: Vector = Vector {}, angle: F64 = 0.0, spin: F64 = 0.0 }

// A contact, and how hard the rock has pushed and dragged the body there in this step.
pub data Load { contact: Contact, friction: F64, strength: F64, push: F64 = 0.0, drag: F64 = 0.0 }

pub fn Load.is_touching(self) -> Bool { @push > 0.0 or @contact.gap <= 0.0 }

pub fn Load.impulse(self) -> Vector {
  @contact.normal.times(@push).plus(@contact.normal.turned().times(@drag))
}

pub fn Body.velocity_at(self, point: Vector) -> Vector {
  @velocity.plus(point.minus(@position).turned().times(@spin))
}

// The furthest that a point within `radius` of the hub can go in a step.
pub fn Body.travel(self, radius: F64) -> F64 {
  (@velocity.length() + @spin.abs() * radius) * step_seconds
}

pub fn Body.moved(self) -> Body {
  position = @position.plus(@velocity.times(step_seconds))
  Body { ..self, position, angle: @angle + @spin * step_seconds }
}

// Works out each contact's push and drag. Each disturbs the others, so they take turns on a trial
// body until they nearly agree.
pub fn Body.resolve(self, edit loads: [Load], inertia: F64) {
  claim every i, load in loads { identical(load.contact, old loads[i].contact) }

  is_wedged =
    loads.any(load => load.strength == F64.infinity() and load.contact.gap < -wedged_depth)
  var trial = copy self
  for _ in 0..solver_rounds {
    for edit load in loads {
      (point, normal) = (load.contact.point, load.contact.normal)

      needed = trial.impulse_for(parting_speed(load.contact.gap), point, normal, inertia)
      push = (load.push + needed).clamp(0.0, load.strength)
      trial = trial.struck(normal.times(push - load.push), point, inertia)
      load.push = push

      limit = if is_wedged { 0.0 } else { load.friction * push }
      to_stop = trial.impulse_for(0.0, point, normal.turned(), inertia)
      drag = (load.drag + to_stop).clamp(-limit, limit)
      trial = trial.struck(normal.turned().times(drag - load.drag), point, inertia)
      load.drag = drag
    }
  }
}

// The least speed at which a contact has to part. It's negative while there's a gap left to close.
fn parting_speed(gap: F64) -> F64 {
  if gap > 0.0 { return -gap / step_seconds }
  min(-gap * overlap_recovery / step_seconds, fastest_recovery)
}

// The impulse that would give a point this speed in this direction.
fn Body.impulse_for(self, speed: F64, point: Vector, direction: Vector, inertia: F64) -> F64 {
  lever = point.minus(@position).cross(direction)
  (speed - @velocity_at(point).dot(direction)) / (1.0 + lever * lever / inertia)
}

pub fn Body.struck(self, impulse: Vector, point: Vector, inertia: F64) -> Body {
  spin = @spin + point.minus(@position).cross(impulse) / inertia
  Body { ..self, velocity: @velocity.plus(impulse), spin }
}
