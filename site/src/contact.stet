// Finds where an outline meets the rock. This file knows nothing of the crystal but its outline, so
// there's no other shape that it could collide with.
import math { tau }
import ./mineral { Mineral, any_rock }
import ./rock { Arm, Rock }
import ./surface { Cells, Facet }
import ./vector { Vector }

// The search looks at least this many millimeters beyond the outline.
const least_lookahead = 4.0

// A gap may be this many millimeters too small, which lets a facet guard a slight bump at its end.
const gap_error = 0.25

// A lip is a point of rock where the surface turns away by more than this many radians.
const least_lip_turn = 0.5

// `point` is on the outline, at or beside its point number `spoke`. `gap` is how far that is from
// the rock, along `normal`, and is negative if they overlap.
pub data Contact { spoke: Int, arm: Arm, point: Vector, normal: Vector, gap: F64 }

// One contact for each facet and each lip that the outline touches, or is about to. The outline's
// points are at even angles round `hub`. Rock that's softer than `firm` gives way, so it has no
// lips, and a corner that sinks into it can meet firm rock that's still buried. No point
// of the outline is about to move more than `travel` millimeters.
pub fn find(
  outline: [Vector],
  hub: Vector,
  hill: Rock,
  firm: Mineral,
  travel: F64 = 0.0,
) -> List<Contact> {
  // This is measured along a spoke, which may meet the rock at a slant.
  lookahead = max(least_lookahead, 1.5 * travel)
  spokes = outline.map(point => point.minus(hub))
  reach = (spokes.map(spoke => spoke.length()).max() else 0.0) + lookahead
  cells = Cells.around(hub, reach)
  exposed = surface.facets(hill, cells)

  // Tracing a surface is most of a step's work, so it's only done twice near softer rock.
  soft = exposed.filter(facet => facet.mineral(hill).against(firm) == :softer)
  firm_surface = if soft.is_empty() {
    copy exposed
  } else {
    surface.facets(hill, cells, softest: firm)
  }

  on_soft = soft.filter_map(facet => meet(spokes, hub, hill, facet, lookahead))
  on_firm = firm_surface.filter_map(facet => meet(spokes, hub, hill, facet, lookahead))
  on_soft.filter_map(found => anchored(found, exposed, hill, any_rock))
    + on_firm.filter_map(found => anchored(found, firm_surface, hill, firm))
    + meet_lips(spokes, hub, reach, firm_surface).filter(lip => lip.gap <= lookahead)
}

// Of the part of the outline that lies between the hub and a facet, finds the point that's deepest.
fn meet(spokes: [Vector], hub: Vector, hill: Rock, facet: Facet, lookahead: F64) -> Contact? {
  // Seen from the hub, a facet that faces it runs counterclockwise.
  (first, last) = (facet.to.at.minus(hub), facet.from.at.minus(hub))
  if first.cross(last) < 1e-6 { return none }

  normal = facet.normal()
  (spoke, deepest) =
    try outline_between(spokes, first, last).min_by(((_, point)) => point.dot(normal))
  gap = deepest.minus(first).dot(normal)

  // A facet that's seen edge on has a small gap however far off it is, so measure along the spoke.
  if gap > lookahead * -deepest.unit().dot(normal) { return none }

  point = hub.plus(deepest)
  Contact { spoke, arm: facet.arm_at(hill, point), point, normal, gap }
}

// A gap is measured to a facet's line, which carries on through the air where the rock falls away,
// and over other minerals. So a contact that's further from its mineral than its gap is moved to
// the nearest of `facets`, which are the surface of the rock that's at least as hard as `softest`.
fn anchored(found: Contact, facets: [Facet], hill: Rock, softest: Mineral) -> Contact? {
  point = found.point
  is_genuine = found.gap <= 0.0 or facets.any(other => {
    other.nearest_to(point).distance(point) < found.gap + gap_error
      and hill.grains[found.arm.grain] == other.mineral(hill)
  })

  if is_genuine { return found }

  // A point that's in the rock already has a contact, with the facet that it has passed.
  if surface.is_solid(hill, point, softest) { return none }

  facet = facets.min_by(other => other.nearest_to(point).distance(point))
    else panic("a contact has a facet")
  away = point.minus(facet.nearest_to(point))
  Contact { ..found, arm: facet.arm_at(hill, point), normal: away.unit(), gap: away.length() }
}

fn meet_lips(spokes: [Vector], hub: Vector, reach: F64, facets: [Facet]) -> List<Contact> {
  facets.filter_map(before => {
    if before.to.at.distance(hub) > reach { return none }
    meet_lip(spokes, hub, before, try facets.first_where(after => after.from.arm == before.to.arm))
  })
}

// A facet only pushes along its own normal, which can't stop the flank of a corner from sweeping
// through a lip. So the lip between two facets also pushes straight at the nearest of the outline.
fn meet_lip(spokes: [Vector], hub: Vector, before: Facet, after: Facet) -> Contact? {
  (first, last) = (before.normal(), after.normal())
  if first.cross(last).atan2(first.dot(last)) < least_lip_turn { return none }

  lip = before.to.at.minus(hub)
  (spoke, nearest) = try List
    .filled_by(spokes.size, edge => nearest_on_edge(spokes, edge, lip))
    .min_by(((_, point)) => point.distance(lip))
  (_, beyond) = point_on_edge(spokes, edge_toward(spokes, lip), lip)
  sign = if beyond.length() > lip.length() { -1.0 } else { 1.0 }
  (normal, gap) = (nearest.minus(lip).unit().times(sign), nearest.distance(lip) * sign)

  // What's over one of the facets is left to it, or a corner that slid along it would trip here.
  if first.cross(normal) <= 0.0 or normal.cross(last) <= 0.0 { return none }
  Contact { spoke, arm: before.to.arm, point: hub.plus(nearest), normal, gap }
}

// The outline from one direction clockwise to another, with the spoke that each point would wear.
fn outline_between(spokes: [Vector], first: Vector, last: Vector) -> List<(Int, Vector)> {
  (first_edge, last_edge) = (edge_toward(spokes, first), edge_toward(spokes, last))
  var points: List<(Int, Vector)> = [
    point_on_edge(spokes, first_edge, first),
    point_on_edge(spokes, last_edge, last),
  ]
  for offset in 1..=(last_edge - first_edge).floor_mod(spokes.size) {
    spoke = (first_edge + offset) % spokes.size
    points.push((spoke, spokes[spoke]))
  }

  points
}

// Edge i joins spoke i to the next.
fn edge_toward(spokes: [Vector], direction: Vector) -> Int {
  // A spoke that's worn right away has no direction to measure from.
  start = spokes.find_where(spoke => spoke.length() > 1e-3) else 0
  angle = spokes[start].cross(direction).atan2(spokes[start].dot(direction)).floor_mod(tau)
  (start + (angle / tau * F64(spokes.size)).to_int_clamped(0, spokes.size - 1)) % spokes.size
}

fn point_on_edge(spokes: [Vector], edge: Int, direction: Vector) -> (Int, Vector) {
  (from, to) = (spokes[edge], spokes[(edge + 1) % spokes.size])
  along = to.minus(from)
  is_at_hub = from.cross(along) < 1e-9
  point = direction.times(if is_at_hub { 0.0 } else { from.cross(along) / direction.cross(along) })
  (higher_end(spokes, edge), point)
}

fn nearest_on_edge(spokes: [Vector], edge: Int, place: Vector) -> (Int, Vector) {
  (higher_end(spokes, edge), place.nearest_between(spokes[edge], spokes[(edge + 1) % spokes.size]))
}

// An edge wears at its higher end, which is what makes a ground stone smooth.
fn higher_end(spokes: [Vector], edge: Int) -> Int {
  next = (edge + 1) % spokes.size
  if spokes[edge].dot(spokes[edge]) >= spokes[next].dot(spokes[next]) { edge } else { next }
}
