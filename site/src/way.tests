fn numbered(number: Int) -> Pose {
  n = F64(8 * number)
  body = Body {
    position: Vector(n, n + 1.0),
    velocity: Vector(n + 2.0, n + 3.0),
    angle: n + 4.0,
    spin: n + 5.0,
  }

  Pose { body, hold: Vector(n + 6.0, n + 7.0) }
}

test "a way has the same poses as a plain list" (changes: [(u8, u8); 4]) {
  var way = Way(numbered(0)), poses: List<Pose> = [numbered(0)], count = 0
  for (added, dropped) in changes {
    for _ in 0..Int(added) * 4 {
      count += 1
      way.add(numbered(count))
      poses.push(numbered(count))
    }

    poses.truncate(max(1, poses.size - Int(dropped) * 2))
    way.truncate(poses.size)
    expect List.filled_by(way.size, i => way.at(i)) == poses and way.last() == poses.last()
  }
}
