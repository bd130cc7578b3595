test "a grain's number leads back to its place" {
  hill = Rock(4, List.filled(12, some(Mineral.talc)), Map())
  expect hill.place_of(7) == (3, 1) and hill.center_of(7) == Vector(15.0, 5.0)
  (column, row) = (each(0..4), each(0..3))
  expect hill.place_of(hill.grain_at(column, row)) == (column, row)
}
