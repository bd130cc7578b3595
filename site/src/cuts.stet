// The shapes that crystals start with, as `Crystal.new` takes them. Corners alternate with hollows.

pub type Cut = List<(Int, F64)>

pub const burr: Cut = [
  (0, 50.0), (5, 33.0), (10, 47.0), (14, 34.0), (20, 51.0), (26, 32.0), (31, 48.0),
  (35, 34.0), (41, 50.0), (47, 33.0), (51, 47.0), (56, 32.0), (62, 51.0), (67, 34.0),
]

pub const dogtooth: Cut = [
  (0, 51.0), (4, 33.0), (12, 49.0), (16, 32.0), (24, 52.0), (29, 32.0),
  (37, 49.0), (41, 33.0), (48, 51.0), (52, 32.0), (60, 48.0), (64, 32.0),
]

pub const cluster: Cut = [
  (0, 52.0), (4, 36.0), (8, 48.0), (13, 34.0), (18, 52.0), (23, 36.0), (27, 49.0), (31, 35.0),
  (36, 53.0), (41, 35.0), (46, 49.0), (50, 36.0), (54, 52.0), (59, 34.0), (63, 48.0), (67, 36.0),
]
