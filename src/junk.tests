fn rotated(kind: Kind, rotations: [Rotation]) -> List<(Int, Int, Int)> {
  var piece = Junk(1, kind)
  for rotation in rotations { piece = piece.rotated(rotation) }
  piece.cubes.map(cube => (cube.x, cube.y, cube.z))
}

test "each rotation goes the way that players are told" {
  // The boot's toe starts to the east, and its leg points up.
  expect rotated(:boot, [:turn]) == [(0, 0, 0), (0, 1, 0), (0, 1, 1)]
  expect rotated(:boot, [:tip]) == [(0, 0, 0), (1, 0, 0), (0, 1, 0)]
  expect rotated(:boot, [:roll]) == [(0, 0, 0), (0, 0, 1), (1, 0, 1)]
}

test "four quarter turns bring a piece back" {
  kind = each(Kind.all)
  rotation = each(Rotation.all)
  expect rotated(kind, [rotation; 4]) == rotated(kind, [])
}

// Returns the squared distance between each pair of cubes.
fn distances(cubes: [(Int, Int, Int)]) -> List<Int> {
  cubes
    .flat_map(a => cubes.map(b => (a.0 - b.0).pow(2) + (a.1 - b.1).pow(2) + (a.2 - b.2).pow(2)))
    .sorted()
}

test "a piece is rigid, and its handle stays at the bottom" (
  kind: Kind,
  rotations: List<Rotation>,
) {
  cubes = rotated(kind, rotations)
  expect distances(cubes) == distances(rotated(kind, []))
  expect cubes[0] == (0, 0, 0) and cubes.all(cube => cube.2 >= 0)
}

test "a spring is never turned into its mirror image" (rotations: List<Rotation>) {
  mirrored = from_handle(Junk(1, :spring).cubes.map(cube => Offset { ..cube, x: -cube.x }))
  expect rotated(:spring, rotations) != mirrored.map(cube => (cube.x, cube.y, cube.z))
}
