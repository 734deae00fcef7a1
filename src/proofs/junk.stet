// Lemmas about a piece's shape.
part of junk

proof fn any_order_has_the_shape(sorted: [Offset], cubes: [Offset]) {
  require is_permutation(sorted, cubes), sorted.size > 0
  claim every moved: [Offset] {
    if moved.size == sorted.size and every i, cube in sorted {
      moved[i].x == cube.x - sorted[0].x
        and moved[i].y == cube.y - sorted[0].y
        and moved[i].z == cube.z - sorted[0].z
    } {
      is_same_shape(moved, cubes)
    }
  } by {
    spec handle = sorted[0]
    prove measured_from(origin, moved) == measured_from(handle, sorted)
  }
}
