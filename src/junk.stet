// The kinds of rubbish, and how a piece turns in a player's hands.
part proofs/junk

// A cube's place within a piece: x runs east, y north and z up.
pub data Offset { x: Int, y: Int, z: Int }

const origin = Offset { x: 0, y: 0, z: 0 }

pub type Kind = tin | pipe | drainpipe | broom | boot | tap | umbrella | chair | spring | kettle

table cubes_of(kind: Kind) -> List<(Int, Int, Int)> {
  :tin       => [(0, 0, 0), (0, 0, 1)]
  :pipe      => [(0, 0, 0), (1, 0, 0), (2, 0, 0)]
  :drainpipe => [(0, 0, 0), (0, 0, 1), (0, 0, 2), (0, 0, 3)]
  :broom     => [(0, 0, 0), (1, 0, 0), (2, 0, 0), (3, 0, 0), (4, 0, 0)]
  :boot      => [(0, 0, 0), (1, 0, 0), (0, 0, 1)]
  :tap       => [(0, 0, 0), (1, 0, 0), (2, 0, 0), (1, 0, 1)]
  :umbrella  => [(0, 0, 0), (1, 0, 0), (1, 0, 1), (1, 0, 2)]
  :chair     => [(0, 0, 0), (0, 0, 1), (1, 0, 1), (1, 0, 2)]
  :spring    => [(0, 0, 0), (1, 0, 0), (1, 1, 0), (1, 1, 1)]
  :kettle    => [(0, 0, 0), (1, 0, 0), (0, 1, 0), (1, 1, 0), (0, 0, 1)]
}

// A piece keeps its number from the cart to the yard, and no other piece ever has it.
pub type PieceId = Int where it >= 1

// A piece that isn't in the yard. Its cubes are measured from its handle, which is its lowest cube.
// Of several, that's the southernmost, and then the westernmost.
pub data Junk { id: PieceId, kind: Kind, cubes: List<Offset> }

pub fn Junk.new(id: PieceId, kind: Kind) -> Junk {
  claim result.id == id and result.kind == kind and starts_at_handle(result.cubes)

  Junk { id, kind, cubes: from_handle(cubes_of(kind).map(((x, y, z)) => Offset { x, y, z })) }
}

pub fn Junk.label(self) -> Text { "{@kind.name} {@id}" }

// Whether the cubes run from the bottom up, then from the south, then from the west.
pub spec fn are_in_order(cubes: [Offset]) -> Bool {
  every i, later in cubes {
    every j in 0..i {
      (cubes[j].z, cubes[j].y, cubes[j].x) <= (later.z, later.y, later.x)
    }
  }
}

pub spec fn starts_at_handle(cubes: [Offset]) -> Bool {
  are_in_order(cubes) and (cubes.size == 0 or cubes[0] == origin)
}

// Where each cube is, measured from `start`.
spec fn measured_from(start: Offset, cubes: [Offset]) -> [(Int, Int, Int)] {
  cubes.map(cube => (cube.x - start.x, cube.y - start.y, cube.z - start.z))
}

// Whether `cubes` is `original` moved as a whole, with no cube gained, lost or turned.
pub spec fn is_same_shape(cubes: [Offset], original: [Offset]) -> Bool {
  cubes.size == original.size
    and (original.size == 0 or any handle in original {
      is_permutation(measured_from(origin, cubes), measured_from(handle, original))
    })
}

// Moves the cubes so that their handle is at the origin.
pub fn from_handle(cubes: [Offset]) -> List<Offset> {
  claim starts_at_handle(result) and is_same_shape(result, cubes)
  claim if are_in_order(cubes) and cubes.size > 0 {
    measured_from(origin, result) == measured_from(cubes[0], cubes)
  }

  sorted = cubes.sorted_by(cube => (cube.z, cube.y, cube.x))
  handle = sorted.first() else return []
  proof any_order_has_the_shape(sorted, cubes)
  prove if are_in_order(cubes) { sorted == cubes }
  sorted.map(cube => Offset { x: cube.x - handle.x, y: cube.y - handle.y, z: cube.z - handle.z })
}

// Each is a quarter turn.
pub type Rotation =
  | turn  // Clockwise, seen from above.
  | tip   // The top goes north.
  | roll  // The top goes east.

fn Offset.rotated(self, rotation: Rotation) -> Offset {
  match rotation {
    :turn => Offset { x: @y, y: -@x, z: @z }
    :tip => Offset { x: @x, y: @z, z: -@y }
    :roll => Offset { x: @z, y: @y, z: -@x }
  }
}

spec fn squared_distance(a: Offset, b: Offset) -> Int {
  (a.x - b.x) * (a.x - b.x) + (a.y - b.y) * (a.y - b.y) + (a.z - b.z) * (a.z - b.z)
}

// A turn neither stretches a piece nor folds two of its cubes together.
pub proof fn turns_are_rigid(a: Offset, b: Offset, rotation: Rotation) {
  claim if a.rotated(rotation) returns turned_a and b.rotated(rotation) returns turned_b {
    squared_distance(turned_a, turned_b) == squared_distance(a, b)
  }
}

// The volume that three offsets span, whose sign changes in a mirror.
spec fn handedness(a: Offset, b: Offset, c: Offset) -> Int {
  a.x * (b.y * c.z - b.z * c.y) + a.y * (b.z * c.x - b.x * c.z) + a.z * (b.x * c.y - b.y * c.x)
}

pub proof fn turns_never_mirror(a: Offset, b: Offset, c: Offset, rotation: Rotation) {
  claim if a.rotated(rotation) returns turned_a
      and b.rotated(rotation) returns turned_b
      and c.rotated(rotation) returns turned_c {
    handedness(turned_a, turned_b, turned_c) == handedness(a, b, c)
  }
}

pub fn Junk.rotated(self, rotation: Rotation) -> Junk {
  claim result.id == @id and result.kind == @kind and starts_at_handle(result.cubes)
  claim is_same_shape(result.cubes, @cubes.map(cube => cube.rotated(rotation)))

  Junk { ..self, cubes: from_handle(@cubes.map(cube => cube.rotated(rotation))) }
}
