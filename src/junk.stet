// The kinds of rubbish, and how a piece turns in a player's hands.

// A cube's place within a piece: x runs east, y north and z up.
pub data Offset { x: Int, y: Int, z: Int }

pub type Kind = tin | pipe | drainpipe | broom | boot | tap | umbrella | chair | spring | kettle

table cubes_of(kind: Kind) -> List<(Int, Int, Int)> {
  :tin       => [(0, 0, 0), (0, 0, 1)]
  :pipe      => [(0, 0, 0), (1, 0, 0), (2, 0, 0)]
  :drainpipe => [(0, 0, 0), (0, 0, 1), (0, 0, 2), (0, 0, 3)]
  :broom     => [(0, 0, 0), (1, 0, 0), (2, 0, 0), (3, 0, 0), (4, 0, 0)]
  :boot      => [(0, 0, 0), (1, 0, 0), (0, 0, 1)]
  :tap       => [(0, 0, 0), (1, 0, 0), (2, 0, 0), (1, 0, 1)]
  :umbrella  => [(0, 0, 0), (1, 0, 0), (1, 0, 1), (1, 0, 2)]
  :chair     => [(0, 0, 0), (0, 0, 1), (1, 0, 1), (1, 0, 2)]
  :spring    => [(0, 0, 0), (1, 0, 0), (1, 1, 0), (1, 1, 1)]
  :kettle    => [(0, 0, 0), (1, 0, 0), (0, 1, 0), (1, 1, 0), (0, 0, 1)]
}

// A piece keeps its number from the cart to the yard, and no other piece ever has it.
pub type PieceId = Int where it >= 1

// A piece that isn't in the yard. Its cubes are measured from its handle, which is its lowest cube.
// Of several, that's the southernmost, and then the westernmost.
pub data Junk { id: PieceId, kind: Kind, cubes: List<Offset> }

pub fn Junk.new(id: PieceId, kind: Kind) -> Junk {
  Junk { id, kind, cubes: from_handle(cubes_of(kind).map(((x, y, z)) => Offset { x, y, z })) }
}

pub fn Junk.label(self) -> Text { "{@kind.name} {@id}" }

// Moves the cubes so that their handle is at the origin.
pub fn from_handle(cubes: [Offset]) -> List<Offset> {
  sorted = cubes.sorted_by(cube => (cube.z, cube.y, cube.x))
  handle = sorted.first() else return []
  sorted.map(cube => Offset { x: cube.x - handle.x, y: cube.y - handle.y, z: cube.z - handle.z })
}

// Each is a quarter turn.
pub type Rotation =
  | turn  // Clockwise, seen from above.
  | tip   // The top goes north.
  | roll  // The top goes east.

fn Offset.rotated(self, rotation: Rotation) -> Offset {
  match rotation {
    :turn => Offset { x: @y, y: -@x, z: @z }
    :tip => Offset { x: @x, y: @z, z: -@y }
    :roll => Offset { x: @z, y: @y, z: -@x }
  }
}

pub fn Junk.rotate(edit self, rotation: Rotation) {
  @cubes = from_handle(@cubes.map(cube => cube.rotated(rotation)))
}
