// The sculpture. Other modules can't write its pieces, so its rules hold everywhere.
import server/store
import ./grid { Cell, Level, Spot }
import ./junk { Junk, Kind, PieceId }
import ./players { Name }
import ./refusal { Refusal }

pub data Piece { id: PieceId, kind: Kind, builder: Name, cells: List<Cell> }

// The pieces are in an order that they could have been stacked in. So following supports from any
// piece leads to the ground, and pieces that only hold each other up don't count as supported.
pub type Yard { pub readonly pieces: List<Piece> = [] }
  // No two pieces share a cell.
  // allow(slow-guard): the yard has room for only a few hundred pieces.
  claim every i, piece in @pieces {
    every j in 0..i {
      every cell in piece.cells { not @pieces[j].cells.has(cell) }
    }
  }
  // Each piece is on the ground, or on a piece before it.
  // allow(slow-guard): the same.
  claim every i, piece in @pieces {
    is_on_ground(piece) or any j in 0..i { rests_on(piece, @pieces[j]) }
  }

pub Yard is store.Row

pub fn Yard.new() -> Yard { Yard {} }

fn overlap(a: Piece, b: Piece) -> Bool { a.cells.any(cell => b.cells.has(cell)) }

fn is_on_ground(piece: Piece) -> Bool {
  claim result == not every cell in piece.cells { cell.z > 0 }

  piece.cells.any(cell => cell.z == 0)
}

// Touching at the side or hanging underneath isn't support.
fn rests_on(upper: Piece, lower: Piece) -> Bool {
  claim result
    == any top in upper.cells { top.z > 0 and lower.cells.has(Cell { ..top, z: top.z - 1 }) }

  upper.cells.any(top => {
    lower.cells.any(bottom => top.x == bottom.x and top.y == bottom.y and top.z == bottom.z + 1)
  })
}

fn is_held_up(piece: Piece, others: [Piece]) -> Bool {
  is_on_ground(piece) or others.any(other => rests_on(piece, other))
}

// ## Placing

pub fn Yard.place(edit self, piece: Piece) {
  // A piece can go anywhere that it has room and support, and nothing else moves.
  claim succeeds
    == (not (old @pieces).any(other => overlap(piece, other)) and is_held_up(piece, old @pieces))
  claim @pieces == if succeeds { old @pieces + [piece] } else { old @pieces }

  if @pieces.first_where(other => overlap(piece, other)) is some(other) {
    fail Refusal.in_the_way(other.id)
  }

  if not is_held_up(piece, @pieces) { fail Refusal.in_mid_air }
  @pieces.push(piece)
}

// Returns the piece that `held` becomes with its handle at that spot and level. With no level, it's
// lowered from above until it lands.
pub fn Yard.position(self, held: Junk, builder: Name, spot: Spot, level: Level?) -> Piece {
  z: Int = level else @landing_level(held, spot)
  var cells = List<Cell>()
  for cube in held.cubes {
    if z + cube.z >= grid.height { fail Refusal.too_high }
    cell = grid.cell_at(spot.x + cube.x, spot.y + cube.y, z + cube.z) else fail Refusal.outside
    cells.push(cell)
  }

  Piece { id: held.id, kind: held.kind, builder, cells }
}

fn Yard.landing_level(self, held: Junk, spot: Spot) -> Int {
  var level = 0
  for piece in @pieces {
    for cell in piece.cells {
      for cube in held.cubes {
        if cell.x == spot.x + cube.x and cell.y == spot.y + cube.y {
          level = max(level, cell.z + 1 - cube.z)
        }
      }
    }
  }

  level
}
