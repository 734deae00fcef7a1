// The stacked pieces of a sculpture. Other modules can't write them, so these rules always hold.
import server/store
import ./grid { Cell, Level, Spot }
import ./junk { Junk, Kind, Offset, PieceId }
import ./players { Name }
import ./refusal { Refusal }

pub data Piece { id: PieceId, kind: Kind, builder: Name, cells: List<Cell> }

// Its first cell is where its handle was put.
pub fn Piece.place_name(self) -> Text { @cells[0].name() }

pub fn Piece.label(self) -> Text { "{@builder}'s {@kind.name} {@id}" }

// Whether this is the piece `held`, cube for cube, with its handle at (x, y, z).
pub spec fn Piece.is_placed(self, held: Junk, x: Int, y: Int, z: Int) -> Bool {
  @id == held.id
    and @kind == held.kind
    and @cells.size == held.cubes.size
    and every i, cube in held.cubes {
      @cells[i].x == x + cube.x and @cells[i].y == y + cube.y and @cells[i].z == z + cube.z
    }
}

// Returns the piece as it is in a player's hands, still turned the same way.
pub fn Piece.as_junk(self) -> Junk {
  claim result.id == @id and result.kind == @kind and junk.starts_at_handle(result.cubes)

  // A piece comes back out of the yard just as it went in.
  claim every held: Junk, x: Int, y: Int, z: Int {
    if junk.starts_at_handle(held.cubes) and @is_placed(held, x, y, z) { result == held }
  }

  cubes = @cells.map(cell => Offset { x: cell.x, y: cell.y, z: cell.z })
  Junk { id: @id, kind: @kind, cubes: junk.from_handle(cubes) }
}

// The pieces are in an order that they could have been stacked in. So following supports from any
// piece leads to the ground, and pieces that only hold each other up don't count as supported.
pub type JunkHeap { pub readonly pieces: List<Piece> = [] }
  // No two pieces share a cell.
  // allow(slow-guard): the yard has room for only a few hundred pieces.
  claim every i, piece in @pieces {
    every j in 0..i {
      every cell in piece.cells { not @pieces[j].cells.has(cell) }
    }
  }
  // Each piece is on the ground, or on a piece before it.
  // allow(slow-guard): the same.
  claim every i, piece in @pieces {
    is_on_ground(piece) or any j in 0..i { rests_on(piece, @pieces[j]) }
  }

pub JunkHeap is store.Row

pub fn JunkHeap.new() -> JunkHeap { JunkHeap {} }

fn overlap(a: Piece, b: Piece) -> Bool { a.cells.any(cell => b.cells.has(cell)) }

fn is_on_ground(piece: Piece) -> Bool {
  claim result == not every cell in piece.cells { cell.z > 0 }

  piece.cells.any(cell => cell.z == 0)
}

// Touching at the side or hanging underneath isn't support.
fn rests_on(upper: Piece, lower: Piece) -> Bool {
  claim result
    == any top in upper.cells { top.z > 0 and lower.cells.has(Cell { ..top, z: top.z - 1 }) }

  upper.cells.any(top => {
    lower.cells.any(bottom => top.x == bottom.x and top.y == bottom.y and top.z == bottom.z + 1)
  })
}

fn is_held_up(piece: Piece, others: [Piece]) -> Bool {
  claim result == (is_on_ground(piece) or any other in others { rests_on(piece, other) })

  is_on_ground(piece) or others.any(other => rests_on(piece, other))
}

// Returns each builder once.
pub fn builders(pieces: [Piece]) -> List<Name> { Set.of(pieces.map(piece => piece.builder)).keys() }

// ## Placing

// Whether the piece has room and support.
pub spec fn JunkHeap.can_take(self, piece: Piece) -> Bool {
  is_held_up(piece, @pieces) and every other in @pieces {
    every cell in piece.cells { not other.cells.has(cell) }
  }
}

pub fn JunkHeap.place(edit self, piece: Piece) {
  // A piece can go anywhere that it has room and support, and nothing else moves.
  claim succeeds == (old self).can_take(piece)
  claim @pieces == if succeeds { old @pieces + [piece] } else { old @pieces }

  if @pieces.first_where(other => overlap(piece, other)) is some(other) {
    fail Refusal.in_the_way(other.id)
  }

  if not is_held_up(piece, @pieces) { fail Refusal.in_mid_air }
  @pieces.push(piece)
}

// Returns the piece that `held` becomes with its handle at that spot and level. With no level, it's
// lowered from above until it lands.
pub fn JunkHeap.position(self, held: Junk, builder: Name, spot: Spot, level: Level?) -> Piece {
  spec handle_level = if level is some(given) { Int(given) } else { @landing_level(held, spot) }
  claim if succeeds {
    result.builder == builder and result.is_placed(held, spot.x, spot.y, handle_level)
  }

  claim succeeds == every cube in held.cubes {
    grid.is_in_yard(spot.x + cube.x, spot.y + cube.y, handle_level + cube.z)
  }

  z: Int = level else @landing_level(held, spot)
  var cells = List<Cell>()
  for cube in held.cubes {
    if z + cube.z >= grid.height { fail Refusal.too_high }
    cell = grid.cell_at(spot.x + cube.x, spot.y + cube.y, z + cube.z) else fail Refusal.outside
    cells.push(cell)
  }

  Piece { id: held.id, kind: held.kind, builder, cells }
}

// Whether a piece with its handle at this level is above everything in its cubes' columns.
spec fn JunkHeap.is_clear_above(self, held: Junk, spot: Spot, level: Int) -> Bool {
  every piece in @pieces {
    every cell in piece.cells {
      every cube in held.cubes {
        if cell.x == spot.x + cube.x and cell.y == spot.y + cube.y { cell.z < level + cube.z }
      }
    }
  }
}

fn JunkHeap.landing_level(self, held: Junk, spot: Spot) -> Int {
  // A lowered piece passes through nothing, and goes as far down as it can.
  claim result >= 0 and @is_clear_above(held, spot, result)
  claim result == 0 or not @is_clear_above(held, spot, result - 1)

  var level = 0
  for piece in @pieces {
    for cell in piece.cells {
      for cube in held.cubes {
        if cell.x == spot.x + cube.x and cell.y == spot.y + cube.y {
          level = max(level, cell.z + 1 - cube.z)
        }
      }
    }
  }

  level
}

// ## Removing

// Whether these pieces could be stacked in this order, with no others.
spec fn stands(pieces: [Piece]) -> Bool {
  every i, piece in pieces {
    is_on_ground(piece) or any j in 0..i { rests_on(piece, pieces[j]) }
  }
}

spec fn are_apart(pieces: [Piece]) -> Bool {
  every i, piece in pieces {
    every j in 0..i {
      every cell in piece.cells { not pieces[j].cells.has(cell) }
    }
  }
}

// Whether there's a way for all but the remover's pieces to stand without the one at this index.
pub spec fn JunkHeap.can_spare(self, at: Int, remover: Name) -> Bool {
  0 <= at < @pieces.size and any survivors: [Piece] {
    stands(survivors)
      and every piece in survivors { @pieces.without(at).has(piece) }
      and every piece in @pieces.without(at) { piece.builder == remover or survivors.has(piece) }
  }
}

// Takes out the piece at this index. Returns the remover's own pieces that fell without it.
pub fn JunkHeap.remove(edit self, at: Size, remover: Name) -> List<Piece> {
  proved require at < @pieces.size
  spec rest = (old @pieces)[..at] + (old @pieces)[at + 1..]

  // Nobody else's piece comes down.
  claim if succeeds {
    every piece in rest { piece.builder == remover or @pieces.has(piece) }
  }

  // Each other piece either stays where it was or falls, and one only falls if nothing holds it up.
  claim if succeeds { is_permutation(@pieces + result, rest) }
  claim if succeeds {
    every piece in result { not is_held_up(piece, @pieces) }
  }

  // It's only refused if there's no way for everyone else's pieces to stand.
  claim succeeds == (old self).can_spare(at, remover)
  claim if fails { @pieces == old @pieces }

  var others = copy @pieces
  others.remove(at)
  Settled { standing, fallen } = settle(others)
  if fallen.first_where(piece => piece.builder != remover) is some(victim) {
    prove every survivors: [Piece] {
      if stands(survivors) and every piece in survivors { rest.has(piece) } {
        not survivors.has(victim)
      }
    } by {
      fallen_cannot_stand(survivors, standing, fallen)
    }

    fail Refusal.holds_up(victim.id, victim.builder)
  }

  @pieces = standing
  fallen
}

data Settled { standing: List<Piece>, fallen: List<Piece> }

// Stacks the pieces again from the ground up. The old order may no longer do, since a piece can be
// left resting on one that was tucked under it later.
fn settle(pieces: [Piece]) -> Settled {
  proved require are_apart(pieces)
  claim is_permutation(result.standing + result.fallen, pieces)
  claim stands(result.standing) and are_apart(result.standing)
  claim every piece in result.fallen { not is_held_up(piece, result.standing) }

  var standing = List<Piece>(), loose = copy pieces
  while loose.find_where(piece => is_held_up(piece, standing)) is some(next) {
    standing.push(loose.remove(next))
  }

  Settled { standing, fallen: loose }
}

// However these pieces are stacked, one that fell isn't among those that stand.
proof fn fallen_cannot_stand(survivors: [Piece], standing: [Piece], fallen: [Piece]) {
  require every piece in fallen { not is_held_up(piece, standing) }

  spec is_a_stack = stands(survivors)
    and every piece in survivors { standing.has(piece) or fallen.has(piece) }
  claim if is_a_stack {
    every piece in survivors { not fallen.has(piece) }
  }

  if is_a_stack and survivors.size > 0 {
    fallen_cannot_stand(survivors[..survivors.size - 1], standing, fallen)
  }
}
