// The three lamps, and the shadows that they cast. Each lamp throws level, parallel beams across
// the yard, one for each square of the wall that faces it.
import ./grid { Across, Cell, Level, reach }
import ./heaps { Piece }

// The lamps light up in this order. `columns` names a wall's columns from left to right, as its
// lamp sees them. The corner wall stands across the south-west corner.
pub table Wall | lamp: Str    | columns: Str {
  north        | "south"      | "abcdefghi"
  east         | "west"       | "987654321"
  corner       | "north-east" | "rstuvwxyz"
}

pub data Square { wall: Wall, column: Across, level: Level }

// Each square of each wall, once.
pub spec fn all_squares() -> [Square] {
  claim every square: Square { result.has(square) }
  claim every i, square in result {
    every j in 0..i { result[j] != square }
  }

  range_list(0, 3 * 9 * 12)
    .map(n => Square { wall: Wall.all[n / 108], column: n / 12 % 9 - 4, level: n % 12 })
}

pub fn Square.name(self) -> Text { "{Char(@wall.columns[@column + reach])} {@level + 1}" }

// No two walls have a column of the same name, so it also says which wall is meant.
pub fn parse_square(column: Str, level: Str) -> Square? {
  [letter] = column.bytes else return none
  for wall in Wall.all {
    at = wall.columns.bytes.find(letter) else continue
    return Square { wall, column: at - reach, level: try grid.parse_level(level) }
  }

  none
}

// Where the beam to a square is at each step of its way from the lamp, as (x, y).
spec fn beam(square: Square, step: Int) -> (Int, Int) {
  match square.wall {
    :north => (square.column, step)
    :east => (step, -square.column)
    :corner => (-step, square.column - step)
  }
}

spec fn is_in_beam(cell: Cell, square: Square) -> Bool {
  cell.z == square.level and any step in -reach..=reach { beam(square, step) == (cell.x, cell.y) }
}

pub spec fn blocks(piece: Piece, square: Square) -> Bool {
  any cell in piece.cells { is_in_beam(cell, square) }
}

// Returns the square that a cube in this cell darkens.
pub fn shadow_of(cell: Cell, wall: Wall) -> Square {
  claim result.wall == wall and is_in_beam(cell, result)
  claim every other: Square {
    if other.wall == wall and is_in_beam(cell, other) { other == result }
  }

  column = match wall {
    :north => cell.x
    :east => -cell.y
    :corner => cell.y - cell.x
  }

  Square { wall, column, level: cell.z }
}

// Returns the step at which a beam toward this wall reaches the cell.
fn step_at(cell: Cell, wall: Wall) -> Int {
  claim beam(shadow_of(cell, wall), result) == (cell.x, cell.y)

  match wall {
    :north => cell.y
    :east => cell.x
    :corner => -cell.x
  }
}

pub fn dark_squares(pieces: [Piece]) -> Set<Square> {
  // A square is dark exactly when some piece blocks its lamp.
  claim every square: Square {
    result.has(square) == any piece in pieces { blocks(piece, square) }
  }

  var dark = Set<Square>()
  for piece in pieces { add_shadows(edit dark, piece) }

  dark
}

fn add_shadows(edit dark: Set<Square>, piece: Piece) {
  claim every square: Square {
    dark.has(square) == ((old dark).has(square) or blocks(piece, square))
  }

  for at, cell in piece.cells {
    invariant every square: Square {
      dark.has(square)
        == ((old dark).has(square) or any done in piece.cells[..at] { is_in_beam(done, square) })
    }

    for wall in Wall.all { dark.add(shadow_of(cell, wall)) }
  }
}

// A piece that blocks a beam, and the first of its cubes that the beam would meet.
pub data Caster { piece: Piece, cell: Cell }

// Returns what darkens a square, nearest the lamp first.
pub fn casters(pieces: [Piece], square: Square) -> List<Caster> {
  claim every caster in result {
    pieces.has(caster.piece)
      and caster.piece.cells.has(caster.cell)
      and is_in_beam(caster.cell, square)
  }

  claim every piece in pieces {
    if blocks(piece, square) {
      any caster in result { caster.piece == piece }
    }
  }

  // No piece is named twice.
  claim is_permutation(
    result.map(caster => caster.piece),
    pieces.filter(piece => blocks(piece, square)),
  )

  // They come in the order that the beam meets them, each with the first of its cubes that it
  // meets.
  claim every i in 1..result.size {
    step_at(result[i - 1].cell, square.wall) <= step_at(result[i].cell, square.wall)
  }

  claim every caster in result {
    every cell in caster.piece.cells {
      if is_in_beam(cell, square) {
        step_at(caster.cell, square.wall) <= step_at(cell, square.wall)
      }
    }
  }

  var found = List<Caster>()
  for piece in pieces {
    in_beam = piece.cells.filter(cell => shadow_of(cell, square.wall) == square)
    cell = in_beam.min_by(cell => step_at(cell, square.wall)) else continue
    found.push(Caster { piece, cell })
  }

  found.sorted_by(caster => step_at(caster.cell, square.wall))
}
