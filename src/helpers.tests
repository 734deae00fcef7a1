// Ways for tests to build sculptures.
import ./grid { Cell }
import ./heaps { JunkHeap, Piece }
import ./players { Name }

// `cells` is as players would write them, such as "e5 1, e5 2".
pub fn cells_at(cells: Str) -> List<Cell> {
  cells.split(',').map(name => {
    [spot_word, level_word] = name.words().list() else panic("a cell is a spot and a level")
    spot = grid.parse_spot(spot_word) else panic("a bad spot")
    level = grid.parse_level(level_word) else panic("a bad level")
    Cell { x: spot.x, y: spot.y, z: level }
  })
}

// Places each builder's cells as a piece, numbered from 1.
pub fn stacked(pieces: [(Name, Str)]) -> JunkHeap {
  var heap = JunkHeap()
  for i, (builder, cells) in pieces {
    heap.place(Piece { id: i + 1, kind: :tin, builder, cells: cells_at(cells) })
  }

  heap
}
