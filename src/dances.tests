import codec
import sha256
import ./heaps { JunkHeap }
import ./helpers { cells_at, stacked }
import ./junk { Junk, Kind, Offset, Rotation }

test "a square counts once, and a piece can gain on one wall what it loses on another" {
  expect Dance.disco.score([]) == 0
  expect Dance.disco.score(stacked([("ann", "g5 1, g5 2")]).pieces) == 6
  expect Dance.disco.score(stacked([("ann", "e5 1, e5 2")]).pieces) == 2 - 4
  expect Dance.disco.score(stacked([("ann", "g5 1, g5 2"), ("bo", "c5 1, c5 2")]).pieces) == 10
}

test "each dance has three different poses" {
  outline = each(Dance.all).outline().keys()
  poses = Wall.all.map(wall => {
    outline.filter(square => square.wall == wall).map(square => (square.column, square.level))
  })

  expect poses[0] != poses[1] and poses[1] != poses[2] and poses[0] != poses[2]
}

test "the outlines that saved scores were earned against are never redrawn" {
  drawings = [disco_poses, ballet_poses, sand_poses].join("\n")
  expect codec.hex(sha256.sha256(drawings))
    == "5f206a678d24220efd3a31d00f1dfa6ca6c277a95c891c99ccbf1984bc86980d"
}

fn can_be_rotated_to(kind: Kind, cubes: List<Offset>) -> Bool {
  var found: List<Junk> = [Junk(1, kind)], at = 0
  while at < found.size {
    for rotation in Rotation.all { found.push_unique(found[at].rotated(rotation)) }
    at += 1
  }

  found.any(piece => piece.cubes == cubes)
}

test "every dance can be cast perfectly, with junk that the cart brings" {
  dance = each(Dance.all)
  var heap = JunkHeap()
  for i, (kind, place) in perfect_sculpture(dance) {
    cells = cells_at(place)
    cubes = junk.from_handle(cells.map(cell => Offset { x: cell.x, y: cell.y, z: cell.z }))
    expect can_be_rotated_to(kind, cubes)
    heap.place(Piece { id: i + 1, kind, builder: "ann", cells })
  }

  expect shadows.dark_squares(heap.pieces) == dance.outline()
  expect dance.score(heap.pieces) == dance.perfect_score()
}

fn perfect_sculpture(dance: Dance) -> List<(Kind, Str)> {
  match dance {
    :disco => [
      (:drainpipe, "c5 1, c5 2, c5 3, c5 4"),
      (:umbrella, "c4 5, c5 5, d5 5, e5 5"),
      (:boot, "e6 5, e5 6, e6 6"),
      (:tap, "f6 6, e6 7, f6 7, f6 8"),
      (:tin, "b4 1, b5 1"),
      (:kettle, "d4 6, e4 6, d5 6, d4 7, d5 7"),
      (:umbrella, "e6 8, e6 9, e7 9, e8 9"),
      (:chair, "e4 7, e4 8, e5 8, e5 9"),
      (:tap, "e5 10, d5 11, e5 11, f5 11"),
      (:kettle, "e6 11, e5 12, f5 12, e6 12, f6 12"),
      (:boot, "d4 11, d4 12, d5 12"),
      (:umbrella, "f5 5, f5 6, e5 7, f5 7"),
      (:umbrella, "d5 8, b5 9, c5 9, d5 9"),
      (:chair, "g5 9, h5 9, f6 9, g6 9"),
      (:tin, "h5 1, h6 1"),
      (:chair, "d2 9, d3 9, e3 9, e4 9"),
      (:pipe, "h5 10, h5 11, h5 12"),
      (:pipe, "e8 10, e8 11, e8 12"),
      (:drainpipe, "g5 1, g5 2, g5 3, g5 4"),
      (:broom, "g5 5, g6 5, g7 5, g8 5, g9 5"),
    ]
    :ballet => [
      (:boot, "e4 1, d5 1, e5 1"),
      (:tin, "e5 2, e5 3"),
      (:boot, "e5 4, f5 4, e6 4"),
      (:drainpipe, "f5 5, g5 5, h5 5, i5 5"),
      (:drainpipe, "e6 5, e7 5, e8 5, e9 5"),
      (:kettle, "d4 5, e4 5, d5 5, e5 5, e5 6"),
      (:tin, "d4 6, d4 7"),
      (:spring, "d4 8, d5 8, c4 9, d4 9"),
      (:broom, "a5 9, b5 9, c5 9, d5 9, e5 9"),
      (:tap, "e5 10, d5 11, e5 11, f5 11"),
      (:tin, "a5 10, a5 11"),
      (:tin, "d5 6, d6 6"),
      (:kettle, "e5 7, f5 7, e6 7, e5 8, e6 8"),
      (:tap, "f5 8, f4 9, f5 9, f6 9"),
      (:umbrella, "e4 6, f4 6, e4 7, e4 8"),
      (:drainpipe, "e1 9, e2 9, e3 9, e4 9"),
      (:tin, "e1 10, e1 11"),
      (:spring, "e4 11, e4 12, d5 12, e5 12"),
      (:kettle, "e6 11, f6 11, f5 12, e6 12, f6 12"),
      (:tin, "d6 9, e6 9"),
    ]
    :sand => [
      (:drainpipe, "f7 1, f7 2, f7 3, f7 4"),
      (:tap, "f5 5, f6 5, f7 5, f6 6"),
      (:boot, "f5 7, f6 7, f6 8"),
      (:tin, "f8 1, g8 1"),
      (:boot, "e5 6, f5 6, e6 6"),
      (:umbrella, "f5 8, f5 9, g5 9, h5 9"),
      (:umbrella, "h5 10, h5 11, h5 12, i5 12"),
      (:drainpipe, "d3 1, d3 2, d3 3, d3 4"),
      (:kettle, "d3 5, d4 5, e4 5, d4 6, e4 6"),
      (:tin, "c2 1, d2 1"),
      (:kettle, "d5 7, e5 7, d4 8, d5 8, e5 8"),
      (:umbrella, "e5 9, e5 10, d5 11, e5 11"),
      (:kettle, "f5 11, f6 11, e5 12, f5 12, f6 12"),
      (:kettle, "d4 11, e4 11, d4 12, e4 12, d5 12"),
      (:umbrella, "b5 8, b5 9, c5 9, d5 9"),
      (:pipe, "e4 7, e4 8, e4 9"),
      (:drainpipe, "f6 9, f7 9, f8 9, f9 9"),
      (:drainpipe, "d1 9, d2 9, d3 9, d4 9"),
    ]
  }
}
