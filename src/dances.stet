// The dances, and how closely a sculpture's shadows follow one.
part proofs/dances

import ./grid
import ./heaps { Piece }
import ./shadows { Square, Wall }

// A sweep brings the next dance in this list.
pub table Dance | title: Str {
  disco         | "The Dustbin Disco"
  ballet        | "Swan Landfill"
  sand          | "The Scrapyard Sand Dance"
}

// A drawing has a pose for each wall, side by side. A cube darkens a square on all three walls, so
// few drawings can be cast exactly: give a new one its own perfect sculpture in the tests.
// Never redraw one, since saved scores were earned against it. Add a new dance instead.
const disco_poses = """
  ...###.#. .#.###... .#.###.#.
  ...###.#. .#.###... .#.###.#.
  ....#..#. .#..#.... .#..#..#.
  .#######. .#######. .#######.
  ...###... ...###... ...###...
  ...###... ...###... ...###...
  ...###... ...###... ...###...
  ..#####.. ######... ..#####..
  ..#...#.. ....#.... ..#...#..
  ..#...#.. ....#.... ..#...#..
  ..#...#.. ....#.... ..#...#..
  .##...##. ...###... .##...##.
  """

const ballet_poses = """
  ...###... ...###... ...###...
  #..###... ...###..# #..###..#
  #...#.... ....#...# #...#...#
  ######... ...###### #########
  ...###... ...###... ...###...
  ...###... ...###... ...###...
  ...###... ...###... ..#####..
  ...###### ######... #########
  ....##... ...##.... ...###...
  ....#.... ....#.... ....#....
  ....#.... ....#.... ....#....
  ...##.... ....##... ...###...
  """

const sand_poses = """
  ...###.## ...###... ##.###...
  ...###.#. ...###... .#.###...
  ....#..#. ....#.... .#..#....
  .#######. ######### .#######.
  .#.###... ...###... ...###.#.
  ...###... ...###... ...###...
  ...###... ...###... ...###...
  ...###... ..#####.. ...###...
  ...#.#... ..#...#.. ...#.#...
  ...#.#... ..#...#.. ...#.#...
  ...#.#... ..#...#.. ...#.#...
  ..##.##.. .##...##. ..##.##..
  """

fn read_poses(drawing: Str) -> Set<Square> {
  var squares = Set<Square>()
  for from_top, row in drawing.lines() {
    for at, pose in row.words().list() {
      for from_left, mark in pose.bytes {
        if mark != '#' { continue }
        squares.add(Square {
          wall: Wall.all[at],
          column: from_left - grid.reach,
          level: grid.height - 1 - from_top,
        })
      }
    }
  }

  squares
}

const disco_outline = read_poses(disco_poses)
const ballet_outline = read_poses(ballet_poses)
const sand_outline = read_poses(sand_poses)

// Returns the squares that should be dark.
pub fn Dance.outline(self) -> read Set<Square> {
  match self {
    :disco => disco_outline
    :ballet => ballet_outline
    :sand => sand_outline
  }
}

pub fn Dance.next(self) -> Dance {
  // The dances come in turn.
  claim result == match self {
    :disco => :ballet
    :ballet => :sand
    :sand => :disco
  }

  Dance.all[(Int(self) + 1) % Dance.all.size]
}

pub fn Dance.perfect_score(self) -> Int { @outline().size }

spec fn is_dark(square: Square, pieces: [Piece]) -> Bool {
  any piece in pieces { shadows.blocks(piece, square) }
}

// A dark square gains a point inside the outline, and loses one outside it.
pub spec fn points(outline: Set<Square>, pieces: [Piece]) -> Int {
  opaque
  shadows.all_squares().sum(square => {
    if not is_dark(square, pieces) { 0 } else if outline.has(square) { 1 } else { -1 }
  })
}

pub fn Dance.score(self, pieces: [Piece]) -> Int {
  claim result == points(@outline(), pieces)

  // Nothing beats casting the outlines exactly, and nothing else does as well.
  claim result <= @perfect_score()
  claim (result == @perfect_score())
    == every square: Square { is_dark(square, pieces) == @outline().has(square) }

  outline = @outline()
  dark = shadows.dark_squares(pieces)
  inside = dark.count(square => outline.has(square))
  proof points_by_counting(outline, pieces, dark)
  proof only_a_match_is_perfect(outline, pieces)
  inside - (dark.size - inside)
}
