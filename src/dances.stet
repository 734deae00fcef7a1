// The dances, and how closely a sculpture's shadows follow one.
import ./grid
import ./shadows { Square, Wall }
import ./yard { Piece }

// Each sculpture gets the next dance in this list.
pub table Dance | title: Str {
  disco         | "The Dustbin Disco"
  ballet        | "Swan Landfill"
  sand          | "The Scrapyard Sand Dance"
}

// A drawing has a pose for each wall, side by side. A cube darkens a square on all three walls, so
// few drawings can be cast exactly: give a new one its own perfect sculpture in the tests.
const disco_poses = """
  ...###.#. .#.###... .#.###.#.
  ...###.#. .#.###... .#.###.#.
  ....#..#. .#..#.... .#..#..#.
  .#######. .#######. .#######.
  ...###... ...###... ...###...
  ...###... ...###... ...###...
  ...###... ...###... ...###...
  ..#####.. ######... ..#####..
  ..#...#.. ....#.... ..#...#..
  ..#...#.. ....#.... ..#...#..
  ..#...#.. ....#.... ..#...#..
  .##...##. ...###... .##...##.
  """

const ballet_poses = """
  ...###... ...###... ...###...
  #..###... ...###..# #..###..#
  #...#.... ....#...# #...#...#
  ######... ...###### #########
  ...###... ...###... ...###...
  ...###... ...###... ...###...
  ...###... ...###... ..#####..
  ...###### ######... #########
  ....##... ...##.... ...###...
  ....#.... ....#.... ....#....
  ....#.... ....#.... ....#....
  ...##.... ....##... ...###...
  """

const sand_poses = """
  ...###.## ...###... ##.###...
  ...###.#. ...###... .#.###...
  ....#..#. ....#.... .#..#....
  .#######. ######### .#######.
  .#.###... ...###... ...###.#.
  ...###... ...###... ...###...
  ...###... ...###... ...###...
  ...###... ..#####.. ...###...
  ...#.#... ..#...#.. ...#.#...
  ...#.#... ..#...#.. ...#.#...
  ...#.#... ..#...#.. ...#.#...
  ..##.##.. .##...##. ..##.##..
  """

fn read_poses(drawing: Str) -> Set<Square> {
  var squares = Set<Square>()
  for from_top, row in drawing.lines() {
    for at, pose in row.words().list() {
      for from_left, mark in pose.bytes {
        if mark != '#' { continue }
        squares.add(Square {
          wall: Wall.all[at],
          column: from_left - grid.reach,
          level: grid.height - 1 - from_top,
        })
      }
    }
  }

  squares
}

// Returns the squares that should be dark.
pub fn Dance.outline(self) -> Set<Square> {
  read_poses(match self {
    :disco => disco_poses
    :ballet => ballet_poses
    :sand => sand_poses
  })
}

pub fn Dance.next(self) -> Dance { Dance.all[(Int(self) + 1) % Dance.all.size] }

pub fn Dance.perfect_score(self) -> Int { @outline().size }

// A dark square gains a point inside the outline, and loses one outside it.
pub fn Dance.score(self, pieces: [Piece]) -> Int {
  outline = @outline()
  dark = shadows.dark_squares(pieces)
  inside = dark.count(square => outline.has(square))
  inside - (dark.size - inside)
}
