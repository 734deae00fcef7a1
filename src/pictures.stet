// Drawings in plain text, at most 80 columns wide. A square is two characters, so that it looks
// square.
import ./dances { Dance }
import ./grid { Cell, Level, reach }
import ./heaps { Piece }
import ./junk { Junk, Offset }
import ./shadows { Square, Wall }

pub type Picture = List<Text>

// Lines the pictures up by their tops.
fn side_by_side(panels: [Picture], gap: Str) -> Picture {
  widths = panels.map(panel => panel.map(line => line.size).max() else 0)
  List.filled_by(panels.map(panel => panel.size).max() else 0, row => {
    parts = List.filled_by(panels.size, i => (panels[i].get(row) else "").pad_end(widths[i]))
    parts.join(gap).trim_end()
  })
}

// ## Walls

table mark(is_dark: Bool, is_in_outline: Bool) -> Str {
  true  | true  => "##"
  true  | false => "XX"
  false | true  => "::"
  false | false => "  "
}

fn column_names(wall: Wall) -> Text { wall.columns.char_list().map(name => "{name}").join(" ") }

// Returns a wall's rows, from the top.
fn wall_rows(wall: Wall, draw: fn(Square) -> Text) -> Picture {
  var rows = Picture()
  for level in reverse 0..grid.height {
    var row = "|"
    for column in -reach..=reach { row.add(draw(Square { wall, column, level })) }
    rows.push("{row}|")
  }

  rows + ["+{"--".repeat(2 * reach + 1)}+"]
}

// All three walls, each with its shadow over its outline.
pub fn walls(dance: Dance, pieces: [Piece]) -> Picture {
  dark = shadows.dark_squares(pieces)
  outline = dance.outline()
  levels: Picture = [""] + List.filled_by(grid.height, i => "{grid.height - i}".pad_start(2))
  panels = Wall.all.map(wall => {
    var panel: Picture = [" {wall.name} wall"]
    panel.append(wall_rows(wall, square => mark(dark.has(square), outline.has(square))))
    panel + [" {column_names(wall)}"]
  })

  side_by_side([levels] + panels, "  ")
    + ["## dark    XX dark, but outside the outline    :: still to darken"]
}

// One frame of the dance: a wall while its lamp is lit, with a row of lamps above it.
pub fn frame(wall: Wall, pieces: [Piece]) -> Picture {
  dark = shadows.dark_squares(pieces)
  lamps = Wall.all.map(each_wall => if each_wall == wall { "(O)" } else { " . " }).join("  ")
  heading: Picture = ["", "   {lamps}    {wall.name} wall"]
  heading + wall_rows(wall, square => if dark.has(square) { "##" } else { "  " })
}

// ## Plans

// The yard from above, a level at a time, with what a cube would do in each free cell.
pub fn plans(dance: Dance, pieces: [Piece], levels: [Level]) -> Picture {
  filled = Set.of(pieces.flat_map(piece => piece.cells))
  dark = shadows.dark_squares(pieces)
  outline = dance.outline()

  var lines = Picture()
  for group in levels.chunks(3) {
    panels = group.map(level => plan(level, cell => plan_mark(cell, filled, dark, outline)))
    lines.append(side_by_side(panels, "     ") + [""])
  }

  lines + ["# junk    + would darken the outline    o harmless    . would spill outside it"]
}

fn plan(level: Level, draw: fn(Cell) -> Text) -> Picture {
  var lines: Picture = ["   level {level + 1}"]
  for y in reverse -reach..reach + 1 {
    marks = List.filled_by(2 * reach + 1, i => grid.cell_at(i - reach, y, level).map(draw) else " ")
    lines.push("{grid.row_number(y)}  {marks.join(" ")}")
  }

  lines + ["   {column_names(:north)}"]
}

fn plan_mark(cell: Cell, filled: Set<Cell>, dark: Set<Square>, outline: Set<Square>) -> Text {
  if filled.has(cell) { return "#" }
  darkened =
    Wall.all.map(wall => shadows.shadow_of(cell, wall)).filter(square => not dark.has(square))
  if darkened.is_empty() { return "o" }
  if darkened.all(square => outline.has(square)) { "+" } else { "." }
}

// ## Junk

// Returns each value that the cubes reach along one axis, from the least.
fn span(piece: Junk, axis: fn(Offset) -> Int) -> List<Int> {
  Set.of(piece.cubes.map(axis)).keys().sorted()
}

// Each piece, as seen from the south.
pub fn cart_load(load: [Junk]) -> Picture {
  panels = load.map(piece => {
    rows = span(piece, cube => cube.z).reversed().map(z => {
      span(piece, cube => cube.x)
        .map(x => {
          if piece.cubes.any(cube => cube.x == x and cube.z == z) { "[]" } else { "  " }
        })
        .join("")
    })

    [piece.label().pad_end(14)] + rows
  })

  // A label is its panel's widest line.
  width = panels.map(panel => panel[0].size).max() else return []
  per_row = (80 + 2) / (width + 2)
  panels.chunks(per_row).map(group => side_by_side(group, "  ") + [""]).flat_map(lines => lines)
}

// The piece's layers, each as seen from above.
pub fn in_hand(piece: Junk) -> Picture {
  layers = span(piece, cube => cube.z).map(z => {
    rows = span(piece, cube => cube.y).reversed().map(y => {
      span(piece, cube => cube.x).map(x => layer_mark(piece, Offset { x, y, z })).join(" ")
    })

    [(if z == 0 { "bottom" } else { "{z} up" }).pad_end(9)] + rows
  })

  side_by_side(layers, "  ")
    + ["Layers from above, north at the top. @ is the cube that you hold it by."]
}

fn layer_mark(piece: Junk, at: Offset) -> Text {
  if at == Offset { x: 0, y: 0, z: 0 } { "@" } else if piece.cubes.has(at) { "#" } else { "." }
}
