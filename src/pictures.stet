// Drawings in plain text, at most 80 columns wide. A square is two characters, so that it looks
// square.
import ./dances { Dance }
import ./grid { Level, reach }
import ./shadows { Square, Wall }
import ./yard { Piece }

pub type Picture = List<Text>

// Lines the pictures up by their tops.
fn side_by_side(panels: [Picture], gap: Str) -> Picture {
  widths = panels.map(panel => panel.map(line => line.size).max() else 0)
  List.filled_by(panels.map(panel => panel.size).max() else 0, row => {
    parts = List.filled_by(panels.size, i => (panels[i].get(row) else "").pad_end(widths[i]))
    parts.join(gap).trim_end()
  })
}

// ## Walls

table mark(is_dark: Bool, is_in_outline: Bool) -> Str {
  true  | true  => "##"
  true  | false => "XX"
  false | true  => "::"
  false | false => "  "
}

// Returns a wall's rows, from the top.
fn wall_rows(wall: Wall, draw: fn(Square) -> Text) -> Picture {
  var rows = Picture()
  for level in reverse 0..grid.height {
    var row = "|"
    for column in -reach..=reach { row.add(draw(Square { wall, column, level })) }
    rows.push("{row}|")
  }

  rows + ["+{"--".repeat(2 * reach + 1)}+"]
}

// All three walls, each with its shadow over its outline.
pub fn walls(dance: Dance, pieces: [Piece]) -> Picture {
  dark = shadows.dark_squares(pieces)
  outline = dance.outline()
  levels: Picture = [""] + List.filled_by(grid.height, i => "{grid.height - i}".pad_start(2))
  panels = Wall.all.map(wall => {
    var panel: Picture = [" {wall.name} wall"]
    panel.append(wall_rows(wall, square => mark(dark.has(square), outline.has(square))))
    panel + [" {wall.columns.char_list().map(name => "{name}").join(" ")}"]
  })

  side_by_side([levels] + panels, "  ")
    + ["## dark    XX dark, but outside the outline    :: still to darken"]
}
