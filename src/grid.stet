// The yard's cells, and what players call them.

// The yard reaches this far from its middle, and a wall as far from its middle column.
pub const reach = 4
pub const height = 12

pub type Across = Int where -reach <= it <= reach
pub type Level = Int where 0 <= it < height  // Players count levels from 1.

// x runs east, y north and z up. The yard is just the ground that all three lamps shine across,
// which leaves out the north-west and south-east corners of the square.
pub data Cell { x: Across, y: Across, z: Level } where -reach <= y - x <= reach

pub spec fn is_in_yard(x: Int, y: Int, z: Int) -> Bool {
  -4 <= x <= 4 and -4 <= y <= 4 and -4 <= y - x <= 4 and 0 <= z < 12
}

// Returns none outside the yard.
pub fn cell_at(x: Int, y: Int, z: Int) -> Cell? {
  east = try Across.of(x)
  north = try Across.of(y)
  if Across.of(north - east) is none { return none }
  Cell { x: east, y: north, z: try Level.of(z) }
}

// A place on the ground, such as e5, which is the middle.
pub data Spot { x: Across, y: Across }

pub fn parse_spot(word: Str) -> Spot? {
  [letter, digit] = word.bytes else return none
  Spot { x: try Across.of(Int(letter) - Int('e')), y: try Across.of(Int(digit) - Int('5')) }
}

pub fn parse_level(word: Str) -> Level? { Level.of(try (try word.to_int()).checked_sub(1)) }

pub fn row_number(y: Across) -> Int { 5 + y }

pub fn Cell.spot_name(self) -> Text { "{Char(u8(Int('e') + @x))}{row_number(@y)}" }

pub fn Cell.name(self) -> Text { "{@spot_name()} {@z + 1}" }

expect parse_spot("a9") == Spot { x: -4, y: 4 }
expect parse_spot("j5") is none and parse_spot("e0") is none and parse_spot("e55") is none
expect parse_level("1") == 0 and parse_level("0") is none and parse_level("13") is none
expect cell_at(4, 0, 11)?.name() == "i5 12"
expect cell_at(4, -1, 0) is none and cell_at(0, 0, -1) is none
