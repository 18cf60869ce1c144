// The town is a grid of spots, each with room for one voter in a sack. y runs down the map.

pub const columns = 560
pub const rows = 340
pub const count = columns * rows

pub type Column = Int where 0 <= it < columns
pub type Row = Int where 0 <= it < rows
pub type Index = Int where 0 <= it < count

pub data Spot { x: Column, y: Row }

// This is none beyond the edge of the map.
pub fn Spot.on_map(x: Int, y: Int) -> Spot? { Spot { x: try Column.of(x), y: try Row.of(y) } }

pub fn Spot.from_index(index: Index) -> Spot {
  claim result.index() == index

  Spot { x: index % columns, y: index / columns }
}

pub fn Spot.index(self) -> Index { @y * columns + @x }

pub fn Spot.squared_distance(self, other: Spot) -> Size {
  (@x - other.x) * (@x - other.x) + (@y - other.y) * (@y - other.y)
}

pub fn Spot.is_within(self, reach: u8, other: Spot) -> Bool {
  spec across = @x - other.x
  spec down = @y - other.y
  claim result == (across * across + down * down <= reach * reach)
  claim if result { across.abs() <= reach and down.abs() <= reach }

  @squared_distance(other) <= Int(reach) * reach
}

// Whether a scan of the map, a row at a time, has passed this spot by the time it gets to (x, y).
pub spec fn Spot.is_before(self, x: Int, y: Int) -> Bool { @y < y or (@y == y and @x < x) }
