// The plan of the house. The rooms, the attic and the roof all lie on this one grid, so a square is
// directly above or below the same square on another level.

pub const width = 24
pub const depth = 13

pub type Column = Int where 0 <= it < width  // from west to east
pub type Row = Int where 0 <= it < depth     // from north to south

pub data Square { x: Column, y: Row }

pub table Direction | dx: Int | dy: Int {
  north             | 0       | -1
  east              | 1       | 0
  south             | 0       | 1
  west              | -1      | 0
}

pub table opposite(direction: Direction) -> Direction {
  :north => :south
  :east  => :west
  :south => :north
  :west  => :east
}

// Returns none outside the house.
pub fn square_at(x: Int, y: Int) -> Square? { Square { x: try Column.of(x), y: try Row.of(y) } }

pub fn all_squares() -> List<Square> {
  claim every square: Square { result.has(square) }

  var squares = List<Square>()
  for y in 0..depth {
    for x in 0..width { squares.push(Square { x, y }) }
  }

  squares
}

pub fn Square.step(self, direction: Direction) -> Square? {
  claim if result is some(next) { @steps_to(next) == 1 }

  square_at(@x + direction.dx, @y + direction.dy)
}

pub fn Square.steps_to(self, other: Square) -> Int { (@x - other.x).abs() + (@y - other.y).abs() }

expect Square { x: 0, y: 0 }.step(:south) == Square { x: 0, y: 1 }
expect Square { x: 0, y: 0 }.step(:west) is none
expect Square { x: 1, y: 5 }.steps_to(Square { x: 4, y: 3 }) == 5
