// The cells of the meadow, and how far apart they are.

// A cell is drawn two columns wide, so the meadow fits a terminal of 80 by 24.
pub const width = 39
pub const height = 19

pub type Column = Int where 0 <= it < width
pub type Row = Int where 0 <= it < height
pub data Cell { x: Column, y: Row }

pub table Direction | dx: Int | dy: Int {
  north             | 0       | -1
  east              | 1       | 0
  south             | 0       | 1
  west              | -1      | 0
}

// Returns none for a place outside the meadow.
pub fn Cell.at(x: Int, y: Int) -> Cell? { Cell { x: try Column.of(x), y: try Row.of(y) } }

pub fn Cell.toward(self, direction: Direction) -> Cell? {
  Cell.at(@x + direction.dx, @y + direction.dy)
}

// The number of steps between two cells, with no diagonals.
pub fn Cell.steps_to(self, other: Cell) -> Int { (@x - other.x).abs() + (@y - other.y).abs() }

// How far a sound or a leap travels. A diagonal counts as one and a half, so ranges look round.
pub fn Cell.distance(self, other: Cell) -> Int {
  across = (@x - other.x).abs()
  down = (@y - other.y).abs()
  max(across, down) + min(across, down) / 2
}

expect Cell { x: 0, y: 0 }.toward(:west) is none
expect Cell { x: 38, y: 18 }.toward(:south) is none
expect Cell { x: 3, y: 3 }.toward(:north) == Cell { x: 3, y: 2 }
expect Cell { x: 1, y: 5 }.steps_to(Cell { x: 4, y: 2 }) == 6
expect Cell { x: 1, y: 5 }.distance(Cell { x: 4, y: 2 }) == 4
expect Cell { x: 1, y: 5 }.distance(Cell { x: 6, y: 5 }) == 5

test "a range is round, and the same in every direction" {
  center = Cell { x: 10, y: 10 }
  (east, south) = (each(-1, 1), each(-1, 1))
  for y, row in ["01234567", "11234567", "22345678", "33445678", "44556789"] {
    for x, digit in row.bytes {
      cell = Cell { x: 10 + east * x, y: 10 + south * y }
      turned = Cell { x: 10 + east * y, y: 10 + south * x }
      distance = Int(digit - '0')
      expect center.distance(cell) == distance and cell.distance(center) == distance
      expect center.distance(turned) == distance
    }
  }
}
