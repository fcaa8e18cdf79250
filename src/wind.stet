// Gusts, which cross the meadow from the west at a mouse's pace, and rustle as a mouse does.
import random { Rng }
import ./grid { Cell, Row }

const gust_depth = 5
const gust_half_height = 2
const rustle_percent = 70

// A gust rustles only this close to its front, so that it's still over the spot while the rustle
// fades from the screen.
const rustle_depth = 3

// A gust is shaped like an arrowhead, whose tip is in column `front` of `row`.
pub type Gust { front: Size, row: Row, pub readonly rustle: Cell? = none }
  // It rustles only where it can be seen, and where it will still be in two turns.
  claim if @rustle is some(cell) { is_under_for(cell, @front, @row, 2) }

fn is_under(cell: Cell, front: Size, row: Row) -> Bool {
  off_center = (cell.y - row).abs()
  off_center <= gust_half_height and 0 <= front - off_center - cell.x < gust_depth
}

// Whether it's under that gust now, and will be for this many more turns.
spec fn is_under_for(cell: Cell, front: Size, row: Row, turns: Int) -> Bool {
  is_under(cell, front, row) and front + turns - (cell.y - row).abs() - cell.x < gust_depth
}

pub fn Gust.covers(self, cell: Cell) -> Bool { is_under(cell, @front, @row) }

fn Gust.has_passed(self) -> Bool { @front >= grid.width + gust_half_height + gust_depth }

fn Gust.blow(edit self, edit dice: Rng) {
  @rustle = none
  @front += 1
  if dice.below(100) < rustle_percent {
    dy = dice.between(-gust_half_height, gust_half_height)
    @rustle = Cell.at(@front - dy.abs() - dice.below(rustle_depth), @row + dy)
  }
}

// `gust_percent` is the chance that a gust starts in a turn.
pub type Wind { pub readonly gusts: List<Gust> = [], pub readonly gust_percent: Int, dice: Rng }

pub fn Wind.new(gust_percent: Int, take dice: Rng) -> Wind { Wind { gust_percent, dice } }

pub spec fn Wind.stays_over(self, cell: Cell, turns: Int) -> Bool {
  any gust in @gusts { is_under_for(cell, gust.front, gust.row, turns) }
}

pub fn Wind.blow(edit self) {
  claim every cell: Cell, turns: Size {
    if (old self).stays_over(cell, turns + 1) { @stays_over(cell, turns) }
  }

  for edit gust in @gusts { gust.blow(edit @dice) }
  @gusts.retain(gust => not gust.has_passed())
  if @dice.below(100) < @gust_percent {
    @gusts.push(Gust { front: 0, row: @dice.below(grid.height) })
  }
}

pub fn Wind.covers(self, cell: Cell) -> Bool { @gusts.any(gust => gust.covers(cell)) }

pub fn Wind.rustles(self) -> List<Cell> {
  claim every cell in result { @covers(cell) and @stays_over(cell, 2) }
  claim every gust in @gusts {
    if gust.rustle is some(cell) { result.has(cell) }
  }

  @gusts.filter_map(gust => gust.rustle)
}

test "a gust is still over its rustle two turns later" (seed: Int) {
  var wind = Wind.new(10, random.new(seed)), heard = List<List<Cell>>()
  for _ in 0..200 {
    wind.blow()
    heard.push(wind.rustles())
    expect heard.last_items(3).all(cells => cells.all(cell => wind.covers(cell)))
  }

  expect heard.any(cells => not cells.is_empty())
}

test "a gust crosses the whole meadow, and then it's gone" {
  var wind = Wind { gusts: [Gust { front: 0, row: 9 }], gust_percent: 0, dice: random.new(1) }
  for x in 0..grid.width {
    expect wind.covers(Cell { x, y: 9 })
    wind.blow()
  }

  for _ in 0..7 { wind.blow() }
  expect wind.gusts.is_empty()
}
