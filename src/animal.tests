import ./grid

// The burrow is at (0, 4), and the seed patch at (8, 4). One run goes around by row 0 and the other
// by row 8.
fn by_row(row: grid.Row) -> List<Cell> {
  side = List.filled_by(4, i => 4 + (row - 4).sign() * i)
  side.map(y => Cell { x: 0, y })
    + List.filled_by(9, x => Cell { x, y: row })
    + side.reversed().map(y => Cell { x: 8, y })
}

fn two_runs() -> List<Run> {
  [
    Run { cells: by_row(0), leads_to: :seeds },
    Run { cells: by_row(8), leads_to: :seeds },
    Run { cells: by_row(0).reversed(), leads_to: :burrow },
    Run { cells: by_row(8).reversed(), leads_to: :burrow },
  ]
}

fn at_home(seed: Int) -> Animal { Animal.new(two_runs()[2], random.new(seed)) }

// Returns a mouse that has just left its burrow.
fn setting_out(seed: Int) -> Animal {
  var mouse = at_home(seed)
  while mouse.is_underground { mouse = mouse.after_turn(two_runs(), 0) }
  mouse
}

// Returns the mouse as it is after each of the next turns.
fn follow(take mouse: Animal, turns: Int) -> List<Animal> {
  runs = two_runs()
  var trail = List<Animal>()
  for turn in 0..turns {
    mouse = mouse.after_turn(runs, turn)
    trail.push(mouse)
  }

  trail
}

test "a mouse runs a cell a turn, even past the seeds, and goes back underground" (seed: Int) {
  mouse = setting_out(seed)
  trail = follow(mouse, 32)
  expect trail[..15].map(later => later.cell()) == mouse.run.cells[2..]
  expect trail[14].is_in(Cell { x: 8, y: 4 })
  expect trail[14..31].map(later => later.cell()) == trail[15].run.cells
  expect trail[30].is_in(Cell { x: 0, y: 4 })
  expect trail[31].is_underground and not trail[31].is_in(Cell { x: 0, y: 4 })
}

test "a mouse leaves the seeds by either run, and that step rustles like any other" {
  var turned_back = 0, rustled = 0
  for seed in 0..200 {
    mouse = setting_out(seed)
    leaving = follow(mouse, 16)[15]
    if leaving.run.cells == mouse.run.cells.reversed() { turned_back += 1 }
    if leaving.is_rustling { rustled += 1 }
  }

  expect 75 < turned_back < 125 and 95 < rustled < 145
}

test "an untroubled mouse uses every run, and rustles on some steps but not all" {
  trail = follow(at_home(1), 600)
  expect two_runs().all(run => trail.any(later => later.run == run))
  expect 250 < trail.count(later => later.is_rustling) < 380
}

test "a mouse rests for 2 to 6 turns down its burrow" {
  spells = follow(setting_out(1), 3000).chunks_by(later => later.is_underground)
  rests = spells[..spells.size - 1].filter(spell => spell[0].is_underground)
  expect Set.of(rests.map(rest => rest.size)) == Set.of([2, 3, 4, 5, 6])
}

test "a footstep within five cells freezes a mouse for four turns" (seed: Int) {
  mouse = setting_out(seed)
  here = mouse.cell()
  trail = follow(mouse.after_footstep(Cell { x: 5, y: here.y }), 5)
  expect trail[..4].all(later => later.is_in(here) and not later.is_rustling)
  expect trail[4].cell() != here
  expect mouse.after_footstep(Cell { x: 6, y: here.y }).frozen_turns == 0
}

test "a footstep doesn't freeze a mouse that's underground" {
  expect at_home(1).after_footstep(Cell { x: 1, y: 4 }).frozen_turns == 0
}

fn miss_at(x: grid.Column, y: grid.Row) -> Alarm { Alarm { cell: Cell { x, y }, turn: 0 } }

test "a mouse keeps off the run where it heard a miss, and still feeds" (seed: Int) {
  trail =
    follow(at_home(seed).after_alarm(miss_at(3, 0)), 80).filter(later => not later.is_underground)
  expect trail.all(later => later.cell().y >= 4)
  expect trail.any(later => later.is_in(Cell { x: 8, y: 4 }))
}

test "a miss that a mouse didn't hear changes nothing, even on its own run" (seed: Int) {
  far_off = at_home(seed).after_alarm(miss_at(6, 0))
  expect follow(far_off, 80).map(later => later.cell())
    == follow(at_home(seed), 80).map(later => later.cell())
}

test "a mouse that fears every way out hides until it forgets" (seed: Int) {
  trail = follow(at_home(seed).after_alarm(miss_at(0, 2)).after_alarm(miss_at(0, 6)), 81)
  expect trail[..80].all(later => later.is_underground) and not trail[80].is_underground
}

test "one miss, even on the burrow, doesn't keep a mouse in" (seed: Int) {
  expect follow(at_home(seed).after_alarm(miss_at(0, 4)), 8).any(later => not later.is_underground)
}
