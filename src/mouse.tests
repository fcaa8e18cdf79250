import ./grid

// The burrow is at (0, 4), and the seed patch at (8, 4). One run goes around by row 0 and the other
// by row 8.
fn by_row(row: grid.Row) -> List<Cell> {
  side = List.filled_by(4, i => 4 + (row - 4).sign() * i)
  side.map(y => Cell { x: 0, y })
    + List.filled_by(9, x => Cell { x, y: row })
    + side.reversed().map(y => Cell { x: 8, y })
}

fn two_runs() -> List<Run> {
  [
    Run { cells: by_row(0), leads_to: :seeds },
    Run { cells: by_row(8), leads_to: :seeds },
    Run { cells: by_row(0).reversed(), leads_to: :burrow },
    Run { cells: by_row(8).reversed(), leads_to: :burrow },
  ]
}

fn at_home(seed: Int) -> Mouse { Mouse.new(two_runs()[2], random.new(seed)) }

// Returns a mouse that has just left its burrow.
fn setting_out(seed: Int) -> Mouse {
  var mouse = at_home(seed)
  while mouse.is_underground { mouse = mouse.after_turn(two_runs()) }
  mouse
}

// Returns the mouse as it is after each of the next turns.
fn follow(take mouse: Mouse, turns: Int) -> List<Mouse> {
  runs = two_runs()
  var trail = List<Mouse>()
  for _ in 0..turns {
    mouse = mouse.after_turn(runs)
    trail.push(mouse)
  }

  trail
}

test "a mouse runs a cell a turn, stops once at the seeds, and goes back underground" (seed: Int) {
  mouse = setting_out(seed)
  trail = follow(mouse, 33)
  expect trail[..15].map(later => later.cell()) == mouse.run.cells[2..]
  expect trail[15].is_in(Cell { x: 8, y: 4 }) and not trail[15].is_rustling
  expect trail[16].cell().steps_to(Cell { x: 8, y: 4 }) == 1
  expect trail[31].is_in(Cell { x: 0, y: 4 })
  expect trail[32].is_underground and not trail[32].is_in(Cell { x: 0, y: 4 })
}

test "an untroubled mouse uses every run, and rustles on some steps but not all" {
  trail = follow(at_home(1), 600)
  expect two_runs().all(run => trail.any(later => later.run == run))
  expect 250 < trail.count(later => later.is_rustling) < 380
}

test "a footstep within five cells freezes a mouse for four turns" (seed: Int) {
  mouse = setting_out(seed)
  here = mouse.cell()
  trail = follow(mouse.after_footstep(Cell { x: 5, y: here.y }), 5)
  expect trail[..4].all(later => later.is_in(here) and not later.is_rustling)
  expect trail[4].cell() != here
  expect mouse.after_footstep(Cell { x: 6, y: here.y }).frozen_turns == 0
}

test "a footstep doesn't freeze a mouse that's underground" {
  expect at_home(1).after_footstep(Cell { x: 1, y: 4 }).frozen_turns == 0
}
