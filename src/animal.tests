import ./grid

// The burrow is at (0, 4), and the seed patch at (8, 4). One run goes around by row 0 and the other
// by row 8.
fn by_row(row: grid.Row) -> List<Cell> {
  side = List.filled_by(4, i => 4 + (row - 4).sign() * i)
  side.map(y => Cell { x: 0, y })
    + List.filled_by(9, x => Cell { x, y: row })
    + side.reversed().map(y => Cell { x: 8, y })
}

fn two_runs() -> List<Run> {
  [
    Run { cells: by_row(0), leads_to: :seeds },
    Run { cells: by_row(8), leads_to: :seeds },
    Run { cells: by_row(0).reversed(), leads_to: :burrow },
    Run { cells: by_row(8).reversed(), leads_to: :burrow },
  ]
}

fn at_home(seed: Int, species: Species = :mouse) -> Animal {
  Animal.new(species, two_runs()[2], random.new(seed))
}

// Returns an animal that has just left its burrow.
fn setting_out(seed: Int, species: Species = :mouse) -> Animal {
  var animal = at_home(seed, species)
  while animal.is_underground { animal = animal.after_turn(two_runs(), 0) }
  animal
}

// Returns the animal as it is after each of the next turns.
fn follow(take animal: Animal, turns: Int) -> List<Animal> {
  runs = two_runs()
  var trail = List<Animal>()
  for turn in 0..turns {
    animal = animal.after_turn(runs, turn)
    trail.push(animal)
  }

  trail
}

test "a mouse runs a cell a turn, even past the seeds, and goes back underground" (seed: Int) {
  mouse = setting_out(seed)
  trail = follow(mouse, 32)
  expect trail[..15].map(later => later.cell()) == mouse.run.cells[2..]
  expect trail[14].is_in(Cell { x: 8, y: 4 })
  expect trail[14..31].map(later => later.cell()) == trail[15].run.cells
  expect trail[30].is_in(Cell { x: 0, y: 4 })
  expect trail[31].is_underground and not trail[31].is_in(Cell { x: 0, y: 4 })
}

test "a mouse leaves the seeds by either run, and that step rustles like any other" {
  var turned_back = 0, rustled = 0
  for seed in 0..200 {
    mouse = setting_out(seed)
    leaving = follow(mouse, 16)[15]
    if leaving.run.cells == mouse.run.cells.reversed() { turned_back += 1 }
    if leaving.is_rustling { rustled += 1 }
  }

  expect 75 < turned_back < 125 and 95 < rustled < 145
}

test "an untroubled mouse uses every run, and rustles on some steps but not all" {
  trail = follow(at_home(1), 600)
  expect two_runs().all(run => trail.any(later => later.run == run))
  expect 250 < trail.count(later => later.is_rustling) < 380
}

test "an animal rests for 2 to 6 turns down its burrow" {
  spells = follow(setting_out(1, each(Species.all)), 3000).chunks_by(later => later.is_underground)
  rests = spells[..spells.size - 1].filter(spell => spell[0].is_underground)
  expect Set.of(rests.map(rest => rest.size)) == Set.of([2, 3, 4, 5, 6])
}

test "a footstep within five cells freezes an animal for four turns" (seed: Int) {
  animal = setting_out(seed, each(Species.all))
  here = animal.cell()
  trail = follow(animal.after_footstep(Cell { x: 5, y: here.y }), 5)
  expect trail[..4].all(later => later.is_in(here) and not later.is_rustling)
  expect trail[4].cell() != here
  expect animal.after_footstep(Cell { x: 6, y: here.y }).frozen_turns == 0
}

test "a footstep doesn't freeze a mouse that's underground" {
  expect at_home(1).after_footstep(Cell { x: 1, y: 4 }).frozen_turns == 0
}

fn miss_at(x: grid.Column, y: grid.Row) -> Alarm { Alarm { cell: Cell { x, y }, turn: 0 } }

test "a mouse keeps off the run where it heard a miss, and still feeds" (seed: Int) {
  trail =
    follow(at_home(seed).after_alarm(miss_at(3, 0)), 80).filter(later => not later.is_underground)
  expect trail.all(later => later.cell().y >= 4)
  expect trail.any(later => later.is_in(Cell { x: 8, y: 4 }))
}

test "a miss that a mouse didn't hear changes nothing, even on its own run" (seed: Int) {
  far_off = at_home(seed).after_alarm(miss_at(6, 0))
  expect follow(far_off, 80).map(later => later.cell())
    == follow(at_home(seed), 80).map(later => later.cell())
}

test "a mouse that fears every way out hides until it forgets" (seed: Int) {
  trail = follow(at_home(seed).after_alarm(miss_at(0, 2)).after_alarm(miss_at(0, 6)), 81)
  expect trail[..80].all(later => later.is_underground) and not trail[80].is_underground
}

test "one miss, even on the burrow, doesn't keep a mouse in" (seed: Int) {
  expect follow(at_home(seed).after_alarm(miss_at(0, 4)), 8).any(later => not later.is_underground)
}

test "a cane rat bounds two cells a turn, even past the seeds, and every bound rustles" (
  seed: Int,
) {
  rat = setting_out(seed, :cane_rat)
  trail = [rat] + follow(rat, 16)
  (out, back) = (rat.run.cells, trail[8].run.cells)
  for i in 0..8 {
    expect trail[i].is_in(out[2 * i + 2]) and trail[8 + i].is_in(back[2 * i + 2])
  }

  expect trail[..16].all(later => later.is_rustling)
  expect trail[16].is_underground and not trail[16].is_rustling
}

test "a catch is an alarm to a cane rat within seven cells, and never to a mouse" {
  expect at_home(1, :cane_rat).after_catch(miss_at(7, 4)).heard == [miss_at(7, 4)]
  expect at_home(1, :cane_rat).after_catch(miss_at(8, 4)).heard.is_empty()
  expect at_home(1).after_catch(miss_at(1, 4)).heard.is_empty()
}

test "an alarmed cane rat runs on, goes home by the safer run, and hides until it forgets" (
  seed: Int,
) {
  trail = follow(setting_out(seed, :cane_rat).after_alarm(miss_at(2, 0)), 81)
  expect trail[6].is_in(Cell { x: 8, y: 4 }) and trail[7].run.cells == by_row(8).reversed()
  expect trail[..15].all(later => later.is_rustling)
  expect trail[15..80].all(later => later.is_underground) and not trail[80].is_underground
}

test "a cane rat hides until it has forgotten its latest alarm" (seed: Int) {
  second = Alarm { cell: Cell { x: 7, y: 4 }, turn: 30 }
  trail = follow(at_home(seed, :cane_rat).after_alarm(miss_at(7, 4)).after_catch(second), 111)
  expect trail[..110].all(later => later.is_underground) and not trail[110].is_underground
}
