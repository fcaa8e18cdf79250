import ./bot { rat_cells }
import ./meadow { Site }

fn hunt_for(seed: Int, has_rats: Bool = false) -> Hunt {
  var rng = random.new(seed)
  meadow = Meadow.new(edit rng)
  Hunt.new(meadow, 10, has_rats, edit rng)
}

test "each ground starts the night with four mice, all underground" (seed: Int) {
  mice = hunt_for(seed).animals
  expect Ground.all.all(ground => mice.count(mouse => ground.has(mouse.cell())) == 4)
  expect mice.all(mouse => mouse.is_underground and not mouse.is_rustling)
}

fn is_at_burrow(mouse: Animal) -> Bool {
  mouse.run.leads_to is :burrow and mouse.cell() == mouse.run.end()
}

// Checks the rules against what can be seen from outside a mouse, over a turn with no pounce.
fn check_turn(before: Hunt, after: Hunt) {
  expect after.animals.size == before.animals.size
  var moved_to = List<Cell>()
  for i, mouse in after.animals {
    steps = before.animals[i].cell().steps_to(mouse.cell())
    expect steps <= 1 and after.runs.any(run => run.cells.has(mouse.cell()))
    if steps == 1 { moved_to.push(mouse.cell()) }
  }

  for cell in after.rustles().map(rustle => rustle.cell) {
    expect (moved_to.has(cell) or after.wind.covers(cell)) and after.serval.distance(cell) <= 8
  }
}

test "mice keep to the runs, and each rustle is a mouse on the move or a gust" (
  seed: Int,
  steps: List<Direction?>,
) {
  var hunt = hunt_for(seed)
  for step in steps {
    for _ in 0..3 {
      before = hunt
      hunt.act(if step is some(direction) { :step(direction) } else { :wait }) catch _ { continue }
      check_turn(before, hunt)
    }
  }
}

test "no mouse moves near her while she walks, and those farther off do" {
  var hunt = hunt_for(1), near_count = 0, far_moves = 0
  for _ in 0..10 { hunt.act(:wait) }
  for _ in 0..19 {
    before = hunt
    hunt.act(:step(:west))
    for i, mouse in before.animals {
      has_moved = hunt.animals[i].cell() != mouse.cell()
      if not mouse.is_underground and mouse.cell().distance(hunt.serval) <= 5 {
        expect not has_moved
        near_count += 1
      } else if has_moved {
        far_moves += 1
      }
    }
  }

  expect near_count > 0 and far_moves > 0
}

test "she can't leave the meadow, and trying takes no time" {
  var hunt = hunt_for(1)
  for _ in 0..9 { hunt.act(:step(:north)) }
  expect hunt.act(:step(:north)) fails :at_edge
  expect hunt.turn == 9 and hunt.serval == Cell { x: 19, y: 0 }
}

fn Hunt.after_waiting(self, turns: Int) -> Hunt {
  var later = copy self
  for _ in 0..turns { later.act(:wait) }
  later
}

fn Hunt.after_pounce(self, target: Cell) -> Hunt {
  var later = copy self
  later.act(:pounce(target))
  later.after_waiting(1)
}

// Returns a hunt with just one mouse, which will move on each of the next four turns. The serval
// has been put on the mouse's cell without a sound.
fn lone_mouse(seed: Int) -> Hunt {
  var hunt = hunt_for(seed)
  hunt.animals.truncate(1)
  while hunt.animals[0].is_underground { hunt.act(:wait) }
  hunt.serval = hunt.animals[0].cell()
  hunt
}

fn Hunt.mouse_in(self, turns: Int) -> Cell { @after_waiting(turns).animals[0].cell() }

test "a pounce catches where the mouse will be in two turns, and nowhere else" (seed: Int) {
  hunt = lone_mouse(seed)
  for turns in 0..=4 {
    target = hunt.mouse_in(turns)
    landed = hunt.after_pounce(target)
    expect landed.serval == target and landed.turn == hunt.turn + 2
    expect (landed.caught.mice, landed.animals.size) == if turns == 2 { (1, 0) } else { (0, 1) }
  }
}

test "two mice in the landing cell are both caught" {
  var hunt = lone_mouse(1)
  hunt.animals.push(hunt.animals[0])
  expect hunt.after_pounce(hunt.mouse_in(2)).caught.mice == 2
}

test "a mouse that's down its burrow is safe" {
  var hunt = hunt_for(1)
  mouse = hunt.after_waiting(2).animals.first_where(each => each.is_underground) else panic("none")
  hunt.serval = mouse.cell()
  expect hunt.after_pounce(mouse.cell()).caught.mice == 0
}

// Returns a hunt whose one mouse is `gap` cells before this kind of site, and the site's cell. The
// serval has been put there without a sound.
fn nearing(site: Site, gap: Int, seed: Int) -> (Hunt, Cell) {
  var hunt = lone_mouse(seed)
  loop {
    run = hunt.animals[0].run
    if run.leads_to == site and hunt.animals[0].is_in(run.cells[run.cells.size - 1 - gap]) {
      return (Hunt { ..hunt, serval: run.end() }, run.end())
    }

    hunt.act(:wait)
  }
}

// Returns the run that the mouse is on after this many turns.
fn Hunt.run_in(self, turns: Int) -> Run { @after_waiting(turns).animals[0].run }

test "a leap at the seeds catches a mouse that's two cells before them" (seed: Int) {
  (hunt, patch) = nearing(:seeds, 2, seed)
  expect hunt.after_pounce(patch).caught.mice == 1
}

test "a leap at the seeds misses a mouse that's one cell before them, and alarms it" (seed: Int) {
  (start, patch) = nearing(:seeds, 1, seed)
  var hunt = start
  hunt.act(:pounce(patch))
  expect hunt.animals[0].is_in(patch)
  hunt.act(:wait)
  expect hunt.caught.mice == 0 and hunt.animals[0].cell().steps_to(patch) == 1
  expect hunt.glimpses() == [Glimpse { cell: hunt.animals[0].cell(), species: :mouse }]
  expect hunt.animals[0].heard == [Alarm { cell: patch, turn: hunt.turn }]
}

test "a leap at the first cell of its next run catches that mouse" (seed: Int) {
  (hunt, patch) = nearing(:seeds, 1, seed)
  onward = hunt.run_in(3)
  expect onward.start() == patch and hunt.after_pounce(onward.cells[1]).caught.mice == 1
}

test "a mouse that has just entered the seeds runs on, a cell a turn" (seed: Int) {
  (hunt, patch) = nearing(:seeds, 0, seed)
  onward = hunt.run_in(1)
  expect onward.start() == patch
  expect hunt.mouse_in(1) == onward.cells[1] and hunt.mouse_in(2) == onward.cells[2]
}

test "a step keeps a mouse on the seeds for four turns, and no longer" (seed: Int) {
  (start, patch) = nearing(:seeds, 0, seed)
  var hunt = start
  for action in [Action.step(:east), :wait, :wait, :wait] {
    hunt.act(action)
    expect hunt.animals[0].is_in(patch) and not hunt.animals[0].is_rustling
  }

  expect hunt.mouse_in(1).steps_to(patch) == 1
}

test "a mouse leaves the seeds at once, even after two misses on them" (seed: Int) {
  (start, patch) = nearing(:seeds, 1, seed)
  var hunt = start
  for _ in 0..2 { hunt.raise(Alarm { cell: patch, turn: hunt.turn }) }
  expect hunt.animals[0].heard.size == 2
  expect hunt.mouse_in(1) == patch and hunt.mouse_in(2).steps_to(patch) == 1
}

test "a mouse can be caught as it enters a burrow, and then it's down for 2 to 6 turns" (
  seed: Int,
) {
  (hunt, burrow) = nearing(:burrow, 2, seed)
  expect hunt.after_pounce(burrow).caught.mice == 1
  expect hunt.after_waiting(1).after_pounce(burrow).caught.mice == 0

  is_down = List.filled_by(7, turn => hunt.after_waiting(3 + turn).animals[0].is_underground)
  expect is_down.find(false) is some(rest_turns) and 2 <= rest_turns <= 6
}

test "a frozen mouse runs on when she springs" {
  var hunt = lone_mouse(1)
  (now, ahead) = (hunt.mouse_in(0), hunt.mouse_in(2))
  hunt.act(:step(:east))
  expect hunt.mouse_in(2) == now
  expect hunt.after_pounce(now).caught.mice == 0 and hunt.after_pounce(ahead).caught.mice == 1
}

test "a landing freezes the mice within five cells for four turns, whether or not she catches one" {
  var near_count = 0, far_moves = 0, catches = 0, misses = 0
  for seed in 0..5 {
    hunt = hunt_for(seed).after_waiting(10)
    for prey in hunt.after_waiting(2).animals {
      for target in [prey.cell(), prey.run.start()] {
        landed = Hunt { ..hunt, serval: target }.after_pounce(target)
        trail = List.filled_by(5, turn => landed.after_waiting(turn + 1))
        for i, mouse in landed.animals {
          still_turns = trail.find_where(later => later.animals[i].cell() != mouse.cell()) else 5
          if not mouse.is_underground and mouse.cell().distance(target) <= 5 {
            expect if is_at_burrow(mouse) { still_turns >= 4 } else { still_turns == 4 }
            near_count += 1
          } else if not is_at_burrow(mouse) {
            expect still_turns == 0
            far_moves += 1
          }
        }

        if landed.caught.mice > 0 { catches += 1 } else { misses += 1 }
      }
    }
  }

  expect near_count > 0 and far_moves > 0 and catches > 0 and misses > 0
}

test "she can leap four cells, and can't change her mind in the air" {
  var hunt = hunt_for(1)
  expect hunt.act(:pounce(Cell { x: 24, y: 9 })) fails :out_of_reach
  hunt.act(:pounce(Cell { x: 23, y: 9 }))
  expect hunt.act(each(Action.step(:north), Action.pounce(den))) fails :in_the_air
  expect hunt.after_waiting(1).serval == Cell { x: 23, y: 9 }
}

test "a miss alarms the mice within seven cells, and a catch alarms none" (seed: Int) {
  var hunt = lone_mouse(seed)
  (behind, ahead) = (hunt.mouse_in(0), hunt.mouse_in(2))
  hunt.animals.extend(hunt_for(seed).animals.filter(mouse => mouse.cell().distance(behind) > 2))
  expect hunt.after_pounce(ahead).animals.all(mouse => mouse.heard.is_empty())

  missed = hunt.after_pounce(behind)
  expect missed.misses.size == 1 and missed.animals[0].heard == missed.misses
  for mouse in missed.animals {
    expect mouse.heard.size == if mouse.cell().distance(behind) <= 7 { 1 } else { 0 }
  }
}

// Returns the runs that each mouse takes, in order, while she paces this way for 300 turns.
fn routes(seed: Int, pacing: [Action]) -> List<List<Run>> {
  var hunt = hunt_for(seed), taken = List.filled(Ground.all.size * mice_per_ground, List<Run>())
  for turn in 0..300 {
    hunt.act(pacing[turn % pacing.size]) catch :at_edge { hunt.act(:wait) }
    for i, mouse in hunt.animals {
      if taken[i].last() != mouse.run { taken[i].push(mouse.run) }
    }
  }

  taken
}

test "where she walks and lurks delays the mice, but never changes which runs they take" {
  seed = each(0..5)
  undisturbed = routes(seed, [:wait])
  direction = each(Direction.all)
  stalked = routes(seed, [:step(direction), :wait, :wait, :wait, :wait, :wait, :wait, :wait])
  for i, runs in stalked { expect runs.size > 3 and runs == undisturbed[i][..runs.size] }
}

test "no mouse dodges a pounce, even as it sets out toward her target" {
  var hunt = hunt_for(each(0..3)), chances = 0
  for _ in 0..40 {
    (next, last) = (hunt.after_waiting(1), hunt.after_waiting(2))
    for prey in last.animals.filter(mouse => not mouse.is_underground) {
      target = prey.cell()
      var lurking = Hunt { ..hunt, serval: target }
      lurking.act(:pounce(target))
      expect lurking.animals.map(mouse => mouse.cell()) == next.animals.map(mouse => mouse.cell())

      lurking.act(:wait)
      spared = last.animals.filter(mouse => not mouse.is_in(target))
      expect lurking.animals.map(mouse => mouse.cell()) == spared.map(mouse => mouse.cell())
      expect lurking.caught.mice == last.animals.size - spared.size
      if prey.run.cells[1..3].has(target) { chances += 1 }
    }

    hunt = next
  }

  expect chances > 0
}

// How many turns the mice of one ground spend above it, over the next 40.
fn Hunt.traffic_in(self, ground: Ground) -> Int {
  var later = copy self, count = 0
  for _ in 0..40 {
    later.act(:wait)
    count += later.animals.count(mouse => not mouse.is_underground and ground.has(mouse.cell()))
  }

  count
}

test "a few misses spoil a hunting ground for a time, and leave a far one as it was" {
  var calm = 0, spoiled = 0, recovered = 0
  for seed in 0..20 {
    var hunt = hunt_for(seed)
    hunt.serval = Cell { x: 9, y: 4 }
    for (x, y) in [(6, 3), (9, 5), (12, 3), (9, 3)] { hunt = hunt.after_pounce(Cell { x, y }) }

    undisturbed = hunt_for(seed).after_waiting(28)
    expect hunt.after_waiting(20).traffic_in(:dry_creek) == undisturbed.traffic_in(:dry_creek)
    calm += undisturbed.traffic_in(:fig_tree)
    spoiled += hunt.after_waiting(20).traffic_in(:fig_tree)
    recovered += hunt.after_waiting(90).traffic_in(:fig_tree)
  }

  expect spoiled < calm / 2 and recovered > calm * 3 / 4
}

fn Hunt.rats(self) -> List<Animal> { @animals.filter(animal => animal.species is :cane_rat) }

test "cane rats start one to a ground, down a burrow, and leave the mice and wind as they were" (
  seed: Int,
) {
  hunt = hunt_for(seed, has_rats: true)
  expect Ground.all.all(ground => hunt.rats().count(rat => ground.has(rat.cell())) == 1)
  expect hunt.rats().all(rat => rat.is_underground)

  (with_rats, without) = (hunt.after_waiting(40), hunt_for(seed).after_waiting(40))
  expect without.rats().is_empty() and with_rats.wind.rustles() == without.wind.rustles()
  expect with_rats.animals[..16].map(mouse => mouse.cell())
    == without.animals.map(mouse => mouse.cell())
}

// Returns an animal that has just moved to this step of `run`, or that's down the burrow there.
fn placed(species: Species, run: Run, step: Int) -> Animal {
  home = Run { cells: run.cells.reversed(), leads_to: :burrow }
  var animal = Animal.new(species, home, random.new(1))
  while animal.cell() != run.cells[step] { animal = animal.after_turn([run], 0) }
  animal
}

// Returns a straight run, from a burrow in column 0 to seeds in column 12.
fn along_row(y: grid.Row) -> Run {
  Run { cells: List.filled_by(13, x => Cell { x, y }), leads_to: :seeds }
}

// Returns a hunt in still air, with one animal at each of these cells, on a run along its row. One
// in column 0 is down its burrow.
fn staged(animals: [(Species, Cell)], serval: Cell) -> Hunt {
  outward = animals.map(((_, cell)) => along_row(cell.y))
  Hunt {
    runs: outward + outward.map(run => Run { cells: run.cells.reversed(), leads_to: :burrow }),
    animals: animals.map(((species, cell)) => placed(species, along_row(cell.y), cell.x)),
    wind: Wind.new(0, random.new(1)),
    serval,
  }
}

fn at(x: grid.Column, y: grid.Row) -> Cell { Cell { x, y } }

test "a leap at the fourth cell ahead of a cane rat catches it, and no mouse hears that" {
  var hunt = staged([(:cane_rat, at(2, 4)), (:mouse, at(4, 7))], at(6, 2))
  hunt.act(:pounce(at(6, 4)))
  expect hunt.animals[0].is_in(at(4, 4))
  hunt.act(:wait)
  expect hunt.caught == Haul { rats: 1 } and hunt.caught.meals() == 3 and hunt.misses.is_empty()
  expect hunt.animals is [mouse] and mouse.is_in(at(6, 7)) and mouse.heard.is_empty()
}

test "a leap at the cell that a cane rat bounds over misses, and alarms and freezes both animals" {
  hunt = staged([(:cane_rat, at(2, 4)), (:mouse, at(3, 7))], at(6, 2)).after_pounce(at(5, 4))
  expect hunt.caught == Haul {}
    and hunt.glimpses() == [Glimpse { cell: at(6, 4), species: :cane_rat }]
  expect hunt.animals.all(animal => animal.heard == [Alarm { cell: at(5, 4), turn: 2 }])
  expect hunt.after_waiting(4).animals.map(animal => animal.cell()) == [at(6, 4), at(5, 7)]
  expect hunt.after_waiting(5).animals.map(animal => animal.cell()) == [at(8, 4), at(6, 7)]
}

test "no other cell of a cane rat's run catches it" {
  x = each(2, 3, 4, 5, 7, 8)
  expect staged([(:cane_rat, at(2, 4))], at(5, 3)).after_pounce(at(x, 4)).caught == Haul {}
}

test "a cane rat and a mouse pass through each other, and are both caught in the landing cell" {
  hunt = staged([(:cane_rat, at(2, 4)), (:mouse, at(4, 4))], at(6, 2))
  expect hunt.after_pounce(at(6, 4)).caught == Haul { mice: 1, rats: 1 }
  expect hunt.after_waiting(3).animals.map(animal => animal.cell()) == [at(8, 4), at(7, 4)]
}

test "a catch on turn 50 keeps a cane rat down until turn 130, if it's within seven cells" {
  near = Hunt {
    ..staged([(:mouse, at(5, 4)), (:cane_rat, at(0, 4))], at(7, 2)),
    turn: 48,
  }.after_pounce(at(7, 4))

  expect near.turn == 50 and near.caught == Haul { mice: 1 }
  for turns in 0..=79 { expect near.after_waiting(turns).animals[0].is_underground }
  expect near.after_waiting(80).animals[0].is_in(at(2, 4))

  far = Hunt { ..staged([(:mouse, at(6, 4)), (:cane_rat, at(0, 4))], at(8, 2)), turn: 48 }
  landed = far.after_pounce(at(8, 4))
  expect landed.caught == Haul { mice: 1 } and landed.animals[0].is_underground
  expect landed.animals[0].heard.is_empty()
  for turns in 0..8 {
    expect landed.after_waiting(turns).animals[0].cell()
      == far.after_waiting(2 + turns).animals[1].cell()
  }

  expect landed.after_waiting(5).animals[0].cell() != at(0, 4)
}

test "a step keeps a cane rat on the seeds for four turns, and otherwise it bounds on at once" {
  var hunt = staged([(:cane_rat, at(12, 4))], at(18, 4))
  expect hunt.after_waiting(1).animals[0].is_in(at(10, 4))
  for action in [Action.step(:west), :wait, :wait, :wait] {
    hunt.act(action)
    expect hunt.animals[0].is_in(at(12, 4)) and hunt.rustles().is_empty()
  }

  hunt.act(:wait)
  expect hunt.animals[0].is_in(at(10, 4))
  expect hunt.rustles() == [Rustle { cell: at(10, 4), sounds_like: :cane_rat }]
}

// Checks the cane rats against what can be seen from outside them, over any turn.
fn check_rats(before: Hunt, after: Hunt) {
  var came_down = List<Cell>()
  for rat in after.rats() {
    ground = Ground.all.first_where(each => each.has(rat.cell())) else panic("it left the grounds")
    [earlier] = before.rats().filter(each => ground.has(each.cell())) else panic("it isn't alone")
    expect earlier.cell().steps_to(rat.cell()) is 0 | 2
    expect after.runs.any(run => run.cells.has(rat.cell()))
    if rat.cell() != earlier.cell() { came_down.push(rat.cell()) }
  }

  expect rat_cells(after.rustles()) == came_down.filter(cell => after.serval.distance(cell) <= 8)
}

test "cane rats keep to the runs, two cells at a time, and just their bounds sound like them" (
  seed: Int,
) {
  var hunt = Hunt { ..hunt_for(seed, has_rats: true), serval: at(9, 4) }, rng = random.new(seed)
  for _ in 0..100 {
    before = hunt
    action: Action = match rng.below(20) {
      0 => :step(Direction.all[rng.below(4)])
      1 => :pounce(at(rng.between(6, 12), rng.between(2, 6)))
      else => :wait
    }

    hunt.act(action) catch _ { continue }
    check_rats(before, hunt)
  }
}
