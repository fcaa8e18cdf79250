// The meadow: four hunting grounds around the den, each with its own network of runs.
import random { Rng }
import ./grid { Cell, Direction }

pub const den = Cell { x: 19, y: 9 }

pub table Ground | title: Str      | left: Int | top: Int {
  fig_tree       | "Fig Tree Flat" | 1         | 0
  termite_hill   | "Termite Hill"  | 21        | 0
  reed_bed       | "Reed Bed"      | 1         | 10
  dry_creek      | "Dry Creek"     | 21        | 10
}

const ground_width = 17
const ground_height = 9

pub fn Ground.has(self, cell: Cell) -> Bool {
  @left <= cell.x < @left + ground_width and @top <= cell.y < @top + ground_height
}

pub type Site = burrow | seeds

// A run as it's traveled in one direction, from a burrow to a seed patch or back. It's an even
// number of steps long and never doubles back, so a cane rat's bounds are whole, and reach its end.
pub data Run { cells: List<Cell>, leads_to: Site }
  where cells.size >= 2 and every i in 1..cells.size { cells[i - 1].steps_to(cells[i]) == 1 },
    cells.size % 2 == 1 and every i in 2..cells.size { cells[i - 2].steps_to(cells[i]) == 2 }

pub fn Run.start(self) -> Cell { @cells[0] }
pub fn Run.end(self) -> Cell { @cells[@cells.size - 1] }

// Each run is listed twice, once in each direction.
pub data Meadow { runs: List<Run> }

pub fn Meadow.new(edit rng: Rng) -> Meadow {
  var runs = List<Run>()
  for ground in Ground.all {
    for cells in dig_network(ground, edit rng) {
      runs.push(Run { cells, leads_to: :seeds })
      runs.push(Run { cells: cells.reversed(), leads_to: :burrow })
    }
  }

  Meadow { runs }
}

pub fn Meadow.sites(self, site: Site) -> Set<Cell> {
  Set.of(@runs.filter(run => run.leads_to == site).map(run => run.end()))
}

pub fn Meadow.run_cells(self) -> Set<Cell> { Set.of(@runs.flat_map(run => run.cells)) }

// Runs bend only at every second row and column, so two of them never lie side by side, and a
// player's marks show which way each one goes.
const stride = 2
const min_site_spacing = 6
const max_run_cells = 19
const tries_per_run = 20

// Joins each of two burrows to each of two seed patches, and one of those pairs a second time.
// Returns each run's cells, starting at its burrow.
fn dig_network(ground: Ground, edit rng: Rng) -> List<List<Cell>> {
  loop {
    if try_network(ground, edit rng) is some(network) { return network }
  }
}

// Returns none if the earlier runs leave no room for a later one.
fn try_network(ground: Ground, edit rng: Rng) -> List<List<Cell>>? {
  sites = place_sites(ground, edit rng)
  var taken = Set.of(sites), network = List<List<Cell>>()
  for (burrow, seeds) in [(0, 2), (0, 3), (1, 2), (1, 3), (0, 2)] {
    cells = try dig_run(ground, sites[burrow], sites[seeds], taken, edit rng)
    taken.extend(cells)
    network.push(cells)
  }

  network
}

// Returns four cells that are well apart.
fn place_sites(ground: Ground, edit rng: Rng) -> List<Cell> {
  var sites = List<Cell>()
  while sites.size < 4 {
    x = ground.left + stride * rng.below(ground_width.ceil_div(stride))
    y = ground.top + stride * rng.below(ground_height.ceil_div(stride))
    site = Cell { x, y }
    if sites.all(other => other.steps_to(site) >= min_site_spacing) { sites.push(site) }
  }

  sites
}

fn dig_run(ground: Ground, from: Cell, to: Cell, taken: Set<Cell>, edit rng: Rng) -> List<Cell>? {
  for _ in 0..tries_per_run {
    if wander(ground, from, to, taken, edit rng) is some(cells) { return cells }
  }

  none
}

// Wanders toward `to` through free cells. Returns none if it gets stuck or takes too long.
fn wander(ground: Ground, from: Cell, to: Cell, taken: Set<Cell>, edit rng: Rng) -> List<Cell>? {
  var cells: List<Cell> = [from], here = from, heading: Direction? = none
  while here != to {
    if cells.size >= max_run_cells { return none }

    var ways = List<(Direction, Cell, Cell)>(), weights = List<F64>()
    for direction in Direction.all {
      middle = here.toward(direction) else continue
      next = middle.toward(direction) else continue
      is_free = not taken.has(middle) and (next == to or not taken.has(next))
      if not ground.has(next) or not is_free or cells.has(next) { continue }

      // Bends are favored, since a straight run can be hunted without learning it.
      pull = if next.steps_to(to) < here.steps_to(to) { 5.0 } else { 1.0 }
      ways.push((direction, middle, next))
      weights.push(if heading == direction { pull } else { 2.0 * pull })
    }

    (direction, middle, next) = ways[try rng.weighted(weights)]
    cells.extend([middle, next])
    (here, heading) = (next, direction)
  }

  cells
}
