import random
import ./bot { rat_cells }
import ./meadow { Meadow }

// Walks eight cells west and four north, and waits there, calling `on_turn` after each turn.
fn lurk(seed: Int, turns: Int, on_turn: fn(edit Memory, Hunt)) -> (Memory, Meadow) {
  var rng = random.new(seed), memory = Memory.new()
  meadow = Meadow.new(edit rng)
  var hunt = Hunt.new(meadow, 10, false, edit rng)
  for turn in 0..turns {
    hunt.act(if turn < 8 { :step(:west) } else if turn < 12 { :step(:north) } else { :wait })
    memory.observe(hunt, meadow.sites(:burrow))
    on_turn(edit memory, hunt)
  }

  (memory, meadow)
}

test "a rustle is remembered for three turns" {
  var heard = List<List<Rustle>>()
  _ = lurk(1, 60, (edit memory, hunt) => {
    heard.push(hunt.rustles())
    expect memory.rustles == heard.last_items(3).reversed()
    expect hunt.rustles().all(rustle => memory.echo_in(rustle.cell)?.age == 0)
  })
}

test "marking rustles marks only runs, however windy it is" (seed: Int) {
  var count = 0
  (learned, meadow) = lurk(seed, 80, (edit memory, hunt) => { count += memory.mark_rustles(hunt) })

  expect count == learned.marks.size and count > 0
  expect learned.marks.all(mark => meadow.runs.any(run => run.cells.has(mark)))
}

test "she finds just the burrows within two cells of her path" (seed: Int) {
  var path = List<Cell>()
  (learned, meadow) = lurk(seed, 12, (edit _memory, hunt) => path.push(hunt.serval))
  near = meadow.sites(:burrow).filter(burrow => path.any(cell => cell.distance(burrow) <= 2))
  expect learned.burrows == near
}

test "a mark can be set by hand and taken back" {
  var memory = Memory.new()
  memory.toggle_mark(Cell { x: 1, y: 1 })
  memory.toggle_mark(Cell { x: 2, y: 1 })
  memory.toggle_mark(Cell { x: 1, y: 1 })
  expect memory.marks.keys() == [Cell { x: 2, y: 1 }]
}

test "a cane rat's rustles are remembered for three turns, and forgotten at dusk" {
  var rng = random.new(1), memory = Memory.new(), heard = List<List<Rustle>>()
  var hunt = Hunt.new(Meadow.new(edit rng), 10, true, edit rng)
  while heard.count(rustles => not rat_cells(rustles).is_empty()) < 10 {
    hunt.act(:wait)
    memory.observe(hunt, Set())
    heard.push(hunt.rustles())
    expect memory.rustles == heard.last_items(3).reversed()
    for cell in rat_cells(hunt.rustles()) {
      expect memory.echo_in(cell) == Echo { age: 0, sounds_like: :cane_rat }
    }
  }

  memory.wake(hunt, Set())
  expect memory.rustles.is_empty()
}

fn rustles_of(species: Species, cells: [Cell]) -> List<Rustle> {
  cells.map(cell => Rustle { cell, sounds_like: species })
}

test "a fading rustle is the freshest in its cell, and isn't a cane rat's even in a tie" {
  cells = List.filled_by(6, x => Cell { x, y: 0 })
  [fresh, recent, oldest, tied, under_rat, over_rat] = cells else panic("there are six")
  memory = Memory {
    rustles: [
      rustles_of(:mouse, [fresh]),
      rustles_of(:mouse, [fresh, recent, tied, over_rat])
        + rustles_of(:cane_rat, [tied, under_rat]),
      rustles_of(:mouse, [oldest, under_rat]) + rustles_of(:cane_rat, [over_rat]),
    ],
  }

  expect Set.of(memory.fading_rustles()) == Set.of([recent, oldest, over_rat])
}
