fn meadow_for(seed: Int) -> Meadow {
  var rng = random.new(seed)
  Meadow.new(edit rng)
}

test "each ground has two burrows, two seed patches and five runs, and not the den" (seed: Int) {
  meadow = meadow_for(seed)
  for ground in Ground.all {
    expect meadow.sites(:burrow).count(cell => ground.has(cell)) == 2
    expect meadow.sites(:seeds).count(cell => ground.has(cell)) == 2
    expect meadow.runs.count(run => run.leads_to is :seeds and ground.has(run.start())) == 5
    expect not ground.has(den)
  }
}

test "a run joins a burrow and a seed patch, in one ground" (seed: Int) {
  meadow = meadow_for(seed)
  for run in meadow.runs {
    expect meadow.sites(if run.leads_to is :burrow { :seeds } else { :burrow }).has(run.start())
    expect Ground.all.any(ground => run.cells.all(cell => ground.has(cell)))
  }
}

test "wherever a run ends, there's the way back and another way" (seed: Int) {
  meadow = meadow_for(seed)
  for run in meadow.runs {
    back = run.cells.reversed()
    expect meadow.runs.any(other => other.cells == back)
    expect meadow.runs.any(other => other.start() == run.end() and other.cells != back)
  }
}

test "runs don't touch, except at their ends" (seed: Int) {
  outward = meadow_for(seed).runs.filter(run => run.leads_to is :seeds)
  for i, run in outward {
    for other in outward[..i] {
      for cell in run.cells[1..run.cells.size - 1] {
        expect other.cells[1..other.cells.size - 1].all(near => near.steps_to(cell) > 1)
      }
    }
  }
}

test "a seed always gives the same meadow, and another seed gives another" {
  expect meadow_for(7) == meadow_for(7) and meadow_for(7) != meadow_for(8)
}

test "a run is an even number of steps long, and bends only where a cane rat comes down" (
  seed: Int,
) {
  for run in meadow_for(seed).runs {
    expect (run.cells.size - 1) % 2 == 0
    for i in 2..run.cells.size by 2 {
      (from, to) = (run.cells[i - 2], run.cells[i])
      expect from.x == to.x or from.y == to.y
    }
  }
}
