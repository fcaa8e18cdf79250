fn hunt_for(seed: Int) -> Hunt {
  var rng = random.new(seed)
  meadow = Meadow.new(edit rng)
  Hunt.new(meadow, edit rng)
}

// Checks the rules against what can be seen from outside a mouse, over a turn with no pounce.
fn check_turn(before: Hunt, after: Hunt) {
  expect after.mice.size == before.mice.size
  var moved_to = List<Cell>()
  for i, mouse in after.mice {
    steps = before.mice[i].cell().steps_to(mouse.cell())
    expect steps <= 1 and after.runs.any(run => run.cells.has(mouse.cell()))
    if steps == 1 { moved_to.push(mouse.cell()) }
  }

  for cell in after.rustles() {
    expect moved_to.has(cell) and after.serval.distance(cell) <= 8
  }
}

test "mice keep to the runs, and each rustle is a mouse on the move" (
  seed: Int,
  steps: List<Direction?>,
) {
  var hunt = hunt_for(seed)
  for step in steps {
    for _ in 0..3 {
      before = hunt
      hunt.act(if step is some(direction) { :step(direction) } else { :wait }) catch _ { continue }
      check_turn(before, hunt)
    }
  }
}

test "no mouse moves near her while she walks, and those farther off do" {
  var hunt = hunt_for(1), near_count = 0, far_moves = 0
  for _ in 0..10 { hunt.act(:wait) }
  for _ in 0..19 {
    before = hunt
    hunt.act(:step(:west))
    for i, mouse in before.mice {
      has_moved = hunt.mice[i].cell() != mouse.cell()
      if not mouse.is_underground and mouse.cell().distance(hunt.serval) <= 5 {
        expect not has_moved
        near_count += 1
      } else if has_moved {
        far_moves += 1
      }
    }
  }

  expect near_count > 0 and far_moves > 0
}

test "she can't leave the meadow, and trying takes no time" {
  var hunt = hunt_for(1)
  for _ in 0..9 { hunt.act(:step(:north)) }
  expect hunt.act(:step(:north)) fails :at_edge
  expect hunt.turn == 9 and hunt.serval == Cell { x: 19, y: 0 }
}
