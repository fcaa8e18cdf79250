// One night's hunt, a turn at a time. The mice are private, so that the screen can show only what
// the serval senses.
import random { Rng }
import ./grid { Cell, Direction }
import ./meadow { Ground, Meadow, Run, den }
import ./mouse { Mouse }

pub const hearing_range = 8
const mice_per_ground = 3

pub type Hunt {
  runs: List<Run>,
  mice: List<Mouse>,
  pub readonly turn: Size = 0,
  pub readonly serval: Cell = den,
}
  // Mice stay on their runs.
  claim every mouse in @mice { @runs.has(mouse.run) and mouse.run.cells.has(mouse.cell()) }

pub type Action = wait | step(Direction)

pub table Refusal | message: Str {
  at_edge         | "The meadow ends here."
}

pub fn Hunt.new(meadow: Meadow, edit rng: Rng) -> Hunt {
  var mice = List<Mouse>()
  for ground in Ground.all {
    homeward = meadow.runs.filter(run => run.leads_to is :burrow and ground.has(run.end()))
    for _ in 0..mice_per_ground {
      run = rng.choice(homeward) else panic("each ground has a burrow")
      mice.push(Mouse.new(run, random.new(rng.next())))
    }
  }

  Hunt { runs: meadow.runs, mice }
}

// Plays one turn. An action that's refused takes no time.
pub fn Hunt.act(edit self, action: Action) {
  claim if fails { identical(self, old self) } else { @turn == old @turn + 1 }

  match action {
    :wait => {}
    :step(direction) => {
      @serval = @serval.toward(direction) else fail Refusal.at_edge
      @mice = @mice.map(mouse => mouse.after_footstep(@serval))
    }
  }

  @pass_turn()
}

fn Hunt.pass_turn(edit self) {
  @turn += 1
  @mice = @mice.map(mouse => mouse.after_turn(@runs))
}

pub fn Hunt.can_hear(self, cell: Cell) -> Bool { @serval.distance(cell) <= hearing_range }

// Returns the cells where she hears a rustle this turn.
pub fn Hunt.rustles(self) -> List<Cell> {
  // No rustle lies.
  claim every cell in result {
    any mouse in @mice { mouse.is_rustling and mouse.cell() == cell }
  }

  // She misses no mouse that rustles within her hearing.
  claim every mouse in @mice {
    if mouse.is_rustling and @can_hear(mouse.cell()) { result.has(mouse.cell()) }
  }

  @mice
    .filter(mouse => mouse.is_rustling)
    .map(mouse => mouse.cell())
    .filter(cell => @can_hear(cell))
}
