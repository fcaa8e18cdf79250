// Gets the serval to a place, or gets her a catch, for tests that are about what comes next. Unlike
// a bot it cheats, by trying each leap on a copy of the hunt.
import ./bot
import ./game { Game }
import ./grid { Cell, all_cells }
import ./hunt { Action, Haul, Hunt }

// A place to listen in each of three hunting grounds, on the side toward the den.
pub const lookouts = [Cell { x: 11, y: 5 }, Cell { x: 27, y: 5 }, Cell { x: 27, y: 13 }]

// No night is longer than this.
const max_turns = 300

// Whatever a test plays on, such as a bare Game or a Player at the screen.
pub trait Hunter {
  current_hunt(self) -> Hunt
  play_all(edit self, actions: [Action])
}

pub Game is Hunter {
  fn current_hunt(self) -> Hunt { @hunt }

  fn play_all(edit self, actions: [Action]) {
    for action in actions {
      @act(action) catch refusal { panic("{refusal.message}") }
    }
  }
}

pub fn Hunter.walk_to(edit self, goal: Cell) {
  var steps = List<Action>(), here = @current_hunt().serval
  while here != goal {
    direction = bot.heading(here, goal)
    steps.push(:step(direction))
    here = here.toward(direction) else panic("the goal is in the meadow")
  }

  @play_all(steps)
}

// Listens until a leap would catch just this, and returns where to aim.
pub fn Hunter.wait_for_chance(edit self, prey: Haul) -> Cell {
  var hunt = @current_hunt()
  for turns in 0..max_turns {
    if sure_catch(hunt, prey) is some(target) {
      @play_all(List.filled(turns, Action.wait))
      return target
    }

    hunt.act(:wait)
  }

  panic("no chance came all night")
}

pub fn Hunter.catch_by_foresight(edit self, prey: Haul = Haul { mice: 1 }) {
  target = @wait_for_chance(prey)
  @play_all([:pounce(target), :wait])
}

// Returns a cell in reach where a pounce would catch just this.
fn sure_catch(hunt: Hunt, prey: Haul) -> Cell? {
  all_cells().first_where(cell => hunt.can_reach(cell) and catch_at(hunt, cell) == prey)
}

// Returns what a pounce on this cell would catch.
pub fn catch_at(hunt: Hunt, target: Cell) -> Haul {
  var trial = copy hunt
  trial.act(:pounce(target))
  trial.act(:wait)
  Haul { mice: trial.caught.mice - hunt.caught.mice, rats: trial.caught.rats - hunt.caught.rats }
}
