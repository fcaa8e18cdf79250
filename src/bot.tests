// A player for tests. It knows only what the screen shows: seed heads, rustles, gusts and marks.
import ./app { App }
import ./game { Kitten }
import ./grid { Cell, Direction }
import ./meadow { Ground, den }

pub type Tactic =
  | at_the_rustle   // leap at the sound itself
  | straight_ahead  // suppose that the mouse keeps going straight
  | along_marks     // mark every rustle, and leap only where the marks lead

// It gives up on a hunting ground after this many turns with no chance to leap.
const patience = 35

// Plays until the night is won or lost.
pub fn play_night(edit app: App, tactic: Tactic) {
  var visits = 0, idle_turns = 0
  while app.game.outcome() is :hunting {
    hunt = app.game.hunt
    goal = if hunt.caught >= app.game.night.appetite * Kitten.all.size {
      den
    } else {
      middle_of(Ground.all[visits % Ground.all.size])
    }

    app.mark_rustles()
    if hunt.landing is not none {
      app.wait()
    } else if hunt.serval.distance(goal) > if goal == den { 0 } else { 2 } {
      app.move(heading(hunt.serval, goal))
    } else if targets(app, tactic).first_where(cell => hunt.can_reach(cell)) is some(target) {
      app.leap(target)
      idle_turns = 0
    } else {
      app.wait()
      idle_turns += 1
      if idle_turns > patience { (visits, idle_turns) = (visits + 1, 0) }
    }
  }
}

// Plays until the game is over.
pub fn play_game(seed: u32, tactic: Tactic) -> App {
  var app = App.new(seed)
  loop {
    play_night(edit app, tactic)
    if app.game.is_over() { return app }
    app.carry_on()
  }
}

fn middle_of(ground: Ground) -> Cell { Cell { x: ground.left + 8, y: ground.top + 4 } }

pub fn heading(from: Cell, to: Cell) -> Direction {
  if (to.x - from.x).abs() > (to.y - from.y).abs() {
    if to.x > from.x { :east } else { :west }
  } else {
    if to.y > from.y { :south } else { :north }
  }
}

// Returns where it expects each mouse that has just rustled to be in two turns.
fn targets(app: App, tactic: Tactic) -> List<Cell> {
  [fresh, earlier, ..] = app.memory.rustles else return []
  fresh.filter(cell => not app.game.hunt.wind.covers(cell)).filter_map(now => {
    if tactic is :at_the_rustle { return now }
    before = try earlier.first_where(cell => cell.steps_to(now) == 1)
    if tactic is :straight_ahead {
      return Cell.at(3 * now.x - 2 * before.x, 3 * now.y - 2 * before.y)
    }

    only_way_on(app, now, try only_way_on(app, before, now))
  })
}

// Returns the next marked cell, unless the mouse may stop here or there's a choice.
fn only_way_on(app: App, from: Cell, here: Cell) -> Cell? {
  if app.game.sites(:seeds).has(here) or app.memory.burrows.has(here) { return none }
  ways = Direction.all.filter_map(direction => here.toward(direction))
  [way] = ways.filter(cell => cell != from and app.memory.marks.has(cell)) else return none
  way
}
