// A player for tests. It knows only what the screen shows: seed heads, rustles, gusts, marks and
// the animals that she sees.
import ./app { App }
import ./game { Kitten, Night }
import ./grid { Cell, Direction }
import ./meadow { Ground, den }

pub type Tactic =
  | at_the_rustle   // leap at the sound itself
  | straight_ahead  // suppose that the mouse keeps going straight
  | along_marks     // mark every rustle, and leap only where the marks lead
  | mice_only       // the same, but never at a cane rat
  | counting_mice   // as mice_only, but leave a ground once its four mice are caught
  | ambush          // mark nothing, and leap at a seed patch when a mouse is 1 or 2 steps from it
  | patient_ambush  // the same, but only at exactly 2 steps
  | rat_ambush      // as patient_ambush, and also when a cane rat comes down 4 steps from the patch

// Where it listens: at each of the `posts` in turn, from within `range` cells. It moves on after
// `patience` turns with no chance to leap.
type Round { posts: List<Cell>, range: Int, patience: Int }

const clockwise: [Ground; 4] = [:fig_tree, :termite_hill, :dry_creek, :reed_bed]

fn Tactic.is_ambush(self) -> Bool { self is :ambush | :patient_ambush | :rat_ambush }

fn round_for(app: App, tactic: Tactic) -> Round {
  if tactic.is_ambush() {
    Round { posts: clockwise.map(ground => nearest_patch(app, ground)), range: 3, patience: 25 }
  } else {
    Round { posts: Ground.all.map(middle_of), range: 2, patience: 36 }
  }
}

// Plays until the night is won or lost.
pub fn play_night(edit app: App, tactic: Tactic) {
  round = round_for(app, tactic)
  var visits = 0, idle_turns = 0, last_sensed = List<Cell>()
  var mice_left = List.filled(Ground.all.size, 4)
  while app.game.outcome() is :hunting {
    hunt = app.game.hunt
    if tactic is :counting_mice and mice_left.any(left => left > 0) {
      while mice_left[visits % mice_left.size] == 0 { (visits, idle_turns) = (visits + 1, 0) }
    }

    // Any landing would send a ground's cane rat to hide, so its first round is for rats alone.
    is_after_rats = tactic is :along_marks and app.game.night.has_rats and visits < round.posts.size
    has_enough = hunt.caught.meals() >= app.game.night.appetite * Kitten.all.size
    goal = if has_enough or app.game.is_carrying_rat() {
      den
    } else {
      round.posts[visits % round.posts.size]
    }

    sensed = sensed_mice(app)
    if not tactic.is_ambush() { app.mark_rustles() }
    if hunt.landing is not none {
      app.wait()
      if is_after_rats { visits += 1 }
      if Ground.all.find_where(ground => ground.has(app.game.hunt.serval)) is some(ground) {
        mice_left[ground] -= app.game.hunt.caught.mice - hunt.caught.mice
      }
    } else if hunt.serval.distance(goal) > if goal == den { 0 } else { round.range } {
      app.move(heading(hunt.serval, goal))
    } else if choose_target(app, tactic, is_after_rats, last_sensed) is some(target) {
      app.leap(target)
      idle_turns = 0
    } else {
      app.wait()
      idle_turns += 1
      if idle_turns == round.patience { (visits, idle_turns) = (visits + 1, 0) }
    }

    last_sensed = sensed
  }
}

// Plays until the game is over.
pub fn play_game(seed: u32, tactic: Tactic) -> App {
  var app = App.new(seed)
  loop {
    play_night(edit app, tactic)
    if app.game.is_over() { return app }
    app.carry_on()
  }
}

// Plays along its marks until the dusk of this night.
pub fn at_dusk(seed: u32, night: Night) -> App {
  var app = App.new(seed)
  while app.game.night != night {
    play_night(edit app, :along_marks)
    if app.game.is_over() { panic("it lost meadow {seed} before that night") }
    app.carry_on()
  }

  app
}

pub fn middle_of(ground: Ground) -> Cell { Cell { x: ground.left + 8, y: ground.top + 4 } }

// Returns the ground's seed patch that's fewest steps from the den, or the western one in a tie.
fn nearest_patch(app: App, ground: Ground) -> Cell {
  patches = app.game.sites(:seeds).keys().filter(cell => ground.has(cell))
  patches.min_by(cell => (cell.steps_to(den), cell.x, cell.y)) else panic("each ground has seeds")
}

pub fn heading(from: Cell, to: Cell) -> Direction {
  if (to.x - from.x).abs() > (to.y - from.y).abs() {
    if to.x > from.x { :east } else { :west }
  } else {
    if to.y > from.y { :south } else { :north }
  }
}

// Returns the cells where she hears a mouse in still grass this turn, or sees one.
fn sensed_mice(app: App) -> List<Cell> {
  hunt = app.game.hunt
  rats = hunt.rat_rustles() + hunt.rat_glimpses()
  sensed = hunt.rustles().filter(cell => not hunt.wind.covers(cell)) + hunt.glimpses()
  sensed.filter(cell => not rats.has(cell))
}

fn choose_target(app: App, tactic: Tactic, is_after_rats: Bool, last_sensed: [Cell]) -> Cell? {
  cells = match tactic {
    :ambush => approached_patches(app, [1, 2], last_sensed)
    :patient_ambush => approached_patches(app, [2], last_sensed)
    :rat_ambush => approached_patches(app, [2], last_sensed) + patches_ahead_of_rats(app)
    :along_marks => if is_after_rats {
      rat_targets(app)
    } else {
      rat_targets(app) + targets(app, tactic)
    }
    :at_the_rustle | :straight_ahead | :mice_only | :counting_mice => targets(app, tactic)
  }

  cells.first_where(cell => app.game.hunt.can_reach(cell))
}

// Returns the seed patches that a mouse is one of these `gaps` from, in steps. A mouse doesn't
// count if one was nearer last turn, since it's probably leaving.
fn approached_patches(app: App, gaps: [Int], last_sensed: [Cell]) -> List<Cell> {
  sensed = sensed_mice(app)
  app.game.sites(:seeds).keys().filter(patch => sensed.any(mouse => {
    gap = mouse.steps_to(patch)
    gaps.has(gap) and last_sensed.all(earlier => earlier.steps_to(patch) >= gap)
  }))
}

// Returns each bound that she has just heard from end to end, as where it began and came down.
fn bounds(app: App) -> List<(Cell, Cell)> {
  [fresh, earlier, ..] = app.memory.rat_rustles else return []
  fresh.filter_map(now => (try earlier.first_where(cell => cell.steps_to(now) == 2), now))
}

// Returns the seed patches that a cane rat has come down 4 steps from, having been farther off.
fn patches_ahead_of_rats(app: App) -> List<Cell> {
  app.game.sites(:seeds).keys().filter(patch => bounds(app)
    .any(((before, now)) => { now.steps_to(patch) == 4 and before.steps_to(patch) > 4 }))
}

// Returns where it expects each cane rat that has just come down to be in two turns.
fn rat_targets(app: App) -> List<Cell> {
  bounds(app).filter_map(((before, now)) => {
    var from = Cell { x: (before.x + now.x) / 2, y: (before.y + now.y) / 2 }, here = now
    for _ in 0..4 { (from, here) = (here, try only_way_on(app, from, here)) }
    here
  })
}

// Returns where it expects each mouse that has just rustled to be in two turns.
fn targets(app: App, tactic: Tactic) -> List<Cell> {
  [fresh, earlier, ..] = app.memory.rustles else return []
  rats = app.game.hunt.rat_rustles()
  fresh
    .filter(cell => not app.game.hunt.wind.covers(cell) and not rats.has(cell))
    .filter_map(now => {
      if tactic is :at_the_rustle { return now }
      before = try earlier.first_where(cell => cell.steps_to(now) == 1)
      if tactic is :straight_ahead {
        return Cell.at(3 * now.x - 2 * before.x, 3 * now.y - 2 * before.y)
      }

      only_way_on(app, now, try only_way_on(app, before, now))
    })
}

// Returns the next marked cell, unless the run ends here or there's a choice.
fn only_way_on(app: App, from: Cell, here: Cell) -> Cell? {
  if app.game.sites(:seeds).has(here) or app.memory.burrows.has(here) { return none }
  ways = Direction.all.filter_map(direction => here.toward(direction))
  [way] = ways.filter(cell => cell != from and app.memory.marks.has(cell)) else return none
  way
}
