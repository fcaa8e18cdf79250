// Players for tests. They know only what the screen shows: seed heads, rustles, gusts, marks and
// the animals that she sees.
import ./app { App }
import ./game { Kitten, Night }
import ./grid { Cell, Direction }
import ./hunt { Rustle }
import ./meadow { Ground, den }

pub type Tactic =
  | at_the_rustle   // leap at the sound itself
  | straight_ahead  // suppose that the mouse keeps going straight
  | along_marks     // mark every rustle, and leap only where the marks lead
  | mice_only       // the same, but never at a cane rat
  | counting_mice   // as mice_only, but leave a ground once its four mice are caught
  | ambush          // mark nothing, and leap at a seed patch when a mouse is 1 or 2 steps from it
  | patient_ambush  // the same, but only at exactly 2 steps
  | rat_ambush      // as patient_ambush, and also when a cane rat comes down 4 steps from the patch

// Plays until the night is won or lost. Only this function asks which tactic it is.
pub fn play_night(edit app: App, tactic: Tactic) {
  match tactic {
    :at_the_rustle => mark_and_leap(edit app, mice_heard)
    :straight_ahead => mark_and_leap(edit app, straight_ahead_of_mice)
    :along_marks => hunt_both_animals(edit app)
    :mice_only => mark_and_leap(edit app, mice_along_marks)
    :counting_mice => hunt_and_count_mice(edit app)
    :ambush => lie_in_wait(edit app, patches_near_mice)
    :patient_ambush => lie_in_wait(edit app, patches_ahead_of_mice)
    :rat_ambush => lie_in_wait(edit app, patches_ahead_of_both)
  }
}

// Plays until the game is over.
pub fn play_game(seed: u32, tactic: Tactic) -> App {
  var app = App.new(seed)
  loop {
    play_night(edit app, tactic)
    if app.game.is_over() { return app }
    app.carry_on()
  }
}

// Plays along its marks until the dusk of this night.
pub fn at_dusk(seed: u32, night: Night) -> App {
  var app = App.new(seed)
  while app.game.night != night {
    play_night(edit app, :along_marks)
    if app.game.is_over() { panic("it lost meadow {seed} before that night") }
    app.carry_on()
  }

  app
}

// Goes round the middles of the grounds, marks every rustle, and leaps at its `targets`.
fn mark_and_leap(edit app: App, targets: fn(App) -> List<Cell>) {
  var round = Round.of_middles()
  while app.game.outcome() is :hunting {
    app.mark_rustles()
    round.play_turn(edit app, targets)
  }
}

fn hunt_both_animals(edit app: App) {
  var round = Round.of_middles()

  // Any landing would send a ground's cane rat to hide, so its first round is for rats alone, with
  // one leap in each ground.
  while app.game.outcome() is :hunting and app.game.night.has_rats and round.is_first() {
    is_landing = app.game.hunt.landing is not none
    app.mark_rustles()
    round.play_turn(edit app, rats_along_marks)
    if is_landing { round.move_on() }
  }

  while app.game.outcome() is :hunting {
    app.mark_rustles()
    round.play_turn(edit app, now => rats_along_marks(now) + mice_along_marks(now))
  }
}

fn hunt_and_count_mice(edit app: App) {
  var round = Round.of_middles(), mice_left = Map.of(Ground.all, ground => (ground, 4))
  while app.game.outcome() is :hunting {
    if mice_left.any((_, left) => left > 0) {
      while mice_left.get(round.post().ground) == 0 { round.move_on() }
    }

    earlier_mice = app.game.hunt.caught.mice
    app.mark_rustles()
    round.play_turn(edit app, mice_along_marks)

    hunt = app.game.hunt
    for ground, edit left in mice_left {
      if ground.has(hunt.serval) { left -= hunt.caught.mice - earlier_mice }
    }
  }
}

// Goes round the seed patches, and marks nothing. `targets` is also given the mice that she sensed
// the turn before.
fn lie_in_wait(edit app: App, targets: fn(App, [Cell]) -> List<Cell>) {
  var round = Round.of_patches(app), last_sensed = List<Cell>()
  while app.game.outcome() is :hunting {
    sensed = sensed_mice(app)
    round.play_turn(edit app, now => targets(now, last_sensed))
    last_sensed = sensed
  }
}

type Post { ground: Ground, cell: Cell }

// Where a bot listens: at each of the `posts` in turn, from within `range` cells. It moves on after
// `patience` turns with no chance to leap.
type Round { posts: List<Post>, range: Int, patience: Int, visits: Size = 0, idle_turns: Size = 0 }

fn Round.of_middles() -> Round {
  posts = Ground.all.map(ground => Post { ground, cell: middle_of(ground) })
  Round { posts, range: 2, patience: 36 }
}

fn Round.of_patches(app: App) -> Round {
  clockwise: [Ground; 4] = [:fig_tree, :termite_hill, :dry_creek, :reed_bed]
  posts = clockwise.map(ground => Post { ground, cell: nearest_patch(app, ground) })
  Round { posts, range: 3, patience: 25 }
}

fn Round.post(self) -> Post { @posts[@visits % @posts.size] }
fn Round.is_first(self) -> Bool { @visits < @posts.size }
fn Round.move_on(edit self) { (@visits, @idle_turns) = (@visits + 1, 0) }

// Lands, takes her catch home or walks to the post. Once there, it leaps at the first of the
// `targets` that's in reach, or else listens.
fn Round.play_turn(edit self, edit app: App, targets: fn(App) -> List<Cell>) {
  hunt = app.game.hunt
  has_enough = hunt.caught.meals() >= app.game.night.appetite * Kitten.all.size
  if hunt.landing is not none {
    app.wait()
  } else if has_enough or app.game.is_carrying_rat() {
    app.move(heading(hunt.serval, den))
  } else if hunt.serval.distance(@post().cell) > @range {
    app.move(heading(hunt.serval, @post().cell))
  } else if targets(app).first_where(cell => hunt.can_reach(cell)) is some(target) {
    app.leap(target)
    @idle_turns = 0
  } else {
    app.wait()
    @idle_turns += 1
    if @idle_turns == @patience { @move_on() }
  }
}

pub fn middle_of(ground: Ground) -> Cell { Cell { x: ground.left + 8, y: ground.top + 4 } }

// Returns the ground's seed patch that's fewest steps from the den, or the western one in a tie.
fn nearest_patch(app: App, ground: Ground) -> Cell {
  patches = app.game.sites(:seeds).keys().filter(cell => ground.has(cell))
  patches.min_by(cell => (cell.steps_to(den), cell.x, cell.y)) else panic("each ground has seeds")
}

pub fn heading(from: Cell, to: Cell) -> Direction {
  if (to.x - from.x).abs() > (to.y - from.y).abs() {
    if to.x > from.x { :east } else { :west }
  } else {
    if to.y > from.y { :south } else { :north }
  }
}

// Returns the cells that show a mouse's rustle in still grass this turn.
fn mice_heard(app: App) -> List<Cell> {
  hunt = app.game.hunt
  hunt.rustles().map(rustle => rustle.cell).filter(cell => {
    app.memory.echo_in(cell)?.sounds_like is some(:mouse) and not hunt.wind.covers(cell)
  })
}

// Returns each step of a mouse that she has just heard from end to end, as its two cells.
fn steps(app: App) -> List<(Cell, Cell)> {
  [_, earlier, ..] = app.memory.rustles else return []
  mice_heard(app).filter_map(now => {
    before = try earlier.first_where(rustle => rustle.cell.steps_to(now) == 1)
    (before.cell, now)
  })
}

// Returns where those mice would be in two turns, if they kept going straight.
fn straight_ahead_of_mice(app: App) -> List<Cell> {
  steps(app)
    .filter_map(((before, now)) => Cell.at(3 * now.x - 2 * before.x, 3 * now.y - 2 * before.y))
}

// Returns where the marks will take them in two turns.
fn mice_along_marks(app: App) -> List<Cell> {
  steps(app).filter_map(((before, now)) => follow_marks(app, before, now, 2))
}

// Returns where the cane rats came down, among one turn's rustles.
pub fn rat_cells(heard: [Rustle]) -> List<Cell> {
  heard.filter(rustle => rustle.sounds_like is :cane_rat).map(rustle => rustle.cell)
}

// Returns each bound that she has just heard from end to end, as where it began and came down.
fn bounds(app: App) -> List<(Cell, Cell)> {
  [fresh, earlier, ..] = app.memory.rustles.map(rat_cells) else return []
  fresh.filter_map(now => (try earlier.first_where(cell => cell.steps_to(now) == 2), now))
}

// Returns where the marks will take those cane rats in two turns.
fn rats_along_marks(app: App) -> List<Cell> {
  bounds(app).filter_map(((before, now)) => {
    between = Cell { x: (before.x + now.x) / 2, y: (before.y + now.y) / 2 }
    follow_marks(app, between, now, 4)
  })
}

// Returns the marked cell that's this many steps on from `now`, for an animal that was `behind`.
fn follow_marks(app: App, behind: Cell, now: Cell, step_count: Int) -> Cell? {
  var from = behind, here = now
  for _ in 0..step_count { (from, here) = (here, try only_way_on(app, from, here)) }
  here
}

// Returns the next marked cell, unless the run ends here or there's a choice.
fn only_way_on(app: App, from: Cell, here: Cell) -> Cell? {
  if app.game.sites(:seeds).has(here) or app.memory.burrows.has(here) { return none }
  ways = Direction.all.filter_map(direction => here.toward(direction))
  [way] = ways.filter(cell => cell != from and app.memory.marks.has(cell)) else return none
  way
}

// Returns the cells where she hears a mouse in still grass this turn, or sees one, but no cane rat.
fn sensed_mice(app: App) -> List<Cell> {
  hunt = app.game.hunt
  cells = mice_heard(app) + hunt.glimpses().map(seen => seen.cell)
  cells.filter(cell => hunt.seen_in(cell) is not some(:cane_rat))
}

// Returns the seed patches that a mouse is one of these `gaps` from, in steps. A mouse doesn't
// count if one was nearer last turn, since it's probably leaving.
fn approached_patches(app: App, gaps: [Int], last_sensed: [Cell]) -> List<Cell> {
  sensed = sensed_mice(app)
  app.game.sites(:seeds).keys().filter(patch => sensed.any(mouse => {
    gap = mouse.steps_to(patch)
    gaps.has(gap) and last_sensed.all(earlier => earlier.steps_to(patch) >= gap)
  }))
}

fn patches_near_mice(app: App, last_sensed: [Cell]) -> List<Cell> {
  approached_patches(app, [1, 2], last_sensed)
}

fn patches_ahead_of_mice(app: App, last_sensed: [Cell]) -> List<Cell> {
  approached_patches(app, [2], last_sensed)
}

// Returns the seed patches that a cane rat has come down 4 steps from, having been farther off.
fn patches_ahead_of_rats(app: App) -> List<Cell> {
  app.game.sites(:seeds).keys().filter(patch => bounds(app)
    .any(((before, now)) => { now.steps_to(patch) == 4 and before.steps_to(patch) > 4 }))
}

fn patches_ahead_of_both(app: App, last_sensed: [Cell]) -> List<Cell> {
  patches_ahead_of_mice(app, last_sensed) + patches_ahead_of_rats(app)
}
