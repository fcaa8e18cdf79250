// The state of the interface, and what the player can do to it. It knows nothing of the terminal.
import ./animal { Species }
import ./game { Game, Kitten }
import ./grid { Cell, Direction }
import ./hunt { Action, Haul }
import ./memory { Memory }

const max_wait_turns = 20
const go_home = "Get back to the den before dawn."

pub type HelpPage = mice | cane_rats

pub type App {
  pub readonly seed: u32,
  pub readonly game: Game,
  pub readonly memory: Memory,
  // The cell that she's aiming at, if she is.
  pub readonly aim: Cell? = none,
  // A line about what has just happened.
  pub readonly notice: Text,
  // The page of the help that's open, if one is.
  pub readonly help: HelpPage? = :mice,
  pub readonly is_asking_to_quit: Bool = false,
}
  // However she got where she is, she knows of each burrow within two cells.
  claim every burrow in @game.sites(:burrow) {
    if @game.hunt.serval.distance(burrow) <= 2 { @memory.burrows.has(burrow) }
  }

pub fn App.new(seed: u32) -> App {
  notice = "Dusk. Walk toward some seed heads, then keep still and listen."
  game = Game.new(seed)
  var memory = Memory.new()
  memory.wake(game.hunt, game.sites(:burrow))
  App { seed, game, memory, notice }
}

// Moves her aim if she's aiming, which takes no time, and otherwise takes a step.
pub fn App.move(edit self, direction: Direction) {
  aim = @aim else return @play(:step(direction))
  if aim.toward(direction) is some(next) { @aim = next }
  @notice.clear()
}

// She keeps her aim, so she can lie in ambush.
pub fn App.wait(edit self) { @play(:wait) }

// Listens and marks, turn after turn, until prey stirs near her, she gives up or the night ends.
pub fn App.wait_for_prey(edit self) {
  require @game.outcome() is :hunting and @game.hunt.landing is none

  // It takes 1 to 20 turns, and never goes on past dawn.
  spec start = (old @game).hunt.turn
  claim 1 <= @game.hunt.turn - start <= 20 and @game.hunt.turn <= @game.night.turns

  // It's only a shortcut.
  claim if after_taps(old self, @game.hunt.turn - start) returns tapped {
    identical(self, App { ..tapped, notice: @notice })
  }

  // She waits past no stir, and stops early only for one, or for dawn.
  claim every turn in 1..@game.hunt.turn - start {
    if stir_at_tap(old self, turn) returns stir { stir is none }
  }

  claim if @game.outcome() is :hunting
      and stir_at_tap(old self, @game.hunt.turn - start) returns stir {
    (stir is not none or @game.hunt.turn == start + 20)
      and @notice == describe_wait(@game.hunt.turn - start, stir, @game)
  }

  var turns = 0, prey: Species? = none
  while prey is none and turns < max_wait_turns {
    invariant 0 <= turns <= 20 and @game.hunt.turn == start + turns

    // She can always play another turn, and so far it has been just like tapping.
    invariant @game.outcome() is :hunting and @game.hunt.landing is none
    invariant if after_taps(old self, turns) returns tapped { identical(self, tapped) }
    invariant if turns == 0 {
      prey is none
    } else {
      if stir_at_tap(old self, turns) returns stir { stir == prey }
    }

    // She has waited past no stir.
    invariant every turn in 1..turns {
      if stir_at_tap(old self, turn) returns stir { stir is none }
    }

    before = copy @game.hunt
    @wait()
    turns += 1

    // Dawn keeps its own notice, and it's too late for a player to mark anything.
    if @game.outcome() is not :hunting { return }
    @mark_rustles()
    prey = @game.hunt.stirring_prey(before, @memory.fading_rustles())
  }

  @notice = describe_wait(turns, prey, @game)
}

// The model for those claims, which the game never runs: what Space and then `m` do, this many
// times over. `m` does nothing once the night has ended.
fn after_taps(app: App, count: Int) -> App {
  if count <= 0 { return copy app }
  var next = after_taps(app, count - 1)
  next.wait()
  if next.game.outcome() is :hunting { next.mark_rustles() }
  next
}

// Returns the prey that she senses on the last of those turns.
fn stir_at_tap(app: App, count: Int) -> Species? {
  (before, after) = (after_taps(app, count - 1), after_taps(app, count))
  after.game.hunt.stirring_prey(before.game.hunt, after.memory.fading_rustles())
}

// Her aim starts on the nearest of the freshest rustles in reach.
pub fn App.take_aim(edit self) {
  hunt = @game.hunt
  nearest = @memory.rustles.filter_map(heard => {
    cells = heard.map(rustle => rustle.cell)
    cells.filter(cell => hunt.can_reach(cell)).min_by(cell => hunt.serval.distance(cell))
  })

  @aim = nearest.first() else hunt.serval
  @notice = "Aim where a mouse will be in two turns. It runs one cell a turn."
}

pub fn App.stop_aiming(edit self) {
  @aim = none
  @notice.clear()
}

pub fn App.leap(edit self, target: Cell) {
  @play(:pounce(target))
  if @game.hunt.landing is not none { @aim = none }
}

pub fn App.mark_rustles(edit self) {
  count = @memory.mark_rustles(@game.hunt)
  @notice = if count > 0 {
    "Marked {count.with_noun("rustle", "rustles")}."
  } else {
    "There's no new rustle in still grass to mark."
  }
}

pub fn App.toggle_mark(edit self, cell: Cell) { @memory.toggle_mark(cell) }

// The help always opens at its first page.
pub fn App.toggle_help(edit self) {
  @help = if @help is none { :mice } else { none }
}

pub fn App.turn_help(edit self, direction: Direction) {
  @help = if direction is :east | :south { :cane_rats } else { :mice }
}

pub fn App.close_help(edit self) { @help = none }

pub fn App.ask_to_quit(edit self) { @is_asking_to_quit = true }
pub fn App.stop_asking_to_quit(edit self) { @is_asking_to_quit = false }

// After a night has ended, starts the next one, or a new meadow if the game is over.
pub fn App.carry_on(edit self) {
  if @game.is_over() {
    self = App { ..App.new(@seed +% 1), help: none }
    return
  }

  night = @game.next_night() else panic("a game that isn't over has another night")
  @game.begin_night(night)
  @memory.wake(@game.hunt, @game.sites(:burrow))
  @notice = if night is :third {
    "Dusk again. Each kitten now needs {night.appetite} meals. Watch for cane rats! ? tells more."
  } else {
    "Dusk again. The runs are the same, but each kitten now needs {night.appetite} meals."
  }
}

fn App.play(edit self, action: Action) {
  before = Tally.of(@game)
  @game.act(action) catch refusal {
    @notice = refusal.message
    return
  }

  @memory.observe(@game.hunt, @game.sites(:burrow))
  @notice = describe_turn(before, @game)
  if @game.outcome() is not :hunting { @aim = none }
}

// The counts that tell what a turn has changed.
type Tally { caught: Haul, delivered: Haul, misses: Size }

fn Tally.of(game: Game) -> Tally {
  Tally { caught: game.hunt.caught, delivered: game.delivered, misses: game.misses }
}

fn describe_turn(before: Tally, after: Game) -> Text {
  hunt = after.hunt
  match after.outcome() {
    :hunting => {}
    :hungry => return "Dawn finds a kitten hungry, and she must lead them to another meadow."
    :fed if after.is_over() =>
      return "You win! Three sleek kittens are ready to learn the runs themselves."
    :fed => return "All three are fed, and fall asleep in a heap."
  }

  if hunt.landing is not none { return "She soars above the seed heads..." }
  if after.delivered != before.delivered { return "The kittens tumble out and eat." }

  if after.misses > before.misses {
    miss = if hunt.glimpses().is_empty() { "Only grass." } else { "Missed by a whisker!" }
    return "{miss} The mice that heard will favor other runs."
  }

  catch_count = hunt.caught.count() - before.caught.count()
  cheer = if catch_count == 0 {
    ""
  } else if catch_count == 1 {
    "Got it! "
  } else {
    "{catch_count} at once! "
  }

  short = meals_short(after)
  if short <= 0 { return "{cheer}That's enough for all three. {go_home}" }
  if catch_count > 0 { "{cheer}The kittens need {short} more." } else { "" }
}

// Returns how many more meals she has to catch tonight, which is negative if she has some to spare.
fn meals_short(game: Game) -> Int {
  game.night.appetite * Kitten.all.size - game.hunt.caught.meals()
}

fn describe_wait(turns: Int, prey: Species?, after: Game) -> Text {
  news = match prey {
    some(:mouse) => "A mouse!"
    some(:cane_rat) => "A cane rat!"
    none => "Nothing came."
  }

  reminder = if meals_short(after) <= 0 { " {go_home}" } else { "" }
  "Waited {turns.with_noun("turn", "turns")}. {news}{reminder}"
}
