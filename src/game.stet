// Four nights in one meadow, and the kittens that have to be fed by each dawn.
import random { Rng }
import ./grid { Cell }
import ./hunt { Action, Haul, Hunt, Refusal }
import ./meadow { Meadow, Site, den }

// `appetite` is how many meals each kitten needs.
pub table Night | appetite: Int | turns: Int | gust_percent: Int | has_rats: Bool {
  first         | 1             | 240        | 4                 | false
  second        | 2             | 260        | 7                 | false
  third         | 3             | 280        | 10                | true
  fourth        | 5             | 300        | 13                | true
}

// Each night is windier than the one before.
claim every night: Night, later: Night {
  if Int(night) < Int(later) { night.gust_percent < later.gust_percent }
}

pub table Kitten | title: Str {
  eldest         | "Moja"
  middle         | "Mbili"
  youngest       | "Tatu"
}

pub type Outcome = hunting | fed | hungry

pub type Game {
  // This is private, so that the screen can't show a run until the game is over.
  meadow: Meadow,
  pub readonly night: Night = :first,
  pub readonly hunt: Hunt,
  // The part of tonight's catch that she has brought to the den.
  pub readonly delivered: Haul = Haul {},
  // These count all nights so far.
  pub readonly pounces: Size = 0,
  pub readonly misses: Size = 0,
  dice: Rng,
}
  // The kittens eat only what she has caught.
  claim @delivered.mice <= @hunt.caught.mice and @delivered.rats <= @hunt.caught.rats
  // She's never in the air with a cane rat in her jaws.
  claim if @hunt.landing is not none { @delivered.rats == @hunt.caught.rats }
  // Every night's animals use the meadow's runs, and each night has its own wind.
  claim @hunt.is_in(@meadow) and @hunt.wind.gust_percent == @night.gust_percent
  // The runs that she has learned never change.
  claim every method { @meadow == old @meadow }

pub fn Game.new(seed: Int) -> Game {
  var dice = random.new(seed)
  meadow = Meadow.new(edit dice)
  hunt = Hunt.new(meadow, Night.first.gust_percent, Night.first.has_rats, edit dice)
  Game { meadow, hunt, dice }
}

pub fn Game.sites(self, site: Site) -> Set<Cell> { @meadow.sites(site) }

// The cells of all the runs, for the ending.
pub fn Game.revealed_runs(self) -> Set<Cell> {
  proved require @is_over()

  @meadow.run_cells()
}

// The number of meals in her jaws.
pub fn Game.carried(self) -> Int { @hunt.caught.meals() - @delivered.meals() }

pub fn Game.is_carrying_rat(self) -> Bool { @hunt.caught.rats > @delivered.rats }

// The kittens take turns, eldest first.
pub fn Game.meals(self, kitten: Kitten) -> Int { (@delivered.meals() + 2 - Int(kitten)) / 3 }

// Every meal that she brings home is eaten, and no kitten gets two more than another.
pub proof fn meals_are_shared(game: Game, one: Kitten, other: Kitten) {
  claim game.meals(:eldest) + game.meals(:middle) + game.meals(:youngest) == game.delivered.meals()
  claim game.meals(one) <= game.meals(other) + 1
}

// No meal is lost or made up, and a cane rat is three.
pub proof fn meals_add_up(game: Game) {
  spec eaten = game.meals(:eldest) + game.meals(:middle) + game.meals(:youngest)
  claim eaten + game.carried() == game.hunt.caught.mice + 3 * game.hunt.caught.rats
  claim game.carried() >= if game.is_carrying_rat() { 3 } else { 0 }
}

pub fn Game.outcome(self) -> Outcome {
  claim (result is :fed) == every kitten: Kitten { @meals(kitten) >= @night.appetite }
  claim (result is :hungry)
    == (result is not :fed and @hunt.turn >= @night.turns and @hunt.landing is none)

  if @meals(:youngest) >= @night.appetite { return :fed }

  // Dawn waits for her to land.
  if @hunt.turn >= @night.turns and @hunt.landing is none { :hungry } else { :hunting }
}

pub fn Game.act(edit self, action: Action) {
  require @outcome() is :hunting

  // No catch is lost. She keeps each one until she's at the den, and there she gives them all up.
  claim @hunt.caught.mice >= old @hunt.caught.mice and @hunt.caught.rats >= old @hunt.caught.rats
  claim @delivered == if succeeds and @hunt.serval == den { @hunt.caught } else { old @delivered }

  // The hunt goes on by one turn, and by this action alone.
  claim if fails { identical(self, old self) } else { @hunt.turn == old @hunt.turn + 1 }
  claim before Hunt.act(_, played) { played == action }

  // She's refused only what the hunt refuses, and a leap with a cane rat, at any hour of any night.
  claim succeeds == match action {
    :wait => true
    :step(direction) =>
      old @hunt.landing is none and (old @hunt.serval).toward(direction) is not none
    :pounce(target) => old @hunt.landing is none
      and (old @hunt.serval).distance(target) <= 4
      and old @hunt.caught.rats == old @delivered.rats
  }

  if action is :pounce(_) and @is_carrying_rat() { fail Refusal.too_heavy }

  earlier_misses = @hunt.misses.size
  @hunt.act(action)
  if action is :pounce(_) { @pounces += 1 }
  @misses += @hunt.misses.size - earlier_misses
  if @hunt.serval == den { @delivered = @hunt.caught }
}

pub fn Game.next_night(self) -> Night? { Night.all.get(Int(@night) + 1) }

// The game ends when a kitten goes hungry, or when they've all been fed on the last night.
pub fn Game.is_over(self) -> Bool {
  // This is what reveals the runs, so it's never true while there's hunting left to do.
  claim result == (@outcome() is :hungry or (@outcome() is :fed and @night is :fourth))

  match @outcome() {
    :hunting => false
    :fed => @next_night() is none
    :hungry => true
  }
}

// From the game's first turn until it's over, there's something to lose by quitting.
pub fn Game.is_under_way(self) -> Bool {
  (@night is not :first or @hunt.turn > 0) and not @is_over()
}

// The runs stay as they were, but there are new animals, which have heard nothing.
pub fn Game.begin_night(edit self, night: Night) {
  require @outcome() is :fed and @next_night() == night
  claim @night == night and @hunt.turn == 0 and @hunt.caught == Haul {}

  @night = night
  @delivered = Haul {}
  @hunt = Hunt.new(@meadow, night.gust_percent, night.has_rats, edit @dice)
}
