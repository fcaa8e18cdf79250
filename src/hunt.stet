// One night's hunt, a turn at a time. The animals are private, so that the screen can show only
// what the serval senses. This file plays a turn, and its two parts say what she senses of it.
import random { Rng }
import ./alarm { Alarm }
import ./grid { Cell, Direction }
import ./meadow { Ground, Meadow, Run, den }
import ./animal { Animal, Species, cells_per_move, feels_footstep }
import ./wind { Wind }

part senses, stirs

pub const leap_range = 4
const mice_per_ground = 4
const meals_per_rat = 3

// A number of catches.
pub data Haul { mice: Size = 0, rats: Size = 0 }

pub fn Haul.count(self) -> Int { @mice + @rats }
pub fn Haul.meals(self) -> Int { @mice + meals_per_rat * @rats }

pub type Hunt {
  runs: List<Run>,
  animals: List<Animal>,
  pub readonly wind: Wind,
  pub readonly turn: Size = 0,
  pub readonly serval: Cell = den,
  // While she's in the air, where she will land on the next turn.
  pub readonly landing: Cell? = none,
  pub readonly caught: Haul = Haul {},
  pub readonly misses: List<Alarm> = [],
}
  // Animals stay on their runs.
  claim every animal in @animals {
    @runs.has(animal.run) and animal.run.cells.has(animal.cell())
  }

pub type Action = wait | step(Direction) | pounce(Cell)

pub table Refusal | message: Str {
  at_edge         | "The meadow ends here."
  out_of_reach    | "That's too far to leap."
  in_the_air      | "She can't turn in the air."
  too_heavy       | "The cane rat is too heavy to leap with. Take it to the den."
}

pub fn Hunt.new(meadow: Meadow, gust_percent: Int, has_rats: Bool, edit rng: Rng) -> Hunt {
  claim result.is_in(meadow) and result.wind.gust_percent == gust_percent
  claim result.turn == 0
    and result.serval == den
    and result.landing is none
    and result.caught == Haul {}
  claim every animal in result.animals { animal.heard.is_empty() and not animal.is_rustling }
  claim has_rats or every animal in result.animals { animal.species is :mouse }

  // The rats' dice are drawn last, so a meadow's mice and wind are the same with or without them.
  var animals = populate(meadow, :mouse, mice_per_ground, edit rng)
  wind = Wind.new(gust_percent, random.new(rng.next()))
  if has_rats { animals.append(populate(meadow, :cane_rat, 1, edit rng)) }
  Hunt { runs: meadow.runs, animals, wind }
}

// Returns this many animals for each hunting ground, down its burrows.
fn populate(meadow: Meadow, species: Species, per_ground: Int, edit rng: Rng) -> List<Animal> {
  var animals = List<Animal>()
  for ground in Ground.all {
    homeward = meadow.runs.filter(run => run.leads_to is :burrow and ground.has(run.end()))
    for _ in 0..per_ground {
      run = rng.choice(homeward) else panic("each ground has a burrow")
      animals.push(Animal.new(species, run, random.new(rng.next())))
    }
  }

  animals
}

pub spec fn Hunt.is_in(self, meadow: Meadow) -> Bool { @runs == meadow.runs }

// Plays one turn. An action that's refused takes no time. A pounce takes two turns: she springs in
// the first, and lands in the second, when all she can do is wait.
pub fn Hunt.act(edit self, action: Action) {
  claim if fails { identical(self, old self) } else { @turn == old @turn + 1 }

  claim @runs == old @runs and @wind.gust_percent == old @wind.gust_percent

  // Animals don't cheat. Each takes its own turn, with all of the meadow's runs to choose from, and
  // learns nothing of what she does but the sound of it.
  claim if succeeds and old @landing is none {
    every i, animal in old @animals {
      identical(@animals[i], after_sound(animal, action, @serval).after_turn(@runs, @turn))
    }
  }

  // They do so under her as well. Those that she doesn't catch then hear her land.
  claim if succeeds and old @landing is some(target) {
    identical(
      @animals,
      (old @animals)
        .map(animal => animal.after_turn(@runs, @turn))
        .filter(animal => not animal.is_in(target))
        .map(animal => after_landing(animal, target, @turn, @caught == old @caught)),
    )
  }

  // Each makes one whole move or none, and one that rustles has just moved.
  claim if succeeds and @caught == old @caught {
    every i, animal in @animals { can_follow((old @animals)[i], animal) }
  }

  claim if succeeds {
    every animal in @animals {
      any earlier in old @animals { can_follow(earlier, animal) }
    }
  }

  // A step freezes the animals near it.
  claim if succeeds and action is :step(_) {
    every i, animal in old @animals {
      if feels_footstep(animal, @serval) {
        @animals[i].cell() == animal.cell() and @animals[i].frozen_turns == 3
      }
    }
  }

  // So does a landing. They have already moved this turn, so all four turns are still to come.
  claim if succeeds and old @landing is not none {
    every animal in @animals {
      (animal.frozen_turns == 4) == feels_footstep(animal, @serval)
    }
  }

  // On the ground she moves only by a step, which is refused only at the meadow's edge.
  claim if old @landing is none {
    match action {
      :wait => succeeds and @serval == old @serval and @landing is none
      :pounce(_) => @serval == old @serval
      :step(direction) => @landing is none
        and (old @serval).toward(direction) == if fails { none } else { @serval }
    }
  }

  // She can pounce on any cell in reach, and then she's committed.
  claim if action is :pounce(target) {
    succeeds == (old @landing is none and (old @serval).distance(target) <= 4)
  }

  claim if succeeds and action is :pounce(target) { @landing == target }
  claim if old @landing is not none { succeeds == (action is :wait) }

  // She lands where she aimed, and catches exactly the animals that are there once they have moved.
  claim if succeeds and old @landing is some(target) {
    moved = (old @animals).map(animal => animal.after_turn(@runs, @turn))
    @serval == target
      and @landing is none
      and @caught.mice == old @caught.mice + count_in(moved, :mouse, target)
      and @caught.rats == old @caught.rats + count_in(moved, :cane_rat, target)
  }

  // Nothing else catches an animal, and no animal vanishes.
  claim if old @landing is none { @caught == old @caught }
  claim @animals.size + @caught.count() == old @animals.size + old @caught.count()

  // A miss is heard by the animals near it, and a turn with no landing raises no alarm.
  claim if succeeds and @caught == old @caught {
    every i, animal in @animals {
      animal.heard
        == if old @landing is some(target) and animal.cell().distance(target) <= 7 {
          (old @animals)[i].heard + [Alarm { cell: target, turn: @turn }]
        } else {
          (old @animals)[i].heard
        }
    }
  }

  // A catch is heard by the cane rats near it, and by no other animal.
  claim if @caught != old @caught {
    every animal in @animals {
      is_heard = animal.species is :cane_rat and animal.cell().distance(@serval) <= 7
      any earlier in old @animals {
        animal.heard
          == if is_heard {
            earlier.heard + [Alarm { cell: @serval, turn: @turn }]
          } else {
            earlier.heard
          }
      }
    }
  }

  // The misses that the screen shows are the real ones.
  claim @misses
    == if succeeds and old @landing is some(target) and @caught == old @caught {
      old @misses + [Alarm { cell: target, turn: @turn }]
    } else {
      old @misses
    }

  if @landing is some(target) {
    if action is not :wait { fail Refusal.in_the_air }
    @pass_turn()
    return @land(target)
  }

  match action {
    :wait => {}
    :step(direction) => @set_paws_on(@serval.toward(direction) else fail Refusal.at_edge)
    :pounce(target) => {
      if not @can_reach(target) { fail Refusal.out_of_reach }
      @landing = target
      @animals = @animals.map(animal => animal.after_spring())
    }
  }

  @pass_turn()
}

spec fn after_sound(animal: Animal, action: Action, serval: Cell) -> Animal {
  match action {
    :wait => animal
    :step(_) => animal.after_footstep(serval)
    :pounce(_) => animal.after_spring()
  }
}

spec fn after_landing(animal: Animal, target: Cell, turn: Size, is_miss: Bool) -> Animal {
  frozen = animal.after_footstep(target)
  landing = Alarm { cell: target, turn }
  if is_miss { frozen.after_alarm(landing) } else { frozen.after_catch(landing) }
}

spec fn count_in(animals: [Animal], species: Species, cell: Cell) -> Int {
  animals.count(animal => animal.species == species and animal.is_in(cell))
}

// No animal dodges. Wherever she aims, the animals do just the same as she springs.
pub fn aim_is_secret(hunt: Hunt, target: Cell, other_target: Cell) -> ProofOnly<Bool>
    fails nothing {
  claim result

  var one = copy hunt, other = copy hunt
  one.act(:pounce(target)) catch _ { return proof_only(true) }
  other.act(:pounce(other_target)) catch _ { return proof_only(true) }
  proof_only(identical(one.animals, other.animals))
}

spec fn can_follow(earlier: Animal, later: Animal) -> Bool {
  steps = earlier.cell().steps_to(later.cell())
  later.species == earlier.species
    and (steps == cells_per_move(earlier.species) or (steps == 0 and not later.is_rustling))
}

pub fn Hunt.can_reach(self, cell: Cell) -> Bool { @serval.distance(cell) <= leap_range }

fn Hunt.set_paws_on(edit self, cell: Cell) {
  @serval = cell
  @animals = @animals.map(animal => animal.after_footstep(cell))
}

fn Hunt.land(edit self, target: Cell) {
  // The animals that she takes are the ones in that cell.
  claim every animal in @animals { not animal.is_in(target) }

  // A miss leaves each animal where it was.
  claim if @caught == old @caught {
    @animals.size == old @animals.size and every i, animal in @animals {
      earlier = (old @animals)[i]
      animal.species == earlier.species
        and animal.cell() == earlier.cell()
        and animal.is_rustling == earlier.is_rustling
    }
  }

  mice = @animals.count(animal => animal.species is :mouse and animal.is_in(target))
  rats = @animals.count(animal => animal.species is :cane_rat and animal.is_in(target))
  @animals.retain(animal => not animal.is_in(target))
  @caught.mice += mice
  @caught.rats += rats
  @landing = none
  @set_paws_on(target)

  landing = Alarm { cell: target, turn: @turn }
  if mice + rats == 0 {
    @raise(landing)
  } else {
    @animals = @animals.map(animal => animal.after_catch(landing))
  }
}

fn Hunt.raise(edit self, alarm: Alarm) {
  @misses.push(alarm)
  @animals = @animals.map(animal => animal.after_alarm(alarm))
}

fn Hunt.pass_turn(edit self) {
  claim every animal in @animals { animal.frozen_turns < 4 }
  claim every i, animal in @animals { can_follow((old @animals)[i], animal) }

  @turn += 1
  @wind.blow()
  @animals = @animals.map(animal => animal.after_turn(@runs, @turn))
}
