// The stirs that end a wait for prey, and the proofs that they're real. This is a part of hunt so
// that its claims can speak of the animals, which stay private. Its code goes by her senses alone.
part of hunt

// Prey that stirs this near can be in her reach by the time that she lands.
const stirring_range = 6

// Returns the prey that she can tell has stirred near her this turn, or the cane rat if both have.
// `before` is the hunt a turn ago, and `fading` is from `Memory.fading_rustles`. NOTES.md lists the
// four ways to stir, and each has a function below. Naming a mouse that's silent, or whose rustle
// could be a gust's, would give away what the grass hides.
pub fn Hunt.stirring_prey(self, before: Hunt, fading: [Cell]) -> Species? {
  // She notices every stir that she can sense, and nothing else.
  claim if @landing is none {
    (result is not none)
      == (rustles_near(self, :cane_rat)
        or rustles_near(self, :mouse)
        or comes_into_sight(before, self)
        or goes_from_sight(before, self, :cane_rat)
        or goes_from_sight(before, self, :mouse)
        or gust_uncovers(before, self, fading))
  }

  claim (result is some(:cane_rat))
    == (rustles_near(self, :cane_rat) or goes_from_sight(before, self, :cane_rat))

  if @hears(:cane_rat) or @has_lost_sight_of(:cane_rat, before) { return :cane_rat }

  // Whatever has come into sight is a mouse, since she would have heard a cane rat's bound.
  is_mouse = @hears(:mouse)
    or @has_caught_sight(before)
    or @has_lost_sight_of(:mouse, before)
    or @has_rustle_uncovered(before, fading)

  if is_mouse { :mouse } else { none }
}

// A gust sounds like a mouse, so under one she can be sure only of a cane rat.
fn Hunt.hears(self, species: Species) -> Bool {
  @rustles().any(rustle => {
    is_certain = species is :cane_rat or not @wind.covers(rustle.cell)
    rustle.sounds_like == species and @is_near(rustle.cell) and is_certain
  })
}

fn Hunt.has_caught_sight(self, before: Hunt) -> Bool {
  @glimpses().any(seen => before.seen_in(seen.cell) is none)
}

// She can't tell that an animal has gone if another of its kind is in that cell, or a cane rat is.
fn Hunt.has_lost_sight_of(self, species: Species, before: Hunt) -> Bool {
  before.glimpses().any(seen => {
    now = @seen_in(seen.cell)
    seen.species == species and now != species and now != :cane_rat
  })
}

// A gust stays over its own rustles until they fade, so one that it leaves behind is a mouse's.
// She can't make it out if she or an animal is in that cell.
fn Hunt.has_rustle_uncovered(self, before: Hunt, fading: [Cell]) -> Bool {
  fading.any(cell => {
    is_hidden = cell == @serval or @seen_in(cell) is not none or @wind.covers(cell)
    @is_near(cell) and before.wind.covers(cell) and not is_hidden
  })
}

fn Hunt.is_near(self, cell: Cell) -> Bool { @serval.distance(cell) <= stirring_range }

// The same four ways, as the claims state them. They're kept apart from the code that they check.
spec fn rustles_near(hunt: Hunt, species: Species) -> Bool {
  any animal in hunt.animals {
    animal.species == species
      and animal.is_rustling
      and hunt.serval.distance(animal.cell()) <= 6
      and (species is :cane_rat or not hunt.wind.covers(animal.cell()))
  }
}

spec fn comes_into_sight(before: Hunt, after: Hunt) -> Bool {
  any animal in after.animals {
    cell = animal.cell()
    animal.is_in(cell) and after.serval.distance(cell) <= 1 and before.seen_in(cell) is none
  }
}

spec fn goes_from_sight(before: Hunt, after: Hunt, species: Species) -> Bool {
  any seen in before.glimpses() {
    seen.species == species and match species {
      :mouse => after.seen_in(seen.cell) is none
      :cane_rat => after.seen_in(seen.cell) is not some(:cane_rat)
    }
  }
}

spec fn gust_uncovers(before: Hunt, after: Hunt, fading: [Cell]) -> Bool {
  any cell in fading {
    1 <= after.serval.distance(cell) <= 6
      and after.seen_in(cell) is none
      and before.wind.covers(cell)
      and not after.wind.covers(cell)
  }
}

// She never cries wolf. If she names an animal, then one of that kind has really just moved or gone
// down its burrow, and is within 6 cells. The exception is a rustle that a gust uncovers, since
// that mouse moved on an earlier turn, and `uncovered_rustle_is_real` is about those.
pub fn stir_is_real(hunt: Hunt, fading: [Cell]) -> ProofOnly<Bool> fails nothing {
  require hunt.landing is none
  claim result

  var next = copy hunt
  next.act(:wait) catch _ { return proof_only(false) }
  prove next.animals.size == hunt.animals.size and next.serval == hunt.serval
  prove every i, animal in next.animals {
    identical(animal, hunt.animals[i].after_turn(next.runs, next.turn))
  }

  // An animal that stays put makes no sound and doesn't come into sight, and no bound is silent.
  prove every i, animal in next.animals {
    if animal.cell() == hunt.animals[i].cell() {
      not animal.is_rustling and (animal.is_underground or not hunt.animals[i].is_underground)
    } else {
      animal.species is :mouse or animal.is_rustling
    }
  }

  prove every i, animal in next.animals {
    if animal.is_in(animal.cell())
        and hunt.serval.distance(animal.cell()) <= 1
        and hunt.seen_in(animal.cell()) is none {
      animal.cell() != hunt.animals[i].cell()
    }
  }

  proof lost_sightings_are_real(hunt, next)
  species = next.stirring_prey(hunt, fading) else return proof_only(true)
  spec is_uncovered = species is :mouse and gust_uncovers(hunt, next, fading)
  proof_only(has_stirred_near(hunt, next, species) or is_uncovered)
}

// While she keeps still, she loses sight of an animal only if it has stirred, and it's still near.
proof fn lost_sightings_are_real(before: Hunt, after: Hunt) {
  require before.landing is none and after.landing is none and after.serval == before.serval
  require after.animals.size == before.animals.size
  require every i, animal in after.animals { can_follow(before.animals[i], animal) }

  claim every seen in before.glimpses() {
    after.glimpses().has(seen) or has_stirred_near(before, after, seen.species)
  }
}

spec fn has_stirred(earlier: Animal, later: Animal) -> Bool {
  later.cell() != earlier.cell() or (later.is_underground and not earlier.is_underground)
}

spec fn has_stirred_near(before: Hunt, after: Hunt, species: Species) -> Bool {
  any i, animal in after.animals {
    animal.species == species
      and i < before.animals.size
      and has_stirred(before.animals[i], animal)
      and before.serval.distance(animal.cell()) <= 6
  }
}

// The wind can't fool her. Whatever she does for the next two turns, a rustle that sounded like
// a mouse's, and is in still grass on either of them, really was one.
pub fn uncovered_rustle_is_real(
  hunt: Hunt,
  cell: Cell,
  first: Action,
  second: Action,
) -> ProofOnly<Bool> fails nothing {
  require hunt.rustles().has(Rustle { cell, sounds_like: :mouse })
  claim result

  spec is_mouse = any animal in hunt.animals {
    animal.species is :mouse and animal.is_rustling and animal.cell() == cell
  }

  // If it was a gust's, that gust has two turns left over the cell, then one, and then none.
  prove is_mouse or hunt.wind.stays_over(cell, 2)
  var later = copy hunt
  later.act(first) catch _ { return proof_only(true) }
  prove is_mouse or later.wind.stays_over(cell, 1)
  if not later.wind.covers(cell) { return proof_only(is_mouse) }
  later.act(second) catch _ { return proof_only(true) }
  proof_only(is_mouse or later.wind.covers(cell))
}
