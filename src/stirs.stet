// The stirs that end a wait for prey, and the proofs that they're real. This is a part of hunt so
// that its claims can speak of the animals, which stay private. Its code goes by her senses alone.
part of hunt

// Prey that stirs this near can be in her reach by the time that she lands.
const stirring_range = 6

// Returns the prey that she can tell has stirred near her this turn, or the cane rat if both have.
// `before` is the hunt a turn ago, and `fading` is from `Memory.fading_rustles`. This goes by her
// senses alone, since naming a mouse that's silent, or whose rustle could be a gust's, would give
// away what the grass hides.
pub fn Hunt.stirring_prey(self, before: Hunt, fading: [Cell]) -> Species? {
  // She notices every stir within 6 cells that she can sense, and nothing else.
  spec is_any_sensed = any animal in @animals {
    cell = animal.cell()
    is_heard = animal.is_rustling and (animal.species is :cane_rat or not @wind.covers(cell))
    is_seen = animal.is_in(cell) and @serval.distance(cell) <= 1 and before.seen_in(cell) is none
    @serval.distance(cell) <= 6 and (is_heard or is_seen)
  }

  spec is_any_gone = any seen in before.glimpses() { @seen_in(seen.cell) is none }
  spec is_rat_gone = any seen in before.glimpses() {
    seen.species is :cane_rat and @seen_in(seen.cell) is not some(:cane_rat)
  }

  spec is_any_uncovered = any cell in fading {
    1 <= @serval.distance(cell) <= 6
      and @seen_in(cell) is none
      and before.wind.covers(cell)
      and not @wind.covers(cell)
  }

  claim if @landing is none {
    (result is not none) == (is_any_sensed or is_any_gone or is_rat_gone or is_any_uncovered)
  }

  claim (result is some(:cane_rat))
    == (is_rat_gone or any animal in @animals {
      animal.species is :cane_rat and animal.is_rustling and @serval.distance(animal.cell()) <= 6
    })

  if @rustles().any(rustle => rustle.sounds_like is :cane_rat and @is_near(rustle.cell)) {
    return :cane_rat
  }

  if before.glimpses().any(seen => seen.species is :cane_rat and not @glimpses().has(seen)) {
    return :cane_rat
  }

  is_heard = @rustles().any(rustle => @is_near(rustle.cell) and not @wind.covers(rustle.cell))
  is_seen =
    Set.of(@glimpses().map(seen => seen.cell)) != Set.of(before.glimpses().map(seen => seen.cell))

  // A gust stays over its own rustles until they fade, so one that it leaves behind is a mouse's.
  // She can't make it out if she or an animal is in that cell.
  is_uncovered = fading.any(cell => {
    is_hidden = cell == @serval or @seen_in(cell) is not none or @wind.covers(cell)
    @is_near(cell) and before.wind.covers(cell) and not is_hidden
  })

  if is_heard or is_seen or is_uncovered { :mouse } else { none }
}

fn Hunt.is_near(self, cell: Cell) -> Bool { @serval.distance(cell) <= stirring_range }

// She never cries wolf. If what she hears or sees on a turn makes her name an animal, then one of
// that kind has really just moved or gone down its burrow, and is within 6 cells.
pub fn stir_is_real(hunt: Hunt) -> ProofOnly<Bool> fails nothing {
  require hunt.landing is none
  claim result

  var next = copy hunt
  next.act(:wait) catch _ { return proof_only(false) }
  prove next.animals.size == hunt.animals.size and next.serval == hunt.serval
  prove every i, animal in next.animals {
    identical(animal, hunt.animals[i].after_turn(next.runs, next.turn))
  }

  // An animal that stays put makes no sound and doesn't come into sight, and no bound is silent.
  prove every i, animal in next.animals {
    if animal.cell() == hunt.animals[i].cell() {
      not animal.is_rustling and (animal.is_underground or not hunt.animals[i].is_underground)
    } else {
      animal.species is :mouse or animal.is_rustling
    }
  }

  prove every i, animal in next.animals {
    if animal.is_in(animal.cell())
        and hunt.serval.distance(animal.cell()) <= 1
        and hunt.seen_in(animal.cell()) is none {
      animal.cell() != hunt.animals[i].cell()
    }
  }

  proof lost_sightings_are_real(hunt, next)
  species = next.stirring_prey(hunt, []) else return proof_only(true)
  proof_only(has_stirred_near(hunt, next, species))
}

// While she keeps still, she loses sight of an animal only if it has stirred, and it's still near.
proof fn lost_sightings_are_real(before: Hunt, after: Hunt) {
  require before.landing is none and after.landing is none and after.serval == before.serval
  require after.animals.size == before.animals.size
  require every i, animal in after.animals { can_follow(before.animals[i], animal) }

  claim every seen in before.glimpses() {
    after.glimpses().has(seen) or has_stirred_near(before, after, seen.species)
  }

  prove every i, earlier in before.animals {
    if not earlier.is_underground and before.serval.distance(earlier.cell()) <= 1 {
      after.animals[i].is_in(earlier.cell()) or has_stirred_near(before, after, earlier.species)
    }
  }
}

spec fn has_stirred(earlier: Animal, later: Animal) -> Bool {
  later.cell() != earlier.cell() or (later.is_underground and not earlier.is_underground)
}

spec fn has_stirred_near(before: Hunt, after: Hunt, species: Species) -> Bool {
  any i, animal in after.animals {
    animal.species == species
      and i < before.animals.size
      and has_stirred(before.animals[i], animal)
      and before.serval.distance(animal.cell()) <= 6
  }
}

// The wind can't fool her. Whatever she does for the next two turns, a rustle that sounded like
// a mouse's, and is in still grass on either of them, really was one.
pub fn uncovered_rustle_is_real(
  hunt: Hunt,
  cell: Cell,
  first: Action,
  second: Action,
) -> ProofOnly<Bool> fails nothing {
  require hunt.rustles().has(Rustle { cell, sounds_like: :mouse })
  claim result

  spec is_mouse = any animal in hunt.animals {
    animal.species is :mouse and animal.is_rustling and animal.cell() == cell
  }

  prove is_mouse or hunt.wind.stays_over(cell, 2)
  var later = copy hunt
  later.act(first) catch _ { return proof_only(true) }
  prove is_mouse or later.wind.stays_over(cell, 1)
  if not later.wind.covers(cell) { return proof_only(is_mouse) }
  later.act(second) catch _ { return proof_only(true) }
  prove is_mouse or later.wind.stays_over(cell, 0)
  proof_only(is_mouse or later.wind.covers(cell))
}
