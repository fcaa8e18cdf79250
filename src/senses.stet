// What the serval hears and sees on a turn, which is all that the screen can learn of the animals.
part of hunt

pub const hearing_range = 8
const standing_sight_range = 1
const airborne_sight_range = 2

// A gust's rustle sounds like a mouse's. She can always tell a cane rat's.
pub data Rustle { cell: Cell, sounds_like: Species }

pub fn Hunt.can_hear(self, cell: Cell) -> Bool { @serval.distance(cell) <= hearing_range }

// Returns the rustles that she hears this turn: the mice's, the cane rats' and then the gusts'.
// That order breaks a tie for where her aim starts.
pub fn Hunt.rustles(self) -> List<Rustle> {
  // No rustle lies.
  claim every rustle in result {
    @wind.covers(rustle.cell) or any animal in @animals {
      animal.is_rustling and animal.cell() == rustle.cell and animal.species == rustle.sounds_like
    }
  }

  // She hears nothing beyond 8 cells, and misses no animal or gust that rustles within them.
  claim every rustle in result { @serval.distance(rustle.cell) <= 8 }
  claim every animal in @animals {
    if animal.is_rustling and @serval.distance(animal.cell()) <= 8 {
      result.has(Rustle { cell: animal.cell(), sounds_like: animal.species })
    }
  }

  claim every cell in @wind.rustles() {
    if @serval.distance(cell) <= 8 { result.has(Rustle { cell, sounds_like: :mouse }) }
  }

  // Neither a mouse nor a gust ever sounds like a cane rat.
  claim every cell: Cell {
    result.has(Rustle { cell, sounds_like: :cane_rat })
      == (@serval.distance(cell) <= 8 and any animal in @animals {
        animal.species is :cane_rat and animal.is_rustling and animal.cell() == cell
      })
  }

  of_animals = @animals
    .filter(animal => animal.is_rustling)
    .map(animal => Rustle { cell: animal.cell(), sounds_like: animal.species })
  of_gusts = @wind.rustles().map(cell => Rustle { cell, sounds_like: :mouse })
  (of_animals + of_gusts).filter(rustle => @can_hear(rustle.cell))
}

// Returns the cells where she sees an animal. On the ground, that's only at her paws. From above
// the seed heads she sees a little more, around where she will land, but by then she's committed.
pub fn Hunt.glimpses(self) -> List<Cell> {
  claim every cell: Cell {
    is_in_sight = if @landing is some(target) {
      target.distance(cell) <= 2
    } else {
      @serval.distance(cell) <= 1
    }

    result.has(cell) == (is_in_sight and any animal in @animals { animal.is_in(cell) })
  }

  in_open = @animals.filter(animal => not animal.is_underground).map(animal => animal.cell())
  if @landing is some(target) {
    in_open.filter(cell => target.distance(cell) <= airborne_sight_range)
  } else {
    in_open.filter(cell => @serval.distance(cell) <= standing_sight_range)
  }
}

// Returns those of her glimpses that are of a cane rat.
pub fn Hunt.rat_glimpses(self) -> List<Cell> {
  claim every cell: Cell {
    result.has(cell)
      == (@glimpses().has(cell)
        and any animal in @animals { animal.species is :cane_rat and animal.is_in(cell) })
  }

  @glimpses()
    .filter(cell => @animals.any(animal => animal.species is :cane_rat and animal.is_in(cell)))
}
