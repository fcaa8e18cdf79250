// What the serval hears and sees on a turn, which is all that the screen can learn of the animals.
part of hunt

pub const hearing_range = 8
const standing_sight_range = 1
const airborne_sight_range = 2

// A gust's rustle sounds like a mouse's. She can always tell a cane rat's.
pub data Rustle { cell: Cell, sounds_like: Species }

// An animal that she sees.
pub data Glimpse { cell: Cell, species: Species }

pub fn Hunt.can_hear(self, cell: Cell) -> Bool { @serval.distance(cell) <= hearing_range }

// Returns the rustles that she hears this turn: the mice's, the cane rats' and then the gusts'.
// That order breaks a tie for where her aim starts.
pub fn Hunt.rustles(self) -> List<Rustle> {
  // No rustle lies.
  claim every rustle in result {
    @wind.covers(rustle.cell) or any animal in @animals {
      animal.is_rustling and animal.cell() == rustle.cell and animal.species == rustle.sounds_like
    }
  }

  // She hears nothing beyond 8 cells, and misses no animal or gust that rustles within them.
  claim every rustle in result { @serval.distance(rustle.cell) <= 8 }
  claim every animal in @animals {
    if animal.is_rustling and @serval.distance(animal.cell()) <= 8 {
      result.has(Rustle { cell: animal.cell(), sounds_like: animal.species })
    }
  }

  claim every cell in @wind.rustles() {
    if @serval.distance(cell) <= 8 { result.has(Rustle { cell, sounds_like: :mouse }) }
  }

  // Neither a mouse nor a gust ever sounds like a cane rat.
  claim every cell: Cell {
    result.has(Rustle { cell, sounds_like: :cane_rat })
      == (@serval.distance(cell) <= 8 and any animal in @animals {
        animal.species is :cane_rat and animal.is_rustling and animal.cell() == cell
      })
  }

  of_animals = @animals
    .filter(animal => animal.is_rustling)
    .map(animal => Rustle { cell: animal.cell(), sounds_like: animal.species })
  of_gusts = @wind.rustles().map(cell => Rustle { cell, sounds_like: :mouse })
  (of_animals + of_gusts).filter(rustle => @can_hear(rustle.cell))
}

// On the ground, she sees only what's at her paws. From above the seed heads she sees a little
// more, around where she will land, but by then she's committed.
fn Hunt.can_see(self, cell: Cell) -> Bool {
  if @landing is some(target) {
    target.distance(cell) <= airborne_sight_range
  } else {
    @serval.distance(cell) <= standing_sight_range
  }
}

// Returns every animal that she sees, even where several share a cell.
pub fn Hunt.glimpses(self) -> List<Glimpse> {
  claim every cell: Cell, species: Species {
    is_in_sight = if @landing is some(target) {
      target.distance(cell) <= 2
    } else {
      @serval.distance(cell) <= 1
    }

    result.has(Glimpse { cell, species })
      == (is_in_sight
        and any animal in @animals { animal.species == species and animal.is_in(cell) })
  }

  @animals
    .filter(animal => not animal.is_underground and @can_see(animal.cell()))
    .map(animal => Glimpse { cell: animal.cell(), species: animal.species })
}

// Returns the kind of animal that shows in this cell, where a cane rat hides a mouse.
pub fn Hunt.seen_in(self, cell: Cell) -> Species? {
  spec is_rat = @glimpses().has(Glimpse { cell, species: :cane_rat })
  spec is_mouse = @glimpses().has(Glimpse { cell, species: :mouse })
  claim (result is some(:cane_rat)) == is_rat
  claim (result is some(:mouse)) == (is_mouse and not is_rat)

  if not @can_see(cell) { return none }
  if @animals.any(animal => animal.species is :cane_rat and animal.is_in(cell)) { return :cane_rat }
  if @animals.any(animal => animal.is_in(cell)) { :mouse } else { none }
}
