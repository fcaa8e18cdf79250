// What the serval remembers: the last few turns' rustles, the player's marks and the burrows that
// she has come across.
import ./grid { Cell }
import ./hunt { Hunt }

const rustle_turns = 3
const burrow_sight_range = 2

pub type Memory {
  // The rustles of each recent turn, newest first.
  pub readonly rustles: List<List<Cell>> = [],
  // Those of them that were a cane rat's.
  pub readonly rat_rustles: List<List<Cell>> = [],
  pub readonly marks: Set<Cell> = Set(),
  pub readonly burrows: Set<Cell> = Set(),
}

pub fn Memory.new() -> Memory { Memory {} }

// Call this once after each turn.
pub fn Memory.observe(edit self, hunt: Hunt, burrows: Set<Cell>) {
  // She remembers this turn's rustles and the two turns' before, and finds only the burrows nearby.
  claim @rustles == [hunt.rustles()] + (old @rustles).first_items(2)
  claim @rat_rustles == [hunt.rat_rustles()] + (old @rat_rustles).first_items(2)
  claim has_found(old @burrows, @burrows, hunt.serval, burrows)
  claim @marks == old @marks

  @rustles.insert(0, hunt.rustles())
  @rustles.truncate(rustle_turns)
  @rat_rustles.insert(0, hunt.rat_rustles())
  @rat_rustles.truncate(rustle_turns)
  @find_burrows(hunt.serval, burrows)
}

// Call this as each night begins.
pub fn Memory.wake(edit self, hunt: Hunt, burrows: Set<Cell>) {
  claim @rustles.is_empty() and @rat_rustles.is_empty()
  claim has_found(old @burrows, @burrows, hunt.serval, burrows)
  claim @marks == old @marks

  @rustles.clear()
  @rat_rustles.clear()
  @find_burrows(hunt.serval, burrows)
}

fn Memory.find_burrows(edit self, serval: Cell, burrows: Set<Cell>) {
  claim has_found(old @burrows, @burrows, serval, burrows)

  for burrow in burrows {
    if serval.distance(burrow) <= burrow_sight_range { @burrows.add(burrow) }
  }
}

spec fn has_found(earlier: Set<Cell>, known: Set<Cell>, serval: Cell, burrows: Set<Cell>) -> Bool {
  every cell: Cell {
    known.has(cell) == (earlier.has(cell) or (burrows.has(cell) and serval.distance(cell) <= 2))
  }
}

// Returns how many turns ago this cell last rustled, or none if that has faded.
pub fn Memory.rustle_age(self, cell: Cell) -> Int? { @rustles.find_where(cells => cells.has(cell)) }

// The same, for a cane rat's rustles alone.
pub fn Memory.rat_rustle_age(self, cell: Cell) -> Int? {
  @rat_rustles.find_where(cells => cells.has(cell))
}

// Returns the cells whose freshest rustle is from an earlier turn, and isn't a cane rat's.
pub fn Memory.fading_rustles(self) -> List<Cell> {
  claim every cell: Cell {
    result.has(cell)
      == (@rustle_age(cell) is some(age) and age > 0 and @rat_rustle_age(cell) != age)
  }

  @rustles.flat_map(cells => cells).filter(cell => {
    age = @rustle_age(cell)
    age != 0 and age != @rat_rustle_age(cell)
  })
}

// Marks the rustles that haven't faded, apart from those under a gust, which may be only the wind.
// Returns how many marks are new.
pub fn Memory.mark_rustles(edit self, hunt: Hunt) -> Int {
  claim every cell: Cell {
    @marks.has(cell)
      == ((old @marks).has(cell) or (@rustle_age(cell) is not none and not hunt.wind.covers(cell)))
  }

  earlier = @marks.size
  for cells in @rustles {
    @marks.extend(cells.filter(cell => not hunt.wind.covers(cell)))
  }

  @marks.size - earlier
}

pub fn Memory.toggle_mark(edit self, cell: Cell) {
  if @marks.has(cell) { @marks.retain(mark => mark != cell) } else { @marks.add(cell) }
}
