// What the serval remembers: the last few turns' rustles, the player's marks and the burrows that
// she has come across.
import ./animal { Species }
import ./grid { Cell }
import ./hunt { Hunt, Rustle }

const rustle_turns = 3
const burrow_sight_range = 2

pub type Memory {
  // The rustles of each recent turn, newest first.
  pub readonly rustles: List<List<Rustle>> = [],
  pub readonly marks: Set<Cell> = Set(),
  pub readonly burrows: Set<Cell> = Set(),
}

pub fn Memory.new() -> Memory { Memory {} }

// Call this once after each turn.
pub fn Memory.observe(edit self, hunt: Hunt, burrows: Set<Cell>) {
  // She remembers this turn's rustles and the two turns' before, and finds only the burrows nearby.
  claim @rustles == [hunt.rustles()] + (old @rustles).first_items(2)
  claim has_found(old @burrows, @burrows, hunt.serval, burrows)
  claim @marks == old @marks

  @rustles.insert(0, hunt.rustles())
  @rustles.truncate(rustle_turns)
  @find_burrows(hunt.serval, burrows)
}

// Call this as each night begins.
pub fn Memory.wake(edit self, hunt: Hunt, burrows: Set<Cell>) {
  claim @rustles.is_empty()
  claim has_found(old @burrows, @burrows, hunt.serval, burrows)
  claim @marks == old @marks

  @rustles.clear()
  @find_burrows(hunt.serval, burrows)
}

fn Memory.find_burrows(edit self, serval: Cell, burrows: Set<Cell>) {
  claim has_found(old @burrows, @burrows, serval, burrows)

  for burrow in burrows {
    if serval.distance(burrow) <= burrow_sight_range { @burrows.add(burrow) }
  }
}

spec fn has_found(earlier: Set<Cell>, known: Set<Cell>, serval: Cell, burrows: Set<Cell>) -> Bool {
  every cell: Cell {
    known.has(cell) == (earlier.has(cell) or (burrows.has(cell) and serval.distance(cell) <= 2))
  }
}

// A rustle that she heard `age` turns ago.
pub data Echo { age: Size, sounds_like: Species }

// Returns the freshest rustle that she remembers in this cell, or the cane rat's in a tie.
pub fn Memory.echo_in(self, cell: Cell) -> Echo? {
  claim every age, heard in @rustles {
    if heard.any(rustle => rustle.cell == cell) { result is some(echo) and echo.age <= age }
  }

  claim if result is some(echo) {
    heard = @rustles[echo.age]
    heard.has(Rustle { cell, sounds_like: echo.sounds_like })
      and (echo.sounds_like is :cane_rat) == heard.has(Rustle { cell, sounds_like: :cane_rat })
  }

  age = try @rustles.find_where(heard => heard.any(rustle => rustle.cell == cell))
  is_rat = @rustles[age].has(Rustle { cell, sounds_like: :cane_rat })
  Echo { age, sounds_like: if is_rat { :cane_rat } else { :mouse } }
}

// Returns the cells whose freshest rustle is from an earlier turn, and sounded like a mouse's.
pub fn Memory.fading_rustles(self) -> List<Cell> {
  claim every cell: Cell {
    result.has(cell)
      == (@echo_in(cell) is some(echo) and echo.age > 0 and echo.sounds_like is :mouse)
  }

  @rustled_cells().filter(cell => @echo_in(cell) is some(Echo { age: 1.., sounds_like: :mouse }))
}

fn Memory.rustled_cells(self) -> List<Cell> {
  @rustles.flat_map(heard => heard).map(rustle => rustle.cell)
}

// Marks the rustles that haven't faded, apart from those under a gust, which may be only the wind.
// Returns how many marks are new.
pub fn Memory.mark_rustles(edit self, hunt: Hunt) -> Int {
  claim every cell: Cell {
    @marks.has(cell)
      == ((old @marks).has(cell) or (@echo_in(cell) is not none and not hunt.wind.covers(cell)))
  }

  earlier = @marks.size
  @marks.extend(@rustled_cells().filter(cell => not hunt.wind.covers(cell)))
  @marks.size - earlier
}

pub fn Memory.toggle_mark(edit self, cell: Cell) {
  if @marks.has(cell) { @marks.retain(mark => mark != cell) } else { @marks.add(cell) }
}
