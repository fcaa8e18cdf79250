// Returns the prey that she senses stir if she listens for one more turn.
fn Hunt.next_stir(self, fading: [Cell] = []) -> Species? {
  @after_waiting(1).stirring_prey(self, fading)
}

// Returns a hunt whose one mouse is about to step east, with or without a rustle, and the cell that
// it will enter.
fn before_step(is_rustling: Bool) -> (Hunt, Cell) {
  var hunt = staged([(:mouse, at(2, 4))], den)
  while hunt.after_waiting(1).animals[0].is_rustling != is_rustling { hunt.act(:wait) }
  (hunt, hunt.mouse_in(1))
}

// Returns an animal that's this many cells before the burrow at the west end of row 4.
fn homeward(species: Species, gap: Int) -> Animal {
  run = Run { cells: along_row(4).cells.reversed(), leads_to: :burrow }
  var animal = placed(species, along_row(4), 12)
  while animal.cell().x != gap { animal = animal.after_turn([run], 0) }
  animal
}

// Lets the wind blow until `is_found` accepts it on one turn and the next, and returns the first.
fn wind_where(is_found: fn(Wind, Wind) -> Bool) -> Wind {
  var wind = Wind.new(10, random.new(1))
  loop {
    before = wind
    wind.blow()
    if is_found(before, wind) { return before }
  }
}

// Returns a wind whose gust will cover this cell on the next turn, and rustle there or not.
fn gust_over(cell: Cell, is_rustling: Bool) -> Wind {
  wind_where((_, next) => next.covers(cell) and next.rustles().has(cell) == is_rustling)
}

// Returns a wind whose gust covers this cell, and will have moved off it on the next turn.
fn gust_leaving(cell: Cell) -> Wind {
  wind_where((now, next) => now.covers(cell) and not next.covers(cell))
}

test "a mouse's rustle and a cane rat's bound are stirs within six cells, and no farther" {
  away = each(2..=9)
  (mouse, cell) = before_step(is_rustling: true)
  rat = staged([(:cane_rat, at(2, 4))], at(4, 4 + away))
  expect Hunt { ..mouse, serval: at(cell.x, 4 + away) }.next_stir()
    == if away <= 6 { :mouse } else { none }
  expect rat.next_stir() == if away <= 6 { :cane_rat } else { none }
}

test "a silent step is a stir only if she sees it" {
  away = each(0..=6)
  (hunt, cell) = before_step(is_rustling: false)
  expect Hunt { ..hunt, serval: at(cell.x, 4 + away) }.next_stir()
    == if away <= 1 { :mouse } else { none }
}

test "under a gust she can't tell a mouse from the wind, unless she sees it" {
  (away, is_gust_rustling) = (each(0..=6), each(false, true))
  (start, cell) = before_step(is_rustling: true)
  hunt = Hunt { ..start, serval: at(cell.x, 4 + away), wind: gust_over(cell, is_gust_rustling) }
  expect hunt.after_waiting(1).rustles().has(Rustle { cell, sounds_like: :mouse })
  expect hunt.next_stir() == if away <= 1 { :mouse } else { none }
  expect Hunt { ..hunt, animals: [] }.next_stir() is none
}

test "she can tell a cane rat even under a gust" {
  hunt = staged([(:cane_rat, at(2, 4))], at(4, 10))
  expect Hunt { ..hunt, wind: gust_over(at(4, 4), each(false, true)) }.next_stir() == :cane_rat
}

test "a cane rat is named ahead of a mouse, unless it's too far" {
  (rat_row, prey) = each((9, Species.cane_rat), (10, Species.mouse))
  expect staged([(:mouse, at(2, 4)), (:cane_rat, at(2, rat_row))], at(4, 3)).next_stir() == prey
}

test "an animal that's frozen beside her doesn't stir until it runs on" {
  species = each(Species.all)
  var hunt = staged([(species, at(4, 4))], at(5, 6))
  hunt.act(:step(:north))
  for _ in 0..3 {
    expect hunt.glimpses() == [Glimpse { cell: at(4, 4), species }] and hunt.next_stir() is none
    hunt.act(:wait)
  }

  expect hunt.next_stir() == species
}

test "a mouse that slips silently out of her sight is a stir" {
  (hunt, next) = before_step(is_rustling: false)
  for behind in 2..=3 {
    expect Hunt { ..hunt, serval: at(next.x - behind, 4) }.next_stir()
      == if behind == 2 { :mouse } else { none }
  }
}

test "an animal that goes down a burrow is a stir only if she saw it" {
  (species, away) = (each(Species.all), each(0..=2))
  hunt = Hunt { ..staged([], at(away, 4)), animals: [homeward(species, 0)] }
  expect hunt.after_waiting(1).animals[0].is_underground
  expect hunt.next_stir() == if away <= 1 { species } else { none }
}

test "a cane rat that goes down a burrow is named, even if a mouse goes too or takes its place" {
  animals: List<Animal> = [homeward(:mouse, each(0, 1, 2)), homeward(:cane_rat, 0)]
  expect Hunt { ..staged([], at(0, 5)), animals }.next_stir() == :cane_rat
}

test "she can't tell that an animal has gone if its cell looks just the same" {
  burrow = at(0, 4)
  frozen = homeward(each(Species.all), 0).after_footstep(burrow)
  hunt = Hunt { ..staged([], burrow), animals: [homeward(:mouse, 0), frozen] }
  expect hunt.after_waiting(1).animals[0].is_underground and hunt.next_stir() is none
}

test "a fading rustle is a stir just as a gust moves off it, within six cells but not under her" {
  (cell, away) = (at(4, 4), each(0..=8))
  hunt = staged([], at(4, 4 + away))
  expect Hunt { ..hunt, wind: gust_leaving(cell) }.next_stir([cell])
    == if 1 <= away <= 6 { :mouse } else { none }
  expect Hunt { ..hunt, wind: gust_leaving(cell) }.next_stir([]) is none
  expect Hunt { ..hunt, wind: gust_over(cell, false) }.next_stir([cell]) is none
  expect hunt.next_stir([cell]) is none
}

test "a gust that moves off a frozen mouse beside her shows nothing new" {
  cell = at(4, 4)
  var hunt = staged([(:mouse, cell)], at(4, 6))
  hunt.act(:step(:north))
  expect Hunt { ..hunt, wind: gust_leaving(cell) }.next_stir([cell]) is none
}

test "a cane rat that bounds or goes down a burrow is named ahead of an uncovered rustle" {
  cell = at(3, 7)
  hunt = Hunt { ..staged([], at(0, 5)), animals: [homeward(:cane_rat, each(0, 6))] }
  expect Hunt { ..hunt, wind: gust_leaving(cell) }.next_stir([cell]) == :cane_rat
}
