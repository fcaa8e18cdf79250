// Draws the meadow as the serval senses it. Everything has its own glyph, so color isn't needed.
import extra/tui { Color, Frame, Style }
import ./animal { Species }
import ./app { App }
import ./grid { Cell }
import ./meadow { den }

pub const columns = 2 * grid.width
pub const night_sky = Color.numbered(232)
const earshot_shade = Color.numbered(234)
const reach_shade = Color.numbered(237)
const mark_shade = Color.numbered(52)

pub table Sign      | glyph: Str | color: u8 | is_bold: Bool {
  serval            | "@ "       | 214       | true
  serval_over_mouse | "@~"       | 214       | true
  serval_over_rat   | "@O"       | 214       | true
  mouse             | "o~"       | 218       | true
  rat               | "O~"       | 210       | true
  leaping           | "/\\"      | 214       | true
  landing           | "><"       | 214       | true
  aim               | "[]"       | 231       | true
  miss              | "xx"       | 167       | false
  rustle            | "**"       | 229       | true
  recent_rustle     | "++"       | 186       | false
  old_rustle        | "--"       | 144       | false
  rat_rustle        | "##"       | 216       | true
  recent_rat_rustle | "=="       | 180       | false
  old_rat_rustle    | "~~"       | 145       | false
  den               | "^^"       | 215       | true
  seeds             | "YY"       | 178       | false
  burrow            | "()"       | 173       | false
  gust              | "//"       | 73        | false
  mark              | "░░"       | 137       | false
  marked_run        | "▓▓"       | 107       | false
  unmarked_run      | "::"       | 250       | false
}

pub fn Sign.style(self) -> Style { Style { color: :numbered(@color), bold: @is_bold } }

// A gust takes the right half of a cell, so the left half has to tell the signs apart by itself.
pub fn Sign.beside_gust(self) -> Text {
  match self {
    :serval_over_mouse => "&"
    :serval_over_rat => "%"
    :leaping => "\\"
    else => "{@glyph.char_list()[0]}"
  }
}

table animal_sign(species: Species, is_under_her: Bool) -> Sign {
  :mouse    | false => :mouse
  :mouse    | true  => :serval_over_mouse
  :cane_rat | false => :rat
  :cane_rat | true  => :serval_over_rat
}

table rustles_by_age(sounds_like: Species) -> [Sign; 3] {
  :mouse    => [:rustle, :recent_rustle, :old_rustle]
  :cane_rat => [:rat_rustle, :recent_rat_rustle, :old_rat_rustle]
}

pub fn draw(edit frame: Frame, app: App) {
  seeds = app.game.sites(:seeds)
  for y in 0..grid.height {
    for x in 0..grid.width {
      cell = Cell { x, y }
      draw_cell(edit frame, app, cell, sign_at(app, cell, seeds))
    }
  }
}

// Once the game is over, shows the runs as they really were, against the player's marks.
pub fn draw_revealed(edit frame: Frame, app: App) {
  proved require app.game.is_over()

  (seeds, burrows) = (app.game.sites(:seeds), app.game.sites(:burrow))
  runs = app.game.revealed_runs()
  for mark in app.memory.marks { put_sign(edit frame, mark, :mark) }
  for cell in runs {
    put_sign(edit frame, cell, if app.memory.marks.has(cell) { :marked_run } else { :unmarked_run })
  }

  for cell in seeds { put_sign(edit frame, cell, :seeds) }
  for cell in burrows { put_sign(edit frame, cell, :burrow) }
  put_sign(edit frame, den, :den)
}

fn put_sign(edit frame: Frame, cell: Cell, sign: Sign) {
  frame.put(2 * cell.x, cell.y, sign.glyph, Style { ..sign.style(), background: night_sky })
}

// Returns the most pressing thing that she knows of in a cell, or none for plain grass.
fn sign_at(app: App, cell: Cell, seeds: Set<Cell>) -> Sign? {
  // Every animal that she sees is shown, from the ground or the air, and no other. A cane rat shows
  // ahead of a mouse.
  spec seen = app.game.hunt.seen_in(cell)
  claim (result is :rat | :serval_over_rat) == (seen is some(:cane_rat))
  claim (result is :mouse | :serval_over_mouse) == (seen is some(:mouse))

  // A rustle's sign tells its true age, which is how a player knows which way an animal is going.
  spec freshest = app.memory.echo_in(cell)
  claim if result is :rustle | :rat_rustle { freshest?.age == 0 }
  claim if result is :recent_rustle | :recent_rat_rustle { freshest?.age == 1 }
  claim if result is :old_rustle | :old_rat_rustle { freshest?.age == 2 }

  // It's a cane rat's sign just when a cane rat made the freshest rustle there.
  spec is_rats = freshest?.sounds_like is some(:cane_rat)
  claim if result is :rat_rustle | :recent_rat_rustle | :old_rat_rustle { is_rats }
  claim if result is :rustle | :recent_rustle | :old_rustle { not is_rats }

  // The fading rustles that can stop a wait for prey are just those that show as ++ or --.
  claim if app.game.hunt.landing is none {
    is_hidden = cell == app.game.hunt.serval or seen is not none
    (result is :recent_rustle | :old_rustle)
      == (app.memory.fading_rustles().has(cell) and not is_hidden)
  }

  claim if result is :burrow { app.memory.burrows.has(cell) }

  hunt = app.game.hunt
  is_under_her = hunt.landing is none and cell == hunt.serval
  if hunt.seen_in(cell) is some(species) { return animal_sign(species, is_under_her) }
  if is_under_her { return :serval }
  if hunt.landing is some(target) {
    if cell == target { return :landing }
    if cell == halfway(hunt.serval, target) { return :leaping }
  }

  if app.memory.echo_in(cell) is some(echo) { return rustles_by_age(echo.sounds_like)[echo.age] }
  if cell == den { return :den }
  if seeds.has(cell) { return :seeds }
  if app.memory.burrows.has(cell) { return :burrow }
  if hunt.misses.any(miss => miss.cell == cell and miss.is_remembered(hunt.turn)) { return :miss }
  if app.memory.marks.has(cell) { return :mark }
  if cell == app.aim { :aim } else { none }
}

fn halfway(from: Cell, to: Cell) -> Cell { Cell { x: (from.x + to.x) / 2, y: (from.y + to.y) / 2 } }

fn draw_cell(edit frame: Frame, app: App, cell: Cell, sign: Sign?) {
  hunt = app.game.hunt
  is_heard = hunt.can_hear(cell)
  is_in_reach = app.aim is not none and hunt.can_reach(cell)

  // A mark shows behind whatever covers it, so that a run can still be followed.
  background = if sign != :mark and app.memory.marks.has(cell) {
    mark_shade
  } else if is_in_reach {
    reach_shade
  } else if is_heard {
    earshot_shade
  } else {
    night_sky
  }

  (glyph, style) = if sign is some(known) {
    (known.glyph, known.style())
  } else if is_in_reach {
    ("· ", Style { color: :numbered(101) })
  } else {
    (grass(cell), Style { color: :numbered(if is_heard { 58 } else { 236 }) })
  }

  shown = if cell == app.aim { Style { ..Sign.aim.style(), reverse: true } } else { style }
  frame.put(2 * cell.x, cell.y, glyph, Style { ..shown, background })

  // A gust takes the right half of a cell, whatever is there, so its rustles are never seen alone.
  if hunt.wind.covers(cell) {
    gust_style = Style { ..Sign.gust.style(), background, dim: not is_heard }
    if sign is some(known) {
      frame.put(2 * cell.x, cell.y, known.beside_gust(), Style { ..shown, background })
    } else {
      frame.put(2 * cell.x, cell.y, "/", gust_style)
    }

    frame.put(2 * cell.x + 1, cell.y, "/", gust_style)
  }
}

// The tufts depend only on the cell, so they give nothing away.
fn grass(cell: Cell) -> Str {
  tufts = ["' ", " ,", "\" ", "  ", " '", ", ", " \""]
  tufts[(cell.x * 37 + cell.y * 91 + cell.x * cell.y * 13) % 101 % tufts.size]
}
