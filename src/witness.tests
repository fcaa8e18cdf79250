// A model of what she senses, which the whole field is checked against after each key.
import random
import extra/tui { Style }
import ./animal { Species }
import ./app { App }
import ./bot { middle_of, rat_cells }
import ./grid { Cell, all_cells }
import ./hunt { Hunt, Rustle }
import ./meadow { den }
import ./player { Keystroke, Player, key_toward }
import ./walks

// All that may affect a cell's colors.
data Senses {
  glyph: Text?,
  is_heard: Bool,
  is_in_reach: Bool,
  is_aim: Bool,
  is_marked: Bool,
  is_windy: Bool,
}

type Witness {
  player: Player,
  // The rustles of each turn tonight.
  heard: List<List<Rustle>> = [],
  grass: Map<Cell, Text> = Map(),
  colors: Map<Senses, (Style, Style)> = Map(),
  // The signs that have been on the screen, so that a test can tell what it has covered.
  shown: Set<Text> = Set(),
}

fn Witness.listen(edit self, hunt: Hunt) {
  if hunt.turn < @heard.size { @heard.clear() }
  if hunt.turn > @heard.size { @heard.push(hunt.rustles()) }
}

fn Witness.press(edit self, key: Str) {
  var watcher = copy @player.app
  @player.press(key)
  app = @player.app
  hunt = app.game.hunt

  // She hears the turns that w passes over, too.
  while watcher.game.hunt.turn + 1 < hunt.turn and key == "w" {
    watcher.wait()
    @listen(watcher.game.hunt)
  }

  @listen(hunt)
  if app.help is not none or app.game.is_over() { return }

  signs = expected_signs(app, @heard)
  cell_colors = @player.colors(all_cells())
  for cell, glyph in @player.glyphs(all_cells()) {
    senses = Senses {
      glyph: signs.get(cell),
      is_heard: hunt.serval.distance(cell) <= 8,
      is_in_reach: app.aim is not none and hunt.serval.distance(cell) <= 4,
      is_aim: app.aim == cell,
      is_marked: app.memory.marks.has(cell),
      is_windy: hunt.wind.covers(cell),
    }

    @check_glyph(cell, senses, glyph)

    // Cells that she senses alike have the same colors, whatever is hidden in them.
    colors = cell_colors.get(cell) else panic("every cell is drawn")
    expect @colors.get_or_insert(senses, colors) == colors
  }
}

fn Witness.press_each(edit self, keys: Str) {
  for key in keys.chars { @press("{key}") }
}

fn Witness.check_glyph(edit self, cell: Cell, senses: Senses, glyph: Str) {
  if senses.glyph is some(sign) {
    in_gust = match sign {
      "@~" => "&/"
      "@O" => "%/"
      "/\\" => "\\/"
      else => "{sign.char_list()[0]}/"
    }

    expect glyph == if senses.is_windy { in_gust } else { sign }
    @shown.add(sign)
  } else if senses.is_windy {
    expect glyph == "//"
  } else if senses.is_in_reach {
    expect glyph == "· "
  } else {
    expect glyph.chars.all(char => char is ' ' | ',' | '\'' | '"')
    expect glyph == @grass.get_or_insert(cell, glyph)
  }
}

// Paints the signs from the least pressing to the most. The glyphs are spelled out, and not taken
// from `Sign`, so that a slip there is caught.
fn expected_signs(app: App, heard: [List<Rustle>]) -> Map<Cell, Text> {
  hunt = app.game.hunt
  var signs = Map<Cell, Text>()
  if app.aim is some(aim) { signs[aim] = "[]" }
  for cell in app.memory.marks { signs[cell] = "░░" }
  for miss in hunt.misses.filter(each => hunt.turn < each.turn + 80) { signs[miss.cell] = "xx" }
  for cell in app.memory.burrows { signs[cell] = "()" }
  for cell in app.game.sites(:seeds) { signs[cell] = "YY" }
  signs[den] = "^^"
  for age, rustles in reverse heard.last_items(3).reversed() {
    for rustle in rustles { signs[rustle.cell] = ["**", "++", "--"][age] }
    for cell in rat_cells(rustles) { signs[cell] = ["##", "==", "~~"][age] }
  }

  if hunt.landing is some(target) {
    from = hunt.serval
    signs[Cell { x: (from.x + target.x) / 2, y: (from.y + target.y) / 2 }] = "/\\"
    signs[target] = "><"
  } else {
    signs[hunt.serval] = "@ "
  }

  for (species, glyph, under_her) in [(Species.mouse, "o~", "@~"), (:cane_rat, "O~", "@O")] {
    for seen in hunt.glimpses().filter(each => each.species == species) {
      signs[seen.cell] = if hunt.landing is none and seen.cell == hunt.serval {
        under_her
      } else {
        glyph
      }
    }
  }

  signs
}

test "no keys break the game or show too much, at any hour" (
  seed: u32,
  is_late: Bool,
  keys: List<Keystroke>,
) {
  var witness = Witness { player: Player.new(seed) }
  if is_late {
    for _ in 0..235 {
      witness.player.app.wait()
      witness.listen(witness.player.app.game.hunt)
    }
  }

  for key in keys {
    witness.press(key.text())
    witness.player.expect_to_fit()
  }
}

test "the field shows all that she senses and nothing else, as she walks, aims and leaps" {
  var witness = Witness { player: Player.new(0) }, rng = random.new(1), seen_from_air = 0
  for seed, walk in [walks.to_middle_of_fig_tree, walks.to_middle_of_dry_creek] {
    witness.player = Player.new(u32(seed))
    witness.press_each(walk)
    for _ in 0..8 {
      witness.press_each("    mp   ")
      for _ in 0..2 { witness.press(["h", "j", "k", "l", "x"][rng.below(5)]) }
      witness.press("p")
      hunt = witness.player.app.game.hunt
      if hunt.landing is not none { seen_from_air += hunt.glimpses().size }
      witness.press(if hunt.landing is none { "\x1b" } else { " " })
    }
  }

  expect seen_from_air > 0
  for sign in ["**", "++", "--", "o~", "><", "/\\", "[]", "xx", "░░"] {
    expect witness.shown.has(sign)
  }
}

test "the field shows cane rats and their rustles, ahead of mice unless a mouse's is fresher" {
  var witness = Witness { player: Player.at_dusk(1, :third) }, ties = 0, fresher_mice = 0
  witness.press_each(walks.to_middle_of_fig_tree)
  for _ in 0..80 {
    witness.press(" ")
    [now, last, oldest] = witness.player.app.memory.rustles else panic("she remembers three turns")
    (rats_now, earlier_rats) = (rat_cells(now), rat_cells(last + oldest))
    ties += rats_now.count(cell => now.count(rustle => rustle.cell == cell) > 1)
    fresher_mice += now.count(
      rustle => earlier_rats.has(rustle.cell) and not rats_now.has(rustle.cell)
    )
  }

  expect ties > 0 and fresher_mice > 0
  for sign in ["##", "==", "~~", "O~"] { expect witness.shown.has(sign) }
}

// Walks to the mouse that she last saw or heard, and steps on and off it, which keeps it frozen.
fn Witness.stalk(edit self, turns: Int) {
  var goal = middle_of(:fig_tree)
  for _ in 0..turns {
    hunt = @player.app.game.hunt
    heard = hunt.rustles().map(rustle => rustle.cell)
    clues =
      hunt.glimpses().map(seen => seen.cell) + heard.filter(cell => not hunt.wind.covers(cell))
    goal = clues.min_by(cell => hunt.serval.steps_to(cell)) else goal
    is_quiet = hunt.serval == goal and clues.is_empty()
    @press(if is_quiet { " " } else { key_toward(hunt.serval, goal) })
  }
}

test "the field shows a mouse under her paws, and a burrow that she has passed" {
  var witness = Witness { player: Player.new(0) }
  for seed in 1..4 {
    witness.player = Player.new(u32(seed))
    witness.stalk(30)
  }

  expect witness.shown.has("@~") and witness.shown.has("()")
}

test "a gust doesn't hide a mouse that's under her paws" {
  var witness = Witness { player: Player.new(0) }, seed: u32 = 0
  loop {
    hunt = witness.player.app.game.hunt
    if hunt.seen_in(hunt.serval) is not none and hunt.wind.covers(hunt.serval) { break }
    if hunt.turn == 100 {
      seed += 1
      witness.player = Player.new(seed)
    }

    expect seed < 10
    witness.stalk(1)
  }

  expect witness.player.glyph_at(witness.player.app.game.hunt.serval) == "&/"
}

test "a gust doesn't hide her in mid-leap" {
  var witness = Witness { player: Player.new(1) }
  halfway = Cell { x: 21, y: 9 }
  while not witness.player.app.game.hunt.wind.covers(halfway) { witness.press(" ") }
  witness.player.app.leap(Cell { x: 23, y: 9 })
  witness.press("")
  expect witness.player.app.game.hunt.wind.covers(halfway)
  expect witness.player.glyph_at(halfway) == "\\/"
}
