import random
import ./animal { Species }
import ./bot { middle_of }
import ./foresight { Hunter, lookouts }
import ./grid { Cell, all_cells }
import ./hunt { Haul, Hunt }
import ./palette
import ./player { Keystroke, Player, Scene, key_toward, listen_until }
import ./walks

test "she starts at the den, with three hungry kittens" {
  player = Player.new(1)
  expect player.glyph_at(den) == "@ "
  expect player.screen.contains("Night 1 of 4  The den")
  expect player.screen.contains("=o.o= Moja ○  =o.o= Mbili ○  =o.o= Tatu ○")
}

test "arrows and hjkl step, and space waits" {
  var player = Player.new(1)
  player.press(each("hhhkklj ", "\x1b[D\x1b[D\x1b[D\x1b[A\x1b[A\x1b[C\x1b[B."))
  expect player.glyph_at(Cell { x: 17, y: 8 }) == "@ " and player.glyph_at(den) == "^^"
  expect player.app.game.hunt.turn == 8 and player.screen.contains("Fig Tree Flat")
}

test "a step off the edge is explained" {
  var player = Player.new(1)
  player.press("k".repeat(10))
  expect player.screen.contains("The meadow ends here.")
}

test "a fresh rustle on the screen is a real one, and shows a gust if one is there" {
  var player = Player.new(u32(each(1..4))), seen = 0
  player.press(walks.into_fig_tree)
  for _ in 0..80 {
    player.press(" ")
    hunt = player.app.game.hunt
    for cell, glyph in player.glyphs(all_cells()) {
      expect glyph.ends_with("/") == hunt.wind.covers(cell)
      is_fresh = hunt.rustles().has(cell) and cell != hunt.serval and not hunt.glimpses().has(cell)
      expect glyph.starts_with("*") == is_fresh
      if is_fresh { seen += 1 }
    }
  }

  expect seen > 0
}

test "apart from their seed heads, two meadows look the same at first" {
  other = Player.new(2).glyphs(all_cells())
  for cell, glyph in Player.new(1).glyphs(all_cells()) {
    expect glyph == other.get(cell) or glyph == "YY" or other.get(cell) == "YY"
  }
}

test "she sees a burrow beside the den at dusk, and remembers it when she walks the other way" {
  var player = Player.new(41)
  burrow = Cell { x: 21, y: 10 }
  expect player.app.game.sites(:burrow).has(burrow) and den.distance(burrow) == 2
  expect player.glyph_at(burrow) == "()"
  player.press("hh")
  expect player.glyph_at(burrow) == "()"
}

test "a cell where she senses nothing keeps its grass, whatever runs through it" {
  var player = Player.new(u32(each(1..4)))
  at_dusk = player.glyphs(all_cells())
  player.press(walks.into_fig_tree)
  for _ in 0..40 {
    player.press(" ")
    (hunt, memory) = (player.app.game.hunt, player.app.memory)
    for cell, glyph in player.glyphs(all_cells()) {
      is_seen = cell.distance(hunt.serval) <= 1 or cell == den or hunt.wind.covers(cell)
      if is_seen or memory.burrows.has(cell) or memory.rustle_age(cell) is not none { continue }
      expect glyph == at_dusk.get(cell)
    }
  }
}

test "a terminal that's too small says so, and no turn is played blind" {
  var player = Player.of(App.new(1), each((79, 24), (80, 23)))
  player.press("\rh ")
  expect player.screen.contains("80 by 24") and player.app.game.hunt.turn == 0
  player.press("q")
  expect player.session.has_quit()
}

test "aiming takes no time, and Esc goes back to walking" {
  var player = Player.new(1)
  player.press("\rll")
  expect player.glyph_at(Cell { x: 21, y: 9 }) == "[]" and player.app.game.hunt.turn == 0
  player.press("\x1b")
  player.press("h")
  expect player.glyph_at(Cell { x: 18, y: 9 }) == "@ "
}

test "she keeps her aim while she listens, and when a leap is too far" {
  var player = Player.new(1)
  player.press("plllll  p")
  expect player.screen.contains("too far to leap") and player.app.game.hunt.turn == 2
  expect player.app.aim == Cell { x: 24, y: 9 }
}

test "a leap can't be steered, and lands by itself or at a key" {
  var player = Player.new(1)
  player.press("pllllp")
  player.press("kkp")
  expect player.glyph_at(Cell { x: 21, y: 9 }) == "/\\"
  expect player.glyph_at(Cell { x: 23, y: 9 }) == "><" and player.app.game.hunt.turn == 1

  is_by_key = each(false, true)
  if not is_by_key { player.session.advance(1s) }
  player.press(if is_by_key { " " } else { "" })
  expect player.glyph_at(Cell { x: 23, y: 9 }) == "@ " and player.app.game.hunt.turn == 2
  expect player.screen.contains("will favor other runs")

  player.press("h")
  expect player.glyph_at(Cell { x: 23, y: 9 }) == "xx"
}

test "a miss shows for as long as the mice remember it" {
  var player = Player.new(1)
  player.press("pllp h" + " ".repeat(78))
  expect player.glyph_at(Cell { x: 21, y: 9 }).starts_with("x")
  player.press(" ")
  expect not player.glyph_at(Cell { x: 21, y: 9 }).starts_with("x")
}

test "m marks the rustles, and the marks outlast them" {
  var player = Player.new(1)
  player.press(walks.into_fig_tree + "   m".repeat(10))
  expect player.app.game.hunt.turn == 42
  player.press("jjjjllllllll")  // back to the den
  expect player.screen.count("░░") > 5
}

test "x marks the cell that she's aiming at, and erases it again" {
  var player = Player.new(1)
  player.press("pllxl")
  expect player.glyph_at(Cell { x: 21, y: 9 }) == "░░"
  player.press("hx")
  expect player.app.memory.marks.is_empty()
}

test "when the kittens are fed, nothing moves until Enter starts the next night" {
  var player = Player.new(1)
  bot.play_night(edit player.app, :along_marks)
  turn = player.app.game.hunt.turn
  player.press("h ")
  expect player.screen.count("=^.^=") == 3 and player.app.game.hunt.turn == turn
  player.press("\r")
  expect player.screen.contains("Night 2 of 4") and player.screen.contains("Moja ○○")
}

test "a hungry dawn ends the game and reveals the runs" {
  var player = Player.new(1)
  player.press("plx" + " ".repeat(300) + "\r")
  expect player.screen.contains("Dawn finds a kitten hungry")
  expect player.screen.contains("Meadow 1: 0 of 0 pounces struck, and you marked 0% of the runs.")
  expect player.glyph_at(Cell { x: 20, y: 9 }) == "░░"
  runs = player.app.game.revealed_runs()
  for cell, glyph in player.glyphs(all_cells()) {
    expect runs.has(cell) == (glyph is "::" | "YY" | "()")
  }

  player.press("n")
  expect player.screen.contains("Night 1 of 4") and player.app.seed == 2
}

test "feeding them on the third night reveals nothing, and the fourth begins with her marks" {
  var player = Player.at_dusk(1, :third)
  bot.play_night(edit player.app, :along_marks)
  player.press("")
  expect player.screen.contains("All three are fed") and not player.screen.contains("▓▓")
  expect not player.screen.contains("::")

  marks = player.app.memory.marks
  player.press("\r")
  expect player.screen.contains("Night 4 of 4") and player.screen.contains("Dawn in 300")
  expect player.screen.contains("Moja ○○○○○  =o.o= Mbili ○○○○○  =o.o= Tatu ○○○○○ ")
  expect player.app.memory.marks == marks and player.screen.count("░░") > 50
}

test "feeding them on the fourth night wins" {
  var player = Player.new(1)
  player.app = bot.play_game(1, :along_marks)
  player.app.help = none
  player.press("")
  expect player.screen.contains("You win!") and player.screen.count("▓▓") > 50
  expect player.app.game.night is :fourth
}

test "no keys break the game or show too much, at any hour" (
  seed: u32,
  is_late: Bool,
  keys: List<Keystroke>,
) {
  var witness = Witness { player: Player.new(seed) }
  if is_late {
    for _ in 0..235 {
      witness.player.app.wait()
      witness.listen(witness.player.app.game.hunt)
    }
  }

  for key in keys {
    witness.press(key.text())
    screen = witness.player.screen
    expect screen.lines().size == 24 and not screen.contains("…")
  }
}

test "the game opens with its rules, and ? shows them again without taking a turn" {
  var player = Player.of(App.new(1))
  player.press("")
  expect player.screen.contains("You are a serval") and player.screen.contains("under one.")
  player.press("\r?hh")
  expect player.screen.contains("You are a serval")
  player.press(" ")
  expect player.screen.contains("Dawn in 240")
}

test "the rules say that mice don't stop at the seeds, and all of them fit 80 by 24" {
  var player = Player.new(1)
  player.press("?")
  expect player.screen.contains("Mice don't stop at the seeds.")
  for line in (story + "\n" + advice).lines() { expect player.screen.contains(line) }
  lines = player.screen.lines()
  expect lines.size == 24 and lines[0].contains("A B O V E") and lines[23].contains("q quit")
}

test "the rules show a mouse's trail as the field does" {
  var player = Player.new(1)
  player.press("?")
  expect player.screen.contains("-- two turns ago  ++ last turn  ** a rustle now")
  expect player.screen.contains("░░--++**░░\n{" ".repeat(33)}[]░░░░")
}

test "the arrows turn to the help's second page and back, and take no turn" {
  (forward, back) = each(("\x1b[C", "\x1b[D"), ("\x1b[B", "\x1b[A"), ("l", "h"), ("j", "k"))
  var player = Player.new(1)
  player.press("?")
  first_page = player.screen
  expect first_page.contains("→ page 2")
  player.press(forward + forward)
  expect player.screen.contains("C A N E   R A T S") and player.screen.contains("← page 1")
  player.press(back)
  expect player.screen == first_page

  player.press(forward + each("?", "\r", " "))
  expect player.screen.contains("Dawn in 240") and player.glyph_at(den) == "@ "
  player.press("?")
  expect player.screen == first_page
}

test "the second page has the cane rat's rules, where to aim and the other signs, and fits" {
  var player = Player.new(1)
  player.press("?l")
  player.expect_to_fit()
  for line in (rat_story + "\n" + rat_advice).lines() { expect player.screen.contains(line) }
  expect player.screen.contains("~~ two turns ago  == last turn  ## a bound now")

  indent = " ".repeat(37)
  expect player.screen.contains("~~░░==░░##░░░░\n{indent}░░\n{indent}[]░░░░")
  for signs in [
    "o~ o/ a mouse",
    "@~ &/ a mouse under",
    "O~ O/ a cane rat",
    "@O %/ a cane rat under",
    "/\\ \\/ the serval",
    ">< >/ where",
  ] {
    expect player.screen.contains(signs)
  }

  expect player.screen.contains("takes the right half of a cell.")
    and player.screen.contains("q quit")
}

test "nothing around the field hints at what she's aiming at" {
  var player = Player.new(u32(each(1..3)))
  player.press(walks.to_middle_of_fig_tree + "     p" + "h".repeat(12) + "k".repeat(12))
  captions = player.captions()
  for key in ["l".repeat(17), "j", "h".repeat(17), "j"].join("").repeat(5).chars {
    player.press("{key}")
    expect player.captions() == captions
  }
}

test "her aim starts on the nearest of the freshest rustles in reach, or else on herself" {
  var player = Player.new(u32(each(1..4))), on_rustle = 0
  player.press(walks.to_middle_of_fig_tree)
  for _ in 0..40 {
    player.press(" p")
    (here, memory) = (player.app.game.hunt.serval, player.app.memory)
    aim = player.app.aim else panic("she isn't aiming")
    in_reach = memory.rustles.join([]).filter(cell => here.distance(cell) <= 4)
    expect if in_reach.is_empty() { aim == here } else { in_reach.has(aim) }
    for cell in in_reach {
      expect (memory.rustle_age(aim) else 3, here.distance(aim))
        <= (memory.rustle_age(cell) else 3, here.distance(cell))
      on_rustle += 1
    }

    player.press("\x1b")
  }

  expect on_rustle > 0
}

test "a catch shows in her jaws, and then as the eldest kitten's meal" {
  var player = Player.new(1)
  player.press(walks.into_fig_tree)
  player.catch_by_foresight()
  expect player.screen.contains("Got it! The kittens need 2 more.")
  expect player.screen.contains("In her jaws: 1") and not player.screen.contains("●")

  while player.app.game.hunt.serval != den {
    player.press(key_toward(player.app.game.hunt.serval, den))
  }

  expect player.screen.contains("The kittens tumble out and eat.")
  expect player.screen.contains("=^.^= Moja ●  =o.o= Mbili ○  =o.o= Tatu ○")
  expect player.screen.contains("In her jaws: 0")
  expect player.screen.contains("Dawn in {240 - player.app.game.hunt.turn} ")
}

test "a miss is by a whisker only if she sees a mouse as she lands" {
  var player = Player.new(1), notices = Set<Text>()
  player.press(walks.into_fig_tree + " ".repeat(10))
  hunt = player.app.game.hunt
  for cell in all_cells().filter(each => hunt.can_reach(each)) {
    var trial = copy player.app
    trial.leap(cell)
    trial.wait()
    if trial.game.carried() > 0 { continue }
    expect trial.notice.starts_with(
      if trial.game.hunt.glimpses().is_empty() { "Only grass." } else { "Missed by a whisker!" }
    )
    notices.add(trial.notice)
  }

  expect notices.size == 2
}

test "a mouse that she sees on the seeds from the air is missed by a whisker" {
  var player = Player.new(1)
  player.press(walks.into_fig_tree)
  patch = player.app.game.sites(:seeds)
      .keys()
      .first_where(cell => { player.app.game.hunt.can_reach(cell) })
    else panic("no seeds are in reach")

  loop {
    var trial = copy player.app
    trial.leap(patch)
    if trial.game.hunt.glimpses() == [patch] { break }
    player.app.wait()
  }

  player.app.leap(patch)
  player.press("")
  expect player.glyph_at(patch).starts_with("o")
  player.press(" ")
  expect player.screen.contains("Missed by a whisker!") and player.screen.contains("In her jaws: 0")
}

test "the ending counts her misses, and tells the runs that she marked from the rest" {
  var player = Player.new(1)
  player.press("pp pp " + walks.into_fig_tree + "  m".repeat(20) + " ".repeat(240))
  (runs, marks) = (player.app.game.revealed_runs(), player.app.memory.marks)
  percent = 100 * runs.intersection(marks).size / runs.size
  expect percent > 0
  expect player.screen.contains("0 of 2 pounces struck, and you marked {percent}% of the runs.")

  (seeds, burrows) = (player.app.game.sites(:seeds), player.app.game.sites(:burrow))
  for cell, glyph in player.glyphs(runs.keys()) {
    expect glyph
      == if seeds.has(cell) {
        "YY"
      } else if burrows.has(cell) {
        "()"
      } else if marks.has(cell) {
        "▓▓"
      } else {
        "::"
      }
  }
}

// All that may affect a cell's colors.
data Senses {
  glyph: Text?,
  is_heard: Bool,
  is_in_reach: Bool,
  is_aim: Bool,
  is_marked: Bool,
  is_windy: Bool,
}

// Checks the whole field after each key, against what README.md says that she senses.
type Witness {
  player: Player,
  // The rustles of each turn tonight.
  heard: List<List<Cell>> = [],
  // Those of them that were a cane rat's.
  rats_heard: List<List<Cell>> = [],
  grass: Map<Cell, Text> = Map(),
  colors: Map<Senses, (Style, Style)> = Map(),
  // The signs that have been on the screen, so that a test can tell what it has covered.
  shown: Set<Text> = Set(),
}

fn Witness.listen(edit self, hunt: Hunt) {
  if hunt.turn < @heard.size { (@heard, @rats_heard) = ([], []) }
  if hunt.turn > @heard.size {
    @heard.push(hunt.rustles())
    @rats_heard.push(hunt.rat_rustles())
  }
}

fn Witness.press(edit self, key: Str) {
  var watcher = copy @player.app
  @player.press(key)
  app = @player.app
  hunt = app.game.hunt

  // She hears the turns that w passes over, too.
  while watcher.game.hunt.turn + 1 < hunt.turn and key == "w" {
    watcher.wait()
    @listen(watcher.game.hunt)
  }

  @listen(hunt)
  if app.help is not none or app.game.is_over() { return }

  signs = expected_signs(app, @heard, @rats_heard)
  cell_colors = @player.colors(all_cells())
  for cell, glyph in @player.glyphs(all_cells()) {
    senses = Senses {
      glyph: signs.get(cell),
      is_heard: hunt.serval.distance(cell) <= 8,
      is_in_reach: app.aim is not none and hunt.serval.distance(cell) <= 4,
      is_aim: app.aim == cell,
      is_marked: app.memory.marks.has(cell),
      is_windy: hunt.wind.covers(cell),
    }

    @check_glyph(cell, senses, glyph)

    // Cells that she senses alike have the same colors, whatever is hidden in them.
    colors = cell_colors.get(cell) else panic("every cell is drawn")
    expect @colors.get_or_insert(senses, colors) == colors
  }
}

fn Witness.check_glyph(edit self, cell: Cell, senses: Senses, glyph: Str) {
  if senses.glyph is some(sign) {
    in_gust = match sign {
      "@~" => "&/"
      "@O" => "%/"
      "/\\" => "\\/"
      else => "{sign.char_list()[0]}/"
    }

    expect glyph == if senses.is_windy { in_gust } else { sign }
    @shown.add(sign)
  } else if senses.is_windy {
    expect glyph == "//"
  } else if senses.is_in_reach {
    expect glyph == "· "
  } else {
    expect glyph.chars.all(char => char is ' ' | ',' | '\'' | '"')
    expect glyph == @grass.get_or_insert(cell, glyph)
  }
}

// Paints the signs from the least pressing to the most. The glyphs are spelled out, and not taken
// from `Sign`, so that a slip there is caught.
fn expected_signs(app: App, heard: [List<Cell>], rats_heard: [List<Cell>]) -> Map<Cell, Text> {
  hunt = app.game.hunt
  var signs = Map<Cell, Text>()
  if app.aim is some(aim) { signs[aim] = "[]" }
  for cell in app.memory.marks { signs[cell] = "░░" }
  for miss in hunt.misses.filter(each => hunt.turn < each.turn + 80) { signs[miss.cell] = "xx" }
  for cell in app.memory.burrows { signs[cell] = "()" }
  for cell in app.game.sites(:seeds) { signs[cell] = "YY" }
  signs[den] = "^^"
  for age, cells in reverse heard.last_items(3).reversed() {
    for cell in cells { signs[cell] = ["**", "++", "--"][age] }
    for cell in rats_heard[rats_heard.size - 1 - age] { signs[cell] = ["##", "==", "~~"][age] }
  }

  if hunt.landing is some(target) {
    from = hunt.serval
    signs[Cell { x: (from.x + target.x) / 2, y: (from.y + target.y) / 2 }] = "/\\"
    signs[target] = "><"
  } else {
    signs[hunt.serval] = "@ "
  }

  for cell in hunt.glimpses() {
    signs[cell] = if hunt.landing is none and cell == hunt.serval { "@~" } else { "o~" }
  }

  for cell in hunt.rat_glimpses() {
    signs[cell] = if hunt.landing is none and cell == hunt.serval { "@O" } else { "O~" }
  }

  signs
}

fn Witness.press_each(edit self, keys: Str) {
  for key in keys.chars { @press("{key}") }
}

test "the field shows all that she senses and nothing else, as she walks, aims and leaps" {
  var witness = Witness { player: Player.new(0) }, rng = random.new(1), seen_from_air = 0
  for seed, walk in [walks.to_middle_of_fig_tree, walks.to_middle_of_dry_creek] {
    witness.player = Player.new(u32(seed))
    witness.press_each(walk)
    for _ in 0..8 {
      witness.press_each("    mp   ")
      for _ in 0..2 { witness.press(["h", "j", "k", "l", "x"][rng.below(5)]) }
      witness.press("p")
      hunt = witness.player.app.game.hunt
      if hunt.landing is not none { seen_from_air += hunt.glimpses().size }
      witness.press(if hunt.landing is none { "\x1b" } else { " " })
    }
  }

  expect seen_from_air > 0
  for sign in ["**", "++", "--", "o~", "><", "/\\", "[]", "xx", "░░"] {
    expect witness.shown.has(sign)
  }
}

// Walks to the mouse that she last saw or heard, and steps on and off it, which keeps it frozen.
fn Witness.stalk(edit self, turns: Int) {
  var goal = middle_of(:fig_tree)
  for _ in 0..turns {
    hunt = @player.app.game.hunt
    clues = hunt.glimpses() + hunt.rustles().filter(cell => not hunt.wind.covers(cell))
    goal = clues.min_by(cell => hunt.serval.steps_to(cell)) else goal
    is_quiet = hunt.serval == goal and clues.is_empty()
    @press(if is_quiet { " " } else { key_toward(hunt.serval, goal) })
  }
}

test "the field shows a mouse under her paws, and a burrow that she has passed" {
  var witness = Witness { player: Player.new(0) }
  for seed in 1..4 {
    witness.player = Player.new(u32(seed))
    witness.stalk(30)
  }

  expect witness.shown.has("@~") and witness.shown.has("()")
}

test "a gust doesn't hide a mouse that's under her paws" {
  var witness = Witness { player: Player.new(0) }, seed: u32 = 0
  loop {
    hunt = witness.player.app.game.hunt
    if hunt.glimpses().has(hunt.serval) and hunt.wind.covers(hunt.serval) { break }
    if hunt.turn == 100 {
      seed += 1
      witness.player = Player.new(seed)
    }

    expect seed < 10
    witness.stalk(1)
  }

  expect witness.player.glyph_at(witness.player.app.game.hunt.serval) == "&/"
}

test "a gust doesn't hide her in mid-leap" {
  var witness = Witness { player: Player.new(1) }
  halfway = Cell { x: 21, y: 9 }
  while not witness.player.app.game.hunt.wind.covers(halfway) { witness.press(" ") }
  witness.player.app.leap(Cell { x: 23, y: 9 })
  witness.press("")
  expect witness.player.app.game.hunt.wind.covers(halfway)
  expect witness.player.glyph_at(halfway) == "\\/"
}

test "? shows the rules after the game is over, and then the ending again" {
  var player = Player.new(1)
  player.press(" ".repeat(240) + "?")
  expect player.screen.contains("You are a serval")
  player.press("\r")
  expect player.screen.contains("Dawn finds a kitten hungry")
}

test "on every screen, ? shows the rules while the game waits, and q quits or asks to" {
  scene = each(Scene.all)
  var player = Player.in_scene(scene)
  screen = player.screen
  player.press("?")
  player.session.advance(5s)
  player.press("")
  expect player.screen.contains("You are a serval")
  player.press(each("?", "\r", " ", "p"))
  expect player.screen == screen
  player.press("q")

  // In the aiming scene, she hasn't yet played a turn.
  if scene is :walking | :leaping | :fed {
    expect player.is_asked()
    player.press("y")
  }

  expect player.session.has_quit()
}

test "each dusk counts meals, the third warns of cane rats, and the legend names them if they're out" {
  (night, notice) = each(
    (Night.first, "Dusk. Walk toward some seed heads, then keep still and listen."),
    (Night.second, "Dusk again. The runs are the same, but each kitten now needs 2 meals."),
    (Night.third, "Dusk again. Each kitten now needs 3 meals. Watch for cane rats! ? tells more."),
    (Night.fourth, "Dusk again. The runs are the same, but each kitten now needs 5 meals."),
  )
  captions = Player.at_dusk(1, night).captions()
  rats = if night is :third | :fourth { "## cane rat  " } else { "" }
  expect captions[2].trim() == notice
  expect captions[3].trim()
    == "** rustle  {rats}░░ mark  // gust  YY seeds  () burrow  xx miss  ^^ den"
}

test "a cane rat is three meals in her jaws, and too heavy to leap with until she's home" {
  var player = Player.at_dusk(1, :third)
  player.walk_to(lookouts[0])
  player.catch_by_foresight(Haul { rats: 1 })
  expect player.screen.contains("Got it! The kittens need 6 more.")
  expect player.screen.contains("In her jaws: 3 (rat)") and player.app.game.hunt.misses.is_empty()

  var listening = copy player.app
  player.press("pp")
  expect player.screen.contains("The cane rat is too heavy to leap with. Take it to the den.")
  expect player.app.game.hunt.turn == listening.game.hunt.turn and player.app.aim is not none

  // No animal has moved, so what she hears next is just as if she hadn't tried.
  for _ in 0..10 {
    player.press(" ")
    listening.wait()
    expect player.app.memory == listening.memory
  }

  player.press("x")
  expect player.app.memory.marks != listening.memory.marks
  player.press("\x1b")
  player.walk_to(den)
  expect player.screen.contains("In her jaws: 0") and not player.screen.contains("(rat)")
  player.press("pp")
  expect player.screen.contains("She soars")
}

test "a cane rat and a mouse in one leap are four meals, shared from the eldest" {
  var player = Player.at_dusk(1, :third)
  player.walk_to(middle_of(:fig_tree))
  player.catch_by_foresight(Haul { mice: 1, rats: 1 })
  expect player.screen.contains("2 at once! The kittens need 5 more.")
  expect player.screen.contains("In her jaws: 4 (rat)")
  player.walk_to(den)
  expect player.screen.contains("Moja ●●○  =o.o= Mbili ●○○  =o.o= Tatu ●○○")
}

test "the kittens' line fits, however much she catches" {
  (mice, kittens) = each(
    (9, "Moja ●●●●●●●  =^.^= Mbili ●●●●●●●  =^.^= Tatu ●●●●●●● "),
    (10, "Moja ●×8  =^.^= Mbili ●●●●●●●  =^.^= Tatu ●●●●●●● "),
    (12, "Moja ●×8  =^.^= Mbili ●×8  =^.^= Tatu ●×8 "),
  )

  // In most meadows, dawn would come before she had caught this much.
  var player = Player.at_dusk(4, :fourth)
  for lookout in lookouts {
    player.walk_to(lookout)
    player.catch_by_foresight(Haul { rats: 1 })
    player.walk_to(den)
  }

  for i in 0..mice {
    player.walk_to(lookouts[i / 4])
    player.catch_by_foresight()
  }

  player.walk_to(Cell { x: 11, y: 13 })
  player.catch_by_foresight(Haul { rats: 1 })
  expect player.screen.contains("Tatu ●●●○○    In her jaws: {mice + 3} (rat)")
  player.expect_to_fit()

  player.walk_to(den)
  expect player.screen.contains(kittens) and player.screen.contains("In her jaws: 0")
  player.expect_to_fit()
}

test "the field shows cane rats and their rustles, ahead of mice unless a mouse's is fresher" {
  var witness = Witness { player: Player.at_dusk(1, :third) }, ties = 0, fresher_mice = 0
  witness.press_each(walks.to_middle_of_fig_tree)
  for _ in 0..80 {
    witness.press(" ")
    (hunt, memory) = (witness.player.app.game.hunt, witness.player.app.memory)
    ties += hunt.rat_rustles().count(cell => hunt.rustles().count(each => each == cell) > 1)
    fresher_mice += hunt.rustles().count(cell => memory.rat_rustle_age(cell) is 1 | 2)
  }

  expect ties > 0 and fresher_mice > 0
  for sign in ["##", "==", "~~", "O~"] { expect witness.shown.has(sign) }
}

test "a cane rat that she misses by a whisker shows from the air, and beside her" {
  var player = Player.at_dusk(1, :third)
  player.walk_to(middle_of(:fig_tree))
  fourth = player.wait_for_chance(Haul { rats: 1 })

  var trial = copy player.app
  trial.leap(fourth)
  [second] = trial.game.hunt.rat_glimpses() else panic("she sees it from the air")
  player.app.leap(Cell { x: (second.x + fourth.x) / 2, y: (second.y + fourth.y) / 2 })
  player.press("")
  expect player.glyph_at(second).starts_with("O")
  player.press(" ")
  expect player.screen.contains("Missed by a whisker!") and player.glyph_at(fourth).starts_with("O")
}

test "a cane rat under her paws shows ahead of a mouse, even in a gust" {
  is_windy = each(false, true)
  player = listen_until(app => {
    hunt = app.game.hunt
    hunt.rat_glimpses().has(hunt.serval)
      and hunt.wind.covers(hunt.serval) == is_windy
      and (is_windy or hunt.glimpses().count(cell => cell == hunt.serval) > 1)
  })

  expect player.glyph_at(player.app.game.hunt.serval) == if is_windy { "%/" } else { "@O" }
}

// Returns the five cells of a cane rat's last two bounds, oldest first, if they're in a straight
// line that's at least 3 cells from her, and nothing else has rustled there.
fn straight_bounds(app: App) -> List<Cell>? {
  [[last], [_], [first]] = app.memory.rat_rustles else return none
  if first.steps_to(last) != 4 or (first.x != last.x and first.y != last.y) { return none }
  cells = List.filled_by(5, i => Cell {
    x: first.x + i * (last.x - first.x) / 4,
    y: first.y + i * (last.y - first.y) / 4,
  })

  rustle_count = app.memory.rustles.join([]).count(cell => cells.has(cell))
  if rustle_count != 3 or cells.any(cell => app.game.hunt.serval.distance(cell) < 3) { return none }
  cells
}

test "three bounds show as ~~, == and ##, and m marks just those cells, unless a gust covers them" {
  is_windy = each(false, true)
  var player = listen_until(
    app => straight_bounds(app) is some(found)
      and found.all(cell => app.game.hunt.wind.covers(cell) == is_windy)
  )
  cells = straight_bounds(player.app) else panic("it was there")
  glyphs = cells.map(cell => player.glyph_at(cell))
  expect [glyphs[0], glyphs[2], glyphs[4]]
    == if is_windy { ["~/", "=/", "#/"] } else { ["~~", "==", "##"] }
  expect [glyphs[1], glyphs[3]].all(glyph => not "*+-#=~".has(glyph[0]))

  for mark in copy player.app.memory.marks { player.app.toggle_mark(mark) }
  player.press("m")
  expect cells.filter(cell => player.app.memory.marks.has(cell))
    == if is_windy { [] } else { [cells[0], cells[2], cells[4]] }
}

test "w waits until a mouse rustles within six cells, and marks the rustles on the way" {
  var player = Player.new(16)
  player.press("w")
  player.expect_notice("Waited 11 turns. A mouse!", 229)

  (mouse, marks) = (Cell { x: den.x + 6, y: den.y + 1 }, player.app.memory.marks)
  expect player.glyph_at(mouse) == "**" and marks.has(mouse)
  expect marks.size == 6 and marks.count(cell => den.distance(cell) is 7 | 8) == 5
}

test "w gives up after 20 turns, and the next one counts afresh" {
  var player = Player.new(6)
  player.press("w")
  player.expect_notice("Waited 20 turns. Nothing came.", 220)
  expect player.app.memory.marks.size == 5
  player.press("w")
  player.expect_notice("Waited 6 turns. A mouse!", 214)
  expect player.app.memory.marks.size == 7
}

test "a gust that rustles all around her doesn't stop w" {
  var player = Player.new(3), near_rustles = 0
  player.press(" ".repeat(49))
  var watcher = copy player.app
  for _ in 0..20 {
    watcher.wait()
    near_rustles += watcher.game.hunt.rustles().count(cell => den.distance(cell) <= 6)
  }

  player.press("w")
  player.expect_notice("Waited 20 turns. Nothing came.", 171)
  expect near_rustles > 2
}

test "w works while she aims, and she keeps her aim" {
  var player = Player.new(16), walker = Player.new(16)
  player.press("pllw")
  walker.press("w")
  player.expect_notice("Waited 11 turns. A mouse!", 229)
  expect player.app.memory.marks == walker.app.memory.marks
  aim = Cell { x: den.x + 2, y: den.y }
  expect player.app.aim == aim and player.glyph_at(aim) == "[]"
}

test "w stops at dawn, and then does nothing" {
  var player = Player.new(16)
  player.press(" ".repeat(235))
  expect player.screen.contains("Dawn in 5 ")
  player.press("w")
  expect player.app.game.hunt.turn == 240
  expect player.captions()[2].trim()
    == "Dawn finds a kitten hungry, and she must lead them to another meadow."
  player.expect_to_ignore("w")
}

// Returns next turn's rustles if they're all in still grass, and are just a cane rat's 6 cells from
// her and a mouse's 2 cells from her.
fn rat_and_mouse(app: App) -> List<Cell>? {
  var next = copy app
  next.wait()
  hunt = next.game.hunt
  [mouse, rat] = hunt.rustles() else return none
  if hunt.rat_rustles() != [rat] or hunt.wind.covers(mouse) or hunt.wind.covers(rat) { return none }
  if hunt.serval.distance(rat) == 6 and hunt.serval.distance(mouse) == 2 {
    [mouse, rat]
  } else {
    none
  }
}

test "w names the cane rat if a nearer mouse stirs too, and marks both" {
  var player = listen_until(app => rat_and_mouse(app) is not none)
  cells = rat_and_mouse(player.app) else panic("they were there")
  for mark in copy player.app.memory.marks { player.app.toggle_mark(mark) }
  turns_left = 280 - player.app.game.hunt.turn
  player.press("w")
  player.expect_notice("Waited 1 turn. A cane rat!", turns_left - 1)
  expect cells.all(cell => player.app.memory.marks.has(cell))
}

test "w does nothing in the air, and she lands as soon as ever" {
  var player = Player.new(16)
  player.press(" ".repeat(11) + "pp")
  expect player.screen.contains("She soars") and player.screen.contains("++")

  player.session.advance(800ms)
  player.expect_to_ignore("w")
  player.session.advance(100ms)
  player.press("")
  expect player.app.game.hunt.landing is none and player.app.game.hunt.turn == 13
  expect player.app.memory.marks.is_empty()
}

test "w does nothing in the help, or once the night has ended" {
  (scene, keys) = each((Scene.walking, "?"), (:aiming, "?l"), (:fed, ""), (:lost, ""), (:won, ""))
  var player = Player.in_scene(scene)
  player.press(keys)
  player.expect_to_ignore("w")
}

// Returns the glyph of each cell within 6 of her.
fn Player.near_glyphs(self) -> Map<Cell, Text> {
  @glyphs(all_cells().filter(cell => @app.game.hunt.serval.distance(cell) <= 6))
}

// Does by hand what w does, going only by the screen, and returns the notice that w should give.
fn Player.tap_until_prey(edit self) -> Text {
  for turns in 1..=20 {
    before = @near_glyphs()
    @press(" m")
    if @screen.contains("Dawn finds") { return @app.notice }

    var is_rat = false, is_mouse = false
    for cell, glyph in @near_glyphs() {
      earlier = before.get(cell) else panic("she hasn't moved")
      if glyph is "##" | "#/" or shows_rat(glyph) != shows_rat(earlier) { is_rat = true }
      if glyph == "**" or shows_mouse(glyph) != shows_mouse(earlier) { is_mouse = true }
      if glyph is "++" | "--" and earlier.ends_with("/") { is_mouse = true }

      // She hears a second mouse join one that she sees, though its ** is behind the first.
      is_joined = glyph is "o~" | "@~" | "O~" | "@O" and @app.game.hunt.rustles().has(cell)
      if is_joined { is_mouse = true }
    }

    waited = if turns == 1 { "Waited 1 turn." } else { "Waited {turns} turns." }
    if is_rat { return "{waited} A cane rat!" }
    if is_mouse { return "{waited} A mouse!" }
  }

  "Waited 20 turns. Nothing came."
}

fn shows_mouse(glyph: Str) -> Bool { glyph is "o~" | "o/" | "@~" | "&/" }
fn shows_rat(glyph: Str) -> Bool { glyph is "O~" | "O/" | "@O" | "%/" }

test "all night, w does just what a player would who tapped Space and m and watched the screen" {
  cases: List<(u32, Night, Text)> = [
    (16, :first, ""),
    (2, :second, "hhhkk"),  // to the corner of Fig Tree Flat
    (1, :third, walks.to_middle_of_fig_tree),
    (4, :fourth, "llljjpl"),  // to the corner of Dry Creek, where she takes aim
    (228, :first, walks.to_corner_of_reed_bed),
    (271, :first, walks.to_corner_of_reed_bed),
    (1, :fourth, "hhhhhhhhk"),  // to the south edge of Fig Tree Flat
  ]

  (seed, night, walk) = each(cases)
  var waiter = Player.at_dusk(seed, night), tapper = Player.at_dusk(seed, night)
  waiter.press(walk)
  tapper.press(walk)
  while not waiter.app.game.is_over() {
    waiter.press("w")
    expect waiter.app.notice == tapper.tap_until_prey()
    expect waiter.app.game.hunt.turn == tapper.app.game.hunt.turn
    expect waiter.app.memory == tapper.app.memory and waiter.app.aim == tapper.app.aim
    expect waiter.runs[..21] == tapper.runs[..21]
  }
}

test "a rustle on the turn of dawn isn't named or marked, since m would come too late" {
  var late_rustles = 0
  for seed in 0..5 {
    var player = Player.new(u32(seed))
    player.press(walks.to_middle_of_fig_tree)
    while player.app.game.hunt.turn < 239 { player.app.wait() }
    before = player.app.game.hunt
    player.press("w")
    expect player.screen.contains("Dawn finds a kitten hungry")
      and player.app.memory.marks.is_empty()
    if player.app.game.hunt.stirring_prey(before, []) is not none { late_rustles += 1 }
  }

  expect late_rustles > 0
}

test "prey that stirs on the 20th turn is named" {
  var player = Player.new(6)
  player.press(" ".repeat(6) + "w")
  player.expect_notice("Waited 20 turns. A mouse!", 214)
}

test "both key lines and the help tell of w, and fit" {
  (keys, line) = each(
    ("", "arrows step  space listen  w wait  m mark rustles  enter aim  ? help  q quit"),
    ("p", "arrows aim  enter LEAP  space listen  w wait  m mark  x mark/erase  esc back"),
    ("?", "w waits up to 20 turns for prey to stir"),
  )

  var player = Player.new(1)
  player.press(keys)
  expect player.screen.contains(line)
  player.expect_to_fit()
}

test "a slip from w onto q only asks, and then n goes back and y quits" {
  var player = Player.new(16)
  player.press("wp")
  expect player.screen.contains("Dawn in 229 ") and player.app.aim is not none
  before = player.runs
  player.press("q")
  expect player.is_asked() and player.screen.contains("y quit  n go back")
  player.expect_to_fit()

  for key in ["q", "w", " ", "\r"] { player.expect_to_ignore(key) }
  player.press("n")
  expect player.runs == before and not player.session.has_quit()
  player.press("qy")
  expect player.session.has_quit()
}

test "she hangs in the air while q asks, and lands as ever after Esc" {
  var player = Player.new(16), unasked = Player.new(16)
  player.press("plp")
  player.press("q")
  player.session.advance(3s)
  player.press("")
  expect player.is_asked()

  player.press("\x1b")
  player.expect_notice("She soars above the seed heads...", 239)
  player.session.advance(900ms)
  player.press("")
  unasked.press("plp ")
  expect player.screen.contains("Dawn in 238 ") and player.runs == unasked.runs
}

test "q quits at once before the first turn, and once the game is over" {
  lost = "\r" + " ".repeat(240)
  var player = Player.of(App.new(16))
  player.press(each("", "\r", "\rplxm", lost, lost + "?", lost + "n"))
  player.press("q")
  expect player.session.has_quit()
}

test "q asks in the help, and n goes back to the same page" {
  var player = Player.new(16)
  player.press(each(" ?", " ?l"))
  page = player.screen
  player.press("q")
  expect player.is_asked()
  player.press("n")
  expect player.screen == page
}

test "no one key loses a game that's under way, even if it's held down, apart from Ctrl-C" {
  (scene, keys) =
    each((Scene.walking, ""), (:aiming, " "), (:leaping, ""), (:fed, ""), (:fed, "\r"))

  var start = Player.in_scene(scene)
  start.press(keys + each("", "?", "?l"))
  specials = ["A", "B", "C", "D", "F", "H", "2~", "3~", "5~", "6~"].map(code => "\x1b[{code}")
  for key in List.filled_by(128, code => "{Char(u8(code))}") + specials {
    if key == "\x03" { continue }
    var player = Player.of(start.app)
    player.press(key.repeat(3))
    expect (key, player.session.has_quit(), player.app.seed) == (key, false, start.app.seed)
  }
}

test "asking to quit and going back changes nothing, whatever is pressed meanwhile" (
  seed: u32,
  steps: List<(Keystroke, Keystroke)>,
) {
  var asked = Player.new(seed), unasked = Player.new(seed)
  for (key, stray) in [(Keystroke.space, Keystroke.escape)] + steps {
    asked.press(key.text())
    unasked.press(key.text())
    if asked.app.game.is_over() { break }

    asked.press("q")
    asked.session.advance(5s)
    asked.press("")
    expect asked.is_asked()
    if stray is :new | :escape {
      asked.press(stray.text())
    } else {
      asked.expect_to_ignore(stray.text())
      asked.press("n")
    }

    expect asked.runs == unasked.runs and asked.app.memory == unasked.app.memory
  }
}

test "q quits at once if the terminal is too small, even in mid-game or once it has asked" {
  var player = Player.new(16)
  player.press(each("w", "wq"))
  player.session.resize(each((79, 24), (80, 23), (1, 1)))
  player.press("y")
  expect not player.session.has_quit()
  player.press("q")
  expect player.session.has_quit()
}

test "a cane rat's ~~ shows on a marked cell, with 16 colors as with 256" {
  var player = Player.new(1208)
  player.press(walks.to_third_night_on_1208 + "w  ")
  expect player.screen.contains("Night 3 of 4") and player.screen.contains("Dawn in 275 ")

  here = player.app.game.hunt.serval
  cell = Cell { x: here.x + 2, y: here.y + 3 }
  expect player.glyph_at(cell) == "~~" and player.app.memory.marks.has(cell)
  (left, right) = player.colors([cell]).values()[0]
  expect left == right and palette.is_visible(left)
}

test "on every screen, all but the grass differs from its background" {
  var player = Player.in_scene(each(Scene.all))
  player.press(each("", "?", "?l", " q"))
  for run in player.runs.join([]) {
    expect palette.is_visible(run.style)
      or run.text.chars.all(char => char is ' ' | ',' | '\'' | '"')
  }
}

test "w tells her to go home once she has enough" {
  var player = Player.new(1208)
  player.press(walks.first_catches_on_1208 + "w")
  player.expect_notice("Waited 2 turns. A mouse! Get back to the den before dawn.", 234)
}

test "whatever she has caught, w ends with the last thing that Space would have told her" {
  (night, prey) = each((Night.first, Haul { mice: 1 }), (Night.third, Haul { rats: 1 }))
  catches = each(0..=3)
  var player = Player.at_dusk(each(u32(1), u32(4)), night)
  for lookout in lookouts[..catches] {
    player.walk_to(den)
    player.walk_to(lookout)
    player.catch_by_foresight(prey)
  }

  // It's busy where she is, and quiet between the grounds.
  if each(false, true) { player.walk_to(Cell { x: den.x, y: 0 }) }
  while not player.app.game.is_over() {
    var listener = copy player.app
    player.press("w")
    while listener.game.hunt.turn < player.app.game.hunt.turn { listener.wait() }
    last_sentence = listener.notice.split_text(". ").last() else ""
    expect player.captions()[2].trim().ends_with(last_sentence)
    expect player.screen.contains("Get back") == listener.notice.contains("Get back")
    player.expect_to_fit()
  }
}

test "w stops when a mouse that she sees runs off" {
  var player = Player.new(271)
  player.press(walks.to_corner_of_reed_bed + "w")
  here = player.app.game.hunt.serval
  cell = Cell { x: here.x - 1, y: here.y + 1 }
  expect player.glyph_at(cell) == "o~"
  player.press("w")
  player.expect_notice("Waited 1 turn. A mouse!", 230)
  expect player.glyph_at(cell) == "++"
}

fn animals_shown(glyphs: Map<Cell, Text>) -> List<(Cell, Species)> {
  glyphs.filter_map((cell, glyph) => {
    if shows_rat(glyph) {
      (cell, :cane_rat)
    } else if shows_mouse(glyph) {
      (cell, :mouse)
    } else {
      none
    }
  })
}

// Returns each rustle that can't be the wind's, as its cell and the turn on which it was made.
fn prey_rustles_shown(glyphs: Map<Cell, Text>, turn: Int) -> Set<(Cell, Int)> {
  by_age = [["**", "##", "#/"], ["++", "==", "=/"], ["--", "~~", "~/"]]
  Set.of(
    glyphs.filter_map(
      (cell, glyph) => (cell, turn - try by_age.find_where(signs => signs.has(glyph)))
    )
  )
}

// Animals come and go most at the burrows, and the fourth night has cane rats and the most gusts.
fn Player.at_burrow(seed: u32, number: Int) -> Player {
  var player = Player.at_dusk(seed, :fourth)
  player.walk_to(player.app.game.sites(:burrow).keys()[number])
  player
}

test "w never waits on past a turn on which the screen has news of prey" {
  (seed, burrow) = (each(u32(1), u32(4)), each(0..8))
  var tapper = Player.at_burrow(seed, burrow), waiter = copy tapper.app
  var animals = animals_shown(tapper.near_glyphs())
  var rustles = prey_rustles_shown(tapper.near_glyphs(), tapper.app.game.hunt.turn)
  while not tapper.app.game.is_over() {
    if waiter.game.hunt.turn == tapper.app.game.hunt.turn { waiter.wait_for_prey() }
    tapper.press(" ")
    (glyphs, turn) = (tapper.near_glyphs(), tapper.app.game.hunt.turn)
    if waiter.game.hunt.turn > turn {
      expect animals_shown(glyphs) == animals
      expect prey_rustles_shown(glyphs, turn).difference(rustles).is_empty()
    }

    animals = animals_shown(glyphs)
    rustles.add_all(prey_rustles_shown(glyphs, turn))
  }
}

test "w stops when a gust moves off a mouse's ++" {
  var player = Player.new(228)
  player.press(walks.to_corner_of_reed_bed)
  for turns_left in [231, 229, 228, 227] {
    player.press("w")
    expect player.screen.contains("Dawn in {turns_left} ")
  }

  player.press("w")
  player.expect_notice("Waited 4 turns. A mouse!", 223)
  here = player.app.game.hunt.serval
  expect player.glyph_at(Cell { x: here.x - 6, y: here.y + 1 }) == "++"
}
