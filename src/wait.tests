// Tests of w on the screen: where it stops, what it says, and that it's only a shortcut.
import ./animal { Species }
import ./app { App }
import ./foresight { Hunter, lookouts }
import ./game { Night }
import ./grid { Cell, all_cells }
import ./hunt { Haul }
import ./meadow { den }
import ./player { Player, Scene, listen_until }
import ./walks

test "w waits until a mouse rustles within six cells, and marks the rustles on the way" {
  var player = Player.new(16)
  player.press("w")
  player.expect_notice("Waited 11 turns. A mouse!", 229)

  (mouse, marks) = (Cell { x: den.x + 6, y: den.y + 1 }, player.app.memory.marks)
  expect player.glyph_at(mouse) == "**" and marks.has(mouse)
  expect marks.size == 6 and marks.count(cell => den.distance(cell) is 7 | 8) == 5
}

test "w stops when a mouse that she sees runs off" {
  var player = Player.new(271)
  player.press(walks.to_corner_of_reed_bed + "w")
  cell = player.cell_from_her(-1, 1)
  expect player.glyph_at(cell) == "o~"
  player.press("w")
  player.expect_notice("Waited 1 turn. A mouse!", 230)
  expect player.glyph_at(cell) == "++"
}

test "w stops when a gust moves off a mouse's ++" {
  var player = Player.new(228)
  player.press(walks.to_corner_of_reed_bed)
  for turns_left in [231, 229, 228, 227] {
    player.press("w")
    expect player.screen.contains("Dawn in {turns_left} ")
  }

  player.press("w")
  player.expect_notice("Waited 4 turns. A mouse!", 223)
  expect player.glyph_at(player.cell_from_her(-6, 1)) == "++"
}

test "a gust that rustles all around her doesn't stop w" {
  var player = Player.new(3), near_rustles = 0
  player.press(" ".repeat(49))
  var watcher = copy player.app
  for _ in 0..20 {
    watcher.wait()
    near_rustles += watcher.game.hunt.rustles().count(rustle => den.distance(rustle.cell) <= 6)
  }

  player.press("w")
  player.expect_notice("Waited 20 turns. Nothing came.", 171)
  expect near_rustles > 2
}

// Returns next turn's rustles if they're all in still grass, and are just a cane rat's 6 cells from
// her and a mouse's 2 cells from her.
fn rat_and_mouse(app: App) -> List<Cell>? {
  var next = copy app
  next.wait()
  hunt = next.game.hunt
  if hunt.rustles().map(rustle => rustle.sounds_like) != [:mouse, :cane_rat] { return none }
  [mouse, rat] = hunt.rustles().map(rustle => rustle.cell) else panic("there are two")
  if hunt.wind.covers(mouse) or hunt.wind.covers(rat) { return none }
  if hunt.serval.distance(rat) == 6 and hunt.serval.distance(mouse) == 2 {
    [mouse, rat]
  } else {
    none
  }
}

test "w names the cane rat if a nearer mouse stirs too, and marks both" {
  var player = listen_until(app => rat_and_mouse(app) is not none)
  cells = rat_and_mouse(player.app) else panic("they were there")
  for mark in copy player.app.memory.marks { player.app.toggle_mark(mark) }
  turns_left = 280 - player.app.game.hunt.turn
  player.press("w")
  player.expect_notice("Waited 1 turn. A cane rat!", turns_left - 1)
  expect cells.all(cell => player.app.memory.marks.has(cell))
}

test "w gives up after 20 turns, and the next one counts afresh" {
  var player = Player.new(6)
  player.press("w")
  player.expect_notice("Waited 20 turns. Nothing came.", 220)
  expect player.app.memory.marks.size == 5
  player.press("w")
  player.expect_notice("Waited 6 turns. A mouse!", 214)
  expect player.app.memory.marks.size == 7
}

test "prey that stirs on the 20th turn is named" {
  var player = Player.new(6)
  player.press(" ".repeat(6) + "w")
  player.expect_notice("Waited 20 turns. A mouse!", 214)
}

test "w stops at dawn, and then does nothing" {
  var player = Player.new(16)
  player.press(" ".repeat(235))
  expect player.screen.contains("Dawn in 5 ")
  player.press("w")
  expect player.app.game.hunt.turn == 240
  expect player.captions()[2].trim()
    == "Dawn finds a kitten hungry, and she must lead them to another meadow."
  player.expect_to_ignore("w")
}

test "a rustle on the turn of dawn isn't named or marked, since m would come too late" {
  var late_rustles = 0
  for seed in 0..5 {
    var player = Player.new(u32(seed))
    player.press(walks.to_middle_of_fig_tree)
    while player.app.game.hunt.turn < 239 { player.app.wait() }
    before = player.app.game.hunt
    player.press("w")
    expect player.screen.contains("Dawn finds a kitten hungry")
      and player.app.memory.marks.is_empty()
    if player.app.game.hunt.stirring_prey(before, []) is not none { late_rustles += 1 }
  }

  expect late_rustles > 0
}

test "w works while she aims, and she keeps her aim" {
  var player = Player.new(16), walker = Player.new(16)
  player.press("pllw")
  walker.press("w")
  player.expect_notice("Waited 11 turns. A mouse!", 229)
  expect player.app.memory.marks == walker.app.memory.marks
  aim = Cell { x: den.x + 2, y: den.y }
  expect player.app.aim == aim and player.glyph_at(aim) == "[]"
}

test "w does nothing in the air, and she lands as soon as ever" {
  var player = Player.new(16)
  player.press(" ".repeat(11) + "pp")
  expect player.screen.contains("She soars") and player.screen.contains("++")

  player.session.advance(800ms)
  player.expect_to_ignore("w")
  player.session.advance(100ms)
  player.press("")
  expect player.app.game.hunt.landing is none and player.app.game.hunt.turn == 13
  expect player.app.memory.marks.is_empty()
}

test "w does nothing in the help, or once the night has ended" {
  (scene, keys) = each((Scene.walking, "?"), (:aiming, "?l"), (:fed, ""), (:lost, ""), (:won, ""))
  var player = Player.in_scene(scene)
  player.press(keys)
  player.expect_to_ignore("w")
}

test "w tells her to go home once she has enough" {
  var player = Player.new(1208)
  player.press(walks.first_catches_on_1208 + "w")
  player.expect_notice("Waited 2 turns. A mouse! Get back to the den before dawn.", 234)
}

test "whatever she has caught, w ends with the last thing that Space would have told her" {
  (night, prey) = each((Night.first, Haul { mice: 1 }), (Night.third, Haul { rats: 1 }))
  catches = each(0..=3)
  var player = Player.at_dusk(each(u32(1), u32(4)), night)
  for lookout in lookouts[..catches] {
    player.walk_to(den)
    player.walk_to(lookout)
    player.catch_by_foresight(prey)
  }

  // It's busy where she is, and quiet between the grounds.
  if each(false, true) { player.walk_to(Cell { x: den.x, y: 0 }) }
  while not player.app.game.is_over() {
    var listener = copy player.app
    player.press("w")
    while listener.game.hunt.turn < player.app.game.hunt.turn { listener.wait() }
    last_sentence = listener.notice.split_text(". ").last() else ""
    expect player.captions()[2].trim().ends_with(last_sentence)
    expect player.screen.contains("Get back") == listener.notice.contains("Get back")
    player.expect_to_fit()
  }
}

test "both key lines and the help tell of w, and fit" {
  (keys, line) = each(
    ("", "arrows step  space listen  w wait  m mark rustles  enter aim  ? help  q quit"),
    ("p", "arrows aim  enter LEAP  space listen  w wait  m mark  x mark/erase  esc back"),
    ("?", "w waits up to 20 turns for prey to stir"),
  )

  var player = Player.new(1)
  player.press(keys)
  expect player.screen.contains(line)
  player.expect_to_fit()
}

// Returns the glyph of each cell within 6 of her.
fn Player.near_glyphs(self) -> Map<Cell, Text> {
  @glyphs(all_cells().filter(cell => @app.game.hunt.serval.distance(cell) <= 6))
}

fn shows_mouse(glyph: Str) -> Bool { glyph is "o~" | "o/" | "@~" | "&/" }
fn shows_rat(glyph: Str) -> Bool { glyph is "O~" | "O/" | "@O" | "%/" }

// Does by hand what w does, going only by the screen, and returns the notice that w should give.
fn Player.tap_until_prey(edit self) -> Text {
  for turns in 1..=20 {
    before = @near_glyphs()
    @press(" m")
    if @screen.contains("Dawn finds") { return @app.notice }

    var is_rat = false, is_mouse = false
    for cell, glyph in @near_glyphs() {
      earlier = before.get(cell) else panic("she hasn't moved")
      if glyph is "##" | "#/" or shows_rat(glyph) != shows_rat(earlier) { is_rat = true }
      if glyph == "**" or shows_mouse(glyph) != shows_mouse(earlier) { is_mouse = true }
      if glyph is "++" | "--" and earlier.ends_with("/") { is_mouse = true }

      // She hears a second mouse join one that she sees, though its ** is behind the first.
      is_joined = glyph is "o~" | "@~" | "O~" | "@O"
        and @app.game.hunt.rustles().any(rustle => rustle.cell == cell)
      if is_joined { is_mouse = true }
    }

    waited = if turns == 1 { "Waited 1 turn." } else { "Waited {turns} turns." }
    if is_rat { return "{waited} A cane rat!" }
    if is_mouse { return "{waited} A mouse!" }
  }

  "Waited 20 turns. Nothing came."
}

test "all night, w does just what a player would who tapped Space and m and watched the screen" {
  cases: List<(u32, Night, Text)> = [
    (16, :first, ""),
    (2, :second, "hhhkk"),  // to the corner of Fig Tree Flat
    (1, :third, walks.to_middle_of_fig_tree),
    (4, :fourth, "llljjpl"),  // to the corner of Dry Creek, where she takes aim
    (228, :first, walks.to_corner_of_reed_bed),
    (271, :first, walks.to_corner_of_reed_bed),
    (1, :fourth, "hhhhhhhhk"),  // to the south edge of Fig Tree Flat
  ]

  (seed, night, walk) = each(cases)
  var waiter = Player.at_dusk(seed, night), tapper = Player.at_dusk(seed, night)
  waiter.press(walk)
  tapper.press(walk)
  while not waiter.app.game.is_over() {
    waiter.press("w")
    expect waiter.app.notice == tapper.tap_until_prey()
    expect waiter.app.game.hunt.turn == tapper.app.game.hunt.turn
    expect waiter.app.memory == tapper.app.memory and waiter.app.aim == tapper.app.aim
    expect waiter.runs[..21] == tapper.runs[..21]
  }
}

fn animals_shown(glyphs: Map<Cell, Text>) -> List<(Cell, Species)> {
  glyphs.filter_map((cell, glyph) => {
    if shows_rat(glyph) {
      (cell, :cane_rat)
    } else if shows_mouse(glyph) {
      (cell, :mouse)
    } else {
      none
    }
  })
}

// Returns each rustle that can't be the wind's, as its cell and the turn on which it was made.
fn prey_rustles_shown(glyphs: Map<Cell, Text>, turn: Int) -> Set<(Cell, Int)> {
  by_age = [["**", "##", "#/"], ["++", "==", "=/"], ["--", "~~", "~/"]]
  Set.of(
    glyphs.filter_map(
      (cell, glyph) => (cell, turn - try by_age.find_where(signs => signs.has(glyph)))
    )
  )
}

// Animals come and go most at the burrows, and the fourth night has cane rats and the most gusts.
fn Player.at_burrow(seed: u32, number: Int) -> Player {
  var player = Player.at_dusk(seed, :fourth)
  player.walk_to(player.app.game.sites(:burrow).keys()[number])
  player
}

test "w never waits on past a turn on which the screen has news of prey" {
  (seed, burrow) = (each(u32(1), u32(4)), each(0..8))
  var tapper = Player.at_burrow(seed, burrow), waiter = copy tapper.app
  var animals = animals_shown(tapper.near_glyphs())
  var rustles = prey_rustles_shown(tapper.near_glyphs(), tapper.app.game.hunt.turn)
  while not tapper.app.game.is_over() {
    if waiter.game.hunt.turn == tapper.app.game.hunt.turn { waiter.wait_for_prey() }
    tapper.press(" ")
    (glyphs, turn) = (tapper.near_glyphs(), tapper.app.game.hunt.turn)
    if waiter.game.hunt.turn > turn {
      expect animals_shown(glyphs) == animals
      expect prey_rustles_shown(glyphs, turn).difference(rustles).is_empty()
    }

    animals = animals_shown(glyphs)
    rustles.add_all(prey_rustles_shown(glyphs, turn))
  }
}
