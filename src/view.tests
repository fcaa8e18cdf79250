// A Session runs the view with no terminal.
import ./bot
import ./grid { Cell }

type Player { app: App, session: ui.Session, screen: Text = "" }

fn Player.new(seed: u32, size: (Int, Int) = (80, 24)) -> Player {
  var player = Player { app: App.new(seed), session: ui.Session.new(size) }
  player.press("\r")
  player
}

fn Player.press(edit self, keys: Str) {
  @session.send_keys(keys)
  frame = @session.render((edit provider) => with ui.View = edit provider { show(edit @app) })
  @screen = frame.text()
}

// The two characters that show a cell on a screen of 80 by 24.
fn Player.glyph_at(self, cell: Cell) -> Text {
  row = @screen.lines()[2 + cell.y].pad_end(80).char_list()
  "{row[1 + 2 * cell.x]}{row[2 + 2 * cell.x]}"
}

fn all_cells() -> List<Cell> {
  List.filled_by(grid.width * grid.height, i => Cell { x: i % grid.width, y: i / grid.width })
}

test "she starts at the den, with three hungry kittens" {
  player = Player.new(1)
  expect player.glyph_at(den) == "@ "
  expect player.screen.contains("Night 1 of 3  The den")
  expect player.screen.contains("=o.o= Moja ○  =o.o= Mbili ○  =o.o= Tatu ○")
}

test "arrows and hjkl step, and space waits" {
  var player = Player.new(1)
  player.press(each("hhhkklj ", "\x1b[D\x1b[D\x1b[D\x1b[A\x1b[A\x1b[C\x1b[B."))
  expect player.glyph_at(Cell { x: 17, y: 8 }) == "@ " and player.glyph_at(den) == "^^"
  expect player.app.game.hunt.turn == 8 and player.screen.contains("Fig Tree Flat")
}

test "a step off the edge is explained" {
  var player = Player.new(1)
  player.press("k".repeat(10))
  expect player.screen.contains("The meadow ends here.")
}

test "a fresh rustle on the screen is a real one, and shows a gust if one is there" {
  var player = Player.new(u32(each(1..4))), seen = 0
  player.press("hhhhhhhhkkkk")
  for _ in 0..80 {
    player.press(" ")
    hunt = player.app.game.hunt
    for cell in all_cells() {
      glyph = player.glyph_at(cell)
      expect glyph.ends_with("/") == hunt.wind.covers(cell)
      is_fresh = hunt.rustles().has(cell) and cell != hunt.serval and not hunt.glimpses().has(cell)
      expect glyph.starts_with("*") == is_fresh
      if is_fresh { seen += 1 }
    }
  }

  expect seen > 0
}

test "apart from their seed heads, two meadows look the same at first" {
  (one, other) = (Player.new(1), Player.new(2))
  for cell in all_cells() {
    glyphs = [one.glyph_at(cell), other.glyph_at(cell)]
    expect glyphs[0] == glyphs[1] or glyphs.has("YY")
  }
}

test "a cell where she senses nothing keeps its grass, whatever runs through it" {
  var player = Player.new(u32(each(1..4)))
  at_dusk = all_cells().map(cell => player.glyph_at(cell))
  player.press("hhhhhhhhkkkk")
  for _ in 0..40 {
    player.press(" ")
    (hunt, memory) = (player.app.game.hunt, player.app.memory)
    for i, cell in all_cells() {
      is_seen = cell.distance(hunt.serval) <= 1 or cell == den or hunt.wind.covers(cell)
      if is_seen or memory.burrows.has(cell) or memory.rustle_age(cell) is not none { continue }
      expect player.glyph_at(cell) == at_dusk[i]
    }
  }
}

test "a terminal that's too small says so, and no turn is played blind" {
  var player = Player.new(1, each((79, 24), (80, 23)))
  player.press("h ")
  expect player.screen.contains("80 by 24") and player.app.game.hunt.turn == 0
  player.press("q")
  expect player.session.has_quit()
}

test "aiming takes no time, and Esc goes back to walking" {
  var player = Player.new(1)
  player.press("\rll")
  expect player.glyph_at(Cell { x: 21, y: 9 }) == "[]" and player.app.game.hunt.turn == 0
  player.press("\x1b")
  player.press("h")
  expect player.glyph_at(Cell { x: 18, y: 9 }) == "@ "
}

test "she keeps her aim while she listens, and when a leap is too far" {
  var player = Player.new(1)
  player.press("plllll  p")
  expect player.screen.contains("too far to leap") and player.app.game.hunt.turn == 2
  expect player.app.aim == Cell { x: 24, y: 9 }
}

test "a leap can't be steered, and lands by itself or at a key" {
  var player = Player.new(1)
  player.press("pllllp")
  player.press("kkp")
  expect player.glyph_at(Cell { x: 21, y: 9 }) == "/\\"
  expect player.glyph_at(Cell { x: 23, y: 9 }) == "><" and player.app.game.hunt.turn == 1

  is_by_key = each(false, true)
  if not is_by_key { player.session.advance(1s) }
  player.press(if is_by_key { " " } else { "" })
  expect player.glyph_at(Cell { x: 23, y: 9 }) == "@ " and player.app.game.hunt.turn == 2
  expect player.screen.contains("will favor other runs")

  player.press("h")
  expect player.glyph_at(Cell { x: 23, y: 9 }) == "xx"
}

test "m marks the rustles, and the marks outlast them" {
  var player = Player.new(1)
  player.press("hhhhhhhhkkkk" + "   m".repeat(10))
  expect player.app.game.hunt.turn == 42
  player.press("jjjjllllllll")
  expect player.screen.count("░░") > 5
}

test "x marks the cell that she's aiming at, and erases it again" {
  var player = Player.new(1)
  player.press("pllxl")
  expect player.glyph_at(Cell { x: 21, y: 9 }) == "░░"
  player.press("hx")
  expect player.app.memory.marks.is_empty()
}

test "when the kittens are fed, nothing moves until Enter starts the next night" {
  var player = Player.new(1)
  bot.play_night(edit player.app, :along_marks)
  turn = player.app.game.hunt.turn
  player.press("h ")
  expect player.screen.count("=^.^=") == 3 and player.app.game.hunt.turn == turn
  player.press("\r")
  expect player.screen.contains("Night 2 of 3") and player.screen.contains("Moja ○○")
}

test "a hungry dawn ends the game and reveals the runs" {
  var player = Player.new(1)
  player.press("plx" + " ".repeat(300) + "\r")
  expect player.screen.contains("Dawn finds a kitten hungry")
  expect player.screen.contains("Meadow 1: 0 of 0 pounces struck, and you marked 0% of the runs.")
  expect player.glyph_at(Cell { x: 20, y: 9 }) == "░░"
  runs = player.app.game.revealed_runs()
  for cell in all_cells() {
    expect runs.has(cell) == (player.glyph_at(cell) is "::" | "YY" | "()")
  }

  player.press("n")
  expect player.screen.contains("Night 1 of 3") and player.app.seed == 2
}

test "feeding them on the third night wins" {
  var player = Player.new(1)
  player.app = bot.play_game(1, :along_marks)
  player.app.is_help_open = false
  player.press("")
  expect player.screen.contains("You win!") and player.screen.count("▓▓") > 50
}

type Keystroke = north | east | south | west | space | enter | mark | toggle | escape | new | help

test "no keys break the game, at any hour" (seed: u32, is_late: Bool, keys: List<Keystroke>) {
  var player = Player.new(seed)
  if is_late {
    for _ in 0..235 { player.app.wait() }
  }

  for key in keys {
    player.press(["k", "l", "j", "h", " ", "\r", "m", "x", "\x1b", "n", "?"][Int(key)])
    expect player.screen.lines().size == 24 and not player.screen.contains("…")
  }
}

test "the game opens with its rules, and ? shows them again without taking a turn" {
  var player = Player { app: App.new(1), session: ui.Session.new((80, 24)) }
  player.press("")
  expect player.screen.contains("You are a serval") and player.screen.contains("under one.")
  player.press("\r?hh")
  expect player.screen.contains("You are a serval")
  player.press(" ")
  expect player.screen.contains("Dawn in 240")
}
