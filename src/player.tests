// A player for the tests of the interface. It presses keys and reads the screen, with no terminal.
import extra/term_ui as ui
import extra/tui { Run, Style }
import ./app { App }
import ./bot
import ./foresight { Hunter }
import ./game { Night }
import ./grid { Cell }
import ./hunt { Action, Hunt }
import ./meadow { Ground }
import ./view

// `screen` and `runs` are the last frame, without and with its colors.
pub data Player { app: App, session: ui.Session, screen: Text = "", runs: List<List<Run>> = [] }

// Takes over a game just as it is. Nothing is drawn until the first `press`.
pub fn Player.of(take app: App, size: (Int, Int) = (80, 24)) -> Player {
  Player { app, session: ui.Session.new(size) }
}

// Starts a game, and closes the help.
pub fn Player.new(seed: u32) -> Player { Player.at_dusk(seed, :first) }

// The same, once a bot has played the nights before this one.
pub fn Player.at_dusk(seed: u32, night: Night) -> Player {
  var player = Player.of(bot.at_dusk(seed, night))
  player.press("\r")
  player
}

pub type Scene = walking | aiming | leaping | fed | lost | won

pub fn Player.in_scene(scene: Scene) -> Player {
  var player = Player.new(1)
  match scene {
    :walking => player.press("hh")
    :aiming => player.press("pll")
    :leaping => player.press("pllp")
    :fed => bot.play_night(edit player.app, :along_marks)
    :lost => player.press(" ".repeat(240))
    :won => player.app = bot.play_game(1, :along_marks)
  }

  player.app.close_help()
  player.press("")
  player
}

// Listens in each ground of each meadow in turn, on the third night, until `is_found`.
pub fn listen_until(is_found: fn(App) -> Bool) -> Player {
  for seed in 0..10 {
    dusk = Player.at_dusk(u32(seed), :third)
    for ground in Ground.all {
      var player = Player.of(dusk.app)
      player.app.close_help()
      player.walk_to(bot.middle_of(ground))
      while player.app.game.outcome() is :hunting {
        if is_found(player.app) {
          player.press("")
          return player
        }

        player.app.wait()
      }
    }
  }

  panic("it never happened")
}

// With no keys, this just draws the screen again.
pub fn Player.press(edit self, keys: Str) {
  @session.send_keys(keys)
  frame = @session.render((edit provider) => with ui.View = edit provider { view.show(edit @app) })
  (@screen, @runs) = (frame.text(), frame.runs())
}

// This skips the keys, and draws only the last screen.
pub Player is Hunter {
  fn current_hunt(self) -> Hunt { @app.game.hunt }

  fn play_all(edit self, actions: [Action]) {
    for action in actions {
      match action {
        :wait => @app.wait()
        :step(direction) => @app.move(direction)
        :pounce(target) => @app.leap(target)
      }
    }

    @press("")
  }
}

pub type Keystroke =
  | north
  | east
  | south
  | west
  | space
  | enter
  | mark
  | toggle
  | escape
  | new
  | help
  | wait

pub fn Keystroke.text(self) -> Str {
  ["k", "l", "j", "h", " ", "\r", "m", "x", "\x1b", "n", "?", "w"][Int(self)]
}

pub fn key_toward(from: Cell, to: Cell) -> Str { ["k", "l", "j", "h"][Int(bot.heading(from, to))] }

// Returns a cell's left and right halves, from the rows of a screen of 80 by 24.
fn halves<T: Copy>(rows: [List<T>], cell: Cell) -> (T, T) {
  row = rows[2 + cell.y]
  (row[1 + 2 * cell.x], row[2 + 2 * cell.x])
}

// Returns the two characters that show each of these cells.
pub fn Player.glyphs(self, cells: [Cell]) -> Map<Cell, Text> {
  rows = @screen.lines().map(line => line.pad_end(80).char_list())
  Map.of(cells, cell => {
    (left, right) = halves(rows, cell)
    (cell, "{left}{right}")
  })
}

pub fn Player.glyph_at(self, cell: Cell) -> Text { @glyphs([cell]).values()[0] }

// Returns the cell that's this far east and south of her.
pub fn Player.cell_from_her(self, east: Int, south: Int) -> Cell {
  here = @app.game.hunt.serval
  Cell { x: here.x + east, y: here.y + south }
}

// Returns the styles of those two characters.
pub fn Player.colors(self, cells: [Cell]) -> Map<Cell, (Style, Style)> {
  rows = @runs.map(row => row.flat_map(run => List.filled(run.text.char_count(), run.style)))
  Map.of(cells, cell => (cell, halves(rows, cell)))
}

// The lines above and below the field.
pub fn Player.captions(self) -> List<Text> {
  lines = @screen.lines()
  [0, 1, 21, 22, 23].map(row => "{lines[row]}")
}

pub fn Player.expect_notice(self, notice: Str, turns_left: Int) {
  captions = @captions()
  expect captions[2].trim() == notice and captions[0].contains("Dawn in {turns_left} ")
}

pub fn Player.expect_to_fit(self) {
  expect @screen.lines().size == 24 and not @screen.contains("…")
}

pub fn Player.expect_to_ignore(edit self, key: Str) {
  (before, screen) = (@app, @screen)
  @press(key)
  expect @screen == screen and @app.notice == before.notice and @app.aim == before.aim
  expect @app.game.hunt.turn == before.game.hunt.turn and @app.memory == before.memory
}

pub fn Player.is_asked(self) -> Bool {
  @screen.contains("Quit, and lose this game?") and not @session.has_quit()
}
