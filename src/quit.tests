// Tests of q, which asks before it loses a game.
import ./app { App }
import ./player { Keystroke, Player, Scene }

test "a slip from w onto q only asks, and then n goes back and y quits" {
  var player = Player.new(16)
  player.press("wp")
  expect player.screen.contains("Dawn in 229 ") and player.app.aim is not none
  before = player.runs
  player.press("q")
  expect player.is_asked() and player.screen.contains("y quit  n go back")
  player.expect_to_fit()

  for key in ["q", "w", " ", "\r"] { player.expect_to_ignore(key) }
  player.press("n")
  expect player.runs == before and not player.session.has_quit()
  player.press("qy")
  expect player.session.has_quit()
}

test "she hangs in the air while q asks, and lands as ever after Esc" {
  var player = Player.new(16), unasked = Player.new(16)
  player.press("plp")
  player.press("q")
  player.session.advance(3s)
  player.press("")
  expect player.is_asked()

  player.press("\x1b")
  player.expect_notice("She soars above the seed heads...", 239)
  player.session.advance(900ms)
  player.press("")
  unasked.press("plp ")
  expect player.screen.contains("Dawn in 238 ") and player.runs == unasked.runs
}

test "q asks in the help, and n goes back to the same page" {
  var player = Player.new(16)
  player.press(each(" ?", " ?l"))
  page = player.screen
  player.press("q")
  expect player.is_asked()
  player.press("n")
  expect player.screen == page
}

test "q quits at once before the first turn, and once the game is over" {
  lost = "\r" + " ".repeat(240)
  var player = Player.of(App.new(16))
  player.press(each("", "\r", "\rplxm", lost, lost + "?", lost + "n"))
  player.press("q")
  expect player.session.has_quit()
}

test "q quits at once if the terminal is too small, even in mid-game or once it has asked" {
  var player = Player.new(16)
  player.press(each("w", "wq"))
  player.session.resize(each((79, 24), (80, 23), (1, 1)))
  player.press("y")
  expect not player.session.has_quit()
  player.press("q")
  expect player.session.has_quit()
}

test "no one key loses a game that's under way, even if it's held down, apart from Ctrl-C" {
  (scene, keys) =
    each((Scene.walking, ""), (:aiming, " "), (:leaping, ""), (:fed, ""), (:fed, "\r"))

  var start = Player.in_scene(scene)
  start.press(keys + each("", "?", "?l"))
  specials = ["A", "B", "C", "D", "F", "H", "2~", "3~", "5~", "6~"].map(code => "\x1b[{code}")
  for key in List.filled_by(128, code => "{Char(u8(code))}") + specials {
    if key == "\x03" { continue }
    var player = Player.of(start.app)
    player.press(key.repeat(3))
    expect (key, player.session.has_quit(), player.app.seed) == (key, false, start.app.seed)
  }
}

test "asking to quit and going back changes nothing, whatever is pressed meanwhile" (
  seed: u32,
  steps: List<(Keystroke, Keystroke)>,
) {
  var asked = Player.new(seed), unasked = Player.new(seed)
  for (key, stray) in [(Keystroke.space, Keystroke.escape)] + steps {
    asked.press(key.text())
    unasked.press(key.text())
    if asked.app.game.is_over() { break }

    asked.press("q")
    asked.session.advance(5s)
    asked.press("")
    expect asked.is_asked()
    if stray is :new | :escape {
      asked.press(stray.text())
    } else {
      asked.expect_to_ignore(stray.text())
      asked.press("n")
    }

    expect asked.runs == unasked.runs and asked.app.memory == unasked.app.memory
  }
}
