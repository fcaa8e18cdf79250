import ./player { Player, Scene }

test "a terminal that's too small says so, and no turn is played blind" {
  var player = Player.of(App.new(1), each((79, 24), (80, 23)))
  player.press("\rh ")
  expect player.screen.contains("80 by 24") and player.app.game.hunt.turn == 0
  player.press("q")
  expect player.session.has_quit()
}

test "on every screen, ? shows the rules while the game waits, and q quits or asks to" {
  scene = each(Scene.all)
  var player = Player.in_scene(scene)
  screen = player.screen
  player.press("?")
  player.session.advance(5s)
  player.press("")
  expect player.screen.contains("You are a serval")
  player.press(each("?", "\r", " ", "p"))
  expect player.screen == screen
  player.press("q")

  // In the aiming scene, she hasn't yet played a turn.
  if scene is :walking | :leaping | :fed {
    expect player.is_asked()
    player.press("y")
  }

  expect player.session.has_quit()
}
