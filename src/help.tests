import ./meadow { den }
import ./player { Player }

test "the game opens with its rules, and ? shows them again without taking a turn" {
  var player = Player.of(App.new(1))
  player.press("")
  expect player.screen.contains("You are a serval") and player.screen.contains("under one.")
  player.press("\r?hh")
  expect player.screen.contains("You are a serval")
  player.press(" ")
  expect player.screen.contains("Dawn in 240")
}

test "the rules say that mice don't stop at the seeds, and all of them fit 80 by 24" {
  var player = Player.new(1)
  player.press("?")
  expect player.screen.contains("Mice don't stop at the seeds.")
  for line in (story + "\n" + advice).lines() { expect player.screen.contains(line) }
  lines = player.screen.lines()
  expect lines.size == 24 and lines[0].contains("A B O V E") and lines[23].contains("q quit")
}

test "the rules show a mouse's trail as the field does" {
  var player = Player.new(1)
  player.press("?")
  expect player.screen.contains("-- two turns ago  ++ last turn  ** a rustle now")
  expect player.screen.contains("░░--++**░░\n{" ".repeat(33)}[]░░░░")
}

test "the arrows turn to the help's second page and back, and take no turn" {
  (forward, back) = each(("\x1b[C", "\x1b[D"), ("\x1b[B", "\x1b[A"), ("l", "h"), ("j", "k"))
  var player = Player.new(1)
  player.press("?")
  first_page = player.screen
  expect first_page.contains("→ page 2")
  player.press(forward + forward)
  expect player.screen.contains("C A N E   R A T S") and player.screen.contains("← page 1")
  player.press(back)
  expect player.screen == first_page

  player.press(forward + each("?", "\r", " "))
  expect player.screen.contains("Dawn in 240") and player.glyph_at(den) == "@ "
  player.press("?")
  expect player.screen == first_page
}

test "the second page has the cane rat's rules, where to aim and the other signs, and fits" {
  var player = Player.new(1)
  player.press("?l")
  player.expect_to_fit()
  for line in (rat_story + "\n" + rat_advice).lines() { expect player.screen.contains(line) }
  expect player.screen.contains("~~ two turns ago  == last turn  ## a bound now")

  indent = " ".repeat(37)
  expect player.screen.contains("~~░░==░░##░░░░\n{indent}░░\n{indent}[]░░░░")
  for signs in [
    "o~ o/ a mouse",
    "@~ &/ a mouse under",
    "O~ O/ a cane rat",
    "@O %/ a cane rat under",
    "/\\ \\/ the serval",
    ">< >/ where",
  ] {
    expect player.screen.contains(signs)
  }

  expect player.screen.contains("takes the right half of a cell.")
    and player.screen.contains("q quit")
}

test "? shows the rules after the game is over, and then the ending again" {
  var player = Player.new(1)
  player.press(" ".repeat(240) + "?")
  expect player.screen.contains("You are a serval")
  player.press("\r")
  expect player.screen.contains("Dawn finds a kitten hungry")
}
