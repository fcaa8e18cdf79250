import ./bot
import ./foresight { Hunter, lookouts }
import ./grid { Cell, all_cells }
import ./hunt { Glimpse, Haul }
import ./player { Player, key_toward }
import ./walks

test "she starts at the den, with three hungry kittens" {
  player = Player.new(1)
  expect player.glyph_at(den) == "@ "
  expect player.screen.contains("Night 1 of 4  The den")
  expect player.screen.contains("=o.o= Moja ○  =o.o= Mbili ○  =o.o= Tatu ○")
}

test "the first catch in README.md goes as it says" {
  var player = Player.new(4)
  player.press("www")
  player.expect_notice("Waited 1 turn. A mouse!", 236)
  expect player.screen.contains(`,,  "   ' ,"   ' @ ,  "`)
  expect player.screen.contains(`" "░░--++**, ,  , , , '`)
  player.press("p")
  expect player.app.aim is some(aim) and player.glyph_at(aim) == "**"

  player.press("llp")
  player.session.advance(1s)
  player.press("")
  player.expect_notice("Got it! The kittens need 2 more.", 234)
  player.press("llk")
  player.expect_notice("The kittens tumble out and eat.", 231)
}

test "arrows and hjkl step, and space waits" {
  var player = Player.new(1)
  player.press(each("hhhkklj ", "\x1b[D\x1b[D\x1b[D\x1b[A\x1b[A\x1b[C\x1b[B."))
  expect player.glyph_at(Cell { x: 17, y: 8 }) == "@ " and player.glyph_at(den) == "^^"
  expect player.app.game.hunt.turn == 8 and player.screen.contains("Fig Tree Flat")
}

test "a step off the edge is explained" {
  var player = Player.new(1)
  player.press("k".repeat(10))
  expect player.screen.contains("The meadow ends here.")
}

test "aiming takes no time, and Esc goes back to walking" {
  var player = Player.new(1)
  player.press("\rll")
  expect player.glyph_at(Cell { x: 21, y: 9 }) == "[]" and player.app.game.hunt.turn == 0
  player.press("\x1b")
  player.press("h")
  expect player.glyph_at(Cell { x: 18, y: 9 }) == "@ "
}

test "her aim starts on the nearest of the freshest rustles in reach, or else on herself" {
  var player = Player.new(u32(each(1..4))), on_rustle = 0
  player.press(walks.to_middle_of_fig_tree)
  for _ in 0..40 {
    player.press(" p")
    (here, memory) = (player.app.game.hunt.serval, player.app.memory)
    aim = player.app.aim else panic("she isn't aiming")
    heard = memory.rustles.join([]).map(rustle => rustle.cell)
    in_reach = heard.filter(cell => here.distance(cell) <= 4)
    expect if in_reach.is_empty() { aim == here } else { in_reach.has(aim) }
    for cell in in_reach {
      expect (memory.echo_in(aim)?.age else 3, here.distance(aim))
        <= (memory.echo_in(cell)?.age else 3, here.distance(cell))
      on_rustle += 1
    }

    player.press("\x1b")
  }

  expect on_rustle > 0
}

test "her aim starts on a mouse's rustle ahead of a gust's that's just as near" {
  var player = Player.new(9)
  player.press(walks.to_corner_of_reed_bed + " ".repeat(24))
  (mouse, gust) = (player.cell_from_her(-1, 4), player.cell_from_her(1, -4))
  expect player.screen.contains("Dawn in 211 ")
  expect player.glyph_at(mouse) == "**" and player.glyph_at(gust) == "*/"
  player.press("p")
  expect player.app.aim == mouse
}

test "her aim starts on a mouse's rustle ahead of a cane rat's that's just as near" {
  var player = Player.new(1208)
  player.press(walks.to_third_night_on_1208 + "lllkk    ")
  (mouse, rat) = (player.cell_from_her(3, -1), player.cell_from_her(-1, 3))
  expect player.screen.contains("Night 3 of 4") and player.screen.contains("Dawn in 271 ")
  expect player.glyph_at(mouse) == "**" and player.glyph_at(rat) == "##"
  player.press("p")
  expect player.app.aim == mouse
}

test "she keeps her aim while she listens, and when a leap is too far" {
  var player = Player.new(1)
  player.press("plllll  p")
  expect player.screen.contains("too far to leap") and player.app.game.hunt.turn == 2
  expect player.app.aim == Cell { x: 24, y: 9 }
}

test "her aim stops at the meadow's edge, and Esc takes away the aim and the notice" {
  var player = Player.new(16)
  player.press("p" + "k".repeat(12))
  expect player.app.aim == Cell { x: den.x, y: 0 } and player.app.aim == player.cell_from_her(0, -9)
  player.expect_notice("", 240)
  player.press("jp")
  expect player.glyph_at(player.cell_from_her(0, -8)) == "[]"
  player.expect_notice("That's too far to leap.", 240)
  player.press("\x1b")
  expect player.app.aim is none and not player.screen.contains("[]")
  player.expect_notice("", 240)
}

test "nothing around the field hints at what she's aiming at" {
  var player = Player.new(u32(each(1..3)))
  player.press(walks.to_middle_of_fig_tree + "     p" + "h".repeat(12) + "k".repeat(12))
  captions = player.captions()
  for key in ["l".repeat(17), "j", "h".repeat(17), "j"].join("").repeat(5).chars {
    player.press("{key}")
    expect player.captions() == captions
  }
}

test "a leap can't be steered, and lands by itself or at a key" {
  var player = Player.new(1)
  player.press("pllllp")
  player.press("kkp")
  expect player.glyph_at(Cell { x: 21, y: 9 }) == "/\\"
  expect player.glyph_at(Cell { x: 23, y: 9 }) == "><" and player.app.game.hunt.turn == 1

  is_by_key = each(false, true)
  if not is_by_key { player.session.advance(1s) }
  player.press(if is_by_key { " " } else { "" })
  expect player.glyph_at(Cell { x: 23, y: 9 }) == "@ " and player.app.game.hunt.turn == 2
  expect player.screen.contains("will favor other runs")

  player.press("h")
  expect player.glyph_at(Cell { x: 23, y: 9 }) == "xx"
}

test "on a leap of one cell, she shows in the air going east, and only her landing going west" {
  var east = Player.new(16), west = Player.new(16)
  east.press("plp")
  expect east.glyph_at(den) == "/\\" and east.glyph_at(east.cell_from_her(1, 0)) == "><"
  expect east.captions()[4].trim() == "space land"
  west.press("php")
  expect west.glyph_at(den) == "^^" and west.glyph_at(west.cell_from_her(-1, 0)) == "><"
  expect not west.screen.contains("/\\")
}

test "a miss is by a whisker only if she sees a mouse as she lands" {
  var player = Player.new(1), notices = Set<Text>()
  player.press(walks.into_fig_tree + " ".repeat(10))
  hunt = player.app.game.hunt
  for cell in all_cells().filter(each => hunt.can_reach(each)) {
    var trial = copy player.app
    trial.leap(cell)
    trial.wait()
    if trial.game.carried() > 0 { continue }
    expect trial.notice.starts_with(
      if trial.game.hunt.glimpses().is_empty() { "Only grass." } else { "Missed by a whisker!" }
    )
    notices.add(trial.notice)
  }

  expect notices.size == 2
}

test "a mouse that she sees on the seeds from the air is missed by a whisker" {
  var player = Player.new(1)
  player.press(walks.into_fig_tree)
  patch = player.app.game.sites(:seeds)
      .keys()
      .first_where(cell => { player.app.game.hunt.can_reach(cell) })
    else panic("no seeds are in reach")

  loop {
    var trial = copy player.app
    trial.leap(patch)
    if trial.game.hunt.glimpses() == [Glimpse { cell: patch, species: :mouse }] { break }
    player.app.wait()
  }

  player.app.leap(patch)
  player.press("")
  expect player.glyph_at(patch).starts_with("o")
  player.press(" ")
  expect player.screen.contains("Missed by a whisker!") and player.screen.contains("In her jaws: 0")
}

test "m marks the rustles, and the marks outlast them" {
  var player = Player.new(1)
  player.press(walks.into_fig_tree + "   m".repeat(10))
  expect player.app.game.hunt.turn == 42
  player.press("jjjjllllllll")  // back to the den
  expect player.screen.count("░░") > 5
}

test "m says how many marks are new" {
  nothing_new = "There's no new rustle in still grass to mark."
  var player = Player.new(16)
  player.press("m")
  player.expect_notice(nothing_new, 240)
  player.press(" ".repeat(11) + "m")
  player.expect_notice("Marked 4 rustles.", 229)
  player.press("m")
  player.expect_notice(nothing_new, 229)
  player.press(" m")
  player.expect_notice("Marked 1 rustle.", 228)
}

test "x marks the cell that she's aiming at, and erases it again" {
  var player = Player.new(1)
  player.press("pllxl")
  expect player.glyph_at(Cell { x: 21, y: 9 }) == "░░"
  player.press("hx")
  expect player.app.memory.marks.is_empty()
}

test "the top line names the place" (seed: u32) {
  (keys, place) = each(
    ("k", "Between grounds"),
    ("ll", "Between grounds"),
    ("llk", "Termite Hill"),
    ("llj", "Dry Creek"),
    ("hhj", "Reed Bed"),
  )

  var player = Player.new(seed)
  player.press(keys)
  expect player.captions()[0].contains("Night 1 of 4  {place} ")
}

// Returns the style of the first text on the top line that has these words.
fn Player.top_style(self, words: Str) -> Style {
  run = @runs[0].first_where(each => each.text.contains(words)) else panic("it isn't there")
  run.style
}

test "the clock warns of dawn for the last 40 turns, and waits for her to land" {
  var player = Player.new(16)
  player.press(" ".repeat(199))
  expect player.captions()[0].trim().ends_with("Dawn in 41  {"━".repeat(4)}{"·".repeat(16)}")
  calm = player.top_style("Dawn in")
  expect not calm.bold and player.top_style("━") == calm

  player.press(" ")
  warning = player.top_style("Dawn in 40")
  expect warning.bold and warning.color != calm.color and player.top_style("━") == warning

  player.press(" ".repeat(39) + "pllp")
  expect player.captions()[0].trim().ends_with("Dawn in 0  {"·".repeat(20)}")
  expect player.app.game.hunt.landing is not none
  player.press("q")
  expect player.is_asked()
  player.press("n ")
  expect player.captions()[0].trim()
    == "Meadow 16: 0 of 1 pounce struck, and you marked 0% of the runs."
}

test "a catch shows in her jaws, and then as the eldest kitten's meal" {
  var player = Player.new(1)
  player.press(walks.into_fig_tree)
  player.catch_by_foresight()
  expect player.screen.contains("Got it! The kittens need 2 more.")
  expect player.screen.contains("In her jaws: 1") and not player.screen.contains("●")

  while player.app.game.hunt.serval != den {
    player.press(key_toward(player.app.game.hunt.serval, den))
  }

  expect player.screen.contains("The kittens tumble out and eat.")
  expect player.screen.contains("=^.^= Moja ●  =o.o= Mbili ○  =o.o= Tatu ○")
  expect player.screen.contains("In her jaws: 0")
  expect player.screen.contains("Dawn in {240 - player.app.game.hunt.turn} ")
}

test "with enough in her jaws she's told to go home, and there the kittens fall asleep" {
  var player = Player.new(1208)
  player.press(walks.first_catches_on_1208)
  expect player.captions()[2].trim()
    == "2 at once! That's enough for all three. Get back to the den before dawn."
  player.press("kkkhkh")  // back to the den
  player.expect_notice("All three are fed, and fall asleep in a heap.", 230)
  expect player.captions()[4].trim() == "enter sleep till dusk  q quit"
}

test "the kittens' line fits, however much she catches" {
  (mice, kittens) = each(
    (9, "Moja ●●●●●●●  =^.^= Mbili ●●●●●●●  =^.^= Tatu ●●●●●●● "),
    (10, "Moja ●×8  =^.^= Mbili ●●●●●●●  =^.^= Tatu ●●●●●●● "),
    (12, "Moja ●×8  =^.^= Mbili ●×8  =^.^= Tatu ●×8 "),
  )

  // In most meadows, dawn would come before she had caught this much.
  var player = Player.at_dusk(4, :fourth)
  for lookout in lookouts {
    player.walk_to(lookout)
    player.catch_by_foresight(Haul { rats: 1 })
    player.walk_to(den)
  }

  for i in 0..mice {
    player.walk_to(lookouts[i / 4])
    player.catch_by_foresight()
  }

  player.walk_to(Cell { x: 11, y: 13 })
  player.catch_by_foresight(Haul { rats: 1 })
  expect player.screen.contains("Tatu ●●●○○    In her jaws: {mice + 3} (rat)")
  player.expect_to_fit()

  player.walk_to(den)
  expect player.screen.contains(kittens) and player.screen.contains("In her jaws: 0")
  player.expect_to_fit()
}

test "when the kittens are fed, nothing moves until Enter starts the next night" {
  var player = Player.new(1)
  bot.play_night(edit player.app, :along_marks)
  turn = player.app.game.hunt.turn
  player.press("h ")
  expect player.screen.count("=^.^=") == 3 and player.app.game.hunt.turn == turn
  player.press("\r")
  expect player.screen.contains("Night 2 of 4") and player.screen.contains("Moja ○○")
}

test "each dusk counts meals, the third warns of cane rats, and the legend names them if they're out" {
  (night, notice) = each(
    (Night.first, "Dusk. Walk toward some seed heads, then keep still and listen."),
    (Night.second, "Dusk again. The runs are the same, but each kitten now needs 2 meals."),
    (Night.third, "Dusk again. Each kitten now needs 3 meals. Watch for cane rats! ? tells more."),
    (Night.fourth, "Dusk again. The runs are the same, but each kitten now needs 5 meals."),
  )
  captions = Player.at_dusk(1, night).captions()
  rats = if night is :third | :fourth { "## cane rat  " } else { "" }
  expect captions[2].trim() == notice
  expect captions[3].trim()
    == "** rustle  {rats}░░ mark  // gust  YY seeds  () burrow  xx miss  ^^ den"
}

test "feeding them on the third night reveals nothing, and the fourth begins with her marks" {
  var player = Player.at_dusk(1, :third)
  bot.play_night(edit player.app, :along_marks)
  player.press("")
  expect player.screen.contains("All three are fed") and not player.screen.contains("▓▓")
  expect not player.screen.contains("::")

  marks = player.app.memory.marks
  player.press("\r")
  expect player.screen.contains("Night 4 of 4") and player.screen.contains("Dawn in 300")
  expect player.screen.contains("Moja ○○○○○  =o.o= Mbili ○○○○○  =o.o= Tatu ○○○○○ ")
  expect player.app.memory.marks == marks and player.screen.count("░░") > 50
}

test "feeding them on the fourth night wins" {
  var player = Player.new(1)
  player.app = bot.play_game(1, :along_marks)
  player.app.close_help()
  player.press("")
  expect player.screen.contains("You win!") and player.screen.count("▓▓") > 50
  expect player.app.game.night is :fourth
}

test "a hungry dawn ends the game and reveals the runs" {
  var player = Player.new(1)
  player.press("plx" + " ".repeat(300) + "\r")
  expect player.screen.contains("Dawn finds a kitten hungry")
  expect player.screen.contains("Meadow 1: 0 of 0 pounces struck, and you marked 0% of the runs.")
  expect player.glyph_at(Cell { x: 20, y: 9 }) == "░░"
  runs = player.app.game.revealed_runs()
  for cell, glyph in player.glyphs(all_cells()) {
    expect runs.has(cell) == (glyph is "::" | "YY" | "()")
  }

  player.press("n")
  expect player.screen.contains("Night 1 of 4") and player.app.seed == 2
}

test "the ending counts her misses, and tells the runs that she marked from the rest" {
  var player = Player.new(1)
  player.press("pp pp " + walks.into_fig_tree + "  m".repeat(20) + " ".repeat(240))
  (runs, marks) = (player.app.game.revealed_runs(), player.app.memory.marks)
  percent = 100 * runs.intersection(marks).size / runs.size
  expect percent > 0
  expect player.screen.contains("0 of 2 pounces struck, and you marked {percent}% of the runs.")

  (seeds, burrows) = (player.app.game.sites(:seeds), player.app.game.sites(:burrow))
  for cell, glyph in player.glyphs(runs.keys()) {
    expect glyph
      == if seeds.has(cell) {
        "YY"
      } else if burrows.has(cell) {
        "()"
      } else if marks.has(cell) {
        "▓▓"
      } else {
        "::"
      }
  }
}
