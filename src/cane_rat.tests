// Tests of how a cane rat shows on the screen, and of carrying one home.
import ./app { App }
import ./bot { middle_of, rat_cells }
import ./foresight { Hunter, lookouts }
import ./grid { Cell }
import ./hunt { Haul }
import ./meadow { den }
import ./player { Player, listen_until }

// Returns the five cells of a cane rat's last two bounds, oldest first, if they're in a straight
// line that's at least 3 cells from her, and nothing else has rustled there.
fn straight_bounds(app: App) -> List<Cell>? {
  [[last], [_], [first]] = app.memory.rustles.map(rat_cells) else return none
  if first.steps_to(last) != 4 or (first.x != last.x and first.y != last.y) { return none }
  cells = List.filled_by(5, i => Cell {
    x: first.x + i * (last.x - first.x) / 4,
    y: first.y + i * (last.y - first.y) / 4,
  })

  rustle_count = app.memory.rustles.join([]).count(rustle => cells.has(rustle.cell))
  if rustle_count != 3 or cells.any(cell => app.game.hunt.serval.distance(cell) < 3) { return none }
  cells
}

test "three bounds show as ~~, == and ##, and m marks just those cells, unless a gust covers them" {
  is_windy = each(false, true)
  var player = listen_until(
    app => straight_bounds(app) is some(found)
      and found.all(cell => app.game.hunt.wind.covers(cell) == is_windy)
  )
  cells = straight_bounds(player.app) else panic("it was there")
  glyphs = cells.map(cell => player.glyph_at(cell))
  expect [glyphs[0], glyphs[2], glyphs[4]]
    == if is_windy { ["~/", "=/", "#/"] } else { ["~~", "==", "##"] }
  expect [glyphs[1], glyphs[3]].all(glyph => not "*+-#=~".has(glyph[0]))

  for mark in copy player.app.memory.marks { player.app.toggle_mark(mark) }
  player.press("m")
  expect cells.filter(cell => player.app.memory.marks.has(cell))
    == if is_windy { [] } else { [cells[0], cells[2], cells[4]] }
}

test "a cane rat under her paws shows ahead of a mouse, even in a gust" {
  is_windy = each(false, true)
  player = listen_until(app => {
    hunt = app.game.hunt
    hunt.seen_in(hunt.serval) == :cane_rat
      and hunt.wind.covers(hunt.serval) == is_windy
      and (is_windy or hunt.glimpses().count(seen => seen.cell == hunt.serval) > 1)
  })

  expect player.glyph_at(player.app.game.hunt.serval) == if is_windy { "%/" } else { "@O" }
}

test "a cane rat that she misses by a whisker shows from the air, and beside her" {
  var player = Player.at_dusk(1, :third)
  player.walk_to(middle_of(:fig_tree))
  fourth = player.wait_for_chance(Haul { rats: 1 })

  var trial = copy player.app
  trial.leap(fourth)
  rats = trial.game.hunt.glimpses().filter(seen => seen.species is :cane_rat)
  [second] = rats.map(rat => rat.cell) else panic("she sees it from the air")
  player.app.leap(Cell { x: (second.x + fourth.x) / 2, y: (second.y + fourth.y) / 2 })
  player.press("")
  expect player.glyph_at(second).starts_with("O")
  player.press(" ")
  expect player.screen.contains("Missed by a whisker!") and player.glyph_at(fourth).starts_with("O")
}

test "a cane rat is three meals in her jaws, and too heavy to leap with until she's home" {
  var player = Player.at_dusk(1, :third)
  player.walk_to(lookouts[0])
  player.catch_by_foresight(Haul { rats: 1 })
  expect player.screen.contains("Got it! The kittens need 6 more.")
  expect player.screen.contains("In her jaws: 3 (rat)") and player.app.game.hunt.misses.is_empty()

  var listening = copy player.app
  player.press("pp")
  expect player.screen.contains("The cane rat is too heavy to leap with. Take it to the den.")
  expect player.app.game.hunt.turn == listening.game.hunt.turn and player.app.aim is not none

  // No animal has moved, so what she hears next is just as if she hadn't tried.
  for _ in 0..10 {
    player.press(" ")
    listening.wait()
    expect player.app.memory == listening.memory
  }

  player.press("x")
  expect player.app.memory.marks != listening.memory.marks
  player.press("\x1b")
  player.walk_to(den)
  expect player.screen.contains("In her jaws: 0") and not player.screen.contains("(rat)")
  player.press("pp")
  expect player.screen.contains("She soars")
}

test "a cane rat and a mouse in one leap are four meals, shared from the eldest" {
  var player = Player.at_dusk(1, :third)
  player.walk_to(middle_of(:fig_tree))
  player.catch_by_foresight(Haul { mice: 1, rats: 1 })
  expect player.screen.contains("2 at once! The kittens need 5 more.")
  expect player.screen.contains("In her jaws: 4 (rat)")
  player.walk_to(den)
  expect player.screen.contains("Moja ●●○  =o.o= Mbili ●○○  =o.o= Tatu ●○○")
}
