import ./grid { all_cells }
import ./palette
import ./player { Player }
import ./walks

// The two characters that are drawn for this sign, or for grass, at the den.
fn drawn(app: App, sign: Sign?) -> Text {
  var frame = Frame.new((columns, grid.height))
  draw_cell(edit frame, app, den, sign)
  row = frame.text().lines()[den.y].pad_end(columns).char_list()
  "{row[2 * den.x]}{row[2 * den.x + 1]}"
}

test "no two signs look alike without color, or like grass, in still air or in a gust" {
  still = App.new(1)
  var windy = App.new(1)
  while not windy.game.hunt.wind.covers(den) { windy.wait() }

  var meanings = Map<Text, Sign?>()
  for app in [still, windy] {
    meanings[drawn(app, none)] = none

    // The gust's own sign is for the legend, and is meant to look like a gust over grass.
    for sign in Sign.all.filter(each => each is not :gust) {
      expect meanings.get_or_insert(drawn(app, sign), sign) == sign
    }
  }
}

test "no sign is drawn in the color of its background, wherever it is" {
  // Her row crosses her aim, her reach, her earshot and what's beyond it.
  var app = App.new(1)
  row = List.filled_by(grid.width, x => Cell { x, y: den.y })
  gust_at = each(row[0], row[den.x - 6], den)
  while not app.game.hunt.wind.covers(gust_at) { app.wait() }
  if each(false, true) { app.take_aim() }
  if each(false, true) {
    for cell in row { app.toggle_mark(cell) }
  }

  invisible = Sign.all.filter(sign => {
    var frame = Frame.new((columns, grid.height))
    for cell in row { draw_cell(edit frame, app, cell, sign) }
    frame.runs()[den.y].any(run => not palette.is_visible(run.style))
  })

  expect invisible.is_empty()
}

test "apart from their seed heads, two meadows look the same at first" {
  other = Player.new(2).glyphs(all_cells())
  for cell, glyph in Player.new(1).glyphs(all_cells()) {
    expect glyph == other.get(cell) or glyph == "YY" or other.get(cell) == "YY"
  }
}

test "a cell where she senses nothing keeps its grass, whatever runs through it" {
  var player = Player.new(u32(each(1..4)))
  at_dusk = player.glyphs(all_cells())
  player.press(walks.into_fig_tree)
  for _ in 0..40 {
    player.press(" ")
    (hunt, memory) = (player.app.game.hunt, player.app.memory)
    for cell, glyph in player.glyphs(all_cells()) {
      is_seen = cell.distance(hunt.serval) <= 1 or cell == den or hunt.wind.covers(cell)
      if is_seen or memory.burrows.has(cell) or memory.echo_in(cell) is not none { continue }
      expect glyph == at_dusk.get(cell)
    }
  }
}

test "a fresh rustle on the screen is a real one, and shows a gust if one is there" {
  var player = Player.new(u32(each(1..4))), seen = 0
  player.press(walks.into_fig_tree)
  for _ in 0..80 {
    player.press(" ")
    hunt = player.app.game.hunt
    heard = hunt.rustles().map(rustle => rustle.cell)
    for cell, glyph in player.glyphs(all_cells()) {
      expect glyph.ends_with("/") == hunt.wind.covers(cell)
      is_fresh = heard.has(cell) and cell != hunt.serval and hunt.seen_in(cell) is none
      expect glyph.starts_with("*") == is_fresh
      if is_fresh { seen += 1 }
    }
  }

  expect seen > 0
}

test "she sees a burrow beside the den at dusk, and remembers it when she walks the other way" {
  var player = Player.new(41)
  burrow = Cell { x: 21, y: 10 }
  expect player.app.game.sites(:burrow).has(burrow) and den.distance(burrow) == 2
  expect player.glyph_at(burrow) == "()"
  player.press("hh")
  expect player.glyph_at(burrow) == "()"
}

test "a miss shows for as long as the mice remember it" {
  var player = Player.new(1)
  player.press("pllp h" + " ".repeat(78))
  expect player.glyph_at(Cell { x: 21, y: 9 }).starts_with("x")
  player.press(" ")
  expect not player.glyph_at(Cell { x: 21, y: 9 }).starts_with("x")
}
