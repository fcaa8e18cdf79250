import ./palette

// The two characters that are drawn for this sign, or for grass, at the den.
fn drawn(app: App, sign: Sign?) -> Text {
  var frame = Frame.new((columns, grid.height))
  draw_cell(edit frame, app, den, sign)
  row = frame.text().lines()[den.y].pad_end(columns).char_list()
  "{row[2 * den.x]}{row[2 * den.x + 1]}"
}

test "no two signs look alike without color, or like grass, in still air or in a gust" {
  still = App.new(1)
  var windy = App.new(1)
  while not windy.game.hunt.wind.covers(den) { windy.wait() }

  var meanings = Map<Text, Sign?>()
  for app in [still, windy] {
    meanings[drawn(app, none)] = none

    // The gust's own sign is for the legend, and is meant to look like a gust over grass.
    for sign in Sign.all.filter(each => each is not :gust) {
      expect meanings.get_or_insert(drawn(app, sign), sign) == sign
    }
  }
}

test "no sign is drawn in the color of its background, wherever it is" {
  // Her row crosses her aim, her reach, her earshot and what's beyond it.
  var app = App.new(1)
  row = List.filled_by(grid.width, x => Cell { x, y: den.y })
  gust_at = each(row[0], row[den.x - 6], den)
  while not app.game.hunt.wind.covers(gust_at) { app.wait() }
  if each(false, true) { app.take_aim() }
  if each(false, true) {
    for cell in row { app.toggle_mark(cell) }
  }

  invisible = Sign.all.filter(sign => {
    var frame = Frame.new((columns, grid.height))
    for cell in row { draw_cell(edit frame, app, cell, sign) }
    frame.runs()[den.y].any(run => not palette.is_visible(run.style))
  })

  expect invisible.is_empty()
}
