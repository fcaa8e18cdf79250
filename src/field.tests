// The two characters that are drawn for this sign, or for grass, at the den.
fn drawn(app: App, sign: Sign?) -> Text {
  var frame = Frame.new((columns, grid.height))
  draw_cell(edit frame, app, den, sign)
  row = frame.text().lines()[den.y].pad_end(columns).char_list()
  "{row[2 * den.x]}{row[2 * den.x + 1]}"
}

test "no two signs look alike without color, or like grass, in still air or in a gust" {
  still = App.new(1)
  var windy = App.new(1)
  while not windy.game.hunt.wind.covers(den) { windy.wait() }

  var meanings = Map<Text, Sign?>()
  for app in [still, windy] {
    meanings[drawn(app, none)] = none

    // The gust's own sign is for the legend, and is meant to look like a gust over grass.
    for sign in Sign.all.filter(each => each is not :gust) {
      expect meanings.get_or_insert(drawn(app, sign), sign) == sign
    }
  }
}
