// For tests of what a terminal really shows, which is the nearest of the colors that it has.
import colors { ColorSupport }
import extra/tui { Run, Style }
import ./player { Player, Scene }
import ./walks

// Returns whether text in this style differs from its background, with 16 colors and with 256.
pub fn is_visible(style: Style) -> Bool {
  [ColorSupport.ansi16, ColorSupport.ansi256].all(support => {
    (codes, _) = tui.format_runs([Run { text: "x", style }], support).cut('m')
    sent = Style {}.after_codes(codes.trim_prefix("\x1b["))
    sent.color != sent.background
  })
}

expect is_visible(Style { color: :numbered(231), background: :numbered(232) })
expect not is_visible(Style { color: :numbered(236), background: :numbered(232) })

test "a cane rat's ~~ shows on a marked cell, with 16 colors as with 256" {
  var player = Player.new(1208)
  player.press(walks.to_third_night_on_1208 + "w  ")
  expect player.screen.contains("Night 3 of 4") and player.screen.contains("Dawn in 275 ")

  cell = player.cell_from_her(2, 3)
  expect player.glyph_at(cell) == "~~" and player.app.memory.marks.has(cell)
  (left, right) = player.colors([cell]).values()[0]
  expect left == right and is_visible(left)
}

test "on every screen, all but the grass differs from its background" {
  var player = Player.in_scene(each(Scene.all))
  player.press(each("", "?", "?l", " q"))
  for run in player.runs.join([]) {
    expect is_visible(run.style) or run.text.chars.all(char => char is ' ' | ',' | '\'' | '"')
  }
}
