// The styles, keys and lines of text that the screens share.
import extra/term_ui as ui
import extra/tui { Key, Run, Style }
import ./field { Sign }
import ./grid { Direction }

pub const muted = Style { color: :numbered(244) }
pub const bright = Style { color: :numbered(230), bold: true }

table keys_for(direction: Direction) -> [Key; 2] {
  :north => [:up, :char('k')]
  :east  => [:right, :char('l')]
  :south => [:down, :char('j')]
  :west  => [:left, :char('h')]
}

pub fn pressed_arrow() -> Direction? {
  Direction.all.first_where(direction => keys_for(direction).any(key => ui.is_pressed(key)))
}

pub fn is_confirmed() -> Bool { ui.is_pressed(:enter) or ui.is_pressed(:char('p')) }

pub fn legend(signs: [(Sign, Str)]) {
  var runs = List<Run>()
  for (sign, meaning) in signs { runs.extend(labeled(sign.glyph, sign.style(), meaning)) }
  ui.styled_text(runs, wraps: false)
}

// Shows a list such as "space listen, q quit", with the keys in bold.
pub fn key_line(keys: Str) {
  var runs = List<Run>()
  for item in keys.split_text(", ") {
    (key, some(effect)) = item.cut(' ') else panic("a key is followed by what it does")
    runs.extend(labeled(key, Style { bold: true }, effect))
  }

  ui.styled_text(runs, wraps: false)
}

pub fn labeled(symbol: Str, style: Style, meaning: Str) -> [Run; 2] {
  [Run { text: symbol, style }, Run { text: " {meaning}  ", style: muted }]
}
