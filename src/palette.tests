// For tests of what a terminal really shows, which is the nearest of the colors that it has.
import colors { ColorSupport }
import extra/tui { Run, Style }

// Returns whether text in this style differs from its background, with 16 colors and with 256.
pub fn is_visible(style: Style) -> Bool {
  [ColorSupport.ansi16, ColorSupport.ansi256].all(support => {
    (codes, _) = tui.format_runs([Run { text: "x", style }], support).cut('m')
    sent = Style {}.after_codes(codes.trim_prefix("\x1b["))
    sent.color != sent.background
  })
}

expect is_visible(Style { color: :numbered(231), background: :numbered(232) })
expect not is_visible(Style { color: :numbered(236), background: :numbered(232) })
