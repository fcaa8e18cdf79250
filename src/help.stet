// The two pages of rules, and the keys that turn and close them.
import extra/term_ui as ui
import extra/tui { Run }
import ./app { App, HelpPage }
import ./field { Sign }
import ./widgets { is_confirmed, key_line, labeled, legend, pressed_arrow }

pub fn show(edit app: App, page: HelpPage) {
  match page {
    :mice => mouse_page()
    :cane_rats => rat_page()
  }

  ui.spacer()
  turn_key = if page is :mice { "→ page 2" } else { "← page 1" }
  key_line("enter hunt, {turn_key}, ? help, hjkl work as arrows, p works as enter, q quit")
  if pressed_arrow() is some(direction) { app.turn_help(direction) }
  if is_confirmed() or ui.is_pressed(:escape) or ui.is_pressed(:char(' ')) { app.close_help() }
}

const story = """
  You are a serval, and your three kittens must be fed before dawn. Mice follow
  hidden runs between burrows and seed heads. You can't see them, so listen.
  """

const advice = """
  Mice don't stop at the seeds. They snatch one and run on, by any run from
  there, even the one that they came by.

  Steps freeze the mice within five cells for a while, and they run on as you
  spring. Be still, and let them come: w waits up to 20 turns for prey to stir
  within six cells, and marks the rustles on the way, as m does.
  A gust // rustles too. m skips whatever is under one.

  Each miss teaches the mice nearby to favor other runs. After a few, most stay
  underground, so try another of the four hunting grounds.
  """

fn mouse_page() {
  ui.label("A B O V E   T H E   S E E D   H E A D S", style: Sign.serval.style(), align: :center)
  ui.column(gap: 1, padding: (0, 1), () => {
    ui.text(story)
    ui.column(() => {
      legend([
        (:old_rustle, "two turns ago"),
        (:recent_rustle, "last turn"),
        (:rustle, "a rustle now"),
      ])
      ui.label("Mark the rustles to map a run. A mouse runs one cell a turn, and a pounce")
      ui.label("takes two turns, so aim two cells along the run:")
    })

    ui.column(padding: (24, 0), () => {
      picture([:mark, :old_rustle, :recent_rustle, :rustle, :mark], 0)
      picture([:aim, :mark, :mark], 4)
    })

    ui.text(advice)
  })
}

const rat_story = """
  From the third night, each hunting ground has a cane rat. It keeps to the runs
  and freezes as a mouse does, but it bounds two cells a turn, and is never in
  the cell between. Every bound rustles, only where it comes down.
  """

const rat_advice = """
  It's wary. Any landing within seven cells alarms it for 80 turns, even a
  catch. Once it's down a burrow, it stays until it has forgotten them all.

  It's big: three meals, where a mouse is one. But it's too heavy to leap with,
  so take it to the den.
  """

fn rat_page() {
  ui.label("C A N E   R A T S", style: Sign.rat.style(), align: :center)
  ui.column(gap: 1, padding: (0, 1), () => {
    ui.column(() => {
      ui.text(rat_story)
      legend([
        (:old_rat_rustle, "two turns ago"),
        (:recent_rat_rustle, "last turn"),
        (:rat_rustle, "a bound now"),
      ])
      ui.label("A pounce takes two turns, so aim four cells along the run:")
    })

    ui.column(padding: (24, 0), () => {
      picture([:old_rat_rustle, :mark, :recent_rat_rustle, :mark, :rat_rustle, :mark, :mark], 0)
      picture([:mark], 6)
      picture([:aim, :mark, :mark], 6)
    })

    ui.text(rat_advice)
    ui.column(() => {
      gust_legend([
        (:mouse, "a mouse that she sees"),
        (:serval_over_mouse, "a mouse under her paws"),
      ])
      gust_legend([
        (:rat, "a cane rat that she sees"),
        (:serval_over_rat, "a cane rat under her paws"),
      ])
      gust_legend([(:leaping, "the serval in mid-leap"), (:landing, "where she will land")])
      ui.label("The second of each pair is in a gust, which takes the right half of a cell.")
    })
  })
}

// Shows each sign in still air and then in a gust, in columns.
fn gust_legend(signs: [(Sign, Str)]) {
  var runs = List<Run>()
  for (sign, meaning) in signs {
    runs.extend(labeled("{sign.glyph} {sign.beside_gust()}/", sign.style(), meaning.pad_end(28)))
  }

  ui.styled_text(runs, wraps: false)
}

// Shows a row of cells, after `indent` empty ones.
fn picture(signs: [Sign], indent: Size) {
  cells = signs.map(sign => Run { text: sign.glyph, style: sign.style() })
  ui.styled_text([Run { text: "  ".repeat(indent) }] + cells, wraps: false)
}
