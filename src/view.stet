// What the screen shows around the meadow, and what each key does.
import extra/term_ui as ui
import extra/tui { Key, Run, Style }
import ./app { App, HelpPage }
import ./field { Sign }
import ./game { Game, Kitten, Night }
import ./grid { Direction }
import ./meadow { Ground, den }

const screen_columns = 80
const screen_rows = 24
const dawn_bar_columns = 20
const dawn_warning_turns = 40

// With any more dots for each kitten, their line wouldn't fit the screen.
const max_meal_dots = 7
const hang_time = 900ms

const plain = Style { color: :numbered(250), background: field.night_sky }
const muted = Style { color: :numbered(244) }
const bright = Style { color: :numbered(230), bold: true }
const urgent = Style { color: :numbered(209), bold: true }

table keys_for(direction: Direction) -> [Key; 2] {
  :north => [:up, :char('k')]
  :east  => [:right, :char('l')]
  :south => [:down, :char('j')]
  :west  => [:left, :char('h')]
}

// This runs again after every key or timer, so the state changes only inside a handler.
pub fn show(edit app: App) {
  ui.with_size((columns, rows) => {
    if columns < screen_columns or rows < screen_rows {
      if ui.is_pressed(:char('q')) { ui.quit() }
      return ui.text(
        "The meadow needs a terminal of {screen_columns} by {screen_rows}. Enlarge this one, or press q to quit."
      )
    }

    margins = ((columns - field.columns) / 2, (rows - screen_rows) / 2)
    ui.column(height: :fill, padding: margins, style: plain, () => {
      // The question takes the whole screen, so that no other key or timer is handled meanwhile.
      if app.is_asking_to_quit { return quit_screen(edit app) }

      if app.help is some(page) {
        help_screen(edit app, page)
      } else if app.game.is_over() {
        ending_screen(edit app)
      } else {
        hunt_screen(edit app)
      }

      if ui.is_pressed(:char('?')) { app.toggle_help() }
      if ui.is_pressed(:char('q')) {
        if app.game.is_under_way() { app.ask_to_quit() } else { ui.quit() }
      }
    })
  })
}

fn quit_screen(edit app: App) {
  ui.spacer()
  ui.label("Quit, and lose this game?", style: bright, align: :center)
  ui.spacer()
  key_line("y quit, n go back")
  if ui.is_pressed(:char('y')) { ui.quit() }
  if ui.is_pressed(:char('n')) or ui.is_pressed(:escape) { app.stop_asking_to_quit() }
}

const story = """
  You are a serval, and your three kittens must be fed before dawn. Mice follow
  hidden runs between burrows and seed heads. You can't see them, so listen.
  """

const advice = """
  Mice don't stop at the seeds. They snatch one and run on, by any run from
  there, even the one that they came by.

  Steps freeze the mice within five cells for a while, and they run on as you
  spring. Be still, and let them come: w waits up to 20 turns for prey to stir
  within six cells, and marks the rustles on the way, as m does.
  A gust // rustles too. m skips whatever is under one.

  Each miss teaches the mice nearby to favor other runs. After a few, most stay
  underground, so try another of the four hunting grounds.
  """

const rat_story = """
  From the third night, each hunting ground has a cane rat. It keeps to the runs
  and freezes as a mouse does, but it bounds two cells a turn, and is never in
  the cell between. Every bound rustles, only where it comes down.
  """

const rat_advice = """
  It's wary. Any landing within seven cells alarms it for 80 turns, even a
  catch. Once it's down a burrow, it stays until it has forgotten them all.

  It's big: three meals, where a mouse is one. But it's too heavy to leap with,
  so take it to the den.
  """

fn help_screen(edit app: App, page: HelpPage) {
  match page {
    :mice => mouse_page()
    :cane_rats => rat_page()
  }

  ui.spacer()
  turn_key = if page is :mice { "→ page 2" } else { "← page 1" }
  key_line("enter hunt, {turn_key}, ? help, hjkl work as arrows, p works as enter, q quit")
  if pressed_arrow() is some(direction) { app.turn_help(direction) }
  if is_confirmed() or ui.is_pressed(:escape) or ui.is_pressed(:char(' ')) { app.close_help() }
}

fn mouse_page() {
  ui.label("A B O V E   T H E   S E E D   H E A D S", style: Sign.serval.style(), align: :center)
  ui.column(gap: 1, padding: (0, 1), () => {
    ui.text(story)
    ui.column(() => {
      legend([
        (:old_rustle, "two turns ago"),
        (:recent_rustle, "last turn"),
        (:rustle, "a rustle now"),
      ])
      ui.label("Mark the rustles to map a run. A mouse runs one cell a turn, and a pounce")
      ui.label("takes two turns, so aim two cells along the run:")
    })

    ui.column(padding: (24, 0), () => {
      picture([:mark, :old_rustle, :recent_rustle, :rustle, :mark], 0)
      picture([:aim, :mark, :mark], 4)
    })

    ui.text(advice)
  })
}

fn rat_page() {
  ui.label("C A N E   R A T S", style: Sign.rat.style(), align: :center)
  ui.column(gap: 1, padding: (0, 1), () => {
    ui.column(() => {
      ui.text(rat_story)
      legend([
        (:old_rat_rustle, "two turns ago"),
        (:recent_rat_rustle, "last turn"),
        (:rat_rustle, "a bound now"),
      ])
      ui.label("A pounce takes two turns, so aim four cells along the run:")
    })

    ui.column(padding: (24, 0), () => {
      picture([:old_rat_rustle, :mark, :recent_rat_rustle, :mark, :rat_rustle, :mark, :mark], 0)
      picture([:mark], 6)
      picture([:aim, :mark, :mark], 6)
    })

    ui.text(rat_advice)
    ui.column(() => {
      gust_legend([
        (:mouse, "a mouse that she sees"),
        (:serval_over_mouse, "a mouse under her paws"),
      ])
      gust_legend([
        (:rat, "a cane rat that she sees"),
        (:serval_over_rat, "a cane rat under her paws"),
      ])
      gust_legend([(:leaping, "the serval in mid-leap"), (:landing, "where she will land")])
      ui.label("The second of each pair is in a gust, which takes the right half of a cell.")
    })
  })
}

// Shows each sign in still air and then in a gust, in columns.
fn gust_legend(signs: [(Sign, Str)]) {
  var runs = List<Run>()
  for (sign, meaning) in signs {
    runs.extend(labeled("{sign.glyph} {sign.beside_gust()}/", sign.style(), meaning.pad_end(28)))
  }

  ui.styled_text(runs, wraps: false)
}

// Shows a row of cells, after `indent` empty ones.
fn picture(signs: [Sign], indent: Size) {
  cells = signs.map(sign => Run { text: sign.glyph, style: sign.style() })
  ui.styled_text([Run { text: "  ".repeat(indent) }] + cells, wraps: false)
}

fn hunt_screen(edit app: App) {
  night_line(app.game)
  kitten_line(app.game)
  ui.canvas(height: :fixed(grid.height), (edit frame) => field.draw(edit frame, app))
  ui.label(app.notice, style: bright)
  rats: List<(Sign, Str)> = if app.game.night.has_rats { [(:rat_rustle, "cane rat")] } else { [] }
  legend(
    [(Sign.rustle, "rustle")] + rats + [
      (:mark, "mark"),
      (:gust, "gust"),
      (:seeds, "seeds"),
      (:burrow, "burrow"),
      (:miss, "miss"),
      (:den, "den"),
    ]
  )

  if app.game.outcome() is :fed {
    key_line("enter sleep till dusk, q quit")
    if is_confirmed() { app.carry_on() }
  } else if app.game.hunt.landing is none {
    ground_keys(edit app)
  } else {
    air_keys(edit app)
  }
}

fn ending_screen(edit app: App) {
  proved require app.game.is_over()

  runs = app.game.revealed_runs()
  percent = 100 * runs.count(cell => app.memory.marks.has(cell)) / runs.size
  pounces = app.game.pounces.with_noun("pounce", "pounces")
  hits = app.game.pounces - app.game.misses
  ui.label("Meadow {app.seed}: {hits} of {pounces} struck, and you marked {percent}% of the runs.")
  kitten_line(app.game)
  ui.canvas(height: :fixed(grid.height), (edit frame) => field.draw_revealed(edit frame, app))
  ui.label(app.notice, style: bright)
  legend([
    (:marked_run, "run that you marked"),
    (:unmarked_run, "run that you didn't"),
    (:mark, "false mark"),
  ])
  key_line("n new meadow, ? help, q quit")

  // This isn't Enter, so that a leap that's keyed just after dawn doesn't skip the ending.
  if ui.is_pressed(:char('n')) { app.carry_on() }
}

fn ground_keys(edit app: App) {
  if pressed_arrow() is some(direction) { app.move(direction) }
  if ui.is_pressed(:char(' ')) or ui.is_pressed(:char('.')) { app.wait() }
  if ui.is_pressed(:char('w')) { app.wait_for_prey() }
  if ui.is_pressed(:char('m')) { app.mark_rustles() }

  if app.aim is some(aim) {
    key_line("arrows aim, enter LEAP, space listen, w wait, m mark, x mark/erase, esc back")
    if is_confirmed() { app.leap(aim) }
    if ui.is_pressed(:char('x')) { app.toggle_mark(aim) }
    if ui.is_pressed(:escape) { app.stop_aiming() }
  } else {
    key_line("arrows step, space listen, w wait, m mark rustles, enter aim, ? help, q quit")
    if is_confirmed() { app.take_aim() }
  }
}

// She hangs in the air long enough for the player to see what's below.
fn air_keys(edit app: App) {
  key_line("space land")
  if ui.after("land", hang_time) or ui.is_pressed(:char(' ')) { app.wait() }
}

fn is_confirmed() -> Bool { ui.is_pressed(:enter) or ui.is_pressed(:char('p')) }

fn pressed_arrow() -> Direction? {
  Direction.all.first_where(direction => keys_for(direction).any(key => ui.is_pressed(key)))
}

fn night_line(game: Game) {
  // A pounce may land just after dawn.
  left = max(game.night.turns - game.hunt.turn, 0)
  filled = (left * dawn_bar_columns).ceil_div(game.night.turns)
  style = if left <= dawn_warning_turns { urgent } else { Style { color: :numbered(111) } }
  ui.row(gap: 2, () => {
    ui.label("Night {Int(game.night) + 1} of {Night.all.size}", style: bright)
    ui.label(place_name(game))
    ui.spacer()
    ui.label("Dawn in {left}", style: style)
    ui.label("━".repeat(filled) + "·".repeat(dawn_bar_columns - filled), style: style)
  })
}

fn place_name(game: Game) -> Str {
  here = game.hunt.serval
  if here == den { return "The den" }
  if Ground.all.first_where(ground => ground.has(here)) is some(ground) {
    ground.title
  } else {
    "Between grounds"
  }
}

fn kitten_line(game: Game) {
  ui.row(gap: 2, () => {
    for kitten in Kitten.all {
      eaten = game.meals(kitten)
      wanted = max(game.night.appetite - eaten, 0)
      face = if wanted == 0 { "=^.^=" } else { "=o.o=" }
      style = if wanted == 0 {
        Style { color: :numbered(150) }
      } else {
        Style { color: :numbered(180) }
      }

      meals = if eaten > max_meal_dots { "●×{eaten}" } else { "●".repeat(eaten) }
      ui.label("{face} {kitten.title} {meals}{"○".repeat(wanted)}", style: style)
    }

    ui.spacer()
    ui.label(
      "In her jaws: {game.carried()}{if game.is_carrying_rat() { " (rat)" } else { "" }}",
      style: if game.carried() > 0 { Sign.mouse.style() } else { muted },
    )
  })
}

fn legend(signs: [(Sign, Str)]) {
  var runs = List<Run>()
  for (sign, meaning) in signs { runs.extend(labeled(sign.glyph, sign.style(), meaning)) }
  ui.styled_text(runs, wraps: false)
}

// Shows a list such as "space listen, q quit", with the keys in bold.
fn key_line(keys: Str) {
  var runs = List<Run>()
  for item in keys.split_text(", ") {
    (key, some(effect)) = item.cut(' ') else panic("a key is followed by what it does")
    runs.extend(labeled(key, Style { bold: true }, effect))
  }

  ui.styled_text(runs, wraps: false)
}

fn labeled(symbol: Str, style: Style, meaning: Str) -> [Run; 2] {
  [Run { text: symbol, style }, Run { text: " {meaning}  ", style: muted }]
}
