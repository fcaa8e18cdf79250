// What the screen shows around the meadow, during a hunt and at the ending, and what each key does.
import extra/term_ui as ui
import extra/tui { Style }
import ./app { App }
import ./field { Sign }
import ./game { Game, Kitten, Night }
import ./grid
import ./meadow { Ground, den }
import ./widgets { bright, is_confirmed, key_line, legend, muted, pressed_arrow }

const dawn_bar_columns = 20
const dawn_warning_turns = 40

// With any more dots for each kitten, their line wouldn't fit the screen.
const max_meal_dots = 7
const hang_time = 900ms
const urgent = Style { color: :numbered(209), bold: true }

pub fn show(edit app: App) {
  night_line(app.game)
  kitten_line(app.game)
  ui.canvas(height: :fixed(grid.height), (edit frame) => field.draw(edit frame, app))
  ui.label(app.notice, style: bright)
  rats: List<(Sign, Str)> = if app.game.night.has_rats { [(:rat_rustle, "cane rat")] } else { [] }
  legend(
    [(Sign.rustle, "rustle")] + rats + [
      (:mark, "mark"),
      (:gust, "gust"),
      (:seeds, "seeds"),
      (:burrow, "burrow"),
      (:miss, "miss"),
      (:den, "den"),
    ]
  )

  if app.game.outcome() is :fed {
    key_line("enter sleep till dusk, q quit")
    if is_confirmed() { app.carry_on() }
  } else if app.game.hunt.landing is none {
    ground_keys(edit app)
  } else {
    air_keys(edit app)
  }
}

fn ground_keys(edit app: App) {
  if pressed_arrow() is some(direction) { app.move(direction) }
  if ui.is_pressed(:char(' ')) or ui.is_pressed(:char('.')) { app.wait() }
  if ui.is_pressed(:char('w')) { app.wait_for_prey() }
  if ui.is_pressed(:char('m')) { app.mark_rustles() }

  if app.aim is some(aim) {
    key_line("arrows aim, enter LEAP, space listen, w wait, m mark, x mark/erase, esc back")
    if is_confirmed() { app.leap(aim) }
    if ui.is_pressed(:char('x')) { app.toggle_mark(aim) }
    if ui.is_pressed(:escape) { app.stop_aiming() }
  } else {
    key_line("arrows step, space listen, w wait, m mark rustles, enter aim, ? help, q quit")
    if is_confirmed() { app.take_aim() }
  }
}

// She hangs in the air long enough for the player to see what's below.
fn air_keys(edit app: App) {
  key_line("space land")
  if ui.after("land", hang_time) or ui.is_pressed(:char(' ')) { app.wait() }
}

pub fn show_ending(edit app: App) {
  proved require app.game.is_over()

  runs = app.game.revealed_runs()
  percent = 100 * runs.count(cell => app.memory.marks.has(cell)) / runs.size
  pounces = app.game.pounces.with_noun("pounce", "pounces")
  hits = app.game.pounces - app.game.misses
  ui.label("Meadow {app.seed}: {hits} of {pounces} struck, and you marked {percent}% of the runs.")
  kitten_line(app.game)
  ui.canvas(height: :fixed(grid.height), (edit frame) => field.draw_revealed(edit frame, app))
  ui.label(app.notice, style: bright)
  legend([
    (:marked_run, "run that you marked"),
    (:unmarked_run, "run that you didn't"),
    (:mark, "false mark"),
  ])
  key_line("n new meadow, ? help, q quit")

  // This isn't Enter, so that a leap that's keyed just after dawn doesn't skip the ending.
  if ui.is_pressed(:char('n')) { app.carry_on() }
}

fn night_line(game: Game) {
  // A pounce may land just after dawn.
  left = max(game.night.turns - game.hunt.turn, 0)
  filled = (left * dawn_bar_columns).ceil_div(game.night.turns)
  style = if left <= dawn_warning_turns { urgent } else { Style { color: :numbered(111) } }
  ui.row(gap: 2, () => {
    ui.label("Night {Int(game.night) + 1} of {Night.all.size}", style: bright)
    ui.label(place_name(game))
    ui.spacer()
    ui.label("Dawn in {left}", style: style)
    ui.label("━".repeat(filled) + "·".repeat(dawn_bar_columns - filled), style: style)
  })
}

fn place_name(game: Game) -> Str {
  here = game.hunt.serval
  if here == den { return "The den" }
  if Ground.all.first_where(ground => ground.has(here)) is some(ground) {
    ground.title
  } else {
    "Between grounds"
  }
}

fn kitten_line(game: Game) {
  ui.row(gap: 2, () => {
    for kitten in Kitten.all {
      eaten = game.meals(kitten)
      wanted = max(game.night.appetite - eaten, 0)
      face = if wanted == 0 { "=^.^=" } else { "=o.o=" }
      style = if wanted == 0 {
        Style { color: :numbered(150) }
      } else {
        Style { color: :numbered(180) }
      }

      meals = if eaten > max_meal_dots { "●×{eaten}" } else { "●".repeat(eaten) }
      ui.label("{face} {kitten.title} {meals}{"○".repeat(wanted)}", style: style)
    }

    ui.spacer()
    ui.label(
      "In her jaws: {game.carried()}{if game.is_carrying_rat() { " (rat)" } else { "" }}",
      style: if game.carried() > 0 { Sign.mouse.style() } else { muted },
    )
  })
}
