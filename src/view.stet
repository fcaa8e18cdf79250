// Chooses the screen to show, and handles the keys that work on all of them.
import extra/term_ui as ui
import extra/tui { Style }
import ./app { App }
import ./field
import ./help
import ./hunt_screen
import ./widgets { bright, key_line }

const screen_columns = 80
const screen_rows = 24
const plain = Style { color: :numbered(250), background: field.night_sky }

// This runs again after every key or timer, so the state changes only inside a handler.
pub fn show(edit app: App) {
  ui.with_size((columns, rows) => {
    if columns < screen_columns or rows < screen_rows {
      if ui.is_pressed(:char('q')) { ui.quit() }
      return ui.text(
        "The meadow needs a terminal of {screen_columns} by {screen_rows}. Enlarge this one, or press q to quit."
      )
    }

    margins = ((columns - field.columns) / 2, (rows - screen_rows) / 2)
    ui.column(height: :fill, padding: margins, style: plain, () => {
      // The question takes the whole screen, so that no other key or timer is handled meanwhile.
      if app.is_asking_to_quit { return quit_screen(edit app) }

      if app.help is some(page) {
        help.show(edit app, page)
      } else if app.game.is_over() {
        hunt_screen.show_ending(edit app)
      } else {
        hunt_screen.show(edit app)
      }

      if ui.is_pressed(:char('?')) { app.toggle_help() }
      if ui.is_pressed(:char('q')) {
        if app.game.is_under_way() { app.ask_to_quit() } else { ui.quit() }
      }
    })
  })
}

fn quit_screen(edit app: App) {
  ui.spacer()
  ui.label("Quit, and lose this game?", style: bright, align: :center)
  ui.spacer()
  key_line("y quit, n go back")
  if ui.is_pressed(:char('y')) { ui.quit() }
  if ui.is_pressed(:char('n')) or ui.is_pressed(:escape) { app.stop_asking_to_quit() }
}
