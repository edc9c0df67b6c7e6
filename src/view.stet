// What the screen shows, and what each key does.
import extra/term_ui as ui
import ./app { App }

pub fn show(edit app: App) {
  place = if app.boat.landing_at(app.cursor) is some(landing) {
    "at {landing}"
  } else {
    "under way"
  }

  ui.label("Turn {app.cursor}: {app.boat.name} is {place}")
  if ui.is_pressed(:left, help: "earlier") and app.cursor > 0 { app.cursor -= 1 }
  if ui.is_pressed(:right, help: "later") { app.cursor += 1 }
  if ui.is_pressed(:char('q'), help: "quit") { ui.quit() }
  ui.key_help()
}
