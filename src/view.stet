// What the screen shows, and what each key does.
import extra/term_ui as ui
import ./app { App }
import ./scene { Scene, ticks_per_turn }
import ./screen/map

pub fn show(edit app: App) {
  scene = Scene(app.level.chart, app.desk.plan, app.desk.cursor * ticks_per_turn)
  ui.label("Turn {app.desk.cursor}")
  ui.canvas((edit frame) => frame.put_frame(0, 0, map.draw(app.level.chart, scene)))
  if ui.is_pressed(:left, help: "earlier") { app.desk.move_cursor(-1) }
  if ui.is_pressed(:right, help: "later") { app.desk.move_cursor(1) }
  if ui.is_pressed(:char('q'), help: "quit") { ui.quit() }
  ui.key_help()
}
