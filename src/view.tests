// A Session runs the view with no terminal.

// Returns the text on the screen after these keys are typed.
fn screen_after(keys: Str) -> Text {
  var app = App.new(), session = ui.Session.new((80, 24))
  session.send_keys(keys)
  frame = session.render((edit provider) => with ui.View = edit provider { show(edit app) })
  frame.text()
}

test "the map shows where everyone will be at the time cursor" {
  expect screen_after("\x1b[D").contains("A@········2·········B")
  expect not screen_after("\x1b[C").contains("1B")
  expect screen_after("\x1b[C\x1b[C").contains("~1B~")
}
