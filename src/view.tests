// A Session runs the view with no terminal.

// Returns the text on the screen after these keys are typed.
fn screen_after(keys: Str) -> Text {
  var app = App.new(), session = ui.Session.new((40, 10))
  session.send_keys(keys)
  frame = session.render((edit provider) => with ui.View = edit provider { show(edit app) })
  frame.text()
}

test "the arrows move the time cursor" {
  expect screen_after("\x1b[D").contains("Turn 0: Heron is at A")
  expect screen_after("\x1b[C\x1b[C").contains("Turn 2: Heron is under way")
}
