// houseboats
//
// Mail for Wandering Houseboats, a route-planning puzzle that fills the terminal.
import cli
import io
import screen_io { ScreenIo }
import system
import terminal
import extra/term_ui as ui
import ./app { App }
import ./view

// Plan a mail round on canals where every address moves. Press ? in the game for the rules.
data Options is cli.Cli {}

// How long the program has to finish after a signal such as SIGTERM.
const time_to_stop = 5s

// Takes over the terminal, runs the view until it ends, and then puts the terminal back.
fn run_on_screen(edit app: App) -> ui.Ending {
  (ending, received) = terminal.full_screen(time_to_stop, screen => with ScreenIo = screen.io() {
    // Esc and a quick second key are two keys, since nothing here uses Alt. A paste is never
    // split, or a piece of it could pass for a number.
    options = ui.Options { uses_alt: false, uses_mouse: false, max_paste_bytes: system.no_limit }
    ui.run(edit app, options, (edit draft, edit provider) => with ui.View = edit provider {
      (columns, rows) = screen.size()
      view.show(edit draft, columns, rows)
    })
  })

  // If a signal stopped the program, it exits by that signal once main has returned.
  if received is some(signal) { Signals.exit_with_signal(signal) }
  ending
}

fn main() -> u8 {
  _ = cli.read<Options>("houseboats") catch e { return cli.report(e) }
  var app = App.new()
  ending = run_on_screen(edit app) catch e {
    return io.report(1, "houseboats: can't use the terminal: {e}")
  }

  match ending {
    :quit => 0
    :interrupted => 130  // as a shell reports Ctrl-C
  }
}
