// Draws the three dialogs.
//
// While a dialog is open, `ui.is_pressed` is true only inside it. So a dialog that has keys of its
// own takes `read_keys`, and calls that from inside.
import extra/term_ui as ui
import extra/tui { Style }
import /src/number_entry { NumberEntry }
import /src/town { Turn }
import /src/verdict { Verdict }
import /src/words
import ./hints
import ./look { muted, run, strong, success, warning }

const dialog_columns = 66
const race_bar_columns = 30

pub fn number(entry: NumberEntry, read_keys: fn()) {
  ui.dialog("number", "Which number?", width: :fixed(dialog_columns), gap: 1, () => {
    ui.styled_text([run("{entry.grade.title} {entry.digits}", strong), run("_", muted)])
    if entry.was_refused { ui.styled_text([run(words.number_range, warning)]) }
    ui.styled_text(hints.numbering)
    read_keys()
  })
}

pub fn outcome(verdict: Verdict, finish: Turn, target: Turn, review: Str, read_keys: fn()) {
  ui.dialog("outcome", words.headline(verdict), width: :fixed(dialog_columns), gap: 1, () => {
    if verdict is not :unfinished {
      race(finish, target, if verdict is :on_target { success } else { warning })
    }

    ui.text(review)
    ui.styled_text(hints.outcome)
    read_keys()
  })
}

fn race(finish: Turn, target: Turn, own_style: Style) {
  ui.column(() => {
    race_bar("Your round", finish, finish, own_style)
    race_bar("Earliest possible", target, finish, success)
  })
}

fn race_bar(name: Str, finish: Turn, longest: Turn, style: Style) {
  bar = "━".repeat((finish * race_bar_columns).ceil_div(longest))
  ui.styled_text([run(name.pad_end(19)), run(bar, style), run(" turn {finish}", strong)])
}

// A terminal that's too small for the game may be too small for a box, so it gets two plain lines.
pub fn quit(loss: Str, has_room: Bool) {
  if has_room {
    ui.dialog("quit", "Quit?", width: :fixed(dialog_columns), gap: 1, () => {
      ui.text(loss)
      ui.styled_text(hints.quitting)
    })
  } else {
    ui.text("Quit? {loss}")
    ui.styled_text(hints.quitting)
  }
}
