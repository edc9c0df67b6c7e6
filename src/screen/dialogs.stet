// Draws the three dialogs.
import extra/term_ui as ui
import extra/tui { Style }
import /src/app { App }
import /src/number_entry { NumberEntry }
import /src/town { Turn }
import /src/verdict { Verdict, judge }
import /src/words
import ./hints
import ./look { muted, run, strong, success, warning }

const dialog_columns = 66
const race_bar_columns = 30

pub data Outcome { verdict: Verdict, finish: Turn, target: Turn, review: Text }

// It has its own copy of what it shows, so that its keys are free to change the game.
pub type Dialog = number(NumberEntry) | outcome(Outcome)

pub fn open_in(app: App) -> Dialog? {
  match app.screen {
    _ if app.shows_help => none
    :menu | :planning | :playing(_) => none
    :numbering(entry) => :number(entry)
    :outcome(review) => :outcome(Outcome {
      verdict: judge(app.level, app.desk.plan),
      finish: app.desk.plan.end().turn,
      target: app.level.target(),
      review,
    })
  }
}

// An open dialog keeps every key from the code outside it, so `read_keys` is called from inside.
pub fn draw(dialog: Dialog?, read_keys: fn()) {
  match dialog {
    none => read_keys()
    some(:number(entry)) => draw_box("number", "Which number?", () => {
      draw_number(entry)
      read_keys()
    })
    some(:outcome(outcome)) => draw_box("outcome", words.headline(outcome.verdict), () => {
      draw_outcome(outcome)
      read_keys()
    })
  }
}

fn draw_box(name: Str, title: Str, contents: fn()) {
  ui.dialog(name, title, width: :fixed(dialog_columns), gap: 1, contents)
}

fn draw_number(entry: NumberEntry) {
  ui.styled_text([run("{entry.grade.title} {entry.digits}", strong), run("_", muted)])
  if entry.was_refused { ui.styled_text([run(words.number_range, warning)]) }
  ui.styled_text(hints.numbering)
}

fn draw_outcome(outcome: Outcome) {
  if outcome.verdict is not :unfinished {
    own_style = if outcome.verdict is :on_target { success } else { warning }
    ui.column(() => {
      race_bar("Your round", outcome.finish, outcome.finish, own_style)
      race_bar("Earliest possible", outcome.target, outcome.finish, success)
    })
  }

  ui.text(outcome.review)
  ui.styled_text(hints.outcome)
}

fn race_bar(name: Str, finish: Turn, longest: Turn, style: Style) {
  bar = "━".repeat((finish * race_bar_columns).ceil_div(longest))
  ui.styled_text([run(name.pad_end(19)), run(bar, style), run(" turn {finish}", strong)])
}

// A terminal that's too small for the game may be too small for a box, so it gets two plain lines.
pub fn draw_quit_question(loss: Str, has_room: Bool) {
  if has_room {
    draw_box("quit", "Quit?", () => {
      ui.text(loss)
      ui.styled_text(hints.quitting)
    })
  } else {
    ui.text("Quit? {loss}")
    ui.styled_text(hints.quitting)
  }
}
