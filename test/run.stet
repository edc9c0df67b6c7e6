// Types into the built program, PROGRAM, on a terminal of its own, and checks what it draws.
import exec
import net
import settings
import tasks
import extra/tui

// Each puzzle's target, and keys that meet it. These didn't come from the program's own solver.
const solutions = [
  (5, "b1w"),
  (8, "b1w2"),
  (10, "b323w"),
  (10, "be2w2d"),
  (12, "be22cwf"),
  (13, "b422wwa11w"),
  (15, "g11w3wwc2a"),
  (14, "b2w3egw4"),
  (21, "ww1ww4wwih44g43"),
]

// Plays the program's output on `screen`, which is a terminal emulator, until that shows `text`.
fn wait_for(terminal: net.Conn, edit screen: tui.Pane, text: Str) {
  while not screen.frame(0).text().contains(text) {
    output = tasks.limit_waits(10s, () => terminal.next()) catch _ { none }
    _ = screen.push(output else panic("it didn't show {text}, but {screen.frame(0).text()}"))
  }
}

fn main() {
  program = settings.program("PROGRAM") else panic("PROGRAM isn't set")
  options = exec.Start {
    input: :terminal,
    output: :terminal,
    rows: 24,
    columns: 80,
    input_permit: exec.any_input(),
  }

  // To pass arguments, write "{program} ARG" in place of `program`.
  :started(child) = exec.start(program, options) else panic("it didn't start")
  terminal = Exec.stream(child, :input) else panic("it has no terminal")
  var screen = tui.Pane.new(80, 24, 0)
  wait_for(terminal, edit screen, "MAIL FOR WANDERING HOUSEBOATS")
  terminal.add("\r".bytes)
  for at, (target, keys) in solutions {
    wait_for(terminal, edit screen, "Turn 0")
    wait_for(terminal, edit screen, "Target: turn {target}")

    // The first round is watched to its end, and the others are skipped.
    terminal.add("{keys}{if at == 0 { "\r" } else { "\r\r" }}".bytes)
    wait_for(terminal, edit screen, "A perfect round")
    terminal.add("n".bytes)
  }

  wait_for(terminal, edit screen, "The Wedding    4 boats, 6 deliveries    ★")

  // The last puzzle of all has no next one, so n goes to the list.
  terminal.add("h9999\r".bytes)
  wait_for(terminal, edit screen, "0 of 6 delivered")
  terminal.add("w\r".bytes)
  wait_for(terminal, edit screen, "Mail still to deliver")
  terminal.add("n{"\x1b[D".repeat(500)}".bytes)
  wait_for(terminal, edit screen, "► h  Hard 9499")

  // A paste is judged whole, even past the 16 MB at which term_ui would usually split it.
  padding = " ".repeat(17 << 20)
  terminal.add("m\x1b[200~3{padding}4\x1b[201~".bytes)
  wait_for(terminal, edit screen, "The number is from 1 to 9999.")
  terminal.add("\x1b[200~{padding}212\r\x1b[201~".bytes)
  wait_for(terminal, edit screen, "Medium 212_")
  terminal.add("\x08\r\x1b".bytes)
  wait_for(terminal, edit screen, "► m  Medium 21 ")

  // A plan has no limit, so try a long one in the largest puzzle: cleared, restored and played.
  terminal.add("9x{"w".repeat(1000)}xu".bytes)
  wait_for(terminal, edit screen, "Turn 1000")
  terminal.add("\r\r".bytes)
  wait_for(terminal, edit screen, "Mail still to deliver")

  // The fastest round waits at H, and doesn't stroll to the Inn and back.
  terminal.add("s".bytes)
  wait_for(terminal, edit screen, "H__H__H__H__H__H__H")
  terminal.add("q".bytes)
  wait_for(terminal, edit screen, "You'd lose 10 plans and 9 records")
  terminal.add("y".bytes)

  // Read to the end, since it can't end while the terminal's buffer is full.
  while tasks.limit_waits(10s, () => terminal.next()) is not none {}
  if not exec.wait_for_end(child) is :exited(0) { panic("it didn't end cleanly") }
}
