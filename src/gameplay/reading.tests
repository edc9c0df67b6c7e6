// Picks parts out of a screen's text.

fn squeezed(row: Str) -> Text { row.words().list().join(" ") }

// A puzzle's title, any banner and the target.
pub fn top_row(screen: Str) -> Text { squeezed(screen.lines()[0]) }

pub fn open_title(screen: Str) -> Text {
  if not screen.contains("Enter play the round") { panic("no puzzle is open in {screen}") }
  screen.cut_text("  ").0
}

pub fn map_and_sidebar(screen: Str) -> Text { screen.lines()[1..15].join("\n") }

pub fn plan_row(screen: Str) -> Text {
  (_, some(rest)) = screen.cut_text("\n@ Plan") else panic("there's no plan in {screen}")
  rest.cut('\n').0.trim()
}

pub fn message(screen: Str) -> Text { screen.lines()[21] }

pub fn selected_row(screen: Str) -> Text {
  (_, some(rest)) = screen.cut_text("\n    ► ") else panic("no row is selected in {screen}")
  squeezed(rest.cut('\n').0[1..])
}
