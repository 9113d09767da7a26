// The line at the bottom of the screen or of a dialog that says which keys work.
import extra/term_ui as ui
import extra/tui { Run, Style }

// Each hint is a key and what it does.
pub fn show(hints: [(Str, Str)]) {
  var runs = List<Run>()
  for i, (key, action) in hints {
    runs.push(Run { text: if i == 0 { key } else { "  {key}" }, style: Style { bold: true } })
    runs.push(Run { text: " {action}", style: Style { dim: true } })
  }

  ui.styled_text(runs)
}
