// What the screen shows around the song, and the keys that aren't for typing it.
import extra/term_ui as ui
import extra/tui { Run, Style }
import ./app { App }
import ./page

const notice_style = Style { color: :yellow }

// This runs again after every key or timer, so change the state only inside a handler.
pub fn show(edit app: App) {
  ui.intercept_keys(_ => {
    app.notice.clear()
    false
  })

  page.show(edit app)
  ui.column(padding: (1, 0), () => match app.mode {
    :writing => commands(edit app)
    :naming_chord(_) => chord_prompt(edit app)
  })

  if is_ctrl('q') { ui.quit() }
}

fn is_ctrl(letter: Char) -> Bool { ui.is_pressed(:char(letter), mods: :ctrl) }

// A line of keys, each with what it does.
fn key_hints(hints: [(Str, Str)]) {
  var runs = List<Run>()
  for (key, action) in hints {
    runs.push(Run { text: key, style: Style { bold: true } })
    runs.push(Run { text: " {action}  ", style: Style { dim: true } })
  }

  ui.styled_text(runs, wraps: false)
}

fn commands(edit app: App) {
  ui.label(if app.notice.is_empty() { cursor_hint(app) } else { app.notice }, style: notice_style)
  key_hints([("^K", "chord"), ("^Q", "quit")])
  if is_ctrl('k') { app.mode = :naming_chord("") }
}

fn cursor_hint(app: App) -> Text {
  some(:waiting(chord)) = app.editor.song.cells.get(app.editor.cursor) else return ""
  "{chord.name()} has no letter. It goes over the next word typed here, or Ctrl-D removes it."
}

fn chord_prompt(edit app: App) {
  ui.label(app.notice, style: notice_style)
  :naming_chord(name) = edit app.mode else return
  var is_entered = false
  ui.row(gap: 1, () => {
    current = app.editor.chord_at_cursor()
    ui.label(if current is some(chord) { "Replace {chord.name()} with:" } else { "Chord:" })
    is_entered = ui.text_input("chord", edit name, placeholder: "Enter pins it, and Esc goes back")
  })

  if is_entered { app.pin_named(name) }
  if ui.is_pressed(:escape) { app.mode = :writing }
}
