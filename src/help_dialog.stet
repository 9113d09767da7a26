// The list of all the keys.
import extra/term_ui as ui
import extra/tui { Style }
import ./app { App }
import ./hints

const keys: List<(Text, Text)> = [
  ("Ctrl-K", "Put a chord over the letter at the cursor"),
  ("Ctrl-D", "Remove that chord, or those in the selection"),
  ("Ctrl-R", "Pin chord lines to the words under them"),
  ("Ctrl-N", "Close up the extra spaces"),
  ("Tab, Shift-Tab", "Go to the next chord, or the one before"),
  ("Ctrl-T", "Shift the song into another key"),
  ("Ctrl-O", "Find the capo position that suits your chords"),
  ("Ctrl-E", "Set the title, or correct the key"),
  ("Ctrl-P", "Preview the sheet, and write it to a text file"),
  ("Ctrl-Z, Ctrl-Y", "Undo and redo"),
  ("Shift-arrows", "Select"),
  ("Ctrl-arrows", "Move by words"),
  ("Ctrl-C, Ctrl-X", "Copy or cut the selection, or else the line"),
  ("Ctrl-V", "Paste, with the chords"),
  ("Ctrl-S", "Save now. The song is saved as you go anyway"),
  ("Ctrl-Q", "Quit"),
]

pub fn show(edit app: App) {
  ui.dialog("help", "Keys", width: :fixed(68), () => {
    for (key, action) in keys {
      ui.row(() => {
        ui.label(key, style: Style { bold: true }, width: :fixed(16))
        ui.label(action)
      })
    }

    ui.label("")
    ui.text(
      "If you erase a chord's letter, the chord waits over a _ for the next word that you type there."
    )
    hints.show([("Esc", "back")])
    if ui.is_pressed(:escape) or ui.is_pressed(:enter) { app.mode = :writing }
  })
}
