// The list of keys that the song can be shifted into.
import extra/term_ui as ui
import ./app { App }
import ./hints

// In semitones. Up the list is up in pitch.
const shifts = [6, 5, 4, 3, 2, 1, 0, -1, -2, -3, -4, -5]

const columns = [
  ui.TableColumn { title: "Key", width: :fixed(4) },
  ui.TableColumn { title: "Shift", width: :fixed(6) },
  ui.TableColumn { title: "Chords", width: :fill },
]

pub fn open(edit app: App) {
  if app.editor.song.chords().is_empty() {
    app.notice = "There are no chords to shift yet. Ctrl-K adds one."
  } else {
    app.mode = :choosing_key(shifts.find(0) else panic("0 is in the list"))
  }
}

pub fn show(edit app: App, selected: Size) {
  ui.dialog(
    "key",
    "Shift the song into another key",
    width: :fixed(64),
    height: :fixed(17),
    gap: 1,
    () => {
      summary = app.editor.song.summary()
      choice = ui.table_list("keys", columns, shifts.size, selected, (row, column) => {
        shift = shifts[row]
        ui.label(match column {
          0 => (summary.transposed(shift).sounding_key() else panic("it has chords")).name()
          1 => shift_label(shift)
          else => summary.transposed(shift).chords().map(chord => chord.name()).join(" ")
        })
      })

      app.mode = :choosing_key(choice)
      hints.show([("↑↓", "choose"), ("Enter", "shift"), ("Esc", "back")])
      if ui.is_pressed(:escape) { app.mode = :writing }
      if ui.is_pressed(:enter) {
        app.transpose(shifts[choice])
        app.mode = :writing
      }
    },
  )
}

fn shift_label(semitones: Int) -> Text {
  if semitones == 0 {
    "now"
  } else if semitones > 0 {
    "up {semitones}"
  } else {
    "down {-semitones}"
  }
}
