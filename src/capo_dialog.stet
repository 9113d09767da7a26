// The list of capo positions, below the chords that the player knows.
import extra/term_ui as ui
import extra/tui { Run, Style }
import ./app { App }
import ./capo { Fret, Shape }
import ./chord { Chord }
import ./hints
import ./song { Song }

const columns = [
  ui.TableColumn { title: "Capo", width: :fixed(4), align: :right },
  ui.TableColumn { title: "You know", width: :fixed(13) },
  ui.TableColumn { title: "Chords (new to you)", width: :fill },
]

pub fn open(edit app: App) {
  if app.editor.song.chords().is_empty() {
    app.notice = "There are no chords to fit a capo to yet. Ctrl-K adds one."
  } else {
    app.mode = :choosing_capo(none, app.known_chords)
  }
}

pub fn show(edit app: App, picked: Fret?) {
  ui.dialog("capo", "Where should the capo go?", width: :fixed(72), height: :fixed(20), () => {
    ui.label("Chords you know:")
    is_entered = ui.text_input("known", edit app.known_chords, placeholder: "such as G C D Em")
    (known, mistakes) = capo.read_known(app.known_chords)
    ui.label(
      if mistakes.is_empty() { "" } else { "Not a chord: {mistakes.join(" ")}" },
      style: Style { color: :yellow },
    )

    summary = app.editor.song.summary()
    sounds = summary.sounds()
    best = capo.best_fret(sounds, known)
    selected = picked else best
    choice = ui.table_list("frets", columns, 12, selected, takes_focus: false, (row, column) => {
      fret = Fret(row)
      match column {
        0 => ui.label(if fret == 0 { "none" } else { "{fret}" }, align: :right)
        1 => ui.label(
          "{capo.known_count(sounds, known, fret)} of {sounds.size}{if fret == best { " best" } else { "" }}"
        )
        else => chord_list(summary.with_capo(fret), known)
      }
    })

    if choice != selected { pick(edit app, Fret(choice)) }
    if ui.has_changed("known", app.known_chords) { pick(edit app, none) }
    ui.label("")
    hints.show([
      ("Type", "your chords"),
      ("↑↓", "choose"),
      ("Enter", "use this capo"),
      ("Esc", "back"),
    ])
    if ui.is_pressed(:escape) { app.mode = :writing }
    if is_entered {
      app.set_capo(Fret(choice))
      app.mode = :writing
    }
  })
}

fn pick(edit app: App, fret: Fret?) {
  if edit app.mode is :choosing_capo(picked, _) { picked = fret }
}

fn chord_list(song: Song, known: [Shape]) {
  ui.styled_text(song.chords().map(chord => chord_run(chord, known)), wraps: false)
}

fn chord_run(chord: Chord, known: [Shape]) -> Run {
  if known.has(Shape.of(chord)) {
    Run { text: "{chord.name()} ", style: Style { color: :green } }
  } else {
    Run { text: "({chord.name()}) ", style: Style { dim: true } }
  }
}
