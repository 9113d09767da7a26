// The song's title, and its key if the guess is wrong.
import extra/term_ui as ui
import extra/tui { Style }
import ./app { App }
import ./hints
import ./key { Key }
import ./song

pub fn open(edit app: App) {
  current = app.editor.song
  app.mode = :editing_details(current.title, current.stated_key.map(key => key.name()) else "")
}

pub fn show(edit app: App) {
  ui.dialog("details", "Title and key", width: :fixed(60), () => {
    :editing_details(title, key_name) = edit app.mode else return
    ui.label("Title:")
    is_title_entered = ui.text_input("title", edit title)
    ui.label("")
    ui.label("The key that the chords are written in:")
    is_key_entered = ui.text_input("key", edit key_name, placeholder: "worked out from the chords")
    ui.label(app.notice, style: Style { color: :yellow })
    hints.show([("Tab", "next"), ("Enter", "done"), ("Esc", "back")])
    if is_title_entered or is_key_entered { accept(edit app, copy title, copy key_name.trim()) }
    if ui.is_pressed(:escape) { app.mode = :writing }
  })
}

fn accept(edit app: App, title: Str, key_name: Str) {
  key = Key.parse(key_name)
  if key is none and not key_name.is_empty() {
    app.notice = "“{key_name}” isn't a key. Try one like G, Bb or F#m."
  } else {
    app.editor.set_details(song.tidy_title(title), key)
    app.mode = :writing
  }
}
