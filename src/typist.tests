// Runs the whole view with no terminal.
import extra/term_ui as ui
import extra/tui { Frame }
import ./app { App }
import ./notation { notation_of, song_from }
import ./song { Song }
import ./song_file
import ./view

pub const up = "\x1b[A"
pub const down = "\x1b[B"
pub const right = "\x1b[C"
pub const left = "\x1b[D"
pub const shift_right = "\x1b[1;2C"
pub const home = "\x1b[H"
pub const escape = "\x1b"

pub fn ctrl(letter: u8) -> Text { "{Char(letter & 0x1f)}" }

// What a terminal sends when `text` is pasted into it.
pub fn paste(text: Str) -> Text { "\x1b[200~{text}\x1b[201~" }

// The keys that open the list of keys, and go to the shift up by this much, or down if it's
// negative.
pub fn go_to_shift(semitones: Int) -> Text {
  "{ctrl('t')}{(if semitones > 0 { up } else { down }).repeat(semitones.abs())}"
}

// The keys that make that shift.
pub fn shift_by(semitones: Int) -> Text { "{go_to_shift(semitones)}\r" }

// The keys that put the capo on this fret.
pub fn capo_on(fret: Int) -> Text { "{ctrl('o')}{up.repeat(11)}{down.repeat(fret)}\r" }

pub type Typist { pub app: App, pub session: ui.Session }

pub fn Typist.new(notation: Str = "", size: (Int, Int) = (80, 24)) -> Typist {
  Typist.editing(song_from(notation), size)
}

// Starts with the song in a file that holds `text`.
pub fn Typist.opening(text: Str) -> Typist { Typist.editing(song_file.read(text), (80, 24)) }

fn Typist.editing(take song: Song, size: (Int, Int)) -> Typist {
  var typist = Typist { app: App.new(song), session: ui.Session.new(size) }
  _ = typist.frame()
  typist
}

pub fn Typist.frame(edit self) -> Frame {
  @session.render((edit provider) => with ui.View = edit provider { view.show(edit @app) })
}

pub fn Typist.press(edit self, keys: Str) {
  @session.send_keys(keys)
  _ = @frame()
}

// Whether the screen has this text, whose lines are compared without their trailing spaces.
pub fn Typist.sees(edit self, text: Str) -> Bool {
  @frame().text().lines().map(line => line.trim_end()).join("\n").contains(text)
}

pub fn Typist.lyric(self) -> Text { notation_of(@app.editor.song.cells) }

// The song as its file would hold it, less the last line break.
pub fn Typist.file(self) -> Text { song_file.write(@app.editor.song).trim_suffix("\n") }
