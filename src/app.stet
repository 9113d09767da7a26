// The state of the interface. This module knows nothing about the screen or the keys.
import ./capo { Fret }
import ./chord { Chord }
import ./chord_line { is_chord_line }
import ./editor { Editor }
import ./left_behind
import ./lyric { Cell, is_pinned }
import ./sheet
import ./song { Song }
import ./song_file

// The open chords that a guitarist learns first.
const first_chords = "C D E G A Am Dm Em A7 D7 E7 G7"

pub type Mode =
  | writing
  // The name that has been typed so far.
  | naming_chord(Text)
  // The selected row of the list of keys.
  | choosing_key(Size)
  // The fret that the user has moved to, or none while the selection follows the best one, and the
  // chords that she knew when the dialog opened.
  | choosing_capo(picked: Fret?, known_before: Text)
  | editing_details(title: Text, key_name: Text)
  | previewing_sheet
  | reading_help

// How the last attempt to save the song went.
pub type Saving = saved | changed_elsewhere | failed(Text)

pub fn Saving.problem(self) -> Text? {
  match self {
    :saved => none
    :changed_elsewhere => "another program changed the file"
    :failed(reason) => reason
  }
}

// Something that the user has asked for, which needs a file.
pub type Request = save | write_sheet

pub data App {
  editor: Editor,
  // The chords that the user knows, as she typed them.
  known_chords: Text = first_chords,
  sheet_width: sheet.Width = sheet.usual_width,
  mode: Mode = :writing,
  request: Request? = none,
  saving: Saving = :saved,
  // A message that stays until the next key. If there are two, each has a line.
  notice: Text = "",
  // The first row of the lyric that's on the screen.
  top_row: Size = 0,
}

pub fn App.new(take song: Song) -> App {
  App { notice: pinning_hint(song.cells), editor: Editor.new(song) }
}

// Pastes what was copied in the editor. Its chords follow the song, unless they're only words.
pub fn App.paste(edit self) {
  @editor.paste()
  if @editor.moved_since_copy() != 0 { @notice = left_behind.notice(@editor.clipboard.value) }
}

// Adds text that was pasted from outside the editor.
pub fn App.paste_text(edit self, text: Str) {
  cells = song_file.read_cells(text)
  @editor.insert(cells)
  @notice = pinning_hint(cells)
}

fn pinning_hint(cells: [Cell]) -> Text {
  has_chord_line = lyric.split_lines(cells).any(line => is_chord_line(line))
  if has_chord_line { "Ctrl-R pins chord lines to the words." } else { "" }
}

// Closes the prompt or the dialog, and drops what was typed in it.
pub fn App.back_out(edit self) {
  if @mode is :choosing_capo(_, known_before) { @known_chords = known_before }
  @mode = :writing
}

// Pins the chord called `name` at the cursor. If there's no such chord, the user can mend the name.
pub fn App.pin_named(edit self, name: Str) {
  claim if not name.is_blank() and Chord.parse(name.trim()) is some(chord) {
    is_pinned(old @editor.song.cells, @editor.song.cells, old @editor.under_cursor(), chord)
  } else {
    @editor.song == old @editor.song
  }

  if name.is_blank() {
    @mode = :writing
  } else if Chord.parse(name.trim()) is some(chord) {
    @editor.pin(chord)
    @mode = :writing
  } else {
    @notice = "“{name.trim()}” isn't a chord. Try one like G, Am, F#m7, Bbsus4 or D/F#."
  }
}

pub fn App.transpose(edit self, semitones: Int) {
  @editor.transpose(semitones)
  if semitones % 12 != 0 { @notice = left_behind.notice(@editor.song.cells) }
}

pub fn App.set_capo(edit self, fret: Fret) {
  if fret != @editor.song.capo { @notice = left_behind.notice(@editor.song.cells) }
  @editor.set_capo(fret)
}

// Whether Ctrl-S would be her answer to the warning that the file has changed. A dialog may hide
// that.
pub fn App.may_overwrite(self) -> Bool { @saving is :changed_elsewhere and @mode is :writing }
