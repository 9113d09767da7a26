// Whole sessions of generated keys, checked against what the user must be able to count on.
import unicode
import ./app { App }
import ./notation { Piece, cells_from_pieces, notation_of }
import ./reader { is_chord_line }
import ./song { Song }
import ./song_file
import ./typist { Typist, ctrl, paste }

table Stroke       | keys: Text {
  letter           | "a"
  space            | " "
  wide             | "歌"
  accent           | "\u{301}"
  invisible        | "\u{200b}"
  invisible_letter | "\u{1160}"
  paste_invisible  | paste("[D]\u{200b}o")
  bracket          | "["
  enter            | "\r"
  backspace        | "\x7f"
  delete           | "\x1b[3~"
  left             | "\x1b[D"
  right            | "\x1b[C"
  up               | "\x1b[A"
  down             | "\x1b[B"
  end              | "\x1b[F"
  page_down        | "\x1b[6~"
  next_chord       | "\t"
  select_left      | "\x1b[1;6D"
  select_down      | "\x1b[1;2B"
  click            | "\x1b[<0;6;3M"
  drag             | "\x1b[<32;1;1M"
  pin              | "\x0bF#m7\r"
  unpin            | "\x04"
  copy_line        | "\x03"
  cut              | "\x18"
  paste            | "\x16"
  paste_text       | paste("[D]o\rh")
  paste_sheet      | paste("T\rKey of D\rG  Em\r")
  pin_lines        | "\x12"
  close_up         | "\x0e"
  undo             | "\x1a"
  redo             | "\x19"
  transpose        | "\x14\x1b[A\r"
  capo             | "\x0f\r"
  title            | "\x05T\r"
  state_key        | "\x05\t\x15Gb\r"
  preview          | "\x10\r"
}

type Side = Int where 1 <= it <= 40

test "whatever is typed, in any window, leaves chords on letters that are seen, and can be undone and redone" (
  pieces: List<Piece>,
  strokes: List<Stroke>,
  size: (Side, Side),
) {
  set_time_limit(120s)
  var user = Typist(notation_of(cells_from_pieces(pieces)), size)
  original = copy user.app.editor.song
  for stroke in strokes {
    user.press(stroke.keys)
    expect user.app.mode is :writing
    expect not user.app.editor.song.cells.any(
      cell => cell is :letter(text, some(_)) and unicode.display_width(text) == 0
    )
    expect user.app.editor.selection().1 <= user.app.editor.song.cells.size
  }

  var editor = copy user.app.editor, steps = 0
  while editor.travel(:undo) { steps += 1 }
  expect editor.song == original
  for _ in 0..steps { expect editor.travel(:redo) }
  expect editor.song == user.app.editor.song
}

test "whatever is typed comes back from the file, with each chord where it was" (
  strokes: List<Stroke>,
) {
  set_time_limit(120s)
  var user = Typist()
  for stroke in strokes { user.press(stroke.keys) }
  typed = user.app.editor.song
  reopened = song_file.read(song_file.write(typed))
  expect notation_of(reopened.cells) == notation_of(typed.cells)
  expect Song { ..reopened, cells: [] } == Song { ..typed, cells: [] }
}

// Each chord on the screen, with the text under it, in the order that they're read.
fn chords_on_screen(edit user: Typist) -> List<(Text, Text)> {
  lines = user.frame().text().lines().map(line => copy line)
  var found = List<(Text, Text)>()

  // The title is on the first line, and the key hints wrap onto several in a narrow window.
  hints_start = lines.find_where(line => line.contains("^K")) else panic("there are no hints")
  for row in 1..hints_start {
    for column, byte in lines[row].bytes {
      if byte is 'A'..='G' {
        found.push(("{Char(byte)}", "{Char(lines[row + 1][column])}"))
      }
    }
  }

  found
}

table Elsewhere | keys: Str {
  letter        | "a"
  word          | "aaaaaaa"
  space         | " "
  enter         | "\r"
  left          | "\x1b[D"
  right         | "\x1b[C"
  down          | "\x1b[B"
  next_chord    | "\t"
  backspace     | "\x7f"
  delete        | "\x1b[3~"
}

type Columns = Int where 8 <= it <= 40

test "on the screen, each chord stays over its letter through edits elsewhere and resizes" (
  steps: List<(Elsewhere, Columns)>,
) {
  var user = Typist("aa[G]xa [Cmaj7]y[D7]z a\na [Am]w", (40, 100))
  for (stroke, columns) in steps.first_items(20) {
    editor = user.app.editor
    erased =
      editor.song.cells.get(if stroke is :backspace { editor.cursor - 1 } else { editor.cursor })
    if stroke is :backspace | :delete and erased is some(:letter(_, some(_))) { continue }
    user.press(stroke.keys)
    user.session.resize((columns + 4, 100))
    expect chords_on_screen(edit user) == [("G", "x"), ("C", "y"), ("D", "z"), ("A", "w")]
  }
}

// The lines between the title bar and the notice, without the left margin.
fn page_lines(edit user: Typist) -> List<Text> {
  lines = user.frame().text().lines().map(line => line.trim_prefix("  "))
  hints_start = lines.find_where(line => line.contains("^K")) else panic("there are no hints")
  lines[1..hints_start - 1].map(line => copy line)
}

// The whole song, as a window that's tall enough would show it.
fn all_lines(song: Song, columns: Int) -> List<Text> {
  var user = Typist("", (columns, 2 * song.cells.size + 20))
  user.app = App.new(song)
  page_lines(edit user)
}

// The longest chord fits, and the key hints leave room for at least one row with chords.
type WindowColumns = Int where 14 <= it <= 30
type WindowRows = Int where 12 <= it <= 16
type Steps = List<(Stroke, WindowColumns, WindowRows)> where it.size <= 12
type Verses = Int where 1 <= it <= 4

test "a window shows whole rows of any song, each chord over its letter, and the cursor on its own" (
  pieces: List<Piece>,
  verses: Verses,
  steps: Steps,
) {
  set_time_limit(120s)
  var user = Typist("{notation_of(cells_from_pieces(pieces.first_items(12)))}\n".repeat(verses))
  for (stroke, columns, rows) in steps {
    // The reader can't tell chord names that are still words from pinned ones.
    if stroke is :paste_sheet { continue }

    // An accent with no letter has no column to be read from, so it has a test of its own.
    behind = user.app.editor.song.cells.get(user.app.editor.selection().0 - 1)
    has_letter =
      behind is some(:letter(text, _)) and text != " " and unicode.display_width(text) > 0
    if stroke is not :accent or has_letter { user.press(stroke.keys) }
    user.session.resize((columns, rows))
    shown = page_lines(edit user)
    (song, cursor) = (user.app.editor.song, user.app.editor.cursor)
    if song.cells.is_empty() { continue }
    whole = all_lines(song, columns)
    expect reader.read_lines(whole) == reader.reading_of(song.cells, "_")

    // The last line is left blank if only a row's chords would fit there.
    is_spare = shown.last() == "" and not is_chord_line(shown[shown.size - 2])
    used = if is_spare { shown.size - 1 } else { shown.size }
    expect not is_chord_line(shown[used - 1])
    (column, line) = user.frame().cursor else panic("the cursor is hidden")
    expect 1 <= line <= shown.size and not is_chord_line(shown[line - 1])

    // The window is a part of the whole, in which the words before the cursor are the right ones.
    before = reader.reading_of(song.cells[..cursor], "_").words
    start_of_line = unicode.truncate(shown[line - 1], column - 2, ellipsis: "")
    expect any top in 0..=whole.size - used {
      whole[top..top + used] == shown[..used]
        and not (top > 0 and is_chord_line(whole[top - 1]))
        and reader.read_lines(whole[..top + line - 1] + [start_of_line]).words == before
    }
  }
}
