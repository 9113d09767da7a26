// Ctrl-N against its slow model, whose two halves share nothing with spacing.stet:
// - `fate` says which spaces go from a line, and is tried on lyrics that are made of Parts.
// - `after_closing` says which lines are passed over, and is tried on sheets that are made of
//   Lines.
// The last tests check, on those sheets, that Ctrl-N keeps the columns that Ctrl-R needs.
import ./editor { Editor }
import ./lyric { Cell }
import ./selection { Selection, chosen_lines, select }
import ./song_file
import ./typist { Typist, ctrl }

table Part          | notation: Str {
  letter            | "a"
  chord             | "[G]o"
  waiting           | "[D7]_"
  space             | " "
  padding           | "   "
  no_break          | "\u{a0}"
  wide_space        | "\u{3000}"
  chord_on_space    | "[Am] "
  chord_on_no_break | "[C]\u{a0}"
  invisible         | "\u{200b}"
  line_end          | "\n"
}

fn is_blank(cell: Cell) -> Bool { cell is :letter(" " | "\u{a0}" | "\u{3000}", _) }

fn line_number(cells: [Cell], at: Int) -> Int { cells[..at].count(cell => cell is :line_end) }

// The run of spaces that the one at `at` is in.
fn run_around(cells: [Cell], at: Int) -> (Int, Int) {
  var start = at, end = at
  while start > 0 and is_blank(cells[start - 1]) { start -= 1 }
  while end < cells.size and is_blank(cells[end]) { end += 1 }
  (start, end)
}

// What the cell at `at` becomes if its line is chosen, or none if it goes.
fn fate(cells: [Cell], at: Int) -> Cell? {
  if not is_blank(cells[at]) { return cells[at] }
  (start, end) = run_around(cells, at)
  chords = cells[start..end].count(cell => cell.chord() is not none)
  if cells[at].chord() is some(chord) {
    return if chords == end - start { cells[at] } else { Cell.letter(" ", chord) }
  }

  starts_line = cells.get(start - 1) is none | some(:line_end)
  ends_line = cells.get(end) is none | some(:line_end)
  if starts_line or ends_line or chords > 0 or at > start { return none }
  if end - start == 1 { cells[at] } else { Cell.letter(" ", none) }
}

type Parts = List<Part> where it.size <= 30

test "wherever the cursor and the selection are, Ctrl-N does as the model does, and can be undone" (
  parts: Parts,
  selection: Selection,
) {
  var user = Typist(parts.map(part => part.notation).join(""))
  before = copy user.app.editor.song
  cells = before.cells
  select(edit user.app.editor, selection)
  chosen = chosen_lines(user.app.editor)
  cursor = user.app.editor.cursor

  var fates = List<Cell?>()
  for at, cell in cells {
    is_chosen = chosen.has(line_number(cells, at))
    fates.push(if is_chosen { fate(cells, at) } else { cell })
  }

  removed = fates.count(cell => cell is none)
  has_lost_space = cursor < cells.size and fates[cursor] is none
  target = if has_lost_space { run_around(cells, cursor).1 } else { cursor }
  landing = fates[..target].count(cell => cell is not none)

  user.press(ctrl('n'))
  after = copy user.app.editor.song
  expect after.cells == fates.filter_map(cell => cell)
  expect user.app.editor.selection() == (landing, landing)
  expect user.app.notice.starts_with(if removed == 0 { "No extra" } else { "Removed {removed} " })
  expect song_file.read(song_file.write(after)) == after
  user.press(ctrl('z'))
  expect user.app.editor.song == before
}

// Names are a chord line or a doubtful one, and they go over the next line if that's words.
type Role = names | labeled_names | words | other

table Line         | role: Role     | padded: Str            | neat: Str {
  chords           | :names         | "  G     C  "          | "G C"
  chords_and_marks | :names         | "|\u{a0} Am   D |  x2" | "| Am D | x2"
  doubtful         | :names         | "G   C*   D"           | "G C* D"
  dashed           | :names         | "G---  C---"           | "G--- C---"
  labeled          | :labeled_names | "Intro:  G   C"        | "Intro: G C"
  labeled_doubtful | :labeled_names | " [End]  G  C  D*"     | "[End] G C D*"
  words            | :words         | " one   two  three "   | "one two three"
  wide_words       | :words         | "歌\u{3000} 歌  la"    | "歌 歌 la"
  fingering        | :words         | "C  x32010"            | "C x32010"
  detail           | :words         | "Key  of  G"           | "Key of G"
  pinned           | :other         | "[G]six   ten"         | "[G]six ten"
  label            | :other         | " Verse  2: "          | "Verse 2:"
  blank            | :other         | "   "                  | ""
  empty            | :other         | ""                     | ""
}

type Lines = List<Line> where it.size <= 8

fn text_of(lines: [Line]) -> Text { lines.map(line => line.padded).join("\n") }

// What Ctrl-N leaves of the lines, and the quotes in its notice.
fn after_closing(lines: [Line], chosen: Set<Int>) -> (Text, List<Text>) {
  var after = lines.map(line => line.padded), quotes = List<Text>()
  for at, line in lines {
    if not chosen.has(at) { continue }
    if line.role is :names | :labeled_names {
      quotes.push_unique("“{line.neat}”")
    } else if line.role is :words and at > 0 and lines[at - 1].role is :names {
      quotes.push_unique("“{lines[at - 1].neat}”")
    } else {
      after[at] = line.neat
    }
  }

  (after.join("\n"), quotes)
}

test "whatever is selected, Ctrl-N passes over the lines that the model does, and quotes them" (
  lines: Lines,
  selection: Selection,
) {
  var user = Typist.opening("{text_of(lines)}\n")
  select(edit user.app.editor, selection)
  before = copy user.app.editor
  (text, quotes) = after_closing(lines, chosen_lines(before))
  removed = text_of(lines).char_count() - text.char_count()
  var notice = List<Text>()
  if removed > 0 {
    notice.push("Removed {removed.with_noun("space", "spaces")}.")
  }

  if not quotes.is_empty() { notice.push("Not pinned yet: {quotes.join(" ")}") }

  user.press(ctrl('n'))
  after = user.app.editor
  expect user.file() == text and not after.has_selection()
  expect user.app.notice == if notice.is_empty() { "No extra spaces." } else { notice.join(" ") }
  expect ink(after.song.cells[..after.cursor]) == ink(before.song.cells[..before.cursor])
  user.press(ctrl('z'))
  expect user.app.editor.song == before.song
  expect (user.app.notice == "There's nothing to undo.") == (removed == 0)
}

fn ink(cells: [Cell]) -> Int { cells.count(cell => not cell.is_any_space()) }

// Each chord's cell after Ctrl-R, and how much that isn't a space comes before it.
fn chords_once_pinned(text: Str) -> List<(Cell, Int)> {
  var editor = Editor.new(song_file.read(text)), found = List<(Cell, Int)>(), before = 0
  _ = editor.pin_chord_lines()
  for cell in editor.song.cells {
    if cell.chord() is not none { found.push((cell, before)) }
    if not cell.is_any_space() { before += 1 }
  }

  found
}

fn mended(text: Str) -> Text { text.replace("*", " ").replace("-", " ") }

fn expect_same_chords(lines: [Line], selection: Selection) {
  padded = "{text_of(lines)}\n"
  var editor = Editor.new(song_file.read(padded))
  select(edit editor, selection)
  _ = editor.close_up_spaces()
  closed = song_file.write(editor.song)
  expect (padded, chords_once_pinned(closed)) == (padded, chords_once_pinned(padded))
  expect (padded, chords_once_pinned(mended(closed)))
    == (padded, chords_once_pinned(mended(padded)))
}

test "Ctrl-N never changes where Ctrl-R puts a chord, even from a line that's mended in between" (
  lines: Lines,
  selection: Selection,
) {
  expect_same_chords(lines, selection)
}

test "Ctrl-N keeps Ctrl-R's chords on every sheet of three lines" {
  first = each(Line.all)
  for second in Line.all {
    for third in Line.all {
      expect_same_chords([first, second, third], Selection { anchor: 0, other_end: none })
    }
  }
}
