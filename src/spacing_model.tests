// Generated lyrics, closed up by Ctrl-N and by a slow model that judges each cell by itself.
import ./lyric { Cell }
import ./selection { Selection, chosen_lines, select }
import ./song_file
import ./typist { Typist, ctrl }

table Part          | notation: Str {
  letter            | "a"
  chord             | "[G]o"
  waiting           | "[D7]_"
  space             | " "
  padding           | "   "
  no_break          | "\u{a0}"
  wide_space        | "\u{3000}"
  chord_on_space    | "[Am] "
  chord_on_no_break | "[C]\u{a0}"
  invisible         | "\u{200b}"
  line_end          | "\n"
}

fn is_blank(cell: Cell) -> Bool { cell is :letter(" " | "\u{a0}" | "\u{3000}", _) }

fn line_number(cells: [Cell], at: Int) -> Int { cells[..at].count(cell => cell is :line_end) }

// The run of spaces that the one at `at` is in.
fn run_around(cells: [Cell], at: Int) -> (Int, Int) {
  var start = at, end = at
  while start > 0 and is_blank(cells[start - 1]) { start -= 1 }
  while end < cells.size and is_blank(cells[end]) { end += 1 }
  (start, end)
}

// What the cell at `at` becomes if its line is chosen, or none if it goes.
fn fate(cells: [Cell], at: Int) -> Cell? {
  if not is_blank(cells[at]) { return cells[at] }
  (start, end) = run_around(cells, at)
  chords = cells[start..end].count(cell => cell.chord() is not none)
  if cells[at].chord() is some(chord) {
    return if chords == end - start { cells[at] } else { Cell.letter(" ", chord) }
  }

  starts_line = cells.get(start - 1) is none | some(:line_end)
  ends_line = cells.get(end) is none | some(:line_end)
  if starts_line or ends_line or chords > 0 or at > start { return none }
  if end - start == 1 { cells[at] } else { Cell.letter(" ", none) }
}

type Parts = List<Part> where it.size <= 30

test "wherever the cursor and the selection are, Ctrl-N does as the model does, and can be undone" (
  parts: Parts,
  selection: Selection,
) {
  var user = Typist(parts.map(part => part.notation).join(""))
  before = copy user.app.editor.song
  cells = before.cells
  select(edit user.app.editor, selection)
  chosen = chosen_lines(user.app.editor)
  cursor = user.app.editor.cursor

  var fates = List<Cell?>()
  for at, cell in cells {
    is_chosen = chosen.has(line_number(cells, at))
    fates.push(if is_chosen { fate(cells, at) } else { cell })
  }

  removed = fates.count(cell => cell is none)
  has_lost_space = cursor < cells.size and fates[cursor] is none
  target = if has_lost_space { run_around(cells, cursor).1 } else { cursor }
  landing = fates[..target].count(cell => cell is not none)

  user.press(ctrl('n'))
  after = copy user.app.editor.song
  expect after.cells == fates.filter_map(cell => cell)
  expect user.app.editor.selection() == (landing, landing)
  expect user.app.notice.starts_with(if removed == 0 { "No extra" } else { "Removed {removed} " })
  expect song_file.read(song_file.write(after)) == after
  user.press(ctrl('z'))
  expect user.app.editor.song == before
}
