// Wraps a lyric into rows. Each cell gets one column of one row, which its letter and its chord
// share, so they can't be parted. The screen and the printed sheet both draw these rows.
import unicode
import ./lyric { Cell }

// The cells from `start` on that fit in one row, and the column of each. A line's end isn't in any
// row.
pub data Row { start: Size, columns: List<Size> }

pub fn Row.end(self) -> Int { @start + @columns.size }

// The rest of a line that has wrapped is indented, so that a singer can tell it from a new line.
const wrap_indent = 2

const zero_width_space = "\u{200b}"

// Room for a letter and the 30 marks that Unicode's stream-safe text allows it.
const max_joined_bytes = 128

pub fn letter_width(cell: Cell) -> Size {
  match cell {
    :letter(text, _) => unicode.display_width(text)
    :waiting(_) => 1
    :line_end => 0
  }
}

fn chord_width(cell: Cell) -> Size {
  if cell.chord() is some(chord) { unicode.display_width(chord.name()) } else { 0 }
}

// How many columns a cell prints on. A space prints nothing, so one column of it may hang over the
// margin.
fn ink_width(cell: Cell) -> Size {
  max(chord_width(cell), letter_width(cell) - if cell.is_breaking_space() { 1 } else { 0 })
}

// Letters don't overlap, chords have a space between them, and nothing crosses the margin unless
// it's too wide for a row of its own.
spec fn is_legible(cells: [Cell], columns: [Size], width: Int) -> Bool {
  columns.size <= cells.size and every j in 0..columns.size {
    cells[j] is not :line_end
      and (columns[j] + ink_width(cells[j]) <= width or columns[j] == 0)
      and every i in 0..j {
        columns[i] + letter_width(cells[i]) <= columns[j]
          and if cells[i].chord() is not none and cells[j].chord() is not none {
            columns[i] + chord_width(cells[i]) < columns[j]
          }
      }
  }
}

// Returns at least one row for each line. Every letter and chord is in exactly one of them.
pub fn rows_of(cells: [Cell], width: Int) -> List<Row> {
  claim result.size > 0 and result[0].start == 0 and result[result.size - 1].end() == cells.size
  claim every i in 1..result.size { result[i].start == next_start(cells, result[i - 1]) }
  claim every row in result {
    row.end() <= cells.size and is_legible(cells[row.start..], row.columns, width)
  }

  var rows = List<Row>(), start: Size = 0
  loop {
    invariant if rows.last() is some(last) {
      rows[0].start == 0 and start == next_start(cells, last)
    } else {
      start == 0
    }

    invariant every i in 1..rows.size { rows[i].start == next_start(cells, rows[i - 1]) }
    invariant every row in rows {
      row.end() <= cells.size and is_legible(cells[row.start..], row.columns, width)
    }

    indent = if starts_line(cells, start) { 0 } else { wrap_indent }
    row = Row { start, columns: fill_row(cells[start..], indent, width) }
    is_last = row.end() == cells.size
    start = next_start(cells, row)
    rows.push(row)
    if is_last { return rows }
  }
}

fn starts_line(cells: [Cell], at: Size) -> Bool { at == 0 or cells[at - 1] is :line_end }

fn next_start(cells: [Cell], row: Row) -> Int {
  // Nothing but a line's end falls between two rows.
  claim result == row.end() or (result == row.end() + 1 and cells[row.end()] is :line_end)

  if cells.get(row.end()) is some(:line_end) { row.end() + 1 } else { row.end() }
}

// Returns the columns of as many cells as fit in a row. It breaks between words if it can.
fn fill_row(cells: [Cell], indent: Size, width: Int) -> List<Size> {
  claim is_legible(cells, result, width)
  claim if cells.size > 0 and cells[0] is not :line_end { result.size > 0 }

  var columns = List<Size>(), last_break: Size = 0
  var letter_from = 0, chord_from = 0  // The first free column on each of the two levels.
  for at, cell in cells {
    invariant columns.size == at and last_break <= at and is_legible(cells, columns, width)
    invariant if at == 0 { letter_from == 0 and chord_from == 0 }
    invariant every i in 0..at { columns[i] + letter_width(cells[i]) <= letter_from }
    invariant every i in 0..at {
      if cells[i].chord() is not none { columns[i] + chord_width(cells[i]) < chord_from }
    }

    if cell is :line_end { break }
    if at == 0 {
      if indent + ink_width(cell) <= width { letter_from = indent }
    } else if cell.is_breaking_space() {
      last_break = at
    } else if cells[at - 1].is_breaking_space() {
      // Moving a whole word along reads better than splitting it at its chord.
      last_break = at
      if chord_offset(cells[at..], width) is some(offset) {
        letter_from = max(letter_from, chord_from - offset)
      }
    }

    column = if cell.chord() is none { letter_from } else { max(letter_from, chord_from) }
    if at > 0 and column + ink_width(cell) > width {
      if last_break > 0 { columns.truncate(last_break) }
      break
    }

    columns.push(column)
    letter_from = column + letter_width(cell)
    if cell.chord() is not none { chord_from = column + chord_width(cell) + 1 }
  }

  columns
}

// How many columns into the word that `cells` starts with its first chord is, if it has one within
// a row's width.
fn chord_offset(cells: [Cell], width: Int) -> Int? {
  var offset = 0
  for cell in cells {
    if cell is :line_end or cell.is_breaking_space() or offset > width { break }
    if cell.chord() is not none { return offset }
    offset += letter_width(cell)
  }

  none
}

pub fn Row.has_chords(self, cells: [Cell]) -> Bool {
  cells[@start..@end()].any(cell => cell.chord() is not none)
}

pub fn Row.chord_line(self, cells: [Cell]) -> Text {
  var line = "", used = 0
  for i, cell in cells[@start..@end()] {
    chord = cell.chord() else continue
    line.add(" ".repeat(@columns[i] - used) + chord.name())
    used = @columns[i] + chord_width(cell)
  }

  line
}

// Where a word has been spread to make room for its chords, hyphens hold it together.
pub fn Row.word_line(self, cells: [Cell]) -> Text {
  var line = "", used = 0, is_in_word = false
  for i, cell in cells[@start..@end()] {
    :letter(letter, _) = cell else continue
    width = unicode.display_width(letter)
    if width > 0 {
      filler = if is_in_word and takes_hyphen(letter) { "-" } else { " " }
      line.add(filler.repeat(@columns[i] - used))
      used = @columns[i] + width
      is_in_word = takes_hyphen(letter)
    }

    if not may_join(line, letter) { line.add(zero_width_space) }
    line.add(letter)
  }

  unicode.split_suffix_where(line, char => char.is_space()).0
}

// An edit can bring together two letters that print as one, such as the halves of an emoji. This is
// false if that would change the room that they take, and so move later letters off their chords.
// It's also false after a huge pile of marks, which would be slow to measure again for each one.
pub fn may_join(line: Str, letter: Str) -> Bool {
  if line.is_empty() or letter.is_ascii() { return true }
  last = line[unicode.grapheme_start(line, line.size - 1)..]
  if last.size > max_joined_bytes { return false }
  unicode.display_width("{last}{letter}")
    == unicode.display_width(last) + unicode.display_width(letter)
}

// Scripts with wide letters, such as Chinese, aren't hyphenated.
fn takes_hyphen(letter: Str) -> Bool {
  not letter.is_blank() and unicode.display_width(letter) == 1
}

// The index of the row that shows the position `at`, which may be the end of a line.
pub fn row_holding(rows: [Row], at: Size) -> Size {
  rows.partition_point(row => row.start <= at) - 1
}

// The column of the position `at`, which is in this row or at its end.
pub fn Row.column_of(self, cells: [Cell], at: Size) -> Int {
  if at < @end() { return @columns[at - @start] }
  if @columns.last() is some(last) { last + letter_width(cells[at - 1]) } else { 0 }
}

// The position in this row that's at `column`, or else nearest to it on the left.
pub fn Row.position_at(self, cells: [Cell], column: Int) -> Size {
  ends_line = cells.get(@end()) is none | some(:line_end)
  if ends_line and column >= @column_of(cells, @end()) { return @end() }
  @start + (@columns.find_last_where(each => each <= column) else 0)
}
