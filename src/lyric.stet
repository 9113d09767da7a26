// A lyric is a list of cells. A chord is stored in its letter's cell, and not at a position that
// each edit would have to adjust, so it goes wherever the letter goes.
import unicode
import ./chord { Chord }

pub type Cell =
  // One character as a reader sees it, with any accents. A space is a letter too.
  | letter(Text, Chord?)
  // A chord that has no letter: its letter was erased, or it comes after the words of its line.
  | waiting(Chord)
  | line_end

pub fn Cell.chord(self) -> Chord? {
  match self {
    :letter(_, chord) => chord
    :waiting(chord) => chord
    :line_end => none
  }
}

// A space at which a line may wrap.
pub fn Cell.is_breaking_space(self) -> Bool {
  self is :letter(text, _)
    and text.bytes.decode_char(0) is some((char, size))
    and size == text.size
    and ends_word(char)
}

// Every kind of space ends a word, except a no-break one.
pub fn ends_word(char: Char) -> Bool {
  char.is_space() and char is not '\u{a0}' | '\u{2007}' | '\u{202f}'
}

pub fn Cell.is_any_space(self) -> Bool { self is :letter(text, _) and is_any_space(text) }

// Unlike wrapping, this counts a no-break space, with which web pages line their chords up.
pub fn is_any_space(letter: Str) -> Bool { unicode.trim(letter).is_empty() }

// Pasted words may hold a letter that takes no column, such as a zero-width space or a lone accent.
pub fn Cell.is_invisible(self) -> Bool {
  self is :letter(text, _) and unicode.display_width(text) == 0
}

// A byte-order mark can't be a letter, since it would be lost from the start of the song's file.
pub fn is_printable(char: Char) -> Bool { not char.is_unsafe_to_print() and char != '\u{feff}' }

pub fn with_lf_endings(text: Str) -> Text {
  text.replace("\r\n", "\n").replace("\r", "\n").replace("\u{2028}", "\n").replace("\u{2029}", "\n")
}

// Returns the cells of plain text. Tabs become spaces, and other control characters are left out.
pub fn cells_of(text: Str) -> List<Cell> {
  var printable = ""
  for char in with_lf_endings(text).chars {
    match char {
      '\n' => printable.push('\n')
      '\t' => printable.push(' ')
      else => if is_printable(char) { printable.push_char(char) }
    }
  }

  unicode.graphemes(printable)
    .map(each => if each == "\n" { :line_end } else { :letter(each, none) })
}

pub fn chords_in(cells: [Cell]) -> List<Chord> { cells.filter_map(cell => cell.chord()) }

// The letters of a line, or of a part of one, without their chords.
pub fn text_of(cells: [Cell]) -> Text {
  var words = ""
  for cell in cells {
    if cell is :letter(text, _) { words.add(text) }
  }

  words
}

// There's always at least one line, and none of them has its `line_end`.
pub fn split_lines(cells: [Cell]) -> List<[Cell]> { cells.split_where(cell => cell is :line_end) }

// What claims mean by a lyric's lines. It's kept apart from `split_lines`, so that it checks that.
pub spec fn lines_in(cells: [Cell]) -> [[Cell]] { cells.split_where(cell => cell is :line_end) }

pub spec fn is_one_line(cells: [Cell]) -> Bool {
  every cell in cells { cell is not :line_end }
}

pub spec fn joined(lines: [[Cell]]) -> [Cell] {
  last = lines.last() else return []
  if lines.size == 1 { last } else { joined(lines[..lines.size - 1]) + [Cell.line_end] + last }
}

pub proof fn lines_add_up(first: [Cell], second: [Cell]) {
  claim lines_in(first + [Cell.line_end] + second) == lines_in(first) + lines_in(second)

  if first.find_where(cell => cell is :line_end) is some(end) {
    lines_add_up(first[end + 1..], second)
  }
}

pub proof fn one_line(cells: [Cell]) {
  require is_one_line(cells)
  claim lines_in(cells) == [cells]
}

pub proof fn lines_rejoin(cells: [Cell]) {
  decreases cells.size
  claim joined(lines_in(cells)) == cells

  if cells.find_last_where(cell => cell is :line_end) is some(end) {
    lines_add_up(cells[..end], cells[end + 1..])
    one_line(cells[end + 1..])
    lines_rejoin(cells[..end])
  }
}

// Where the line that holds the position `at` starts.
pub fn line_start(cells: [Cell], at: Size) -> Size {
  if cells[..at].find_last_where(cell => cell is :line_end) is some(end) { end + 1 } else { 0 }
}

// Where that line's `line_end` is, or the end of the lyric for the last line.
pub fn line_end(cells: [Cell], at: Size) -> Size {
  if cells[at..].find_where(cell => cell is :line_end) is some(n) { at + n } else { cells.size }
}

// Where the run of such cells from `from` on ends.
pub fn skip(line: [Cell], from: Size, matches: fn(Cell) -> Bool) -> Size {
  if line[from..].find_where(cell => not matches(cell)) is some(n) { from + n } else { line.size }
}

// The position of what a cursor at `at` is seen to be on.
pub fn visible_from(cells: [Cell], at: Size) -> Size {
  claim at <= result <= cells.size and cells[at..result].all(cell => cell.is_invisible())
  claim result == cells.size or not cells[result].is_invisible()

  if cells[at..].find_where(cell => not cell.is_invisible()) is some(n) {
    at + n
  } else {
    cells.size
  }
}

// Every letter before `from`, and from `to` on, is still there in order, under the chord it had.
pub spec fn only_changes(before: [Cell], after: [Cell], from: Int, to: Int) -> Bool {
  kept = before.size - to
  0 <= from <= to <= before.size
    and from + kept <= after.size
    and after[..from] == before[..from]
    and after[after.size - kept..] == before[to..]
}

// The words as they read, without their chords.
pub spec fn words_in(cells: [Cell]) -> [u8] { cells.flat_map(cell => words_of(cell)) }

spec fn words_of(cell: Cell) -> [u8] {
  match cell {
    :letter(text, _) => text.bytes
    :waiting(_) => []
    :line_end => ['\n']
  }
}

// The cell at `at` has the chord, and the letter that it had. A line's end makes way for the chord.
pub spec fn is_pinned(before: [Cell], after: [Cell], at: Int, chord: Chord) -> Bool {
  0 <= at <= before.size and match before.get(at) {
    some(:letter(text, _)) => after == before.with_item_at(at, :letter(text, chord))
    some(:waiting(_)) => after == before.with_item_at(at, :waiting(chord))
    some(:line_end) | none => after == before[..at] + [Cell.waiting(chord)] + before[at..]
  }
}

// The words are as they were, and so is every chord but those from `from` up to `to`, which are
// gone.
pub spec fn is_unpinned(before: [Cell], after: [Cell], from: Int, to: Int) -> Bool {
  only_changes(before, after, from, to)
    and words_in(after) == words_in(before)
    and every cell in after[from..after.size - (before.size - to)] { cell.chord() is none }
}

// Replaces the cells from `from` up to `to`, chords and all.
pub fn splice(edit cells: List<Cell>, from: Size, to: Size, added: [Cell]) {
  require from <= to <= cells.size
  claim cells == (old cells)[..from] + added + (old cells)[to..]

  cells.replace_range(from, to, copy added)
}

// Erases the letters from `from` up to `to`. Their chords stay, and wait for new letters.
pub fn erase(edit cells: List<Cell>, from: Size, to: Size) {
  require from <= to <= cells.size
  claim only_changes(old cells, cells, from, to)
  claim chords_in(cells) == chords_in(old cells)
  claim words_in(cells) == words_in((old cells)[..from]) + words_in((old cells)[to..])

  splice(edit cells, from, to, chords_in(cells[from..to]).map(chord => Cell.waiting(chord)))
}

// Puts `text` before the cell at `at`. If that's a waiting chord and `takes_chord` is true, it goes
// under the chord instead.
pub fn add_letter(edit cells: List<Cell>, at: Size, text: Str, takes_chord: Bool) {
  require at <= cells.size
  claim cells[at] is :letter(added, _) and added == text
  claim only_changes(
    old cells,
    cells,
    at,
    if (old cells).get(at) is some(:waiting(_)) { at + 1 } else { at },
  )
  claim chords_in(cells) == chords_in(old cells)
  claim words_in(cells) == words_in((old cells)[..at]) + text.bytes + words_in((old cells)[at..])
  claim (cells[at].chord() is not none)
    == (takes_chord and (old cells).get(at) is some(:waiting(_)))

  if takes_chord and cells.get(at) is some(:waiting(chord)) {
    splice(edit cells, at, at + 1, [:letter(text, chord)])
  } else {
    splice(edit cells, at, at, [:letter(text, none)])
  }
}

// A reader would see `char` and the letter before `at` as one character.
pub fn joins_letter(cells: [Cell], at: Size, char: Char) -> Bool {
  cells.get(at - 1) is some(:letter(text, _)) and unicode.grapheme_count("{text}{char}") <= 1
}

// If `char` is an accent or another part of the letter before `at`, adds it to that letter and
// returns true.
pub fn extend_letter(edit cells: List<Cell>, at: Size, char: Char) -> Bool {
  require at <= cells.size
  claim result == joins_letter(old cells, at, char)
  claim if result {
    words_in(cells) == words_in((old cells)[..at]) + "{char}".bytes + words_in((old cells)[at..])
  }

  claim if result { only_changes(old cells, cells, at - 1, at) } else { cells == old cells }
  claim cells.size == (old cells).size and chords_in(cells) == chords_in(old cells)
  claim every i in 0..cells.size { cells[i].chord() == (old cells)[i].chord() }

  some(:letter(text, chord)) = cells.get(at - 1) else return false
  joined = "{text}{char}"
  if unicode.grapheme_count(joined) > 1 { return false }
  splice(edit cells, at - 1, at, [:letter(joined, chord)])
  true
}

// Puts a chord over the cell at `at`, in place of any that it has. At the end of a line, the chord
// waits for a letter.
pub fn pin(edit cells: List<Cell>, at: Size, chord: Chord) {
  require at == cells.size or (at < cells.size and not cells[at].is_invisible())
  claim cells[at].chord() == chord
  claim is_pinned(old cells, cells, at, chord)
  claim words_in(cells) == words_in(old cells)

  match cells.get(at) {
    some(:letter(text, _)) => splice(edit cells, at, at + 1, [:letter(text, chord)])
    some(:waiting(_)) => splice(edit cells, at, at + 1, [:waiting(chord)])
    some(:line_end) | none => splice(edit cells, at, at, [:waiting(chord)])
  }
}

// Removes the chords from `from` up to `to`, and keeps their letters.
pub fn unpin(edit cells: List<Cell>, from: Size, to: Size) {
  require from <= to <= cells.size
  claim is_unpinned(old cells, cells, from, to)

  proof words_outlast_chords(cells[from..to])
  splice(edit cells, from, to, cells[from..to].filter_map(cell => cell.without_chord()))
}

proof fn words_outlast_chords(cells: [Cell]) {
  claim words_in(cells.filter_map(cell => cell.without_chord())) == words_in(cells)
}

fn Cell.without_chord(self) -> Cell? {
  match self {
    :letter(text, _) => Cell.letter(text, none)
    :waiting(_) => none
    :line_end => Cell.line_end
  }
}
