// A lyric is a list of cells. A chord is stored in its letter's cell, and not at a position that
// each edit would have to adjust, so it goes wherever the letter goes.
import unicode
import ./chord { Chord }

pub type Cell =
  // One character as a reader sees it, with any accents. A space is a letter too.
  | letter(Text, Chord?)
  // A chord that has no letter: its letter was erased, or it comes after the words of its line.
  | waiting(Chord)
  | line_end

pub fn Cell.chord(self) -> Chord? {
  match self {
    :letter(_, chord) => chord
    :waiting(chord) => chord
    :line_end => none
  }
}

pub fn Cell.is_space(self) -> Bool { self is :letter(" ", _) }

// A byte-order mark can't be a letter, since it would be lost from the start of the song's file.
pub fn is_printable(char: Char) -> Bool { not char.is_unsafe_to_print() and char != '\u{feff}' }

// Returns the cells of plain text. Tabs become spaces, and other control characters are left out.
pub fn cells_of(text: Str) -> List<Cell> {
  var printable = ""
  for char in text.replace("\r\n", "\n").chars {
    match char {
      '\n' | '\r' | '\u{2028}' | '\u{2029}' => printable.push('\n')
      '\t' => printable.push(' ')
      else => if is_printable(char) { printable.push_char(char) }
    }
  }

  unicode.graphemes(printable)
    .map(each => if each == "\n" { :line_end } else { :letter(each, none) })
}

pub fn chords_in(cells: [Cell]) -> List<Chord> { cells.filter_map(cell => cell.chord()) }

// Where the line that holds the position `at` starts.
pub fn line_start(cells: [Cell], at: Size) -> Size {
  if cells[..at].find_last_where(cell => cell is :line_end) is some(end) { end + 1 } else { 0 }
}

// Where that line's `line_end` is, or the end of the lyric for the last line.
pub fn line_end(cells: [Cell], at: Size) -> Size {
  if cells[at..].find_where(cell => cell is :line_end) is some(n) { at + n } else { cells.size }
}

// Every letter before `from`, and from `to` on, is still there in order, under the chord it had.
pub spec fn only_changes(before: [Cell], after: [Cell], from: Int, to: Int) -> Bool {
  kept = before.size - to
  0 <= from <= to <= before.size
    and from + kept <= after.size
    and after[..from] == before[..from]
    and after[after.size - kept..] == before[to..]
}

// Replaces the cells from `from` up to `to`, chords and all. Every edit of the words ends up here.
pub fn splice(edit cells: List<Cell>, from: Size, to: Size, added: [Cell]) {
  require from <= to <= cells.size
  claim cells == (old cells)[..from] + added + (old cells)[to..]

  cells.replace_range(from, to, copy added)
}

// Erases the letters from `from` up to `to`. Their chords stay, and wait for new letters.
pub fn erase(edit cells: List<Cell>, from: Size, to: Size) {
  require from <= to <= cells.size
  claim only_changes(old cells, cells, from, to)
  claim chords_in(cells) == chords_in(old cells)

  splice(edit cells, from, to, chords_in(cells[from..to]).map(chord => Cell.waiting(chord)))
}

// Puts `text` before the cell at `at`. If that's a waiting chord and `takes_chord` is true, it goes
// under the chord instead.
pub fn add_letter(edit cells: List<Cell>, at: Size, text: Str, takes_chord: Bool) {
  require at <= cells.size
  claim cells[at] is :letter(added, _) and added == text
  claim only_changes(
    old cells,
    cells,
    at,
    if (old cells).get(at) is some(:waiting(_)) { at + 1 } else { at },
  )
  claim chords_in(cells) == chords_in(old cells)

  if takes_chord and cells.get(at) is some(:waiting(chord)) {
    splice(edit cells, at, at + 1, [:letter(text, chord)])
  } else {
    splice(edit cells, at, at, [:letter(text, none)])
  }
}

// If `char` is an accent or another part of the letter before `at`, adds it to that letter and
// returns true.
pub fn extend_letter(edit cells: List<Cell>, at: Size, char: Char) -> Bool {
  require at <= cells.size
  claim if result { only_changes(old cells, cells, at - 1, at) } else { cells == old cells }
  claim cells.size == (old cells).size
  claim every i in 0..cells.size { cells[i].chord() == (old cells)[i].chord() }

  some(:letter(text, chord)) = cells.get(at - 1) else return false
  joined = "{text}{char}"
  if unicode.grapheme_count(joined) > 1 { return false }
  splice(edit cells, at - 1, at, [:letter(joined, chord)])
  true
}

// Puts a chord over the cell at `at`, in place of any that it has. At the end of a line, the chord
// waits for a letter.
pub fn pin(edit cells: List<Cell>, at: Size, chord: Chord) {
  require at <= cells.size
  claim cells[at].chord() == chord
  claim match (old cells).get(at) {
    some(:letter(text, _)) =>
      cells[at] is :letter(kept, _) and kept == text and only_changes(old cells, cells, at, at + 1)
    some(:waiting(_)) => only_changes(old cells, cells, at, at + 1)
    else => only_changes(old cells, cells, at, at)
  }

  match cells.get(at) {
    some(:letter(text, _)) => splice(edit cells, at, at + 1, [:letter(text, chord)])
    some(:waiting(_)) => splice(edit cells, at, at + 1, [:waiting(chord)])
    some(:line_end) | none => splice(edit cells, at, at, [:waiting(chord)])
  }
}

// Removes the chords from `from` up to `to`, and keeps their letters.
pub fn unpin(edit cells: List<Cell>, from: Size, to: Size) {
  require from <= to <= cells.size
  claim only_changes(old cells, cells, from, to)

  splice(edit cells, from, to, cells[from..to].filter_map(cell => cell.without_chord()))
}

fn Cell.without_chord(self) -> Cell? {
  match self {
    :letter(text, _) => Cell.letter(text, none)
    :waiting(_) => none
    :line_end => Cell.line_end
  }
}
