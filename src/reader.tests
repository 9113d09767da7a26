// Reads a sheet or a screen as a singer would, with no help from the layout. The words have to be
// free of capitals and hyphens, so that they can be told from chords and from spreading.
import unicode
import ./lyric { Cell }

// Each chord with the letter under it, and the words without their spaces.
pub data Reading { chords: List<(Text, Text)> = [], words: Text = "" }

pub fn is_chord_line(line: Str) -> Bool { line.trim_start().get(0) is some('A'..='G') }

// The character of `line` that's printed from `column` on, or a space if there's none. A hyphen
// only fills the room in a word, which may be a waiting chord's.
fn letter_at(line: Str, column: Int) -> Text {
  var at = 0
  for each in unicode.graphemes(line) {
    width = unicode.display_width(each)
    if at == column and width > 0 and each != "-" { return each }
    at += width
  }

  " "
}

// Leaves out spaces, and characters that are never drawn.
fn as_seen(text: Str) -> Text {
  unicode.split_where(text, char => char == ' ' or unicode.is_default_ignorable(char)).join("")
}

pub fn read_lines(lines: [Text]) -> Reading {
  var reading = Reading {}
  for at, line in lines {
    if not is_chord_line(line) {
      reading.words.add(as_seen(line).replace("-", ""))
      continue
    }

    below = lines.get(at + 1) else panic("the chords {line} have no line of words")
    var column = 0
    for name in line.split(' ') {
      if not name.is_empty() { reading.chords.push((name, letter_at(below, column))) }
      column += unicode.display_width(name) + 1
    }
  }

  reading
}

// What she should find. A waiting chord is over `blank`.
pub fn reading_of(cells: [Cell], blank: Str) -> Reading {
  var reading = Reading {}
  for cell in cells {
    letter = match cell {
      :letter(text, _) => text[..]
      :waiting(_) => blank
      :line_end => continue
    }

    if cell.chord() is some(chord) { reading.chords.push((chord.name(), letter)) }
    reading.words.add(as_seen(letter))
  }

  reading
}
