// A short way to write lyrics in tests: "[G]a" is G over the letter a, and "[G]_" is a waiting G.
import ./chord { Chord }
import ./lyric { Cell }
import ./song { Song }

pub fn chord_named(name: Str) -> Chord { Chord.parse(name) else panic("{name} isn't a chord") }

pub fn chords_named(names: Str) -> List<Chord> { names.words().map(name => chord_named(name)) }

pub fn cells_from(notation: Str) -> List<Cell> {
  (first, rest) = notation.cut('[')
  var cells = lyric.cells_of(first)
  for part in (rest else return cells).split('[') {
    (name, some(words)) = part.cut(']') else panic("a bracket isn't closed")
    letters = lyric.cells_of(words)
    [:letter(text, _), ..] = letters else panic("a chord has no letter")
    cells.push(
      if text == "_" { :waiting(chord_named(name)) } else { :letter(text, chord_named(name)) }
    )
    cells.extend(letters[1..])
  }

  cells
}

pub fn song_from(notation: Str) -> Song { Song { cells: cells_from(notation) } }

pub fn notation_of(cells: [Cell]) -> Text {
  var notation = ""
  for cell in cells {
    if cell.chord() is some(chord) { notation.add("[{chord.name()}]") }
    notation.add(match cell {
      :letter(text, _) => text
      :waiting(_) => "_"
      :line_end => "\n"
    })
  }

  notation
}

// A few kinds of cell, from which tests generate lyrics.
pub table Piece  | notation: Str {
  letter         | "a"
  word           | "sweet"
  space          | " "
  wide           | "歌"
  accented       | "e\u{301}"
  line_end       | "\n"
  chord          | "[G]o"
  long_chord     | "[F#m7b5/C#]i"
  wide_chord     | "[Bb]歌"
  chord_on_space | "[Am] "
  waiting        | "[D7]_"
}

pub fn cells_from_pieces(pieces: [Piece]) -> List<Cell> {
  pieces.flat_map(piece => cells_from(piece.notation))
}
