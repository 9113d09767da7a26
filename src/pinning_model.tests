// Generated sheets, pinned by Ctrl-R and by a slow model that knows what each line was made of.
import unicode
import ./lyric { Cell }
import ./notation { Piece, cells_from, cells_from_pieces, notation_of }
import ./reader
import ./selection { Selection, chosen_lines, select }
import ./sheet
import ./song { Song }
import ./song_file
import ./typist { Typist, ctrl }

// An item of a chord line with the spaces after it, and what's left of that.
table Item | text: Str         | name: Str? | left: Str {
  short    | "G "              | "G"        | "  "
  no_break | "Am\u{a0}"        | "Am"       | "  \u{a0}"
  long     | "F#m7/C#\u{3000}" | "F#m7/C#"  | "       \u{3000}"
  space    | " "               | none       | " "
  bar      | "|: "             | none       | "|: "
}

table Syllable | text: Str {
  letter       | "a"
  word         | "sweet"
  space        | " "
  wide         | "歌"
  accented     | "e\u{301}"
  emoji        | "❤\u{fe0f}"
  invisible    | "\u{200b}"
}

// Lines that take no chords.
table Other | notation: Str {
  blank     | ""
  label     | "Verse 2: "
  doubtful  | "G C la"
  pinned    | "l[D]a"
  waiting   | "G C[D]_"
}

type Items = List<Item> where it.size <= 6
type Syllables = List<Syllable> where it.size <= 8
type Line = chords(Items) | labeled(Items) | words(Syllables) | other(Other)
type Lines = List<Line> where it.size <= 10

// Each chord line ends with a D, so that it has a name.
fn Line.notation(self) -> Text {
  match self {
    :chords(items) => "{items.map(item => item.text).join("")}D"
    :labeled(items) => "Intro: {items.map(item => item.text).join("")}D"
    :words(syllables) => "o{syllables.map(syllable => syllable.text).join("")}"
    :other(other) => other.notation
  }
}

// A chord line's names by their columns, and what's left of it.
fn Line.taken_apart(self) -> (Map<Int, Text>, Text)? {
  (label, items) = match self {
    :chords(items) => ("", items[..])
    :labeled(items) => ("Intro: ", items[..])
    else => return none
  }

  var names = Map<Int, Text>(), left = copy label
  for item in items {
    if item.name is some(name) { names[unicode.display_width(left)] = name }
    left.add(item.left)
  }

  names[unicode.display_width(left)] = "D"
  (names, unicode.split_suffix_where(left, char => char.is_space()).0)
}

fn with_chords(words: Str, names: Map<Int, Text>) -> Text {
  var notation = "", column = 0
  for letter in unicode.graphemes(words) {
    for _ in 0..unicode.display_width(letter) {
      if names.get(column) is some(name) { notation.add("[{name}]") }
      column += 1
    }

    notation.add(letter)
  }

  for start, name in names {
    if start >= column { notation.add("[{name}]_") }
  }

  notation
}

fn model(lines: [Line], chosen: Set<Int>) -> Text {
  var after = lines.map(line => some(line.notation()))
  for at, line in lines {
    (names, left) = line.taken_apart() else continue
    if not chosen.has(at) { continue }
    if line is :chords(_) and lines.get(at + 1) is some(:words(_)) {
      after[at] = if left.is_empty() { none } else { left }
      after[at + 1] = with_chords(lines[at + 1].notation(), names)
    } else {
      after[at] = with_chords(left, names)
    }
  }

  after.filter_map(line => line).join("\n")
}

test "whatever is selected, Ctrl-R does as the model does, and that can be saved and undone" (
  lines: Lines,
  selection: Selection,
) {
  var user = Typist(lines.map(line => line.notation()).join("\n"))
  before = copy user.app.editor.song
  select(edit user.app.editor, selection)
  chosen = chosen_lines(user.app.editor)

  user.press(ctrl('r'))
  expect user.lyric() == model(lines, chosen)
  after = copy user.app.editor.song
  added = lyric.chords_in(after.cells).size - lyric.chords_in(before.cells).size
  expect user.app.notice.starts_with(if added == 0 { "No chord" } else { "Pinned {added} chord" })
  expect song_file.read(song_file.write(after)) == after
  user.press(ctrl('z'))
  expect user.app.editor.song == before
}

type Pieces = List<Piece> where it.size <= 25

test "any song's sheet gives back its title and key, and each chord over its letter" (
  pieces: Pieces,
) {
  song = Song { title: "Hymn", capo: 3, cells: cells_from("[G]o") + cells_from_pieces(pieces) }
  var user = Typist.opening(sheet.text(song, 40))
  user.press(ctrl('r'))
  found = user.app.editor.song
  expect (found.title, found.key_line()) == (song.title, song.key_line())
  expect lyric.chords_in(found.cells) == lyric.chords_in(song.cells)
  expect reader.read_lines(sheet.lines(found, 200)[3..]) == reader.reading_of(song.cells, " ")
}
