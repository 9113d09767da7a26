import ./notation { Piece, cells_from, cells_from_pieces }

fn drawn(notation: Str, width: Size = 40) -> List<Text> {
  cells = cells_from(notation)
  var lines = List<Text>()
  for row in rows_of(cells, width) {
    if row.has_chords(cells) { lines.push(row.chord_line(cells)) }
    lines.push(row.word_line(cells))
  }

  lines
}

test "chords are over their letters, and words that have room stay as they are" {
  expect drawn("A[G]mazing grace, how [C]sweet\n\nthe sound")
    == [" G                 C", "Amazing grace, how sweet", "", "the sound"]
}

test "words spread apart when their chords would collide" {
  expect drawn("[Cmaj7]I [Dsus4]a a[G]gain") == [
    "Cmaj7 Dsus4 G",
    "I     a    again",
  ]
}

test "a word with two close chords is spread with hyphens" {
  expect drawn("[Am7]Glo[D7]ri[G]a") == [
    "Am7 D7 G",
    "Glo-ri-a",
  ]
}

test "wide letters take two columns, and accents take none" {
  expect drawn("歌e\u{301}[G]歌[Bbm]歌[C]歌") == ["   G Bbm C", "歌e\u{301}歌歌  歌"]
}

test "chords with no words are set side by side" { expect drawn("[G]_[C]_[D7]_") == ["G C D7", ""] }

test "a line wraps between words, and each chord goes with its letter" {
  expect drawn("A[G]mazing grace, how [C]sweet the [G]sound", 20) == [
    " G",
    "Amazing grace, how",
    "  C         G",
    "  sweet the sound",
  ]
}

test "a word moves down if its chord would cross the margin" {
  expect drawn("all of [Cmaj7]me", 10) == ["all of", "  Cmaj7", "  me"]
  expect drawn("all of [C]me", 9) == ["       C", "all of me"]
}

test "a word that's longer than a row is split" {
  expect drawn("Hallelu[D]jah", 7) == ["Hallelu", "  D", "  jah"]
}

test "a chord that's wider than the page gets a row of its own" {
  expect drawn("a[Cmaj7]bc", 3) == ["a", "Cmaj7", "bc"]
}

test "an empty lyric has a row, and so does the line after a last line break" {
  expect drawn("") == [""] and drawn("a\n") == ["a", ""]
}

// Each character of `line` that isn't a space, by its column.
fn ink(line: Str) -> Map<Int, Text> {
  var found = Map<Int, Text>(), column = 0
  for each in unicode.graphemes(line) {
    if each != " " { found[column] = each }
    column += unicode.display_width(each)
  }

  found
}

type Width = Int where 10 <= it <= 30

// This reads the text as a singer would, with no help from the rows' columns.
test "in the text, every chord is over its letter, and every letter is there" (
  pieces: List<Piece>,
  width: Width,
) {
  cells = cells_from_pieces(pieces)
  var seen = List<(Text, Text)>(), sung = ""
  for row in rows_of(cells, width) {
    (chords, words) = (row.chord_line(cells), row.word_line(cells))
    expect unicode.display_width(chords) <= width and unicode.display_width(words) <= width
    sung.add(words.replace(" ", "").replace("-", ""))
    var column = 0
    for name in chords.split(' ') {
      if not name.is_empty() { seen.push((name, ink(words).get(column) else " ")) }
      column += name.size + 1
    }
  }

  var pinned = List<(Text, Text)>(), written = ""
  for cell in cells {
    letter = if cell is :letter(text, _) { text } else { " " }
    if cell.chord() is some(chord) { pinned.push((chord.name(), letter)) }
    if letter != " " { written.add(letter) }
  }

  expect seen == pinned and sung == written
}
