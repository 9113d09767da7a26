import ./notation { Piece, cells_from, cells_from_pieces }
import ./reader

fn drawn(notation: Str, width: Size = 40) -> List<Text> {
  cells = cells_from(notation)
  var lines = List<Text>()
  for row in rows_of(cells, width) {
    if row.has_chords(cells) { lines.push(row.chord_line(cells)) }
    lines.push(row.word_line(cells))
  }

  lines
}

test "chords are over their letters, and words that have room stay as they are" {
  expect drawn("A[G]mazing grace, how [C]sweet\n\nthe sound")
    == [" G                 C", "Amazing grace, how sweet", "", "the sound"]
}

test "words spread apart when their chords would collide" {
  expect drawn("[Cmaj7]I [Dsus4]a a[G]gain") == [
    "Cmaj7 Dsus4 G",
    "I     a    again",
  ]
}

test "a word with two close chords is spread with hyphens" {
  expect drawn("[Am7]Glo[D7]ri[G]a") == [
    "Am7 D7 G",
    "Glo-ri-a",
  ]
}

test "a word is still one word when a syllable is held through several chords" {
  expect drawn("Glo[G]_[Em]_[C]ria") == [
    "   G Em C",
    "Glo-----ria",
  ]
}

test "spaces from a web page part words as others do" {
  expect drawn("[Cmaj7]I\u{a0}[G]am") == ["Cmaj7 G", "I\u{a0}    am"]
  expect drawn("sailing\u{2003}home", 10) == ["sailing", "  home"]
}

test "wide letters take two columns, and accents take none" {
  expect drawn("歌e\u{301}[G]歌[Bbm]歌[C]歌") == ["   G Bbm C", "歌e\u{301}歌歌  歌"]
}

test "chords with no words are set side by side" { expect drawn("[G]_[C]_[D7]_") == ["G C D7", ""] }

test "a line wraps between words, and each chord goes with its letter" {
  expect drawn("A[G]mazing grace, how [C]sweet the [G]sound", 20) == [
    " G",
    "Amazing grace, how",
    "  C         G",
    "  sweet the sound",
  ]
}

test "a word moves down if its chord would cross the margin" {
  expect drawn("all of [Cmaj7]me", 10) == ["all of", "  Cmaj7", "  me"]
  expect drawn("all of [C]me", 9) == ["       C", "all of me"]
}

test "a word that's longer than a row is split" {
  expect drawn("Hallelu[D]jah", 7) == ["Hallelu", "  D", "  jah"]
}

test "a chord that's wider than the page gets a row of its own" {
  expect drawn("a[Cmaj7]bc", 3) == ["a", "Cmaj7", "bc"]
}

test "an empty lyric has a row, and so does the line after a last line break" {
  expect drawn("") == [""] and drawn("a\n") == ["a", ""]
}

type Width = Int where 10 <= it <= 30

// This reads the text as a singer would, with no help from the rows' columns.
test "in the text, every chord is over its letter, and every letter is there" (
  pieces: List<Piece>,
  width: Width,
) {
  cells = cells_from_pieces(pieces)
  var lines = List<Text>()
  for row in rows_of(cells, width) { lines.extend([row.chord_line(cells), row.word_line(cells)]) }
  expect lines.all(line => unicode.display_width(line) <= width)
  expect reader.read_lines(lines) == reader.reading_of(cells, " ")
}

table WordPart | notation: Str {
  letter       | "a"
  chord        | "[Am7]o"
  waiting      | "[D7]_"
  invisible    | "\u{2060}"
}

// What comes after a word. A no-break space keeps one more word with it.
table Gap        | notation: Str {
  space          | " "
  chord_on_space | "[Am7] "
  em_space       | "\u{2003}"
  wide_space     | "\u{3000}"
  no_break       | "\u{a0}[G]i "
}

type Word = List<WordPart> where it.size <= 5
type RoomForAWord = Int where 30 <= it <= 50

test "spreading and wrapping leave each word whole, with hyphens only inside it" (
  words: List<(Word, Gap)>,
  width: RoomForAWord,
) {
  cells = cells_from(
    words.map(((word, gap)) => word.map(part => part.notation).join("") + gap.notation).join("")
  )
  typed = cells.map(cell => if cell is :letter(text, _) { text[..] } else { "" }).join("")
  printed = rows_of(cells, width).map(row => row.word_line(cells)).join("\n")
  expect visible_words(printed.replace("-", "")) == visible_words(typed)
  expect visible_words(printed).all(word => word.trim_chars("-") == word)
}

fn visible_words(text: Str) -> List<Text> {
  unicode.words(text.replace("\u{2060}", "")).map(word => copy word)
}

// Pasting or erasing can leave any of these side by side, each in a cell of its own.
table Joiner | text: Str {
  letter     | "e"
  digit      | "1"
  space      | " "
  accent     | "\u{301}"
  heart      | "❤"
  as_emoji   | "\u{fe0f}"
  keycap     | "\u{20e3}"
  woman      | "👩"
  joiner     | "\u{200d}"
  skin_tone  | "🏽"
  half_flag  | "🇺"
  consonant  | "क"
  virama     | "\u{94d}"
}

fn drawn_apart(parts: [Joiner]) -> List<Text> {
  cells = parts.flat_map(part => lyric.cells_of(part.text)) + cells_from("[G]x")
  row = rows_of(cells, 2 * cells.size)[0]
  [row.chord_line(cells), row.word_line(cells)]
}

test "letters that would join into a picture of another width are kept apart" {
  expect drawn_apart([:heart, :as_emoji]) == [" G", "❤\u{200b}\u{fe0f}x"]
  expect drawn_apart([:woman, :joiner, :woman]) == ["    G", "👩\u{200d}\u{200b}👩x"]
  expect drawn_apart([:consonant, :virama, :consonant]) == ["  G", "क\u{94d}कx"]
}

test "whatever joins, the next chord is over its letter" (parts: List<Joiner>) {
  expect reader.read_lines(drawn_apart(parts)).chords == [("G", "x")]
}
