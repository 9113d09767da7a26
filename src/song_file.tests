import ./notation { Piece, cells_from, chord_named, notation_of }
import ./sheet
import ./typist { Typist, ctrl, down, home, paste }

// The heading, line ends and other programs' lines.

test "a song is written in the style of ChordPro" {
  grace = Song {
    title: "Amazing Grace",
    stated_key: Key.parse("G"),
    capo: 3,
    cells: cells_from("A[G]mazing [C]_ grace[D]_[G]_\n\nhow"),
  }

  text = "\{title: Amazing Grace}\n\{key: G}\n\{capo: 3}\n\nA[G]mazing [C][] grace[D][G]\n\nhow\n"
  expect write(grace) == text and read(text) == grace
}

test "a file from another program is read, with its byte-order mark and CR LF" {
  found = read("\u{feff}\{title:Hey}\r\n\{artist: Anon}\r\n\{capo: 2} \r\n[G][C]la\tla")
  expect found.title == "Hey" and found.capo == 2
  expect notation_of(found.cells) == "\{artist: Anon}\n[G]_[C]la la"
}

test "a file whose lines end in CR isn't all taken for its title" {
  found = read("\{title: Hey}\r\{capo: 2}\r[G]la\r\{end_of_chorus}\r")
  expect found.title == "Hey" and found.capo == 2
  expect notation_of(found.cells) == "[G]la\n\{end_of_chorus}"
}

test "a stray byte-order mark isn't a letter" {
  expect write(read("\u{feff}\u{feff}\u{feff}la")) == "la\n"
}

test "a second title isn't lost" {
  found = read("\{title: One}\nla\n\{title: Two}\n")
  expect found.title == "One" and notation_of(found.cells) == "la\n\{title: Two}"
}

test "a later song's capo, or a later verse's key, isn't given to the chords above it" {
  expect read("\{title: One}\n[G]la\n\n\{title: Two}\n\{capo: 3}\n[D]di [G]da\n").key_line()
    == "Key of G"
  expect read("[G]la [C]la\n\{key: A}\n[A]la\n\{key: G}\n[G]la\n").key_line() == "Key of G"
}

// Lines that a file from another program may have.
table Line  | text: Str {
  title     | "\{title: Two}"
  key       | "\{key: D}"
  capo      | "\{capo: 3}"
  artist    | "\{artist: Anon}"
  slide     | `e|--7\5--|`
  continued | `[G]la \ di \`
  blank     | ""
  words     | "la di da"
  sung      | "[G]la di [C]da"
}

fn file_of(lines: [Line]) -> Text { lines.map(line => "{line.text}\n").join("") }

test "nothing after a chord, or in a second song, changes the title, the key or the capo" (
  first: List<Line>,
  rest: List<Line>,
) {
  start = first + each([Line.sung].list(), [Line.title, Line.words, Line.title].list())
  expect Song { ..read(file_of(start + rest)), cells: [] }
    == Song { ..read(file_of(start)), cells: [] }
}

test "another program's lines are saved as they were, and only the heading's may move" (
  lines: List<Line>,
) {
  text = file_of(lines)
  saved = write(read(text))
  expect saved.lines().filter(line => line != "").sorted()
    == text.lines().filter(line => line != "").sorted()
  if lines.find(:sung) is some(first) { expect saved.ends_with(file_of(lines[first..])) }
}

test "a file is the same song, however its lines end" (lines: List<Line>) {
  text = file_of(lines)
  expect read(text.replace("\n", each("\r\n", "\r", "\u{2028}", "\u{2029}"))) == read(text)
}

// Brackets, braces and backslashes among the words.

test "what isn't understood is kept as words, and written back as it was" {
  text =
    each("[Chorus] [a] [N.C.] [G\n", "\{capo: 12}\n\{key: H}\n\{start_of_chorus}\n", "\n\nla\n")
  expect read(text).chords().is_empty() and write(read(text)) == text
}

test "saving adds no backslash to another song's title, or to a slide in tablature" {
  text = each("\{title: One}\n\nla\n\{title: Two}\n", "e|--7\\5--|\n")
  expect write(read(text)) == text
}

test "words that look like chords or directives come back as words" {
  typed = Song { cells: lyric.cells_of(each("[G]la", "[]", "\{capo: 1}", `\[G]`, `a\`)) }
  expect read(write(typed)) == typed
}

test "empty brackets are words, unless they come straight after a chord" {
  var user = Typist.opening("[G]one\n[] learn the solo\n[D][] two []")
  user.press("x")
  expect user.file() == "x[G]one\n[] learn the solo\n[D][] two []"
  expect user.lyric() == "x[G]one\n[] learn the solo\n[D]_ two []"
  expect sheet.text(user.app.editor.song, 72).count("[]") == 2

  user.press("{down}{home}{ctrl('k')}Em\r")
  reopened = read(user.file()).cells
  second = reopened.split_where(cell => cell is :line_end)[1]
  expect second[0] == :letter("[", chord_named("Em"))
  expect lyric.text_of(second) == "[] learn the solo"
}

test "pasted empty brackets are words too" {
  var user = Typist()
  user.press(paste("[] learn"))
  expect user.app.editor.song.cells == lyric.cells_of("[] learn")
}

table Scrap | text: Str {
  open      | "["
  close     | "]"
  empty     | "[]"
  name      | "G"
  chord     | "[G]"
  label     | "[Chorus]"
  remark    | "\{soft}"
  word      | "la"
  space     | " "
  accent    | "\u{301}"
  invisible | "\u{200b}"
  line_end  | "\n"
}

fn words_of(cells: [Cell]) -> Text {
  cells.split_where(cell => cell is :line_end).map(line => lyric.text_of(line)).join("\n")
}

test "all that's opened or pasted is a chord, a [] that makes one wait, or words, and is saved" (
  scraps: List<Scrap>,
) {
  text = scraps.map(scrap => scrap.text).join("")
  parts = text.split_text("[G]").list()
  words = "{parts[0]}{parts[1..].map(part => part.trim_prefix("[]")).join("")}"

  var user = Typist()
  user.app.paste_text(text)
  for song in [read("{text}\n"), copy user.app.editor.song] {
    for cells in [song.cells, read(write(song)).cells] {
      expect words_of(cells) == words and lyric.chords_in(cells).size == parts.size - 1
    }
  }
}

table Trap   | text: Str {
  open       | "["
  close      | "]"
  empty      | "[]"
  chord_name | "G"
  backslash  | `\`
  brace      | "\{"
  directive  | "\{title: x}"
  title_line | "\{title: x}\n"
  key_line   | "\{key: G}\n"
  capo_line  | "\{capo: 1}\n"
}

type Part = piece(Piece) | trap(Trap) | trap_with_chord(Trap)

fn Part.cells(self) -> List<Cell> {
  match self {
    :piece(piece) => cells_from(piece.notation)
    :trap(trap) => lyric.cells_of(trap.text)
    :trap_with_chord(trap) => {
      var cells = lyric.cells_of(trap.text)
      lyric.pin(edit cells, 0, chord_named("A"))
      cells
    }
  }
}

test "any song reads back as it was" (parts: List<Part>, title: Text, key: Key?, capo: Fret) {
  cells = parts.flat_map(part => part.cells())
  original = Song { title: song.tidy_title(title), stated_key: key, capo, cells }
  expect read(write(original)) == original
}

test "any text can be read, and saving it again changes it no further" (text: Text) {
  saved = write(read(text))
  expect write(read(saved)) == saved
}
