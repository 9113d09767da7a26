import unicode
import ./capo { Fret }
import ./notation { Piece, cells_from, cells_from_pieces, song_from }
import ./reader { is_chord_line }
import ./song_file

test "a sheet has the title, the key and the capo, and then the chords above the words" {
  grace = Song {
    ..song_from("A[G]mazing grace, how [C]sweet the [G]sound\n\n"),
    title: "Grace",
    capo: 3,
  }

  expect lines(grace, 30) == [
    "Grace",
    "Key of Bb, capo 3 (play in G)",
    "",
    " G                 C",
    "Amazing grace, how sweet the",
    "  G",
    "  sound",
  ]
}

test "a song with no title and no chords is just its words" {
  expect text(song_from("one\n\ntwo"), 72) == "one\n\ntwo\n" and text(song_from(""), 72) == ""
}

test "a song with a capo and no chords is headed by just the capo" {
  expect text(song_file.read("\{capo: 2}\n\none two"), 72) == "Capo 2\n\none two\n"
}

test "spaces that wrap don't make an empty line" {
  expect lines(song_from("four     \nfive"), 4) == ["four", "five"]
}

test "an indented line that has to wrap doesn't get an empty line above it" {
  expect lines(song_from("one\n  春が来た春が来た"), 12) == ["one", "  春が来た春", "  が来た"]
}

fn pages(notation: Str) -> List<List<Text>> {
  lines(song_from(notation), 72).split_where(line => line == page_break).map(page => copy page)
}

test "a page never ends between chords and their words" {
  found = pages("intro\n".repeat(each(0..2)) + "[G]la\n".repeat(100))
  expect found.sum(page => page.count(line => line == "la")) == 100
  for page in found { expect page.size <= 60 and page.last() == "la" }
}

test "a verse that would cross the end of a page starts the next one" {
  gap = each("", "\u{a0}", "\u{200b}")
  found = pages("{"[G]la\n".repeat(4)}{gap}\n".repeat(7))
  expect found.map(page => page.count(line => line == "la")) == [24, 4]
}

test "a line of chords alone isn't taken for the end of a verse" {
  found = pages("{"la\n".repeat(40)}\n[G]_\n{"di\n".repeat(30)}")
  expect found.map(page => copy page[0]) == ["Key of G", "G"] and found[1].size == 32
}

fn ends_verse(page: [Text], at: Size) -> Bool {
  page[at].is_empty() and not (at > 0 and is_chord_line(page[at - 1]))
}

type Repeats = Int where 1 <= it <= 20
type Columns = Int where 1 <= it <= 40

// Each passage is a line that's sung several times, and then perhaps a gap.
type Passages = List<(List<Piece>, Repeats, Bool)> where it.size <= 8

fn cells_from_passages(passages: Passages) -> List<Cell> {
  passages.flat_map(((pieces, repeats, has_gap)) => {
    line = cells_from_pieces(pieces.first_items(12)) + [Cell.line_end]
    List.filled(repeats, line).join([]) + lyric.cells_of(if has_gap { "\n" } else { "" })
  })
}

test "on every page, each chord is over its letter, and the pages hold the whole song" (
  passages: Passages,
  width: Columns,
  capo: Fret,
) {
  song = Song { title: "a song", capo, cells: cells_from_passages(passages) }
  printed = text(song, width).lines().map(line => copy line)
  sheets = printed.split_where(line => line == page_break).map(page => copy page)

  // The heading ends at the first gap, unless that's all there is.
  heading = printed.first_items(printed.find("") else printed.size)
  expect heading.join("").replace(" ", "") == "asong{song.key_line().replace(" ", "")}"

  var found = reader.Reading {}
  for number, page in sheets {
    reading = reader.read_lines(page[if number == 0 { heading.size } else { 0 }..])
    found.chords.append(reading.chords)
    found.words.add(reading.words)

    // The form feed takes the first line of a later page.
    used = if number == 0 { 0 } else { 1 }
    expect used + page.size <= 60
    if number == sheets.size - 1 { continue }
    has_late_gap = any at in 30 - used..page.size { ends_verse(page, at) }
    expect if has_late_gap { ends_verse(page, page.size - 1) } else { used + page.size >= 59 }
  }

  expect found == reader.reading_of(song.cells, " ")

  // Only one chord or one letter may be too wide.
  for line in printed.filter(each => unicode.display_width(each) > width) {
    expect if is_chord_line(line) { not line.has(' ') } else { unicode.grapheme_count(line) == 1 }
  }
}

type Line = List<Piece> where it.size <= 12
type Lines = List<Line> where it.size <= 8

test "the sheet has an empty line wherever the song has one, and nowhere else" (
  typed: Lines,
  width: Columns,
) {
  cells = (typed.map(line => cells_from_pieces(line)) + [cells_from("end")]).join([:line_end])
  song = Song { title: "x", cells }
  printed = lines(song, width).filter(line => line != page_break)
  heading_end = printed.find("") else panic("a gap follows the heading")
  var verses = List<reader.Reading>(), start = heading_end + 1
  for at in heading_end + 1..=printed.size {
    if at < printed.size and not ends_verse(printed, at) { continue }
    verses.push(reader.read_lines(printed[start..at]))
    start = at + 1
  }

  expected = cells
    .split_where(cell => cell is :line_end)
    .map(line => copy line)
    .split_where(line => line.all(cell => cell is :letter(" ", none)))
    .map(verse => reader.reading_of(verse.join([]), " "))
  expect verses == expected
}

// Pasting them one at a time does this, and no file can.
test "a long run of marks that each have a cell of their own is printed in good time" {
  mark = each("\u{301}", "\u{200d}", "\u{fe0f}", "\u{200b}", "\u{1f1fa}")
  cells = cells_from("a") + List.filled(50_000, Cell.letter(mark, none)) + cells_from(" [G7]x")
  expect lines(Song { cells }, 72)[2..].any(line => line.ends_with("G7"))
}
