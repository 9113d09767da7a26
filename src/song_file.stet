// A song as text, in the style of ChordPro, which other programs and people can read too:
//
//     {title: Amazing Grace}
//     {capo: 3}
//
//     A[G]mazing grace, how [C]sweet the [G]sound
//
// A chord comes just before its letter. If it's waiting for one, [] keeps it off the next letter.
// A backslash comes before any [, { or \ of the lyric that would be misread. Whatever isn't
// understood is kept as words, so no text is refused.
import ./capo { Fret }
import ./chord { Chord }
import ./key { Key }
import ./lyric { Cell }
import ./song { Song }

type Directive = title(Text) | key(Key) | capo(Fret)

// What square brackets can hold.
type Mark = chord(Chord) | no_letter

const brackets = ascii_set("[]")
const special = ascii_set(`[\`)

pub fn read(text: Str) -> Song {
  contents = lyric.with_lf_endings(text.trim_prefix("\u{feff}"))
  var found = Song {}, lines = List<Str>(), has_heading = false, is_in_heading = true
  for line in contents.lines() {
    is_in_heading = is_in_heading and not ends_heading(line, found)
    if is_in_heading and directive_in(line) is some(directive) {
      apply(edit found, directive)
      has_heading = has_heading or lines.is_empty()
    } else {
      lines.push(line)
    }
  }

  has_blank_line = has_heading and lines.first() == ""
  found.cells = read_cells(lines[if has_blank_line { 1 } else { 0 }..].join("\n"))
  found
}

fn directive_in(line: Str) -> Directive? {
  (name, rest) = (try (try line.trim_end().strip_prefix("\{")).strip_suffix("}")).cut(':')
  value = (try rest).trim()
  match name {
    "title" => :title(song.tidy_title(value))
    "key" => :key(try Key.parse(value))
    "capo" => :capo(try Fret.of(try value.to_int()))
    else => none
  }
}

// The heading ends at the first chord, or at a detail that the song already has. A directive from
// there on is about a later verse or another song.
fn ends_heading(line: Str, so_far: Song) -> Bool {
  match directive_in(line) {
    some(:title(_)) => not so_far.title.is_empty()
    some(:key(_)) => so_far.stated_key is not none
    some(:capo(_)) => so_far.capo > 0
    none => read_cells(line).any(cell => cell.chord() is not none)
  }
}

fn apply(edit target: Song, directive: Directive) {
  match directive {
    :title(title) => target.title = title
    :key(key) => target.stated_key = key
    :capo(fret) => target.capo = fret
  }
}

// The mark that `text` starts with, and the text after it. [] is only one straight after a chord.
fn mark_in(text: Str, is_after_chord: Bool) -> (Mark, Str)? {
  inside = try text.strip_prefix("[")
  end = try inside.find_in(brackets)
  (name, rest) = (inside[..end], try inside[end..].strip_prefix("]"))
  if name.is_empty() and is_after_chord { return (:no_letter, rest) }
  (:chord(try Chord.parse_capitalized(name)), rest)
}

fn starts_escape(text: Str) -> Bool { text.bytes is ['\\', '[' | '{' | '\\', ..] }

// Reads words that have chords among them.
pub fn read_cells(text: Str) -> List<Cell> {
  var cells = List<Cell>(), rest = text
  var chord: Chord? = none, words = ""  // The last chord, and the words since.
  while rest.find_in(special) is some(at) {
    words.add(rest[..at])
    rest = rest[at..]
    if mark_in(rest, is_after_chord: chord is not none and words.is_empty())
        is some((mark, after)) {
      add_run(edit cells, chord, replace(edit words, ""))
      chord = if mark is :chord(next) { next } else { none }
      rest = after
    } else {
      start = if starts_escape(rest) { 1 } else { 0 }
      words.add(rest[start..start + 1])
      rest = rest[start + 1..]
    }
  }

  add_run(edit cells, chord, words + rest)
  cells
}

fn add_run(edit cells: List<Cell>, chord: Chord?, words: Str) {
  start = cells.size
  cells.append(lyric.cells_of(words))
  if chord is some(first) {
    lyric.pin(edit cells, lyric.visible_from(cells, start), first)
  }
}

pub fn write(source: Song) -> Text {
  var text = ""
  if not source.title.is_empty() { text.add("\{title: {source.title}}\n") }
  if source.stated_key is some(key) { text.add("\{key: {key.name()}}\n") }
  if source.capo > 0 { text.add("\{capo: {source.capo}}\n") }
  if not text.is_empty() { text.add("\n") }

  var is_in_heading = true
  for cells in lyric.split_lines(source.cells) {
    line = write_line(cells)
    is_in_heading = is_in_heading and not ends_heading(line, source)
    if is_in_heading and directive_in(line) is not none { text.add("\\") }
    text.add("{line}\n")
  }

  text
}

fn write_line(cells: [Cell]) -> Text {
  var line = "", words = "", is_after_chord = false
  for at, cell in cells {
    if cell.chord() is some(chord) {
      line.add(escaped(replace(edit words, ""), is_after_chord, is_before_chord: true))
      line.add("[{chord.name()}]")
      is_after_chord = true
    }

    if cell is :letter(text, _) { words.add(text) }
    if cell is :waiting(_) and cells.get(at + 1) is some(:letter(_, none)) {
      line.add("[]")
      is_after_chord = false
    }
  }

  line + escaped(words, is_after_chord, is_before_chord: false)
}

fn escaped(words: Str, is_after_chord: Bool, is_before_chord: Bool) -> Text {
  var text = "", rest = words
  while rest.find_in(special) is some(at) {
    text.add(rest[..at])
    rest = rest[at..]
    is_misread = mark_in(rest, is_after_chord and text.is_empty()) is not none
      or starts_escape(rest)
      or (rest == "\\" and is_before_chord)
    if is_misread { text.add("\\") }
    text.add(rest[..1])
    rest = rest[1..]
  }

  text + rest
}
