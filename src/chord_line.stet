// Tells a line of chord names, as a printed sheet has above its words, from any other line.
import unicode
import ./chord { Chord }
import ./layout { letter_width }
import ./lyric { Cell, lines_in, skip, text_of }

// A chord, and the column that its name starts in.
pub data Placed { chord: Chord, column: Size }

pub data ChordLine {
  chords: List<Placed>,
  // The label and the marks in their columns, with spaces for the names and none at the end.
  rest: List<Cell>,
  has_label: Bool,
}

pub type Kind =
  | chords(ChordLine)
  // It's mostly chord names, but has something else too.
  | doubtful(has_label: Bool)
  // It's blank, or only a label.
  | wordless
  | already_pinned
  | words

pub fn kind_of(line: [Cell]) -> Kind {
  claim (result is :already_pinned) == line.any(cell => cell.chord() is not none)

  if line.any(cell => cell.chord() is not none) { return :already_pinned }
  label = line[..label_size(line)]
  runs = line[label.size..].chunks_by(cell => cell.is_any_space())
  if runs.all(run => run[0].is_any_space()) { return :wordless }
  if unicode.trim(text_of(label)).lower_ascii() is "tuning:" | "key:" { return :words }

  var names = 0, others = 0, has_dashes = false
  for run in runs {
    if run[0].is_any_space() { continue }
    item = text_of(run)
    if Chord.parse_capitalized(item) is not none {
      names += 1
    } else if is_name_with_dashes(item) {
      names += 1
      has_dashes = true
    } else if not is_mark(item) {
      others += 1
    }
  }

  if names >= 1 and others == 0 and not has_dashes { return :chords(take_apart(label, runs)) }
  if names >= 2 and names >= others { :doubtful(not label.is_empty()) } else { :words }
}

pub fn is_chord_line(line: [Cell]) -> Bool { kind_of(line) is :chords(_) }

// Whether this line's chords go over the next, once it's mended if it's doubtful.
pub fn Kind.hands_down_to(self, next: Kind) -> Bool {
  next is :words and match self {
    :chords(found) => not found.has_label
    :doubtful(has_label) => not has_label
    :wordless | :already_pinned | :words => false
  }
}

pub type Line {
  // The position of its first cell in the lyric.
  pub readonly start: Size,
  pub readonly cells: [Cell],
  pub readonly kind: Kind,
  pub readonly is_chosen: Bool,
}
  claim (@kind is :already_pinned) == @cells.any(cell => cell.chord() is not none)

spec fn start_of(lines: [[Cell]], at: Int) -> Int { lines[..at].sum(line => line.size + 1) }

// Returns each line with its kind. A line is chosen if it has any of the cells from `from` up to
// `to`.
pub fn classify_lines(cells: [Cell], from: Size, to: Size) -> List<Line> {
  claim result.size == lines_in(cells).size
  claim every at in 0..result.size {
    start = start_of(lines_in(cells), at)
    result[at].cells == lines_in(cells)[at]
      and result[at].kind == kind_of(result[at].cells)
      and result[at].is_chosen == (max(from, start) < min(to, start + result[at].cells.size))
  }

  var lines = List<Line>(), start = 0
  for line in lyric.split_lines(cells) {
    is_chosen = max(from, start) < min(to, start + line.size)
    lines.push(Line { start, cells: line, kind: kind_of(line), is_chosen })
    start += line.size + 1
  }

  lines
}

// The line at `at` is a chord line or a doubtful one, or the words under one that has no label.
pub spec fn needs_columns(lines: [Line], at: Int) -> Bool {
  match lines[at].kind {
    :chords(_) | :doubtful(_) => true
    :words => at > 0
      and (lines[at - 1].kind is :chords(ChordLine { has_label: false, .. }) | :doubtful(false))
    :wordless | :already_pinned => false
  }
}

// Each run is an item, or the spaces beside one.
fn take_apart(label: [Cell], runs: [[Cell]]) -> ChordLine {
  var chords = List<Placed>(), rest = copy label, column = width_of(label)
  for run in runs {
    width = width_of(run)
    if Chord.parse_capitalized(text_of(run)) is some(chord) {
      chords.push(Placed { chord, column })
      rest.grow_by(width, :letter(" ", none))
    } else {
      rest.extend(run)
    }

    column += width
  }

  while rest.last() is some(last) and last.is_any_space() { _ = rest.pop() }
  ChordLine { chords, rest, has_label: not label.is_empty() }
}

fn width_of(cells: [Cell]) -> Size { cells.sum(cell => letter_width(cell)) }

// Such as G---, which may be a chord that's held, or a string in tablature.
fn is_name_with_dashes(item: Str) -> Bool {
  item.ends_with("--")
    and Chord.parse_capitalized(unicode.split_suffix_where(item, char => char == '-').0) is not none
}

fn is_mark(item: Str) -> Bool {
  item is "|" | "||" | "|:" | ":|" | "||:" | ":||" | "/" | "-" | "%" | "N.C."
    or is_repeat_count(item)
}

// It has one or two digits, so that a fingering such as x32010 isn't one.
fn is_repeat_count(item: Str) -> Bool {
  count = if item.bytes is ['(', .., ')'] { item[1..item.size - 1] } else { item }
  digits = match count.bytes {
    ['x' | 'X', ..] => count[1..]
    [.., 'x' | 'X'] => count[..count.size - 1]
    else => return false
  }

  digits.size <= 2 and is_number(digits)
}

fn is_number(text: Str) -> Bool {
  not text.is_empty() and text.bytes.all(byte => byte.is_digit())
}

// How many cells the label takes, with any spaces before it. It's 0 if there's none.
fn label_size(line: [Cell]) -> Size {
  start = skip(line, 0, cell => cell.is_any_space())
  max(bracketed_label_end(line, start) else 0, colon_label_end(line, start) else 0)
}

fn bracketed_label_end(line: [Cell], start: Size) -> Size? {
  if line.get(start) is not some(:letter("[", _)) { return none }
  (try line.find_where(cell => cell is :letter("]", _))) + 1
}

fn colon_label_end(line: [Cell], start: Size) -> Size? {
  word_end = skip(line, start, cell => not cell.is_any_space() and cell is not :letter(":", _))
  number_start = skip(line, word_end, cell => cell.is_any_space())
  number_end = skip(line, number_start, cell => cell is :letter(text, _) and is_number(text))
  colon = if number_end > number_start { number_end } else { word_end }
  if line.get(colon) is not some(:letter(":", _)) { return none }
  if word_end == start or is_mark(text_of(line[start..word_end])) { none } else { colon + 1 }
}

// A line as a notice shows it.
pub fn quoted(line: [Cell]) -> Text { "“{unicode.words(text_of(line)).join(" ")}”" }
