// Turns chord lines, which are only words, into chords that are pinned to letters.
import ./chord_line { Line, Placed, classify_lines, needs_columns }
import ./layout { letter_width }
import ./lyric { Cell, chords_in, words_in }
import ./chord { Chord }

pub data Report {
  // How many chords were pinned.
  count: Size = 0,
  // Each different doubtful line that was met, in quotes.
  doubtful: List<Text> = [],
  // The start of the first of those, or else the first new chord.
  cursor: Size? = none,
}

pub fn Report.notice(self) -> Text {
  outcome: Text = match @count {
    0 => "No chord lines found."
    1 => "Pinned 1 chord."
    else => "Pinned {@count} chords."
  }

  if @doubtful.is_empty() { outcome } else { "{outcome} Not read: {@doubtful.join(" ")}" }
}

// Pins the chord lines that have any of the cells from `from` up to `to`.
pub fn pin_lines(cells: [Cell], from: Size, to: Size) -> (List<Cell>, Report) {
  lines = classify_lines(cells, from, to)
  var pinned = List<Cell>(), count: Size = 0, doubtful = Set<Text>()
  var first_doubtful: Size? = none, first_chord: Size? = none
  for at, line in lines {
    if line.is_chosen and line.kind is :chords(found) { count += found.chords.size }
    if line.is_chosen and line.kind is :doubtful(_) {
      doubtful.add(chord_line.quoted(line.cells))
      first_doubtful = first_doubtful else pinned.size
    }

    now = rewritten(lines, at) else continue
    if first_chord is none and line.kind is not :already_pinned {
      first_chord = now.find_where(cell => cell.chord() is not none).map(n => pinned.size + n)
    }

    pinned.append(now)
    if at + 1 < lines.size { pinned.push(:line_end) }
  }

  (pinned, Report { count, doubtful: doubtful.keys(), cursor: first_doubtful else first_chord })
}

// What the line at `at` becomes, or none if it goes.
fn rewritten(lines: [Line], at: Size) -> List<Cell>? {
  spec was = lines[at]
  claim if was.cells.any(cell => cell.chord() is not none) {
    result is some(now) and now == was.cells
  }

  // So Ctrl-N, which passes over those lines, can't change where a chord goes.
  claim if not needs_columns(lines, at) { result is some(now) and now == was.cells }

  claim if was.is_chosen and was.kind is :chords(found) {
    if handed_down(lines, at) is none {
      result is some(now) and is_pinned_over(now, found.rest, found.chords)
    } else {
      lines.get(at + 1) is some(next) and next.kind is :words and (result else []) == found.rest
    }
  } else if handed_down(lines, at - 1) is not none {
    lines[at - 1].kind is :chords(above)
      and result is some(now)
      and is_pinned_over(now, was.cells, above.chords)
  } else {
    result is some(now) and now == was.cells
  }

  line = lines[at]
  if line.is_chosen and line.kind is :chords(found) {
    if handed_down(lines, at) is none { return pin_over(found.rest, found.chords) }
    return if found.rest.is_empty() { none } else { found.rest }
  }

  if handed_down(lines, at - 1) is some(chords) {
    pin_over(line.cells, chords)
  } else {
    copy line.cells
  }
}

// The chords that the line at `at` gives to the next. A chord line that gives none stands alone.
fn handed_down(lines: [Line], at: Int) -> [Placed]? {
  (line, next) = (try lines.get(at), try lines.get(at + 1))
  :chords(found) = line.kind else return none
  if line.is_chosen and line.kind.hands_down_to(next.kind) { found.chords[..] } else { none }
}

// The columns that the words took before any chord waited among them.
spec fn columns_of(cells: [Cell]) -> Int { cells.sum(cell => word_columns(cell)) }

spec fn word_columns(cell: Cell) -> Int {
  if cell is :waiting(_) { 0 } else { letter_width(cell) }
}

// The first of the chords whose names start in the columns from `from` up to `to`.
spec fn chord_above(chords: [Placed], from: Int, to: Int) -> Chord? {
  chords[try chords.find_where(placed => from <= placed.column < to)].chord
}

spec fn are_in_their_columns(cells: [Cell], chords: [Placed]) -> Bool {
  every at in 0..cells.size {
    if cells[at] is :letter(_, chord) {
      start = columns_of(cells[..at])
      chord == chord_above(chords, start, start + letter_width(cells[at]))
    }
  }
}

// `cells` has just these words and these chords, in order, and each letter has the chord that stood
// above it. So any other chord is waiting.
spec fn is_pinned_over(cells: [Cell], words: [Cell], chords: [Placed]) -> Bool {
  words_in(cells) == words_in(words)
    and chords_in(cells) == chords.map(placed => placed.chord)
    and are_in_their_columns(cells, chords)
}

// Puts each chord over the letter that covers its column.
fn pin_over(words: [Cell], chords: [Placed]) -> List<Cell> {
  require every cell in words { cell is :letter(_, none) }
  require chords.is_sorted_by(placed => placed.column)
  claim is_pinned_over(result, words, chords)

  var cells = List<Cell>(), column = 0, next: Size = 0
  for at, cell in words {
    invariant next <= chords.size and every i in 0..next { chords[i].column < column }
    invariant column == columns_of(cells) and are_in_their_columns(cells, chords)
    invariant words_in(cells) == words_in(words[..at])
    invariant chords_in(cells) == chords[..next].map(placed => placed.chord)

    width = letter_width(cell)

    // A very wide letter may be under two names. It has room for one, so the other waits after it.
    while width > 0 and next < chords.size and chords[next].column < column {
      invariant column == columns_of(cells)

      cells.push(:waiting(chords[next].chord))
      next += 1
    }

    column += width
    if width > 0
        and next < chords.size
        and chords[next].column < column
        and cell is :letter(text, _) {
      cells.push(:letter(text, chords[next].chord))
      next += 1
    } else {
      cells.push(cell)
    }
  }

  for placed in chords[next..] { cells.push(:waiting(placed.chord)) }
  cells
}
