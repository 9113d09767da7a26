// Closes up the extra spaces in a lyric.
import ./chord { Chord }
import ./chord_line { Line, classify_lines, needs_columns }
import ./lyric { Cell, is_one_line, joined, lines_add_up, lines_in, lines_rejoin, one_line, skip }

pub data Report {
  // How many spaces went.
  removed: Size,
  // Each different chord line or doubtful line that was passed over, or whose words were, in
  // quotes.
  unpinned: List<Text>,
  cursor: Size,
}

pub fn Report.notice(self) -> Text {
  outcome: Text = match @removed {
    0 => "No extra spaces."
    1 => "Removed 1 space."
    else => "Removed {@removed} spaces."
  }

  if @unpinned.is_empty() { return outcome }
  warning = "Not pinned yet: {@unpinned.join(" ")}"
  if @removed == 0 { warning } else { "{outcome} {warning}" }
}

// All that a lyric holds, apart from how many spaces there are in each place, and of what kind.
pub spec type Content = word_part(Cell, starts_word: Bool) | chord_on_space(Chord) | line_end

pub spec fn contents(cells: [Cell]) -> [Content] {
  last = cells.last() else return []
  contents(cells[..cells.size - 1]) + content_of(last, has_word_at(cells, cells.size - 2))
}

spec fn content_of(cell: Cell, follows_word: Bool) -> [Content] {
  if cell is :line_end { return [:line_end] }
  if not cell.is_any_space() { return [:word_part(cell, not follows_word)] }
  if cell.chord() is some(chord) { [:chord_on_space(chord)] } else { [] }
}

spec fn has_word_at(cells: [Cell], at: Int) -> Bool {
  0 <= at < cells.size and match cells[at] {
    :letter(_, _) => not cells[at].is_any_space()
    :waiting(_) => true
    :line_end => false
  }
}

// Each space has a chord, or stands alone between two words.
spec fn is_neat(cells: [Cell]) -> Bool {
  every at in 0..cells.size {
    if cells[at].is_any_space() and cells[at].chord() is none {
      has_word_at(cells, at - 1) and has_word_at(cells, at + 1)
    }
  }
}

// `cells` has just as many lines, and each is what Ctrl-N should make of it.
pub spec fn are_closed_up(lines: [Line], cells: [Cell]) -> Bool {
  after = lines_in(cells)
  after.size == lines.size and every at in 0..lines.size { is_closed_up(lines, at, after[at]) }
}

// A chosen line is now neat, unless Ctrl-R needs its columns. Any other is as it was, and so is one
// that was neat already.
spec fn is_closed_up(lines: [Line], at: Int, now: [Cell]) -> Bool {
  if lines[at].is_chosen and not needs_columns(lines, at) and not is_neat(lines[at].cells) {
    is_neat(now)
  } else {
    now == lines[at].cells
  }
}

// Closes up the lines that have any of the cells from `from` up to `to`, unless Ctrl-R still needs
// their columns.
pub fn close_up_lines(cells: [Cell], from: Size, to: Size, cursor: Size) -> (List<Cell>, Report) {
  claim contents(result.0) == contents(cells) and result.1.removed == cells.size - result.0.size
  claim are_closed_up(classify_lines(cells, from, to), result.0)

  lines = classify_lines(cells, from, to)
  var closed = rewritten(lines, 0, cursor)
  for at in 1..lines.size {
    invariant contents(closed.cells) == contents(joined(lines_in(cells)[..at]))
    invariant are_closed_up(lines[..at], closed.cells)

    proof contents_add_up(joined(lines_in(cells)[..at]), lines[at].cells)
    closed.add_line(rewritten(lines, at, cursor))
  }

  proof lines_rejoin(cells)
  report = Report {
    removed: cells.size - closed.cells.size,
    unpinned: unpinned_quotes(lines),
    cursor: closed.cursor else panic("the cursor is in one of the lines"),
  }

  (closed.cells, report)
}

type Treatment =
  | not_chosen
  // Ctrl-R needs its columns, for the chord line or doubtful line at this index.
  | left_for_pinning(Size)
  | closed_up

fn treatment_of(lines: [Line], at: Size) -> Treatment {
  line = lines[at]
  if not line.is_chosen { return :not_chosen }
  if line.kind is :chords(_) | :doubtful(_) { return :left_for_pinning(at) }
  if at > 0 and lines[at - 1].kind.hands_down_to(line.kind) { return :left_for_pinning(at - 1) }
  :closed_up
}

fn unpinned_quotes(lines: [Line]) -> List<Text> {
  var quotes = Set<Text>()
  for at in 0..lines.size {
    :left_for_pinning(source) = treatment_of(lines, at) else continue
    quotes.add(chord_line.quoted(lines[source].cells))
  }

  quotes.keys()
}

// One or more whole lines, and where the cursor is if it's in them.
data Passage { cells: List<Cell>, cursor: Size? }

fn Passage.add_line(edit self, take line: Passage) {
  spec added = old line.cells
  claim contents(@cells) == contents(old @cells) + [Content.line_end] + contents(added)
  claim if is_one_line(added) { lines_in(@cells) == lines_in(old @cells) + [added[..]] }

  proof contents_add_up(@cells, line.cells)
  proof lines_add_up(@cells, line.cells)
  proof if is_one_line(line.cells) { one_line(line.cells) }
  @cells.push(:line_end)
  if line.cursor is some(at) { @cursor = @cells.size + at }
  @cells.append(take line.cells)
}

// What the line at `at` becomes. `cursor` is a position in the whole lyric.
fn rewritten(lines: [Line], at: Size, cursor: Size) -> Passage {
  claim contents(result.cells) == contents(lines[at].cells)
  claim is_closed_up(lines, at, result.cells)
  claim if is_one_line(lines[at].cells) { is_one_line(result.cells) }

  line = lines[at]
  offset = cursor - line.start
  (cells, landing) = match treatment_of(lines, at) {
    :closed_up => close_up(line.cells, offset)
    :not_chosen | :left_for_pinning(_) => (copy line.cells, offset)
  }

  Passage { cells, cursor: if 0 <= offset <= line.cells.size { landing } else { none } }
}

// Returns a line without its extra spaces, and where a cursor that's in it then is.
fn close_up(cells: [Cell], cursor: Int) -> (List<Cell>, Int) {
  claim contents(result.0) == contents(cells) and is_neat(result.0)
  claim if is_neat(cells) { result.0 == cells }
  claim if is_one_line(cells) { is_one_line(result.0) }

  var closed = List<Cell>(), new_cursor: Size? = none, at: Size = 0
  while at < cells.size {
    invariant at <= cells.size and contents(closed) == contents(cells[..at])
    invariant if has_word_at(cells, at) or (at < cells.size and cells[at].is_any_space()) {
      has_word_at(closed, closed.size - 1) == has_word_at(cells, at - 1)
    }

    invariant is_neat(if has_word_at(cells, at) { closed + [cells[at]] } else { closed })
    invariant if is_neat(cells) { closed == cells[..at] }

    if cells[at].is_any_space() {
      end = skip(cells, at, cell => cell.is_any_space())
      run = cells[at..end]
      kept = what_stays(run, parts_words: is_word_at(cells, at - 1) and is_word_at(cells, end))
      if at <= cursor < end { new_cursor = closed.size + cursor_in(kept, run, cursor - at) }
      proof spaces_add_their_chords(cells[..at], run)
      proof spaces_add_their_chords(closed, kept)
      prove cells[..end] == cells[..at] + run
      closed.append(kept)
      at = end
    } else {
      if at == cursor { new_cursor = closed.size }
      closed.push(cells[at])
      at += 1
    }
  }

  landing = new_cursor else closed.size
  (closed, landing)
}

// A waiting chord counts as a word.
fn is_word_at(cells: [Cell], at: Int) -> Bool {
  cells.get(at) is some(cell) and cell is not :line_end and not cell.is_any_space()
}

// What a run of spaces becomes. One that has a chord is that chord's letter, so it never goes.
fn what_stays(run: [Cell], parts_words: Bool) -> List<Cell> {
  claim lyric.chords_in(result) == lyric.chords_in(run)
  claim if every cell in run { cell.is_any_space() } {
    every cell in result { cell.is_any_space() }
  }

  claim if parts_words and run.size > 0 { result.size > 0 }
  claim (parts_words and result.size == 1) or every cell in result { cell.chord() is not none }
  claim if (parts_words and run.size == 1) or every cell in run { cell.chord() is not none } {
    result == run
  }

  // Without this, the prover searches for a long time.
  prove lyric.is_any_space(" ")
  var kept = lyric.chords_in(run).map(chord => Cell.letter(" ", chord))
  if parts_words and kept.is_empty() { kept.push(:letter(" ", none)) }
  if kept.size < run.size { kept } else { copy run }
}

// Where in `kept` a cursor goes from `run[at]`: to its own space if that stays, or else past them.
fn cursor_in(kept: [Cell], run: [Cell], at: Size) -> Size {
  if run[at].chord() is not none { return lyric.chords_in(run[..at]).size }
  if at == 0 and kept is [:letter(_, none)] { 0 } else { kept.size }
}

proof fn spaces_add_their_chords(before: [Cell], run: [Cell]) {
  require every cell in run { cell.is_any_space() }
  claim contents(before + run)
    == contents(before)
      + run.filter_map(cell => cell.chord()).map(chord => Content.chord_on_space(chord))

  if run.size > 0 { spaces_add_their_chords(before, run[..run.size - 1]) }
}

// A line break ends any word, so a lyric can be read a line at a time.
proof fn contents_add_up(cells: [Cell], line: [Cell]) {
  claim contents(cells + [Cell.line_end] + line)
    == contents(cells) + [Content.line_end] + contents(line)
}
