// Closes up the extra spaces in a lyric.
import ./chord { Chord }
import ./lyric { Cell, is_gap, skip }

pub fn notice(removed: Size) -> Text {
  match removed {
    0 => "No extra spaces."
    1 => "Removed 1 space."
    else => "Removed {removed} spaces."
  }
}

// All that a lyric holds, apart from how many spaces there are in each place, and of what kind.
pub spec type Content = word_part(Cell, starts_word: Bool) | chord_on_space(Chord) | line_end

pub spec fn contents(cells: [Cell]) -> [Content] {
  last = cells.last() else return []
  contents(cells[..cells.size - 1]) + content_of(last, has_word_at(cells, cells.size - 2))
}

spec fn content_of(cell: Cell, follows_word: Bool) -> [Content] {
  if cell is :line_end { return [:line_end] }
  if not is_gap(cell) { return [:word_part(cell, not follows_word)] }
  if cell.chord() is some(chord) { [:chord_on_space(chord)] } else { [] }
}

spec fn has_word_at(cells: [Cell], at: Int) -> Bool {
  0 <= at < cells.size and match cells[at] {
    :letter(_, _) => not is_gap(cells[at])
    :waiting(_) => true
    :line_end => false
  }
}

// Each space has a chord, or stands alone between two words.
pub spec fn is_neat(cells: [Cell]) -> Bool {
  every at in 0..cells.size {
    if is_gap(cells[at]) and cells[at].chord() is none {
      has_word_at(cells, at - 1) and has_word_at(cells, at + 1)
    }
  }
}

// Takes whole lines. Returns them without their extra spaces, and where the cursor then is.
pub fn close_up(cells: [Cell], cursor: Size) -> (List<Cell>, Size) {
  claim contents(result.0) == contents(cells) and is_neat(result.0)
  claim if is_neat(cells) { result.0 == cells }

  var closed = List<Cell>(), new_cursor: Size? = none, at: Size = 0
  while at < cells.size {
    invariant at <= cells.size and contents(closed) == contents(cells[..at])
    invariant if has_word_at(cells, at) or (at < cells.size and is_gap(cells[at])) {
      has_word_at(closed, closed.size - 1) == has_word_at(cells, at - 1)
    }

    invariant is_neat(if has_word_at(cells, at) { closed + [cells[at]] } else { closed })
    invariant if is_neat(cells) { closed == cells[..at] }

    if is_gap(cells[at]) {
      end = skip(cells, at, cell => is_gap(cell))
      run = cells[at..end]
      kept = what_stays(run, parts_words: is_word_at(cells, at - 1) and is_word_at(cells, end))
      if at <= cursor < end { new_cursor = closed.size + cursor_in(kept, run, cursor - at) }
      proof spaces_add_their_chords(cells[..at], run)
      proof spaces_add_their_chords(closed, kept)
      prove cells[..end] == cells[..at] + run
      closed.append(kept)
      at = end
    } else {
      if at == cursor { new_cursor = closed.size }
      closed.push(cells[at])
      at += 1
    }
  }

  landing = new_cursor else closed.size
  (closed, landing)
}

// A waiting chord counts as a word.
fn is_word_at(cells: [Cell], at: Int) -> Bool {
  cells.get(at) is some(cell) and cell is not :line_end and not is_gap(cell)
}

// What a run of spaces becomes. One that has a chord is that chord's letter, so it never goes.
fn what_stays(run: [Cell], parts_words: Bool) -> List<Cell> {
  claim lyric.chords_in(result) == lyric.chords_in(run)
  claim if every cell in run { is_gap(cell) } {
    every cell in result { is_gap(cell) }
  }

  claim if parts_words and run.size > 0 { result.size > 0 }
  claim (parts_words and result.size == 1) or every cell in result { cell.chord() is not none }
  claim if (parts_words and run.size == 1) or every cell in run { cell.chord() is not none } {
    result == run
  }

  var kept = lyric.chords_in(run).map(chord => Cell.letter(" ", chord))
  if parts_words and kept.is_empty() { kept.push(:letter(" ", none)) }
  if kept.size < run.size { kept } else { copy run }
}

// Where in `kept` a cursor goes from `run[at]`: to its own space if that stays, or else past them.
fn cursor_in(kept: [Cell], run: [Cell], at: Size) -> Size {
  if run[at].chord() is not none { return lyric.chords_in(run[..at]).size }
  if at == 0 and kept is [:letter(_, none)] { 0 } else { kept.size }
}

proof fn spaces_add_their_chords(before: [Cell], run: [Cell]) {
  require every cell in run { is_gap(cell) }
  claim contents(before + run)
    == contents(before)
      + run.filter_map(cell => cell.chord()).map(chord => Content.chord_on_space(chord))

  if run.size > 0 { spaces_add_their_chords(before, run[..run.size - 1]) }
}

// A lyric can be read in two parts, unless that splits a word.
pub proof fn contents_add_up(first: [Cell], second: [Cell]) {
  require not (has_word_at(first, first.size - 1) and has_word_at(second, 0))
  claim contents(first + second) == contents(first) + contents(second)

  if second.size > 0 { contents_add_up(first, second[..second.size - 1]) }
}
