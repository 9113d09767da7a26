// Closes up the extra spaces in a lyric.
import ./lyric { Cell, is_gap, skip }

pub fn notice(removed: Size) -> Text {
  match removed {
    0 => "No extra spaces."
    1 => "Removed 1 space."
    else => "Removed {removed} spaces."
  }
}

// Takes whole lines. Returns them without their extra spaces, and where the cursor then is.
pub fn close_up(cells: [Cell], cursor: Size) -> (List<Cell>, Size) {
  var closed = List<Cell>(), new_cursor: Size? = none, at: Size = 0
  while at < cells.size {
    if is_gap(cells[at]) {
      end = skip(cells, at, cell => is_gap(cell))
      run = cells[at..end]
      kept = what_stays(run, parts_words: is_word_at(cells, at - 1) and is_word_at(cells, end))
      if at <= cursor < end { new_cursor = closed.size + cursor_in(kept, run, cursor - at) }
      closed.append(kept)
      at = end
    } else {
      if at == cursor { new_cursor = closed.size }
      closed.push(cells[at])
      at += 1
    }
  }

  landing = new_cursor else closed.size
  (closed, landing)
}

// A waiting chord counts as a word.
fn is_word_at(cells: [Cell], at: Int) -> Bool {
  cells.get(at) is some(cell) and cell is not :line_end and not is_gap(cell)
}

// What a run of spaces becomes. One that has a chord is that chord's letter, so it never goes.
fn what_stays(run: [Cell], parts_words: Bool) -> List<Cell> {
  var kept = lyric.chords_in(run).map(chord => Cell.letter(" ", chord))
  if parts_words and kept.is_empty() { kept.push(:letter(" ", none)) }
  if kept.size < run.size { kept } else { copy run }
}

// Where in `kept` a cursor goes from `run[at]`: to its own space if that stays, or else past them.
fn cursor_in(kept: [Cell], run: [Cell], at: Size) -> Size {
  if run[at].chord() is not none { return lyric.chords_in(run[..at]).size }
  if at == 0 and kept is [:letter(_, none)] { 0 } else { kept.size }
}
