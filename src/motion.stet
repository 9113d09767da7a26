// Where each way of moving the cursor leads. A position is an index into a lyric's cells, or the
// lyric's size.
import ./lyric { Cell }

pub type Motion =
  | left
  | right
  | word_left
  | word_right
  | line_start
  | line_end
  | song_start
  | song_end
  | previous_chord
  | next_chord

pub fn Motion.from(self, cells: [Cell], at: Size) -> Size {
  require at <= cells.size

  match self {
    :left => last_before(at, i => not cells[i].is_invisible()) else 0
    :right => lyric.visible_from(cells, min(lyric.visible_from(cells, at) + 1, cells.size))
    :word_left => last_before(at, i => starts_word(cells, i)) else 0
    :word_right => first_after(at, cells.size, i => starts_word(cells, i)) else cells.size
    :line_start => lyric.line_start(cells, at)
    :line_end => lyric.line_end(cells, at)
    :song_start => 0
    :song_end => cells.size
    :previous_chord => last_before(at, i => cells[i].chord() is not none) else at
    :next_chord => first_after(at, cells.size, i => cells[i].chord() is not none) else at
  }
}

fn last_before(at: Size, matches: fn(Size) -> Bool) -> Size? {
  for i in reverse 0..at {
    if matches(i) { return i }
  }

  none
}

fn first_after(at: Size, end: Size, matches: fn(Size) -> Bool) -> Size? {
  for i in at + 1..end {
    if matches(i) { return i }
  }

  none
}

fn starts_word(cells: [Cell], at: Size) -> Bool {
  is_in_word(cells[at]) and (at == 0 or not is_in_word(cells[at - 1]))
}

fn is_in_word(cell: Cell) -> Bool { cell is not :line_end and not cell.is_breaking_space() }
