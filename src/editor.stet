// A song with a cursor in it, and what the user can do there. It knows nothing about keys.
import unicode
import ./capo { Fret }
import ./chord { Chord }
import ./chord_line { classify_lines }
import ./heading
import ./history { Direction, History, Standing }
import ./key { Key }
import ./layout
import ./lyric { Cell, chords_in, is_pinned, is_unpinned, only_changes, words_in }
import ./motion { Motion }
import ./note { Pitch, moved_by }
import ./pinning { Report }
import ./song { Song, is_brought_along, is_in_new_key, is_transposed, same_details }
import ./spacing { are_closed_up, contents }

// Edits of one kind in a row are undone together.
type Run = typing | erasing

pub type Editor {
  pub readonly song: Song,
  pub readonly cursor: Size = 0,
  // The other end of the selection.
  anchor: Size? = none,
  // How far up the written chords have moved since the song was opened. The key can't tell us that,
  // since correcting it or editing a chord changes the key and moves nothing.
  shift: Pitch = 0,
  // The cells as they were copied, and the shift at that time.
  pub readonly clipboard: Frozen<List<Cell>> = Frozen.of([]),
  clipboard_shift: Pitch = 0,
  // The column that Up and Down aim for, so that a short line on the way doesn't change it.
  goal_column: Int? = none,
  // Each word that's typed takes one waiting chord, and leaves the rest for the words after it.
  word_has_chord: Bool = false,
  history: History,
  run: Run? = none,
}

pub fn Editor.new(take song: Song) -> Editor { Editor { history: History.new(song), song } }

fn Editor.place_cursor(edit self, at: Size) {
  @cursor = at
  @anchor = none
  @goal_column = none
  @word_has_chord = false
  @run = none
}

fn Editor.standing(self) -> Standing { Standing { cursor: @cursor, shift: @shift } }

// Call this before any change to the song.
fn Editor.begin_edit(edit self, run: Run? = none) {
  if run is none or run != @run { @history.begin_step(@song, @standing()) }
  @run = run
}

// Returns false if there's nothing to undo or redo.
pub fn Editor.travel(edit self, direction: Direction) -> Bool {
  @run = none
  (song, standing) = @history.travel(direction, @song, @standing()) else return false
  @song = song
  @shift = standing.shift
  @place_cursor(standing.cursor)
  true
}

// The selected cells are those from the first position up to the second, so there may be none.
pub fn Editor.selection(self) -> (Size, Size) {
  claim result.0 <= result.1 and (result.0 == @cursor or result.1 == @cursor)
  claim (result.0 < result.1) == @has_selection()

  other = @anchor else @cursor
  (min(other, @cursor), max(other, @cursor))
}

pub fn Editor.has_selection(self) -> Bool { @anchor is some(other) and other != @cursor }

pub fn Editor.move_to(edit self, at: Size, selects: Bool) {
  require at <= @song.cells.size
  claim @song == old @song and @cursor == at
  claim if not selects { not @has_selection() }

  anchor = @anchor else @cursor
  @place_cursor(at)
  if selects { @anchor = anchor }
}

pub fn Editor.move(edit self, motion: Motion, selects: Bool = false) {
  claim @song == old @song

  @move_to(motion.from(@song.cells, @cursor), selects)
}

// Moves down by `count` rows, or up if it's negative, in a lyric that's wrapped at `width`.
pub fn Editor.move_by_rows(edit self, count: Int, width: Size, selects: Bool = false) {
  claim @song == old @song

  rows = layout.rows_of(@song.cells, width)
  from = layout.row_holding(rows, @cursor)
  column = @goal_column else rows[from].column_of(@song.cells, @cursor)
  to = (from + count).clamp(0, rows.size - 1)
  @move_to(rows[to].position_at(@song.cells, column), selects)
  @goal_column = column
}

// Typing over a selection rewrites its words, and their chords wait for the new ones.
pub fn Editor.type_char(edit self, char: Char) {
  require @selection().1 <= @song.cells.size

  // Besides the selection, only a waiting chord after it may get a letter, and only the letter
  // before it may get an accent.
  spec was = old @song.cells
  spec start = old @selection().0
  spec end = old @selection().1
  claim chords_in(@song.cells) == chords_in(was)
  claim only_changes(
    was,
    @song.cells,
    max(start - 1, 0),
    if was.get(end) is some(:waiting(_)) { end + 1 } else { end },
  )
  claim if start > 0 { @song.cells[start - 1].chord() == was[start - 1].chord() }
  claim same_details(@song, old @song)
  claim if char.is_unsafe_to_print() or char == '\u{feff}' {
    @song == old @song
  } else {
    words_in(@song.cells) == words_in(was[..start]) + "{char}".bytes + words_in(was[end..])
      and if lyric.joins_letter(was, start, char) {
        @selection() == (start, start)
      } else {
        @song.cells[..start] == was[..start]
          and @song.cells[start] is :letter(typed, _)
          and typed == "{char}"
          and @selection() == (start + 1, start + 1)
      }
  }

  if not lyric.is_printable(char) { return }
  @begin_edit(:typing)
  if @has_selection() {
    (from, to) = @selection()
    lyric.erase(edit @song.cells, from, to)
    @place_cursor(from)
  }

  if lyric.extend_letter(edit @song.cells, @cursor, char) { return }
  can_be_sung = (unicode.is_letter(char) or unicode.is_digit(char)) and unicode.char_width(char) > 0
  lyric.add_letter(edit @song.cells, @cursor, "{char}", can_be_sung and not @word_has_chord)
  word_has_chord =
    not lyric.ends_word(char) and (@word_has_chord or @song.cells[@cursor].chord() is not none)
  @place_cursor(@cursor + 1)
  @word_has_chord = word_has_chord
  if not lyric.ends_word(char) { @run = :typing }
}

// The cells take the place of any selection, and of its chords.
pub fn Editor.insert(edit self, cells: [Cell]) {
  require @selection().1 <= @song.cells.size
  spec start = old @selection().0
  spec end = old @selection().1
  claim @song.cells == (old @song.cells)[..start] + cells + (old @song.cells)[end..]
  claim same_details(@song, old @song)
  claim @selection() == (start + cells.size, start + cells.size)

  @begin_edit()
  (from, to) = @selection()
  lyric.splice(edit @song.cells, from, to, cells)
  @place_cursor(from + cells.size)
}

// An erased letter's chord waits after the cursor, so holding Backspace down loses no chord.
pub fn Editor.backspace(edit self) {
  require @selection().1 <= @song.cells.size
  spec was = old @song.cells
  spec start = old @selection().0
  spec end = old @selection().1
  spec first = if start == end { max(start - 1, 0) } else { start }
  claim only_changes(was, @song.cells, first, end) and same_details(@song, old @song)
  claim words_in(@song.cells) == words_in(was[..first]) + words_in(was[end..])
  claim if start == end and was.get(start - 1) is not some(:waiting(_)) {
    chords_in(@song.cells) == chords_in(was)
  } else {
    @song.cells == was[..first] + was[end..]
  }

  if @has_selection() { return @insert([]) }
  if @cursor == 0 { return }
  @begin_edit(:erasing)
  @place_cursor(@cursor - 1)
  erase_cell(edit @song.cells, @cursor)
  @run = :erasing
}

// This passes over waiting chords to the letter after them, for the same reason.
pub fn Editor.delete(edit self) {
  require @selection().1 <= @song.cells.size
  spec was = old @song.cells
  spec start = old @selection().0
  spec end = old @selection().1
  spec next_letter = was[start..].find_where(cell => cell is not :waiting(_)) else was.size
  claim only_changes(
    was,
    @song.cells,
    start,
    if start == end { min(start + next_letter + 1, was.size) } else { end },
  )
  claim if start == end and was.get(start + next_letter) is some(:letter(_, _)) {
    chords_in(@song.cells) == chords_in(was)
      and words_in(@song.cells)
        == words_in(was[..start + next_letter]) + words_in(was[start + next_letter + 1..])
  } else {
    @song.cells == was[..start] + was[if start == end { min(start + 1, was.size) } else { end }..]
  }

  claim same_details(@song, old @song)

  if @has_selection() { return @insert([]) }
  rest = @song.cells[@cursor..]
  if rest.is_empty() { return }
  next = rest.find_where(cell => cell is not :waiting(_))
  skipped = if next is some(n) and rest[n] is :letter(_, _) { n } else { 0 }
  @begin_edit(:erasing)
  erase_cell(edit @song.cells, @cursor + skipped)
  @place_cursor(@cursor)
  @run = :erasing
}

// Erases a letter and leaves its chord waiting, or removes a line's end or a waiting chord.
fn erase_cell(edit cells: List<Cell>, at: Size) {
  if cells[at] is :waiting(_) {
    lyric.splice(edit cells, at, at + 1, [])
  } else {
    lyric.erase(edit cells, at, at + 1)
  }
}

// The position of what the cursor is seen to be on, which is where a chord goes.
pub fn Editor.under_cursor(self) -> Size { lyric.visible_from(@song.cells, @cursor) }

pub fn Editor.chord_at_cursor(self) -> Chord? { (try @song.cells.get(@under_cursor())).chord() }

pub fn Editor.pin(edit self, chord: Chord) {
  claim is_pinned(old @song.cells, @song.cells, old @under_cursor(), chord)
  claim same_details(@song, old @song) and @chord_at_cursor() == chord
  claim @song.cells[@cursor].chord() == chord and layout.letter_width(@song.cells[@cursor]) > 0

  @begin_edit()
  @place_cursor(@under_cursor())
  lyric.pin(edit @song.cells, @cursor, chord)
}

// Removes the chords in the selection, or else the one at the cursor.
pub fn Editor.unpin(edit self) {
  spec was = old @song.cells
  spec start = if old @has_selection() { old @selection().0 } else { old @under_cursor() }
  spec end = if old @has_selection() { old @selection().1 } else { start + 1 }
  claim if not old @has_selection() and start == was.size {
    @song.cells == was
  } else {
    is_unpinned(was, @song.cells, start, end)
  }

  claim same_details(@song, old @song)

  if not @has_selection() and @chord_at_cursor() is none { return }
  (from, to) = if @has_selection() { @selection() } else { (@under_cursor(), @under_cursor() + 1) }
  @begin_edit()
  lyric.unpin(edit @song.cells, from, to)
  @place_cursor(from)
}

// The cells that Ctrl-R and Ctrl-N work on.
fn Editor.selection_or_all(self) -> (Size, Size) {
  if @has_selection() { @selection() } else { (0, @song.cells.size) }
}

// Pins the chord lines that hold a selected letter, or else all of them.
pub fn Editor.pin_chord_lines(edit self) -> Report {
  // A detail line never changes a detail that she has set, or how her own chords sound.
  spec was = old @song
  claim if old @has_selection()
      or was.stated_key is not none
      or was.capo > 0
      or not chords_in(was.cells).is_empty() {
    same_details(@song, was)
  }

  claim was.title.is_empty() or @song.title == was.title
  claim has_counted_move(old self, self, 0)

  @begin_edit()
  if not @has_selection() { heading.read(edit @song) }
  (from, to) = @selection_or_all()
  (cells, report) = pinning.pin_lines(@song.cells, from, to)
  @song.cells = cells
  if report.cursor is some(at) { @place_cursor(at) }
  report
}

// Closes up the lines that hold a selected letter, or else all, but none that waits for Ctrl-R.
pub fn Editor.close_up_spaces(edit self) -> spacing.Report {
  // Nothing goes but spaces, no two words or lines are joined, and each chord keeps its place.
  spec was = old @song.cells
  claim contents(@song.cells) == contents(was) and result.removed == was.size - @song.cells.size
  claim same_details(@song, old @song) and has_counted_move(old self, self, 0)

  spec start = if old @has_selection() { old @selection().0 } else { 0 }
  spec end = if old @has_selection() { old @selection().1 } else { was.size }
  claim are_closed_up(classify_lines(was, start, end), @song.cells)
  claim not @has_selection()

  (from, to) = @selection_or_all()
  (cells, report) = spacing.close_up_lines(@song.cells, from, to, @cursor)
  @begin_edit()
  @song.cells = cells
  @place_cursor(report.cursor)
  report
}

// Copying and cutting take the selection, or else the cursor's whole line.
fn Editor.copied_range(self) -> (Size, Size) {
  claim if @has_selection() {
    result == @selection()
  } else {
    is_line_at(@song.cells, result.0, result.1, @cursor)
  }

  if @has_selection() { return @selection() }
  end = lyric.line_end(@song.cells, @cursor)
  (lyric.line_start(@song.cells, @cursor), min(end + 1, @song.cells.size))
}

// The cells from `from` up to `to` are the line that holds the position `at`, with its end.
spec fn is_line_at(cells: [Cell], from: Int, to: Int, at: Int) -> Bool {
  0 <= from <= at <= to <= cells.size
    and (from == 0 or cells[from - 1] is :line_end)
    and (to == cells.size or (at < to and cells[to - 1] is :line_end))
    and every i in from..to {
      if cells[i] is :line_end { i == to - 1 and i >= at }
    }
}

// How far up the song's written chords have moved since the last copy or cut.
pub fn Editor.moved_since_copy(self) -> Pitch { moved_by(@shift, -@clipboard_shift) }

// The clipboard holds what it did, and the song's chords have moved by this much more.
spec fn has_counted_move(before: Editor, after: Editor, semitones: Int) -> Bool {
  after.clipboard.value == before.clipboard.value
    and (after.moved_since_copy() - before.moved_since_copy() - semitones) % 12 == 0
}

pub fn Editor.copy_cells(edit self) {
  spec copied = (old @song.cells)[old @copied_range().0..old @copied_range().1]
  claim @song == old @song and @selection() == old @selection()
  claim @clipboard.value == copied
    or (not @has_selection() and @clipboard.value == copied + [:line_end])
  claim @moved_since_copy() == 0

  (from, to) = @copied_range()
  var cells = copy @song.cells[from..to]
  if not @has_selection() and cells.last() is not some(:line_end) { cells.push(:line_end) }
  @clipboard = Frozen.of(cells)
  @clipboard_shift = @shift
}

pub fn Editor.cut(edit self) {
  spec was = old @song.cells
  spec start = old @copied_range().0
  spec end = old @copied_range().1
  claim @song.cells == was[..start] + was[end..] and same_details(@song, old @song)
  claim @clipboard.value == was[start..end]
    or (not old @has_selection() and @clipboard.value == was[start..end] + [:line_end])
  claim @moved_since_copy() == 0

  @copy_cells()
  (from, to) = @copied_range()
  @begin_edit()
  lyric.splice(edit @song.cells, from, to, [])
  @place_cursor(from)
}

pub fn Editor.paste(edit self) {
  spec was = old @song.cells
  spec start = old @selection().0
  claim if @clipboard.is_empty() {
    @song.cells == was
  } else {
    pasted = @song.cells[start..start + @clipboard.size]
    @song.cells == was[..start] + pasted + was[old @selection().1..]
      and is_brought_along(@clipboard.value, pasted, @moved_since_copy(), (old @song).key())
  }

  claim same_details(@song, old @song) and has_counted_move(old self, self, 0)

  if not @clipboard.is_empty() {
    @insert(@song.bring_along(@clipboard.value, @moved_since_copy()))
  }
}

pub fn Editor.transpose(edit self, semitones: Int) {
  claim is_transposed(old @song, @song, semitones) and @song.capo == old @song.capo
  claim if @song.key() returns now {
    is_in_new_key(@song.cells, (old @song).key(), now, semitones)
  }

  claim @selection() == old @selection() and has_counted_move(old self, self, semitones)

  @begin_edit()
  @shift = moved_by(@shift, semitones)
  @song = @song.transposed(semitones)
}

pub fn Editor.set_capo(edit self, fret: Fret) {
  claim is_transposed(old @song, @song, old @song.capo - fret) and @song.capo == fret
  claim if @song.key() returns now {
    is_in_new_key(@song.cells, (old @song).key(), now, old @song.capo - fret)
  }

  claim @selection() == old @selection() and has_counted_move(old self, self, old @song.capo - fret)

  @begin_edit()
  @shift = moved_by(@shift, @song.capo - fret)
  @song = @song.with_capo(fret)
}

pub fn Editor.set_details(edit self, title: Str, stated_key: Key?) {
  claim @song == Song { ..old @song, title, stated_key } and has_counted_move(old self, self, 0)

  @begin_edit()
  @song.title = title
  @song.stated_key = stated_key
}
