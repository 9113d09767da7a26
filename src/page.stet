// The middle of the screen, where the song is written.
import unicode
import extra/term_ui as ui
import extra/tui { Event, Frame, Key, MouseEvent, Style }
import ./app { App }
import ./editor { Editor }
import ./layout { Row }
import ./lyric { Cell }
import ./motion { Motion }

pub const chord_style = Style { color: :cyan, bold: true }
const waiting_style = Style { color: :yellow, bold: true }

// The columns on each side of the lyric. The cursor uses the right one after a full row.
const margin = 2
const rows_per_notch = 3

pub fn show(edit app: App) {
  ui.with_size((columns, height) => {
    width = max(columns - 2 * margin, 1)
    if app.mode is :writing {
      ui.on_event(event => match event {
        :mouse(mouse) => handle_mouse(edit app, mouse, width)
        :paste(text) => {
          app.paste_text(text)
          true
        }
        else => handle_key(edit app.editor, event, width, height)
      })
    }

    ui.canvas((edit frame) => draw(edit frame, edit app, width))
  })
}

table motion_for(key: Key, has_ctrl: Bool) -> Motion? {
  :left  | false => :left
  :left  | true  => :word_left
  :right | false => :right
  :right | true  => :word_right
  :home  | false => :line_start
  :home  | true  => :song_start
  :end   | false => :line_end
  :end   | true  => :song_end
  _      | _     => none
}

// Returns false for an event that isn't for the lyric.
fn handle_key(edit editor: Editor, event: Event, width: Size, height: Size) -> Bool {
  // A row with chords takes two lines, so this many always fit.
  rows_per_page = max(height / 2, 1)
  match event {
    :key(:char(char), :plain) => editor.type_char(char)
    :key(:enter, :plain) | :key(:char('j'), :ctrl) => editor.insert([:line_end])
    :key(:backspace, _) | :key(:char('h'), :ctrl) => editor.backspace()
    :key(:delete, _) => editor.delete()
    :key(:char('d'), :ctrl) => editor.unpin()
    :key(:tab, mods) => editor.move(if mods.has_shift { :previous_chord } else { :next_chord })
    :key(:char('x'), :ctrl) => editor.cut()
    :key(:up, mods) => editor.move_by_rows(-1, width, mods.has_shift)
    :key(:down, mods) => editor.move_by_rows(1, width, mods.has_shift)
    :key(:page_up, mods) => editor.move_by_rows(-rows_per_page, width, mods.has_shift)
    :key(:page_down, mods) => editor.move_by_rows(rows_per_page, width, mods.has_shift)
    :key(key, mods) => editor.move(motion_for(key, mods.has_ctrl) else return false, mods.has_shift)
    else => return false
  }

  true
}

fn handle_mouse(edit app: App, mouse: MouseEvent, width: Size) -> Bool {
  match mouse.act {
    :press(:left) =>
      app.editor.move_to(position_under(mouse, app, width), selects: mouse.mods.has_shift)
    :drag(:left) => app.editor.move_to(position_under(mouse, app, width), selects: true)
    :scroll_up => app.editor.move_by_rows(-rows_per_notch, width)
    :scroll_down => app.editor.move_by_rows(rows_per_notch, width)
    else => return false
  }

  true
}

// A click on a row's chords counts as one on its words.
fn position_under(mouse: MouseEvent, app: App, width: Size) -> Size {
  cells = app.editor.song.cells
  var lines = 0
  rows = layout.rows_of(cells, width)
  for index in app.top_row..rows.size {
    row = rows[index]
    lines += height_of(row, cells)
    if mouse.row < lines { return row.position_at(cells, mouse.column - margin) }
  }

  cells.size
}

// How many lines of the screen a row takes.
fn height_of(row: Row, cells: [Cell]) -> Size {
  if row.has_chords(cells) { 2 } else { 1 }
}

// Scrolls as little as it takes to show the row `wanted`, with its chords. It goes by whole rows,
// so that the edge of the screen doesn't part chords from their words.
fn top_row_showing(wanted: Size, top_row: Size, rows: [Row], cells: [Cell], height: Size) -> Size {
  var top = wanted, used = height_of(rows[wanted], cells)
  while top > top_row and used + height_of(rows[top - 1], cells) <= height {
    top -= 1
    used += height_of(rows[top], cells)
  }

  top
}

fn draw(edit frame: Frame, edit app: App, width: Size) {
  cells = app.editor.song.cells
  rows = layout.rows_of(cells, width)
  cursor_row = layout.row_holding(rows, app.editor.cursor)
  app.top_row = top_row_showing(cursor_row, app.top_row, rows, cells, frame.rows)

  var line = -1
  for index in app.top_row..rows.size {
    row = rows[index]
    line += height_of(row, cells)
    if line >= frame.rows { break }
    draw_row(edit frame, line, row, app)
    if index == cursor_row and app.mode is :writing {
      frame.cursor = (margin + row.column_of(cells, app.editor.cursor), line)
    }
  }

  if cells.is_empty() {
    hint = "Type the words. Press Ctrl-K on a letter to put a chord over it."
    frame.put(margin, 0, hint, Style { dim: true })
  }
}

// Draws the row's words on `line`, and its chords above them.
fn draw_row(edit frame: Frame, line: Int, row: Row, app: App) {
  cells = app.editor.song.cells
  (from, to) = if app.mode is :naming_chord(_) {
    at = app.editor.under_cursor()
    (at, at + 1)
  } else {
    app.editor.selection()
  }

  // The letters cover all of this but the hyphens in a spread word.
  frame.put(margin, line, row.word_line(cells), Style { dim: true })
  for i, cell in cells[row.start..row.end()] {
    column = margin + row.columns[i]
    is_marked = from <= row.start + i < to
    match cell {
      :letter(text, chord) => {
        shown = with_marks(text, cells[row.start + i + 1..row.end()])
        frame.put(column, line, shown, Style { underline: chord is not none, reverse: is_marked })
        if chord is some(pinned) { frame.put(column, line - 1, pinned.name(), chord_style) }
      }
      :waiting(chord) => {
        frame.put(column, line, "_", Style { ..waiting_style, reverse: is_marked })
        frame.put(column, line - 1, chord.name(), waiting_style)
      }
      :line_end => {}
    }
  }
}

// A mark that was pasted after a letter has a cell of its own, but no column to be drawn in.
fn with_marks(letter: Str, after: [Cell]) -> Text {
  var shown = copy letter
  if unicode.display_width(letter) == 0 { return shown }
  for cell in after {
    :letter(mark, _) = cell else break
    if layout.letter_width(cell) > 0 or not layout.may_join(shown, mark) { break }
    shown.add(mark)
  }

  shown
}
