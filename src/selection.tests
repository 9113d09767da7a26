// Generated selections, for the models of Ctrl-R and Ctrl-N.
import ./editor { Editor }

// With no other end, it's just a place for the cursor.
pub data Selection { anchor: u8, other_end: u8? }

pub fn select(edit editor: Editor, selection: Selection) {
  places = editor.song.cells.size + 1
  editor.move_to(selection.anchor % places, selects: false)
  if selection.other_end is some(end) { editor.move_to(end % places, selects: true) }
}

// The numbers of the lines that have a selected cell besides their end, or of all the lines if
// nothing is selected.
pub fn chosen_lines(editor: Editor) -> Set<Int> {
  (from, to) = editor.selection()
  var chosen = Set<Int>(), number = 0
  for at, cell in editor.song.cells + [:line_end] {
    if from == to or (from <= at < to and cell is not :line_end) { chosen.add(number) }
    if cell is :line_end { number += 1 }
  }

  chosen
}
