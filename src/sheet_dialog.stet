// A preview of the printable sheet.
import extra/term_ui as ui
import extra/tui { Style }
import ./app { App }
import ./hints
import ./sheet

const width_step = 4

pub fn show(edit app: App) {
  title = "The sheet, {app.sheet_width} columns wide"
  ui.dialog("sheet", title, width: :percent(100), height: :percent(100), () => {
    lines = sheet.lines(app.editor.song, app.sheet_width)
    ui.scroll_list("lines", lines.size, i => {
      if lines[i] == sheet.page_break {
        ui.label("── new page ──", style: Style { dim: true })
      } else {
        ui.label(lines[i])
      }
    })

    hints.show([
      ("↑↓", "scroll"),
      ("←→", "width"),
      ("Enter", "write it to a text file"),
      ("Esc", "back"),
    ])
    if ui.is_pressed(:left) { change_width(edit app, -width_step) }
    if ui.is_pressed(:right) { change_width(edit app, width_step) }
    if ui.is_pressed(:escape) { app.mode = :writing }
    if ui.is_pressed(:enter) {
      app.request = :write_sheet
      app.mode = :writing
    }
  })
}

fn change_width(edit app: App, change: Int) {
  wanted = app.sheet_width.checked_add(change) else return
  if sheet.Width.of(wanted) is some(width) { app.sheet_width = width }
}
