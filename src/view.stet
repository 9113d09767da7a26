// What the screen shows around the song, and the keys that aren't for typing it.
import extra/term_ui as ui
import extra/tui { Style }
import ./app { App }
import ./capo_dialog
import ./details_dialog
import ./help_dialog
import ./hints
import ./key_dialog
import ./page
import ./sheet_dialog
import ./song { Song }

const bar_style = Style { reverse: true }
const notice_style = Style { color: :yellow }

// This runs again after every key or timer, so change the state only inside a handler.
pub fn show(edit app: App) {
  // These keys work in dialogs too.
  ui.intercept_keys(event => {
    app.notice.clear()
    match event {
      :key(:char('q'), :ctrl) => ui.quit()
      :key(:char('s'), :ctrl) => app.request = :save
      // Left alone, this would suspend the program, which isn't what someone who's undoing means.
      :key(:char('z'), :ctrl) if app.mode is not :writing => app.back_out()
      else => return false
    }

    true
  })

  title_bar(app.editor.song)
  save_warning(app)
  page.show(edit app)
  ui.column(padding: (1, 0), () => match app.mode {
    :writing => commands(edit app)
    :naming_chord(_) => chord_prompt(edit app)
    :choosing_key(selected) => key_dialog.show(edit app, selected)
    :choosing_capo(picked, _) => capo_dialog.show(edit app, picked)
    :editing_details(_, _) => details_dialog.show(edit app)
    :previewing_sheet => sheet_dialog.show(edit app)
    :reading_help => help_dialog.show(edit app)
  })
}

fn is_ctrl(letter: Char) -> Bool { ui.is_pressed(:char(letter), mods: :ctrl) }

fn title_bar(song: Song) {
  ui.row(padding: (1, 0), style: bar_style, () => {
    title = if song.title.is_empty() { "Untitled" } else { song.title }
    ui.label(title, style: Style { ..bar_style, bold: true }, width: :fill)
    ui.label(song.key_line(), style: bar_style)
  })
}

fn save_warning(app: App) {
  problem = app.saving.problem() else return
  advice = if app.may_overwrite() { "Ctrl-S overwrites it." } else { "Trying again." }
  ui.text(" Not saved: {problem}. {advice}", style: Style { color: :red, bold: true })
}

fn commands(edit app: App) {
  notice = if app.notice.is_empty() { cursor_hint(app) } else { app.notice }
  for line in notice.split('\n') { ui.label(line, style: notice_style) }
  hints.show([
    ("^K", "chord"),
    ("^T", "key"),
    ("^O", "capo"),
    ("^E", "title"),
    ("^P", "print"),
    ("^Z", "undo"),
    ("^G", "help"),
    ("^Q", "quit"),
  ])
  if is_ctrl('k') { app.mode = :naming_chord("") }
  if is_ctrl('r') { app.notice = app.editor.pin_chord_lines().notice() }
  if is_ctrl('n') { app.notice = app.editor.close_up_spaces().notice() }
  if is_ctrl('t') { key_dialog.open(edit app) }
  if is_ctrl('o') { capo_dialog.open(edit app) }
  if is_ctrl('e') { details_dialog.open(edit app) }
  if is_ctrl('p') { app.mode = :previewing_sheet }
  if is_ctrl('g') or ui.is_pressed(:function(1)) { app.mode = :reading_help }
  if is_ctrl('c') {
    app.editor.copy_cells()
    app.notice = "Copied, with the chords. Ctrl-V pastes, and Ctrl-Q quits."
  }

  if is_ctrl('v') { app.paste() }
  if is_ctrl('z') and not app.editor.travel(:undo) { app.notice = "There's nothing to undo." }
  if is_ctrl('y') and not app.editor.travel(:redo) { app.notice = "There's nothing to redo." }
}

fn cursor_hint(app: App) -> Text {
  some(:waiting(chord)) = app.editor.song.cells.get(app.editor.under_cursor()) else return ""
  "{chord.name()} has no letter. It goes over the next word typed here, or Ctrl-D removes it."
}

fn chord_prompt(edit app: App) {
  ui.label(app.notice, style: notice_style)
  :naming_chord(name) = edit app.mode else return
  var is_entered = false
  ui.row(gap: 1, () => {
    current = app.editor.chord_at_cursor()
    ui.label(if current is some(chord) { "Replace {chord.name()} with:" } else { "Chord:" })
    is_entered = ui.text_input("chord", edit name, placeholder: "Enter pins it, and Esc goes back")
  })

  if is_entered { app.pin_named(name) }
  if ui.is_pressed(:escape) { app.mode = :writing }
}
