// chords SONG [--print] [--width N]
//
// Edits a song sheet on the terminal. This module does what needs files, on the view's behalf.
import cli
import io
import screen_io { ScreenIo }
import terminal
import extra/term_ui as ui
import ./app { App }
import ./sheet
import ./song_file
import ./storage { Stored }
import ./view

// Edits the song in the file SONG, which is saved as you go. It needn't exist yet.
data Options {
  song: cli.File,
  print: Bool,                             // print the sheet on standard output, and don't edit
  width: sheet.Width = sheet.usual_width,  // wrap the sheet at N columns
}

Options is cli.Cli { song as "SONG" }

const save_interval = 1s

// How long the program has to finish after a signal such as SIGTERM.
const time_to_stop = 5s

type Failure { message: LogLine }

// `known_chords` is the list as it was when it was last loaded or saved.
type State { app: App, stored: Stored, known_chords: Text }

fn save_song(path: Path, edit state: State, may_overwrite: Bool) {
  state.stored.save(path, state.app.editor.song, may_overwrite) catch e {
    state.app.saving = match e {
      storage.ChangedElsewhere(_) => :changed_elsewhere
      io.Error(problem) => :failed(problem.unquoted())
    }

    return
  }

  state.app.saving = :saved
}

// The sheet of grace.cho is grace.sheet.txt, so it can't replace the song or a grace.txt of hers.
// Any other ending stays, since it may be all that tells two songs apart.
fn write_sheet(song_path: Path, edit app: App) {
  path_text = song_path.display()
  file_name = path_text.cut_last('/').1 else path_text
  stem = file_name.trim_suffix(".cho")
  io.save("./{stem}.sheet.txt", sheet.text(app.editor.song, app.sheet_width)) catch e {
    app.notice = "The sheet wasn't written: {e.unquoted()}"
    return
  }

  app.notice = "Wrote {stem}.sheet.txt. Print it in a fixed-width font."
}

fn serve_request(path: Path, edit state: State) {
  request = state.app.request.take() else return
  match request {
    :write_sheet => write_sheet(path, edit state.app)
    :save => {
      save_song(path, edit state, may_overwrite: state.app.may_overwrite())
      if state.app.saving is :saved { state.app.notice = "Saved in {path.display()}." }
    }
  }
}

// A save that fails is tried again, and the user can go on writing in the meantime.
fn keep_saved(path: Path, edit state: State) {
  if not state.stored.holds(state.app.editor.song) and ui.every("save", save_interval) {
    save_song(path, edit state, may_overwrite: false)
  }
}

// A failure only costs retyping the list, so it's reported once and isn't tried again.
fn remember_known_chords(edit state: State) {
  if state.app.known_chords == state.known_chords { return }
  state.known_chords = state.app.known_chords
  storage.save_known_chords(state.known_chords) catch e {
    // The same key may have moved the capo, which has a notice of its own.
    if not state.app.notice.is_empty() { state.app.notice.add("\n") }
    state.app.notice.add("Your chords won't be remembered: {e}")
  }
}

fn load_state(path: Path) -> State {
  (song, stored) = storage.load(path)
  var app = App.new(song)
  if storage.load_known_chords() is some(list) { app.known_chords = list }
  State { app, stored, known_chords: app.known_chords }
}

// Saves the song, or else prints it, so that it isn't lost.
fn save_at_end(path: Path, edit state: State) {
  if state.stored.holds(state.app.editor.song) { return }
  as_cleanup(() => save_song(path, edit state, may_overwrite: false))
  reason = state.app.saving.problem() else return
  Console.print(song_file.write(state.app.editor.song).trim_suffix("\n"))
  fail Failure { message: "the song isn't saved, so it's printed above: {reason}" }
}

fn edit_song(path: Path, sheet_width: sheet.Width) -> ui.Ending {
  var state = load_state(path) catch e { fail Failure { message: "{e}" } }
  state.app.sheet_width = sheet_width
  (ending, received) = terminal.full_screen(time_to_stop, screen => with ScreenIo = screen.io() {
    ui.run(edit state, (edit draft, edit provider) => with ui.View = edit provider {
      view.show(edit draft.app)
      serve_request(path, edit draft)
      keep_saved(path, edit draft)
      if draft.app.mode is not :choosing_capo(_, _) { remember_known_chords(edit draft) }
    })
  }) catch e {
    save_at_end(path, edit state)
    fail Failure { message: "can't use the terminal: {e}" }
  }

  // If a signal stopped the program, it exits by that signal once main has returned.
  if received is some(signal) { Signals.exit_with_signal(signal) }
  as_cleanup(() => remember_known_chords(edit state))
  save_at_end(path, edit state)
  ending
}

fn print_sheet(path: Path, width: sheet.Width) {
  io.write_stdout(sheet.text(song_file.read(io.read_text(path)), width))
}

fn main() -> u8 {
  options = cli.read<Options>("chords") catch e { return cli.report(e) }
  if options.print {
    print_sheet(options.song.path(), options.width) catch e { return io.report(1, "chords: {e}") }
    return 0
  }

  ending = edit_song(options.song.path(), options.width) catch e {
    return io.report(1, "chords: {e.message}")
  }

  match ending {
    :quit => 0
    :interrupted => 130  // as a shell reports Ctrl-C
  }
}
