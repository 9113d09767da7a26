// The files that are kept up to date: the song, and the chords that the user knows.
import io
import settings
import ./song { Song }
import ./song_file

pub type ChangedElsewhere {}

// What this run knows about the file.
pub type Stored {
  // The song that the file holds. It's none after a save has failed, since that may have gone
  // through all the same.
  song: Frozen<Song>?,
  // The texts that the file may hold, unless someone else has changed it.
  texts: Frozen<List<Text>>,
}

// A file that doesn't exist holds an empty song, and isn't made until there's something to save.
pub fn load(path: Path) -> (Song, Stored) {
  claim never uses files except [files.read]
  claim if succeeds { result.1.holds(result.0) }

  text = io.read_text(path) catch io.Error { reason: :missing, .. } { "" }
  found = song_file.read(text)
  (found, Stored { song: Frozen.of(found), texts: Frozen.of([text]) })
}

pub fn Stored.holds(self, current: Song) -> Bool { @song is some(saved) and saved.value == current }

// Saves the song, unless the file has been changed by someone else and `may_overwrite` is false.
pub fn Stored.save(edit self, path: Path, current: Song, may_overwrite: Bool) {
  // The song only counts as saved once the file has been replaced, so a failure is tried again.
  claim if succeeds { io.update(path: path) returned _ and @holds(current) } else { @song is none }
  claim never uses files except [io.update]

  text = song_file.write(current)
  @song = none
  io.update(path, had => {
    is_ours = if had is some(bytes) { @texts.any(each => each.bytes == bytes) } else { true }
    if not is_ours and not may_overwrite { fail ChangedElsewhere {} }
    copy text.bytes
  }) catch io.Error(e) {
    @texts.edit_value(texts => texts.push_unique(text))
    fail e
  }

  self = Stored { song: Frozen.of(current), texts: Frozen.of([text]) }
}

// The chords that she knows are the same for every song, so they're kept with her settings.
fn settings_folder() -> Path? {
  settings.path("XDG_CONFIG_HOME/chords") else settings.path("HOME/.config/chords")
}

// Returns none if she has never changed the list.
pub fn load_known_chords() -> Text? {
  folder = try settings_folder()
  text = io.read_text("{folder}/known.txt") catch io.Error { reason: :missing, .. } { return none }
  text.words().list().join(" ")
}

pub fn save_known_chords(list: Str) {
  folder = settings_folder() else fail settings.invalid("HOME", "it isn't set")
  io.make_folders(folder)
  io.save("{folder}/known.txt", "{list}\n")
}
