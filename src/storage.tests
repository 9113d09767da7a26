import sim
import system { FakeDisk }

fn disk_with_song() -> FakeDisk {
  var disk = FakeDisk.new()
  disk.files["song.cho"] = copy "[G]one\n".bytes
  disk
}

with Fs, Disk, FileInfo, FileControl = disk_with_song()

test "whatever fails, the file holds a whole song, and the next save isn't taken for a conflict" {
  (_, loaded) = load("song.cho")
  var stored = loaded
  is_saved = simulate(() => {
    stored.save("song.cho", song_file.read("[C]two"), may_overwrite: false) catch _ { return false }
    true
  })

  text = io.read_text("song.cho")
  expect text == "[C]two\n" or (text == "[G]one\n" and not is_saved)
  expect stored.holds(song_file.read("[C]two")) == is_saved

  stored.save("song.cho", song_file.read("[D]three"), may_overwrite: false)
  Disk.restart(0)
  expect io.read_text("song.cho") == "[D]three\n"
}
