// Types into the built program, PROGRAM, on a terminal of its own, and checks what it draws.
//
// Keep this to starting, a key or two and quitting. Test whole screens with a ui.Session.
import io
import ./driver

fn main() {
  driver.edit_song([("", "Type the words"), ("la la", "la la")])
  if io.read_text("song.cho") != "la la\n" { panic("the song wasn't saved") }
}
