// Pins a megabyte of sheet, and one enormous line, and checks every chord and letter.
import io
import ./driver

fn main() {
  verse = " G      G7         C         G\nAmazing grace, how sweet the sound\n"
  long_line = "{"D ".repeat(100_000)}\n{"la".repeat(100_000)}\n"
  io.save("song.cho", "Book\nKey of G\n\n{verse.repeat(20_000)}{long_line}")
  driver.edit_song([("", "Ctrl-R pins"), ("\x12", "Pinned 180000 chords.")])

  pinned = "A[G]mazing [G7]grace, how [C]sweet the [G]sound\n".repeat(20_000)
  expected = "\{title: Book}\n\{key: G}\n\n{pinned}{"[D]la".repeat(100_000)}\n"
  if io.read_text("song.cho") != expected { panic("the chords aren't over their letters") }
}
