// Closes up a megabyte of song, and enormous runs of spaces with and without chords.
import io
import ./driver

fn main() {
  verse = "   A[G]mazing    [G7]grace,  how [C]sweet  the   [G]sound  \n"
  runs = "a{" ".repeat(200_001)}b\na{"[D]  ".repeat(100_000)}b\n"
  io.save("song.cho", "{verse.repeat(20_000)}{runs}")
  driver.edit_song([
    ("", "Amazing    grace"),
    ("\x0e", "Removed 540000 spaces."),
    ("\x1a", "Amazing    grace"),
    ("\x19", "Amazing grace"),
  ])

  neat = "A[G]mazing [G7]grace, how [C]sweet the [G]sound\n".repeat(20_000)
  expected = "{neat}a b\na{"[D] ".repeat(100_000)}b\n"
  if io.read_text("song.cho") != expected { panic("the song wasn't closed up as it should be") }
}
