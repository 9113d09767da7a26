// Presses Ctrl-N before Ctrl-R on a megabyte of sheet, and on one enormous chord line.
import io
import ./driver

fn main() {
  verse = "G       C          D\nAmazing grace  how sweet\n  the   sound\n"
  long_line = "{"D   ".repeat(100_000)}\n{"la  ".repeat(100_000)}\n"
  io.save("song.cho", "{verse.repeat(20_000)}{long_line}")
  driver.edit_song([
    ("", "Ctrl-R pins"),
    ("\x0e", "Removed 80000 spaces. Not pinned yet: “G C D” “D D D"),
    ("\x12", "Pinned 160000 chords."),
    ("\x0e", "Removed 120001 spaces."),
  ])

  pinned = "[G]Amazing [C]grace how [D]sweet\nthe sound\n".repeat(20_000)
  expected = "{pinned}{"[D]la ".repeat(99_999)}[D]la\n"
  if io.read_text("song.cho") != expected { panic("the chords aren't over their letters") }
}
