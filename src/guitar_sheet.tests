// What else a guitarist's sheet holds, which Ctrl-R mustn't take for chords.
import ./typist { Typist, ctrl }

test "a list of fingerings stays whole, and the capo below it is read" {
  fingerings = "C  x32010\nD  xx0232\nAm - x02210\nE  02210x"
  var user = Typist.opening("{fingerings}\nCapo 2\nG   C   (x12)\none two")
  user.press(ctrl('r'))
  expect user.app.notice == "Pinned 2 chords."
  expect user.file() == "\{capo: 2}\n\n{fingerings}\n        (x12)\n[G]one [C]two"
}
