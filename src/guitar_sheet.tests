// What else a guitarist's sheet holds, which Ctrl-R mustn't take for chords.
import ./note { Note }
import ./typist { Typist, ctrl, shift_by }

test "a list of fingerings stays whole, and the capo below it is read" {
  fingerings = "C  x32010\nD  xx0232\nAm - x02210\nE  02210x"
  var user = Typist.opening("{fingerings}\nCapo 2\nG   C   (x12)\none two")
  user.press(ctrl('r'))
  expect user.app.notice == "Pinned 2 chords."
  expect user.file() == "\{capo: 2}\n\n{fingerings}\n        (x12)\n[G]one [C]two"
}

// Ctrl-R pins only the verse below these lines, and reads its capo. A shift doesn't touch them.
fn expect_to_stay(lines: Str) {
  var user = Typist.opening("{lines}\nCapo 2\nG   C\none two")
  user.press("{ctrl('r')}{shift_by(2)}")
  expect user.file() == "\{capo: 2}\n\n{lines}\n[A]one [D]two"
}

// A string is muted if it has no fret.
type Finger = Int where 0 <= it <= 12
type Fingers = List<Finger?> where 4 <= it.size <= 6

table Style | before: Str | muted: Str | after: Str {
  spaced    | "  "        | "x"        | ""
  capital   | " "         | "X"        | ""
  dashed    | " - "       | "x"        | ""
  bracketed | " ("        | "x"        | ")"
  barred    | " | "       | "x"        | " |"
}

fn fingering(name: Str, fingers: [Finger?], style: Style) -> Text {
  frets = fingers.map(finger => if finger is some(fret) { "{fret}" } else { copy style.muted })
  "{name}{style.before}{frets.join("")}{style.after}"
}

test "any fingering stays as it is, for four strings to six" (root: Note, fingers: Fingers) {
  for style in Style.all {
    for name in [root.name(), "{root.name()}m7"] { expect_to_stay(fingering(name, fingers, style)) }
  }
}
