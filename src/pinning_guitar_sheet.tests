// What else a guitarist's sheet holds, which Ctrl-R mustn't take for chords.
import ./capo
import ./note { Note }
import ./song_file
import ./typist { Typist, ctrl, shift_by }

test "a list of fingerings stays whole, and the capo below it is read" {
  fingerings = "C  x32010\nD  xx0232\nAm - x02210\nE  02210x"
  var user = Typist.opening("{fingerings}\nCapo 2\nG   C   (x12)\none two")
  user.press(ctrl('r'))
  expect user.app.notice == "Pinned 2 chords."
  expect user.file() == "\{capo: 2}\n\n{fingerings}\n        (x12)\n[G]one [C]two"
}

// Ctrl-R pins only the verse below these lines, and reads its capo. A shift doesn't touch them.
fn expect_to_stay(lines: Str) {
  var user = Typist.opening("{lines}\nCapo 2\nG   C\none two")
  user.press("{ctrl('r')}{shift_by(2)}")
  expect user.file() == "\{capo: 2}\n\n{lines}\n[A]one [D]two"
}

// A string is muted if it has no fret.
type Finger = Int where 0 <= it <= 12
type Fingers = List<Finger?> where 4 <= it.size <= 6

table Style | before: Str | muted: Str | after: Str {
  spaced    | "  "        | "x"        | ""
  capital   | " "         | "X"        | ""
  dashed    | " - "       | "x"        | ""
  bracketed | " ("        | "x"        | ")"
  barred    | " | "       | "x"        | " |"
}

fn fingering(name: Str, fingers: [Finger?], style: Style) -> Text {
  frets = fingers.map(finger => if finger is some(fret) { "{fret}" } else { copy style.muted })
  "{name}{style.before}{frets.join("")}{style.after}"
}

test "any fingering stays as it is, for four strings to six" (root: Note, fingers: Fingers) {
  for style in Style.all {
    for name in [root.name(), "{root.name()}m7"] { expect_to_stay(fingering(name, fingers, style)) }
  }
}

test "tablature stays as it is, the capo below it is read, and a shift doesn't name it" {
  riff = "B-----3---\nG---0-----\nD---------"
  var user = Typist.opening("{riff}\nCapo 2\nG   C\none two")
  user.press(ctrl('r'))
  expect user.app.notice == "Pinned 2 chords." and user.sees("Key of A, capo 2 (play in G)")
  user.press(shift_by(2))
  expect user.app.notice == "" and user.file() == "\{capo: 2}\n\n{riff}\n[A]one [D]two"
}

test "names with dashes after them are quoted and not pinned, but a single dash is part of a chord" {
  var user = Typist.opening("G--- C--- D---\none  two  three\nA-7 D7-9\nsix ten")
  user.press(ctrl('r'))
  expect user.app.notice == "Pinned 2 chords. Not read: “G--- C--- D---”"
  expect user.file() == "G--- C--- D---\none  two  three\n[A-7]six [D7-9]ten"
}

// A fret, and the dashes after it.
type Beat = (Finger?, Dashes)
type Dashes = Int where 1 <= it <= 4
type Beats = List<Beat> where it.size <= 5

test "any string of tablature that has two dashes in a row stays as it is" (
  string: Note,
  before: Beats,
  after: Beats,
) {
  tab = "{string.name()}{beats_text(before)}--{beats_text(after)}"
  expect_to_stay(tab)

  // Nor is it a chord anywhere else that she can give one.
  expect song_file.read("[{tab}]la").chords().is_empty() and capo.read_known(tab) == ([], [tab])
  var user = Typist("la")
  user.press("{ctrl('k')}{tab}\r")
  expect user.app.notice.starts_with("“{tab}” isn't a chord")
}

fn beats_text(beats: [Beat]) -> Text {
  beats.map(((fret, dashes)) => "{fret.map(n => "{n}") else ""}{"-".repeat(dashes)}").join("")
}

// These are the limits that README.md gives.
test "joined chords and other wordings aren't read, a strum is, and a bare Verse 1 is words" {
  unread = "Capo on 3rd fret\n|G |C\nG-C-D"
  var user = Typist.opening("{unread}\nStrum: D D D D\nG   C\nVerse 1")
  user.press(ctrl('r'))
  expect user.app.notice == "Pinned 6 chords."
  expect user.file() == "{unread}\nStrum:[D][D][D][D]\n[G]Vers[C]e 1"
  user.press(shift_by(2))
  expect user.app.notice == "" and user.file() == "{unread}\nStrum:[E][E][E][E]\n[A]Vers[D]e 1"
}
