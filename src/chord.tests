// Which names are chords, wherever the user can give one, and that each is kept as she typed it.
// What a name means is in quality.tests.
import ./sheet
import ./song_file
import ./typist { Typist, ctrl, paste, shift_by }

fn tidied(name: Str) -> Text? { Chord.parse(name).map(chord => chord.name()) }

test "a chord's name reads back as it was written" {
  name = each("G", "F#m", "Bb", "Bbm7b5", "Cmaj7", "Dsus4", "A7(#9,b13)", "D/F#", "C6/9", "C6/9/E")
  expect tidied(name) == name
}

test "a name is split into its root, quality and bass note" {
  chord = Chord.parse("Ebm7/Db") else panic("it's a chord")
  expect chord.root.pitch() == 3 and chord.quality == "m7"
  expect chord.bass.map(bass => bass.pitch()) == 1
}

test "notes may be typed in lower case, or with real sharps and flats" {
  expect tidied("am") == "Am" and tidied("bb") == "Bb" and tidied("d/f#") == "D/F#"
  expect tidied("B♭7♯9") == "Bb7#9"
}

test "other words aren't chords" {
  name = each("", "H", "Chorus", "Bridge", "Amen", "G ", "G/", "G/H", "G/Bm", "é", "Bbb", "C#b5")
  expect Chord.parse(name) is none
}

test "chords in songbook spellings are shifted with the rest" {
  var user = Typist.opening("[C]Slow [C7/9]river, [Co7]roll [Dmi]on [G7]home")
  user.press(shift_by(2))
  expect user.lyric() == "[D]Slow [D7/9]river, [Do7]roll [Emi]on [A7]home"
  expect sheet.lines(user.app.editor.song, 72)[2..]
    == ["D    D7/9   Do7  Emi A7", "Slow river, roll on  home"]
}

test "songbook spellings are kept as they were typed, and printed above their letters" {
  var user = Typist.opening("\{key: C}\n[C]a [C7/9/E]b [C#o7]c [Dmi]d [F△7]e [G7omit3]f")
  user.press(shift_by(2))
  expect song_file.write(user.app.editor.song)
    == "\{key: D}\n\n[D]a [D7/9/F#]b [D#o7]c [Emi]d [G△7]e [A7omit3]f\n"
  expect sheet.lines(user.app.editor.song, 72)[2..]
    == ["D D7/9/F# D#o7 Emi G△7 A7omit3", "a b       c    d   e   f"]
}

test "songbook spellings are taken at the prompt and in pasted text" {
  name = each("Ami AMin Cma7 CMA7 CMAJ7 F△ F∆ Bo7 Bº BØ G7omit3 C7/9".words().list())
  var user = Typist("a")
  user.press("{ctrl('k')}{name}\r{paste("[{name}]b")}")
  expect user.lyric() == "[{name}]b[{name}]a"
  expect user.app.editor.song.cells.size == 2
}

test "words that are nearly chords are still words in a file, and refused at the prompt" {
  name = each("Do Go Amen Bbb F## Co9 C7/ C/9 Cm/9 C7/8 C7//9 C7/bb9 C7/-9 C7/b/E".words().list())
  expect song_file.read("[{name}]a").chords().is_empty()
  var user = Typist("a")
  user.press("{ctrl('k')}{name}\r")
  expect user.sees("“{name}” isn't a chord") and user.lyric() == "a"
}

test "ma after m needs a number next, so Emma is a word in a file, and refused at the prompt" {
  name = each("Emma", "Emma/G", "Emma(7)", "Emmasus4")
  var user = Typist.opening("[{name}] [Emma7]a [Emmaj]b")
  expect user.app.editor.song.chords().map(chord => chord.name()) == ["Emma7", "Emmaj"]
  user.press("{ctrl('k')}{name}\r")
  expect user.sees("“{name}” isn't a chord")
}

test "a name with two dashes in a row is refused at the prompt, and is words in brackets" {
  var user = Typist.opening("[G]one [C---]two")
  user.press("{ctrl('k')}G--\r")
  expect user.sees("“G--” isn't a chord")
  user.press("{ctrl('z')}{shift_by(2)}")
  expect user.app.notice == "Not shifted: [C---]" and user.file() == "[A]one [C---]two"
}
