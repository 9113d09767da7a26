// The ways that songbooks write chords, wherever the user can give one.
import ./capo { Shape }
import ./chord { Chord }
import ./notation { chord_named }
import ./sheet
import ./song_file
import ./typist { Typist, ctrl, paste, shift_by }

test "chords in songbook spellings are shifted with the rest" {
  var user = Typist.opening("[C]Slow [C7/9]river, [Co7]roll [Dmi]on [G7]home")
  user.press(shift_by(2))
  expect user.lyric() == "[D]Slow [D7/9]river, [Do7]roll [Emi]on [A7]home"
  expect sheet.lines(user.app.editor.song, 72)[2..]
    == ["D    D7/9   Do7  Emi A7", "Slow river, roll on  home"]
}

test "they're kept as they were typed, and printed above their letters" {
  var user = Typist.opening("\{key: C}\n[C]a [C7/9/E]b [C#o7]c [Dmi]d [F△7]e [G7omit3]f")
  user.press(shift_by(2))
  expect song_file.write(user.app.editor.song)
    == "\{key: D}\n\n[D]a [D7/9/F#]b [D#o7]c [Emi]d [G△7]e [A7omit3]f\n"
  expect sheet.lines(user.app.editor.song, 72)[2..]
    == ["D D7/9/F# D#o7 Emi G△7 A7omit3", "a b       c    d   e   f"]
}

test "they count as what they mean for the capo, in the song or in the list of known chords" {
  (played, known) = each(
    ("[Ami]a [Cma7]b [Bo7]c [F∆]d [Bm7/b5]e [Dmadd9]f", "Am Cmaj7 Bdim7 Fmaj7 Bm7b5 Dm(add9)"),
    ("[Am]a [Cmaj7]b [Bdim7]c [Fmaj7]d [Bm7b5]e [Dm(add9)]f", "Ami Cma7 Bo7 F∆ Bm7/b5 Dmadd9"),
  )

  var user = Typist.opening(played)
  user.press("{ctrl('o')}{ctrl('u')}{known}")
  expect user.sees("none 6 of 6 best")
}

test "they count as what they mean for the key, and an m before add, alt or aug is still minor" {
  for (names, key) in [("Dmadd9 Dmalt Dmaug Dmi DMin7", "Dm"), ("Dma7 Dma DMA7 Dmaadd9", "D")] {
    for name in names.words() {
      expect (name, song_file.read("[{name}]a").key_line()) == (name, "Key of {key}")
    }
  }
}

test "an m in brackets is minor, for the key and for the root that a shift gives" {
  expect sheet.lines(song_file.read("[C(m)]la"), 72)[0] == "Key of Cm"
  (before, after) = each(("[C(m)]la", "[C#(m)]la"), ("[C]la", "[Db]la"))
  var user = Typist.opening(before)
  user.press(shift_by(1))
  expect user.file() == after
}

test "they're taken at the prompt and in pasted text" {
  name = each("Ami AMin Cma7 CMA7 CMAJ7 F△ F∆ Bo7 Bº BØ G7omit3 C7/9".words().list())
  var user = Typist("a")
  user.press("{ctrl('k')}{name}\r{paste("[{name}]b")}")
  expect user.lyric() == "[{name}]b[{name}]a"
  expect user.app.editor.song.cells.size == 2
}

test "words that are nearly chords are still words in a file, and refused at the prompt" {
  name = each("Do Go Amen Bbb F## Co9 C7/ C/9 Cm/9 C7/8 C7//9 C7/bb9 C7/-9 C7/b/E".words().list())
  expect song_file.read("[{name}]a").chords().is_empty()
  var user = Typist("a")
  user.press("{ctrl('k')}{name}\r")
  expect user.sees("“{name}” isn't a chord") and user.lyric() == "a"
}

test "ma after m needs a number next, so Emma is a word in a file, and refused at the prompt" {
  name = each("Emma", "Emma/G", "Emma(7)", "Emmasus4")
  var user = Typist.opening("[{name}] [Emma7]a [Emmaj]b")
  expect user.app.editor.song.chords().map(chord => chord.name()) == ["Emma7", "Emmaj"]
  user.press("{ctrl('k')}{name}\r")
  expect user.sees("“{name}” isn't a chord")
}

// Each part of a name as a songbook may have it, and what that means.
const triads: List<(Text, Text)> = [
  ("", ""),
  ("m", "m"),
  ("mi", "m"),
  ("Min", "m"),
  ("o7", "dim7"),
  ("º", "°"),
  ("Ø", "ø"),
]

const sevenths: List<(Text, Text)> = [
  ("", ""),
  ("ma", "maj"),
  ("ma7", "maj7"),
  ("MA7", "maj7"),
  ("MAJ9", "maj9"),
  ("△", "Δ"),
  ("∆7", "Δ7"),
  ("6/9", "6(9)"),
  ("7/9", "7(9)"),
  ("7/b5", "7(b5)"),
  ("9/#5", "9(#5)"),
  ("7/11/b13", "7(11)(b13)"),
]

const endings: List<(Text, Text)> = [
  ("", ""),
  ("omit3", "no3"),
  ("(omit5)", "(no5)"),
  ("no3", "no3"),
  ("add9", "add9"),
  ("alt", "alt"),
  ("aug", "aug"),
  ("sus4", "sus4"),
]

// The key that's guessed from this chord alone, and its root and bass after each shift from C.
fn treatment_of(name: Str) -> List<Text> {
  var seen: List<Text> = [song_file.read("[{name}]a").key_line()]
  song = song_file.read("\{key: C}\n[{name}]a")
  for semitones in 1..12 {
    for chord in song.transposed(semitones).chords() {
      seen.push(Chord { ..chord, quality: "" }.name())
    }
  }

  seen
}

test "however its parts are spelled, a chord gets the same capo advice, key, root and bass" {
  (triad, seventh) = (each(triads), each(sevenths))
  for ending in endings {
    for bass in ["", "/G", "/A"] {
      typed = "C#{triad.0}{seventh.0}{ending.0}{bass}"
      meant = "C#{triad.1}{seventh.1}{ending.1}{bass}"
      if triad.0 == "m" and seventh.0 == "ma" {
        expect Chord.parse(typed) is none
        continue
      }

      expect chord_named(typed).name() == typed
      expect (typed, Shape.of(chord_named(typed))) == (typed, Shape.of(chord_named(meant)))
      expect (typed, treatment_of(typed)) == (typed, treatment_of(meant))
    }
  }
}
