// Examples of what each spelling means: for a chord's triad and fifth, the key and the capo advice.
// quality_model.tests tries spellings in every combination.
import ./capo { Shape, best_fret, shapes_of }
import ./chord { Chord }
import ./chord_kinds { Kind }
import ./notation { chords_named, song_from }
import ./note { Note }
import ./sheet
import ./song_file
import ./typist { Typist, ctrl, shift_by }

test "any notes read back with any quality" (root: Note, words: List<u8>, bass: Note?) {
  text = words.map(word => all_words[word % all_words.size].typed).join("")
  if Quality.of(text) is some(quality) {
    chord = Chord { root, quality, bass }
    expect Chord.parse(chord.name()) == chord
  }
}

// The claims about spelling take a chord's triad and fifth from these two functions.
test "a chord's triad and its fifth are read from its quality" {
  cases: List<(Str, Triad, Accidental)> = [
    ("C Cmaj7 CM7 CΔ C7 C6/9 Cadd9 C7b9 C7#11", :major, :plain),
    ("Cm Cmin C- Cm7 C-7 Cmadd9 Cm(maj7) CmM7", :minor, :plain),
    ("Cdim C° Cdim7 Cø Cm7b5 Cmin7(b5) C-7b5", :diminished, :flat),
    ("C5 Csus Csus2 C7sus4", :no_third, :plain),
    ("C7b5 Cmaj7(b5)", :major, :flat),
    ("Caug C+ C+7 C7aug C7#5 Cmaj7(#5)", :major, :sharp),
  ]

  for (names, triad, fifth) in cases {
    for name in names.words() {
      chord = Chord.parse(name) else panic("{name} is a chord")
      expect (name, chord.triad(), chord.fifth()) == (name, triad, fifth)
    }
  }
}

test "two spellings are one shape just if they're the same kind of chord" {
  (first, second) = (each(Kind.all), each(Kind.all))
  for a in chords_named(first.spellings) {
    for b in chords_named(second.spellings) {
      expect (a.name(), b.name(), Shape.of(a) == Shape.of(b))
        == (a.name(), b.name(), first == second)
    }
  }
}

test "every spelling of a chord has the same triad and the same fifth" {
  ways = chords_named(each(Kind.all).spellings)
  for way in ways {
    expect (way.name(), way.triad(), way.fifth()) == (way.name(), ways[0].triad(), ways[0].fifth())
  }
}

test "songbook spellings count as what they mean for the key, and an m before add, alt or aug is still minor" {
  for (names, key) in [("Dmadd9 Dmalt Dmaug Dmi DMin7", "Dm"), ("Dma7 Dma DMA7 Dmaadd9", "D")] {
    for name in names.words() {
      expect (name, song_file.read("[{name}]a").key_line()) == (name, "Key of {key}")
    }
  }
}

test "an m in brackets is minor, for the key and for the root that a shift gives" {
  expect sheet.lines(song_file.read("[C(m)]la"), 72)[0] == "Key of Cm"
  (before, after) = each(("[C(m)]la", "[C#(m)]la"), ("[C]la", "[Db]la"))
  var user = Typist.opening(before)
  user.press(shift_by(1))
  expect user.file() == after
}

test "a songbook's - and + count as a flat and a sharp" {
  (played, known, fret) = each(("C#m7-5", "Bm7b5", 2), ("F7+5", "E7#5", 1))
  expect best_fret(song_from("[{played}]_").sounds(), shapes_of(chords_named(known))) == fret
}

test "songbook spellings count as what they mean for the capo, in the song or in the list of known chords" {
  (played, known) = each(
    ("[Ami]a [Cma7]b [Bo7]c [F∆]d [Bm7/b5]e [Dmadd9]f", "Am Cmaj7 Bdim7 Fmaj7 Bm7b5 Dm(add9)"),
    ("[Am]a [Cmaj7]b [Bdim7]c [Fmaj7]d [Bm7b5]e [Dm(add9)]f", "Ami Cma7 Bo7 F∆ Bm7/b5 Dmadd9"),
  )

  var user = Typist.opening(played)
  user.press("{ctrl('o')}{ctrl('u')}{known}")
  expect user.sees("none 6 of 6 best")
}

// The row that's marked as best, for a song of this chord and E, if she knows that one, D and E.
fn advice(played: Str, known: Str) -> Text {
  var user = Typist.opening("[{played}]one [E]two")
  user.press("{ctrl('o')}{ctrl('u')}{known} D E")
  expect user.lyric() == "[{played}]one [E]two" and not user.sees("Not a chord")
  ["2 2 of 2 best", "none 1 of 2 best"].first_where(row => user.sees(row)) else "another"
}

test "she knows a chord, however the song and her list spell it" {
  (played, known) = each(
    ("B9sus", "A9sus4"),
    ("B13sus4", "A13sus"),
    ("Bm6/9", "Am6add9"),
    ("Bmaj6", "A6"),
    ("BM6/9", "A6add9"),
    ("B+9", "A9#5"),
    ("Bmaj7#5", "A+maj7"),
    ("B7b9#5", "A7#5b9"),
    ("B+7b9", "A7(b9,#5)"),
  )

  expect advice(played, known) == "2 2 of 2 best"
}

test "she doesn't know a chord that has other notes, however alike their names are" {
  (played, known) = each(
    ("B9", "Aadd9"),
    ("B7sus2", "A7sus"),
    ("Bm6/9", "A6add9"),
    ("Bmaj7", "A7"),
    ("B7+9", "A9#5"),
  )

  expect advice(played, known) == "none 1 of 2 best"
}

test "a number in brackets isn't an added note, and maj6 is 6 within any name" {
  (played, known, fret) = each(
    ("B(9)", "A9", 2),
    ("B7M(6)", "A7(6)", 2),
    ("BΔ6", "A6", 2),
    ("B(9)", "Aadd9", 0),
    ("B7M", "Amaj7", 0),
  )

  var user = Typist.opening("[{played}]one [E]two")
  user.app.known_chords = "{known} D E"
  user.press("{ctrl('o')}\r")
  expect user.app.mode is :writing and user.app.editor.song.capo == fret
}
