fn tidied(name: Str) -> Text? { Chord.parse(name).map(chord => chord.name()) }

test "a chord's name reads back as it was written" {
  name = each("G", "F#m", "Bb", "Bbm7b5", "Cmaj7", "Dsus4", "A7(#9,b13)", "D/F#", "C6/9", "C6/9/E")
  expect tidied(name) == name
}

test "a name is split into its root, quality and bass note" {
  chord = Chord.parse("Ebm7/Db") else panic("it's a chord")
  expect chord.root.pitch() == 3 and chord.quality == "m7"
  expect chord.bass.map(bass => bass.pitch()) == 1
}

test "notes may be typed in lower case, or with real sharps and flats" {
  expect tidied("am") == "Am" and tidied("bb") == "Bb" and tidied("d/f#") == "D/F#"
  expect tidied("B♭7♯9") == "Bb7#9"
}

test "other words aren't chords" {
  name = each("", "H", "Chorus", "Bridge", "Amen", "G ", "G/", "G/H", "G/Bm", "é", "Bbb", "C#b5")
  expect Chord.parse(name) is none
}

test "any notes read back with any quality" (root: Note, words: List<u8>, bass: Note?) {
  text = words.map(word => quality_words[word % quality_words.size]).join("")
  if Quality.of(text) is some(quality) {
    chord = Chord { root, quality, bass }
    expect Chord.parse(chord.name()) == chord
  }
}

// The claims about spelling take a chord's triad and fifth from these two functions.
test "a chord's triad and its fifth are read from its quality" {
  cases: List<(Str, Triad, Accidental)> = [
    ("C Cmaj7 CM7 CΔ C7 C6/9 Cadd9 C7b9 C7#11", :major, :plain),
    ("Cm Cmin C- Cm7 C-7 Cmadd9 Cm(maj7) CmM7", :minor, :plain),
    ("Cdim C° Cdim7 Cø Cm7b5 Cmin7(b5) C-7b5", :diminished, :flat),
    ("C5 Csus Csus2 C7sus4", :no_third, :plain),
    ("C7b5 Cmaj7(b5)", :major, :flat),
    ("Caug C+ C+7 C7aug C7#5 Cmaj7(#5)", :major, :sharp),
  ]

  for (names, triad, fifth) in cases {
    for name in names.words() {
      chord = Chord.parse(name) else panic("{name} is a chord")
      expect (name, chord.triad(), chord.fifth()) == (name, triad, fifth)
    }
  }
}
