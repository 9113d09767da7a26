import ./chord { Chord }
import ./note { Note }

test "any notes read back with any quality" (root: Note, words: List<u8>, bass: Note?) {
  text = words.map(word => all_words[word % all_words.size].typed).join("")
  if Quality.of(text) is some(quality) {
    chord = Chord { root, quality, bass }
    expect Chord.parse(chord.name()) == chord
  }
}

// The claims about spelling take a chord's triad and fifth from these two functions.
test "a chord's triad and its fifth are read from its quality" {
  cases: List<(Str, Triad, Accidental)> = [
    ("C Cmaj7 CM7 CΔ C7 C6/9 Cadd9 C7b9 C7#11", :major, :plain),
    ("Cm Cmin C- Cm7 C-7 Cmadd9 Cm(maj7) CmM7", :minor, :plain),
    ("Cdim C° Cdim7 Cø Cm7b5 Cmin7(b5) C-7b5", :diminished, :flat),
    ("C5 Csus Csus2 C7sus4", :no_third, :plain),
    ("C7b5 Cmaj7(b5)", :major, :flat),
    ("Caug C+ C+7 C7aug C7#5 Cmaj7(#5)", :major, :sharp),
  ]

  for (names, triad, fifth) in cases {
    for name in names.words() {
      chord = Chord.parse(name) else panic("{name} is a chord")
      expect (name, chord.triad(), chord.fifth()) == (name, triad, fifth)
    }
  }
}
