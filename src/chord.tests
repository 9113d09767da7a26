fn tidied(name: Str) -> Text? { Chord.parse(name).map(chord => chord.name()) }

test "a chord's name reads back as it was written" {
  name = each("G", "F#m", "Bb", "Bbm7b5", "Cmaj7", "Dsus4", "A7(#9,b13)", "D/F#", "C6/9", "C6/9/E")
  expect tidied(name) == name
}

test "a name is split into its root, quality and bass note" {
  chord = Chord.parse("Ebm7/Db") else panic("it's a chord")
  expect chord.root.pitch() == 3 and chord.quality == "m7"
  expect chord.bass.map(bass => bass.pitch()) == 1
}

test "notes may be typed in lower case, or with real sharps and flats" {
  expect tidied("am") == "Am" and tidied("bb") == "Bb" and tidied("d/f#") == "D/F#"
  expect tidied("B♭7♯9") == "Bb7#9"
}

test "other words aren't chords" {
  name = each("", "H", "Chorus", "Bridge", "Amen", "G ", "G/", "G/H", "G/Bm", "é", "Bbb", "C#b5")
  expect Chord.parse(name) is none
}
