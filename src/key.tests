import ./notation { chord_named, chords_named }

fn guessed(names: Str) -> Text? { guess(chords_named(names)).map(key => key.name()) }

fn moved(names: Str, semitones: Int) -> Text {
  key = guess(chords_named(names)) else panic("there are chords")
  chords_named(names)
    .map(chord => transpose(chord, semitones, key.moved(semitones)).name())
    .join(" ")
}

test "each key has its usual name" {
  expect List.filled_by(12, pitch => Key.on(pitch, false).name()).join(" ")
    == "C Db D Eb E F F# G Ab A Bb B"
  expect List.filled_by(12, pitch => Key.on(pitch, true).name()).join(" ")
    == "Cm C#m Dm Ebm Em Fm F#m Gm G#m Am Bbm Bm"
}

test "the keys of well-known songs are found" {
  expect guessed("G G7 C G Em D G") == "G"       // Amazing Grace
  expect guessed("Am C D F Am C E7 Am") == "Am"  // The House of the Rising Sun
  expect guessed("A7 D7 A7 E7 D7 A7 E7") == "A"  // a blues
  expect guessed("C E7 Am F G C E7 Am F G") == "C"
  expect guessed("F G C") == "C" and guessed("Gb Cb Db Gb") == "Gb"
  expect guessed("Dsus4") == "D" and guessed("") is none
}

test "a flat key gets flats, and a sharp key gets sharps" {
  expect moved("G Bm C D/F# Em G", 1) == "Ab Cm Db Eb/G Fm Ab"
  expect moved("G Bm C D/F# Em G", -3) == "E G#m A B/D# C#m E"
  expect moved("G Bm C D/F# Em G", -2) == "F Am Bb C/E Dm F"
  expect moved("Am F G E7 Am", 5) == "Dm Bb C A7 Dm"
  expect moved("Am F G E7 Am", 4) == "C#m A B G#7 C#m"
}

test "notes from outside the key are written as a musician would" {
  expect moved("C E/G# F G C", 5) == "F A/C# Bb C F"
  expect moved("C F Ab Bb G C", 2) == "D G Bb C A D"
  expect moved("C C#dim Dm G C", 5) == "F F#dim Gm C F"
  expect moved("Am Am/G# Am/G E7 Am", -2) == "Gm Gm/F# Gm/F D7 Gm"
}

// Writes each chord for a key, at the pitch that it has.
fn spelled_in(key_name: Str, names: Str) -> Text {
  key = Key.parse(key_name) else panic("it's a key")
  chords_named(names).map(chord => transpose(chord, 0, key).name()).join(" ")
}

test "each black key is written for its place in the key, under a major chord and a minor one" {
  cases: List<(Str, Str, Str)> = [
    ("Ab Fm", "Db Eb Gb Ab Bb", "Dbm Ebm Gbm Abm Bbm"),
    ("Eb Cm", "Db Eb Gb Ab Bb", "Dbm Ebm F#m Abm Bbm"),
    ("Bb Gm", "Db Eb Gb Ab Bb", "C#m Ebm F#m Abm Bbm"),
    ("F Dm", "Db Eb Gb Ab Bb", "C#m Ebm F#m G#m Bbm"),
    ("C Am", "Db Eb F# Ab Bb", "C#m D#m F#m G#m Bbm"),
    ("G Em", "C# Eb F# Ab Bb", "C#m D#m F#m G#m A#m"),
    ("D Bm", "C# Eb F# G# Bb", "C#m D#m F#m G#m A#m"),
    ("A F#m", "C# D# F# G# Bb", "C#m D#m F#m G#m A#m"),
    ("E C#m", "C# D# F# G# A#", "C#m D#m F#m G#m A#m"),
  ]

  for (keys, majors, minors) in cases {
    for key in keys.words() {
      expect (key, spelled_in(key, "C# D# F# G# A#")) == (key, majors)
      expect (key, spelled_in(key, "Dbm Ebm Gbm Abm Bbm")) == (key, minors)
    }
  }
}

test "a chord's own third or fifth in the bass is written as that" {
  expect spelled_in("C", "A/Db Cm/D# B/Eb Fm/G# Bm/Gb") == "A/C# Cm/Eb B/D# Fm/Ab Bm/F#"
  expect spelled_in("C", "Adim/D# Dm7b5/G# C7b5/F#") == "Adim/Eb Dm7b5/Ab C7b5/Gb"
  expect spelled_in("C", "C+/Ab Faug/Db G7#5/Eb") == "C+/G# Faug/C# G7#5/D#"
  expect spelled_in("C", "Am7-5/D# C7+5/Ab") == "Am7-5/Eb C7+5/G#"
}

test "a white key is written plainly, even in F# and Ebm" {
  expect moved("G D/F# G", -1) == "F# C#/F F#" and moved("Em C Em", -1) == "Ebm B Ebm"
}

test "the guess moves with the song" (parts: List<(Note, u8)>, semitones: Pitch) {
  qualities = ["", "m", "dim", "sus4"]
  chords = parts.map(((root, kind)) => chord_named("{root.name()}{qualities[kind % 4]}"))
  if guess(chords) is some(key) {
    target = key.moved(semitones)
    expect guess(chords.map(chord => transpose(chord, semitones, target))) == target
  }
}
