import ./notation { notation_of, song_from }

test "transposing moves every chord, and leaves each over its letter" {
  higher = song_from("A[G]mazing [D/F#]grace[Em7]_\n[G]how").transposed(3)
  expect notation_of(higher.cells) == "A[Bb]mazing [F/A]grace[Gm7]_\n[Bb]how"
}

test "going through all twelve keys brings a song back as it was" {
  original = song_from("[D]a[Bm]b[F#7/A#]c[G]d[Bb]e[C]f[A7]g[D]h")
  var current = original
  for _ in 0..12 { current = current.transposed(1) }
  expect current == original
}

test "a song with no chords has no key, and transposing leaves it alone" {
  expect song_from("la").key() is none and song_from("la").transposed(1) == song_from("la")
}

test "a capo changes the chords that are played, and not the key that's heard" {
  clamped = song_from("[Bb]one [Eb]two [F/A]three [Bb]four").with_capo(3)
  expect notation_of(clamped.cells) == "[G]one [C]two [D/F#]three [G]four"
  expect clamped.sounding_key().map(key => key.name()) == "Bb"
  expect notation_of(clamped.with_capo(1).cells) == "[A]one [D]two [E/G#]three [A]four"
}
