import ./note { Note }
import ./notation { chord_named }
import ./song { Song }

fn chords_named(names: Str) -> List<Chord> { names.words().map(name => chord_named(name)) }

fn song_of(chords: [Chord]) -> Song { Song { cells: chords.map(chord => :waiting(chord)) } }

fn best(names: Str, known: Str) -> Fret {
  best_fret(song_of(chords_named(names)).sounds(), shapes_of(chords_named(known)))
}

test "a song in a hard key gets a capo, and one in an easy key doesn't" {
  expect best("Bb Eb F Gm", "G C D Em") == 3 and best("G C D Em", "G C D Em") == 0
  expect best("F#m A E B7", "Em G D A7") == 2
}

test "a tie goes to the lowest fret, even if no chord is known" {
  expect best("Eb Ab Bb", "C D F G A") == 1
  expect best("Eb", "") == 0 and best("", "G") == 0
}

test "a chord counts once, however often it's played and however it's written" {
  expect best("Ab Ab G# Abmaj Ab/C Bm F#m", "G Am Em") == 2
  expect shapes_of(chords_named("A#m Bbmin Bb-/F C(add9) Cadd9")).size == 2
}

test "knowing a chord isn't knowing its minor or its seventh" { expect best("Am A7 B", "A") == 2 }

fn chords_from(parts: [(Note, Bool)]) -> List<Chord> {
  parts.map(((root, is_minor)) => Chord { root, quality: if is_minor { "m" } else { "" } })
}

// This counts what the sheet would show with the capo on each fret.
test "no fret shows more known chords than the best" (
  played: List<(Note, Bool)>,
  learned: List<(Note, Bool)>,
  capo: Fret,
) {
  song = Song { ..song_of(chords_from(played)), capo }
  counts = List.filled_by(12, fret => {
    shown = song.with_capo(fret).chords().map(chord => (chord.root.pitch(), chord.quality == "m"))
    Set.of(shown).count(each => learned.any(((root, is_minor)) => (root.pitch(), is_minor) == each))
  })

  expect counts.find(counts.max() else 0)
    == best_fret(song.sounds(), shapes_of(chords_from(learned)))
}

test "a list of known chords may have commas in it" {
  (shapes, mistakes) = read_known(" G,C, A7(#9,b13), x ")
  expect shapes == shapes_of(chords_named("G C A7#9,b13")) and mistakes == ["x"]
}
