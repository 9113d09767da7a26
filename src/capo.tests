// Which fret is advised, and how the list of known chords is read. Which spellings count as one
// chord is in quality.tests.
import ./chord_kinds { Kind }
import ./note { Note }
import ./notation { chords_named }
import ./song { Song }

fn song_of_chords(chords: [Chord]) -> Song { Song { cells: chords.map(chord => :waiting(chord)) } }

fn best(names: Str, known: Str) -> Fret {
  best_fret(song_of_chords(chords_named(names)).sounds(), shapes_of(chords_named(known)))
}

test "a song in a hard key gets a capo, and one in an easy key doesn't" {
  expect best("Bb Eb F Gm", "G C D Em") == 3 and best("G C D Em", "G C D Em") == 0
  expect best("F#m A E B7", "Em G D A7") == 2
}

test "a tie goes to the lowest fret, even if no chord is known" {
  expect best("Eb Ab Bb", "C D F G A") == 1
  expect best("Eb", "") == 0 and best("", "G") == 0
}

test "a chord counts once, however often it's played and however it's written" {
  expect best("Ab Ab G# Abmaj Ab/C Bm F#m", "G Am Em") == 2
  expect shapes_of(chords_named("A#m Bbmin Bb-/F C(add9) Cadd9")).size == 2
}

test "knowing a chord isn't knowing its minor or its seventh" { expect best("Am A7 B", "A") == 2 }

data Sample { root: Note, kind: Kind, spelling: u8, bass: Note? }

fn Sample.chord(self) -> Chord {
  ways = chords_named(@kind.spellings)
  Chord { root: @root, quality: ways[@spelling % ways.size].quality, bass: @bass }
}

fn kind_of(chord: Chord) -> Kind {
  Kind.all.first_where(
    kind => chords_named(kind.spellings).any(way => way.quality == chord.quality)
  ) else panic("it was made from a Kind")
}

// This counts what the sheet would show with the capo on each fret. Chords that are drawn apart
// seldom match, so she also knows each one that has a fret beside it, as it's played there.
test "no fret shows more known chords than the best" (
  played: List<(Sample, Fret?)>,
  others: List<Sample>,
  capo: Fret,
) {
  song = Song { ..song_of_chords(played.map(each => each.0.chord())), capo }
  var learned = copy others
  for (sample, at) in played {
    fret = at else continue
    root = note.spell(moved_by(sample.root.pitch(), capo - fret), last_sharp: 6)
    learned.push(Sample { root, kind: sample.kind, spelling: sample.spelling +% 1, bass: none })
  }

  counts = List.filled_by(12, fret => {
    shown = song.with_capo(fret).chords().map(chord => (chord.root.pitch(), kind_of(chord)))
    Set.of(shown).count(each => learned.any(sample => (sample.root.pitch(), sample.kind) == each))
  })

  (known, mistakes) = read_known(learned.map(sample => sample.chord().name()).join(" "))
  sounds = song.summary().sounds()
  expect mistakes.is_empty()
  expect counts == List.filled_by(12, fret => known_count(sounds, known, fret))
  expect counts.find(counts.max() else 0) == best_fret(sounds, known)
}

test "a list of known chords may have commas in it" {
  (shapes, mistakes) = read_known(" G,C, A7(#9,b13), x ")
  expect shapes == shapes_of(chords_named("G C A7#9,b13")) and mistakes == ["x"]
}

test "one chord with brackets doesn't spoil a list that has only commas" {
  expect read_known("G,C(add9),D").0 == shapes_of(chords_named("G Cadd9 D"))
}

table Separator | text: Str {
  space         | " "
  comma         | ","
  both          | ", "
  no_break      | "\u{a0}"
}

test "every chord in the list counts, whatever is between them" (items: List<(Sample, Separator)>) {
  (shapes, mistakes) =
    read_known(items.map(((sample, after)) => "{sample.chord().name()}{after.text}").join(""))
  expect mistakes.is_empty() and shapes == items.map(item => Shape.of(item.0.chord()))
}
