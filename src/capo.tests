import ./note { Note }
import ./notation { chords_named }
import ./song { Song }

fn song_of_chords(chords: [Chord]) -> Song { Song { cells: chords.map(chord => :waiting(chord)) } }

fn best(names: Str, known: Str) -> Fret {
  best_fret(song_of_chords(chords_named(names)).sounds(), shapes_of(chords_named(known)))
}

test "a song in a hard key gets a capo, and one in an easy key doesn't" {
  expect best("Bb Eb F Gm", "G C D Em") == 3 and best("G C D Em", "G C D Em") == 0
  expect best("F#m A E B7", "Em G D A7") == 2
}

test "a tie goes to the lowest fret, even if no chord is known" {
  expect best("Eb Ab Bb", "C D F G A") == 1
  expect best("Eb", "") == 0 and best("", "G") == 0
}

test "a chord counts once, however often it's played and however it's written" {
  expect best("Ab Ab G# Abmaj Ab/C Bm F#m", "G Am Em") == 2
  expect shapes_of(chords_named("A#m Bbmin Bb-/F C(add9) Cadd9")).size == 2
}

test "knowing a chord isn't knowing its minor or its seventh" { expect best("Am A7 B", "A") == 2 }

test "a songbook's - and + count as a flat and a sharp" {
  expect best("C#m7-5", "Bm7b5") == 2 and best("F7+5", "E7#5") == 1
}

// The ways to write each kind of chord.
table Kind           | spellings: Str {
  major              | "C Cmaj CM CMaj Cma CMA CMAJ"
  minor              | "Cm Cmin C- Cmi CMin"
  seventh            | "C7 C(7)"
  minor_seventh      | "Cm7 Cmin7 C-7 Cmi7 CMin7"
  major_seventh      | "Cmaj7 CM7 CMaj7 CΔ CΔ7 Cma7 CMA7 CMAJ7 C△ C∆ C△7 C∆7"
  minor_sixth        | "Cm6 Cmin6 C-6"
  major_ninth        | "Cmaj9 CM9 CMaj9 CΔ9"
  minor_major        | "Cm(maj7) CmM7 CminMaj7 C-Δ7 CmΔ Cm(Δ) Cmima7 Cmi(△) CMinMAJ7"
  diminished         | "Cdim C° Cmb5 Cm(b5) Cm-5 Cº Cmib5"
  diminished_seventh | "Cdim7 C°7 Cº7 Co7"
  half_diminished    | "Cm7b5 Cø Cø7 Cmin7b5 Cm7(b5) C-7b5 Cm7-5 Cm7(-5) C-7-5 CØ CØ7 Cm7/b5"
  augmented          | "Caug C+ C+5 C(#5) C(+5)"
  augmented_seventh  | "Caug7 C+7 C7#5 C7+5 C7(#5) C7aug C7+ C7/#5"
  flat_fifth         | "C(b5) C(-5)"
  flat_ninth         | "C7b9 C7-9 C7(b9) C7/b9 C7/♭9"
  sharp_ninth        | "C7#9 C7+9 C7(+9)"
  two_altered        | "C7#9b13 C7(#9,b13) C7(+9)(-13) C7/#9/b13"
  six_nine           | "C6/9 C69 C6add9 C6(9)"
  suspended          | "Csus4 Csus"
  suspended_second   | "Csus2"
  suspended_seventh  | "C7sus4 C7sus Csus7"
  added_ninth        | "Cadd9 C(add9)"
  minor_added_ninth  | "Cmadd9 Cm(add9) Cmiadd9"
  minor_six_nine     | "Cm6/9 Cm69 Cm6(9) Cmi6/9"
  seven_nine         | "C7(9) C7/9"
  augmented_ninth    | "C9#5 C+9 Caug9 C9+ C9aug"
  augmented_altered  | "C7#5b9 C7b9+ C7+b9 C7+(b9) C7aug(b9) C+7-9 C+7#5b9"
  three_altered      | "C7b9#11b13 C7b13b9#11 C7(#11,b13,b9)"
  altered_thirteenth | "C7(b9,13) C7(13,b9)"
  sharp_ninth_after  | "C7(9+) C7(9#)"
  sharp_fifth_nine   | "C7(9,#5) C7+(9)"
  suspended_ninth    | "Csus9 Csus(9) Csus4(9)"
  flat_six_nine      | "Cmb6/9 Cmb6add9"
  ninth_flat_six     | "Cm9b6"
  no_third           | "C7no3 C7(no3) C7omit3 C7(omit3)"
}

test "two spellings are one shape just if they're the same kind of chord" {
  (first, second) = (each(Kind.all), each(Kind.all))
  for a in chords_named(first.spellings) {
    for b in chords_named(second.spellings) {
      expect (a.name(), b.name(), Shape.of(a) == Shape.of(b))
        == (a.name(), b.name(), first == second)
    }
  }
}

test "every spelling of a chord has the same triad and the same fifth" {
  ways = chords_named(each(Kind.all).spellings)
  for way in ways {
    expect (way.name(), way.triad(), way.fifth()) == (way.name(), ways[0].triad(), ways[0].fifth())
  }
}

data Sample { root: Note, kind: Kind, spelling: u8, bass: Note? }

fn Sample.chord(self) -> Chord {
  ways = chords_named(@kind.spellings)
  Chord { root: @root, quality: ways[@spelling % ways.size].quality, bass: @bass }
}

fn kind_of(chord: Chord) -> Kind {
  Kind.all.first_where(
    kind => chords_named(kind.spellings).any(way => way.quality == chord.quality)
  ) else panic("it was made from a Kind")
}

// This counts what the sheet would show with the capo on each fret. Chords that are drawn apart
// seldom match, so she also knows each one that has a fret beside it, as it's played there.
test "no fret shows more known chords than the best" (
  played: List<(Sample, Fret?)>,
  others: List<Sample>,
  capo: Fret,
) {
  song = Song { ..song_of_chords(played.map(each => each.0.chord())), capo }
  var learned = copy others
  for (sample, at) in played {
    fret = at else continue
    root = note.spell(moved_by(sample.root.pitch(), capo - fret), last_sharp: 6)
    learned.push(Sample { root, kind: sample.kind, spelling: sample.spelling +% 1, bass: none })
  }

  counts = List.filled_by(12, fret => {
    shown = song.with_capo(fret).chords().map(chord => (chord.root.pitch(), kind_of(chord)))
    Set.of(shown).count(each => learned.any(sample => (sample.root.pitch(), sample.kind) == each))
  })

  (known, mistakes) = read_known(learned.map(sample => sample.chord().name()).join(" "))
  sounds = song.summary().sounds()
  expect mistakes.is_empty()
  expect counts == List.filled_by(12, fret => known_count(sounds, known, fret))
  expect counts.find(counts.max() else 0) == best_fret(sounds, known)
}

test "a list of known chords may have commas in it" {
  (shapes, mistakes) = read_known(" G,C, A7(#9,b13), x ")
  expect shapes == shapes_of(chords_named("G C A7#9,b13")) and mistakes == ["x"]
}

test "one chord with brackets doesn't spoil a list that has only commas" {
  expect read_known("G,C(add9),D").0 == shapes_of(chords_named("G Cadd9 D"))
}

table Separator | text: Str {
  space         | " "
  comma         | ","
  both          | ", "
  no_break      | "\u{a0}"
}

test "every chord in the list counts, whatever is between them" (items: List<(Sample, Separator)>) {
  (shapes, mistakes) =
    read_known(items.map(((sample, after)) => "{sample.chord().name()}{after.text}").join(""))
  expect mistakes.is_empty() and shapes == items.map(item => Shape.of(item.0.chord()))
}
