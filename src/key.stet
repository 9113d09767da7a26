// Keys: which one a song is in, and how notes are written in it.
import ./chord { Chord, Triad }
import ./note { Note, Pitch, moved_by, spell }

pub data Key { tonic: Note, is_minor: Bool = false }

// The key on this pitch, under its usual name. The major keys run from Db to F# around the circle
// of fifths, and the minor keys from Ebm to G#m.
pub fn Key.on(pitch: Pitch, is_minor: Bool) -> Key {
  claim result.tonic.pitch() == pitch and result.is_minor == is_minor

  Key { tonic: spell(pitch, last_sharp: if is_minor { 8 } else { 6 }), is_minor }
}

pub fn Key.name(self) -> Text {
  if @is_minor { "{@tonic.name()}m" } else { @tonic.name() }
}

pub fn Key.parse(name: Str) -> Key? {
  (tonic, rest) = try note.read_note(name)
  if rest is "" | "m" { Key { tonic, is_minor: rest == "m" } } else { none }
}

pub fn Key.moved(self, semitones: Int) -> Key {
  claim (result.tonic.pitch() - @tonic.pitch() - semitones) % 12 == 0
  claim result.is_minor == @is_minor

  Key.on(moved_by(@tonic.pitch(), semitones), @is_minor)
}

// The number of sharps in the key signature, or of flats if it's negative.
fn Key.signature(self) -> Int {
  @tonic.fifths() - if @is_minor { 3 } else { 0 }
}

// Semitones above the tonic of the major key that has the same signature.
fn Key.degree(self, pitch: Pitch) -> Pitch {
  moved_by(pitch, -@tonic.pitch() - if @is_minor { 3 } else { 0 })
}

// The triad that the scale has on each of its notes.
table triad_on(degree: Pitch) -> Triad? {
  0 or 5 or 7 => :major
  2 or 4 or 9 => :minor
  11          => :diminished
  else        => none
}

// A note of the key's scale is never a sharp in a flat key, or a flat in any other, and a white key
// is never written as E#, B#, Fb or Cb. This is worded from theory, and not from `signature`.
pub spec fn suits(note: Note, key: Key) -> Bool {
  step = (note.pitch() - key.tonic.pitch() + 12) % 12
  is_in_scale = if key.is_minor {
    step is 0 | 2 | 3 | 5 | 7 | 8 | 10
  } else {
    step is 0 | 2 | 4 | 5 | 7 | 9 | 11
  }

  has_flats = match key.tonic.accidental {
    :flat => true
    :sharp => false
    :plain => key.tonic.natural is :f or (key.is_minor and key.tonic.natural is :d | :g | :c)
  }

  (note.accidental is :plain) == (note.pitch() is 0 | 2 | 4 | 5 | 7 | 9 | 11)
    and if is_in_scale {
      note.accidental != if has_flats { :sharp } else { :flat }
    }
}

// `after` is the same kind of chord as `before`, with its root and its bass that much higher.
pub spec fn is_moved(before: Chord, after: Chord, semitones: Int) -> Bool {
  after.quality == before.quality
    and (after.root.pitch() - before.root.pitch() - semitones) % 12 == 0
    and match (before.bass, after.bass) {
      (some(was), some(now)) => (now.pitch() - was.pitch() - semitones) % 12 == 0
      (none, none) => true
      else => false
    }
}

pub spec fn chord_suits(chord: Chord, key: Key) -> Bool {
  suits(chord.root, key) and if chord.bass is some(bass) { suits(bass, key) }
}

// Moves a chord by some semitones, and writes it for `key`, the key that it arrives in.
pub fn transpose(chord: Chord, semitones: Int, key: Key) -> Chord {
  claim is_moved(chord, result, semitones) and chord_suits(result, key)

  // Outside the scale, a major chord is usually borrowed from the flat side, as Ab is in C, and a
  // minor or diminished one usually leads upward, as G#dim does.
  lean = if chord.triad() is :minor | :diminished { 9 } else { 6 }
  root = spell(moved_by(chord.root.pitch(), semitones), last_sharp: key.signature() + lean)
  bass = chord.bass.map(note => spell_bass(moved_by(note.pitch(), semitones), root, key))
  Chord { root, quality: chord.quality, bass }
}

// A bass note that's outside the scale follows its own chord, so that F has A/C# and not A/Db.
fn spell_bass(pitch: Pitch, root: Note, key: Key) -> Note {
  center = if triad_on(key.degree(pitch)) is none { root.fifths() } else { key.signature() }
  spell(pitch, last_sharp: center + 6)
}

// The key that fits these chords best, or none if there are no chords.
pub fn guess(chords: [Chord]) -> Key? {
  claim (result is none) == chords.is_empty()

  (first, last) = (try chords.first(), try chords.last())
  triads = Set.of(chords.map(chord => (chord.root.pitch(), chord.triad()))).keys()

  // Counting up from the first chord settles a tie the same way in whatever key the song is.
  keys = List.filled_by(24, i => Key.on(moved_by(first.root.pitch(), i / 2), i % 2 == 1))
  best = keys.max_by(key => {
    2 * triads.count(((root, triad)) => key.has_triad(root, triad))
      + (if key.is_home(first) { 3 } else { 0 })
      + if key.is_home(last) { 2 } else { 0 }
  }) else panic("there are 24 keys")

  // A song that's written in Gb isn't said to be in F#.
  home = chords.first_where(chord => best.is_home(chord)) else return best
  Key { ..best, tonic: home.root }
}

fn Key.has_triad(self, root: Pitch, triad: Triad) -> Bool {
  usual = triad_on(@degree(root)) else return false
  is_dominant = root == moved_by(@tonic.pitch(), 7)
  triad == usual or triad is :no_third or (is_dominant and triad is :major)
}

fn Key.is_home(self, chord: Chord) -> Bool {
  chord.root.pitch() == @tonic.pitch() and @has_triad(chord.root.pitch(), chord.triad())
}
