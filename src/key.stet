// Keys: which one a song is in, and how notes are written in it.
import ./chord { Chord }
import ./note { Accidental, Note, Pitch, moved_by, spell }
import ./quality { Triad }

pub data Key { tonic: Note, is_minor: Bool = false }

// The key on this pitch, under its usual name. The major keys run from Db to F# around the circle
// of fifths, and the minor keys from Ebm to G#m.
pub fn Key.on(pitch: Pitch, is_minor: Bool) -> Key {
  claim result.tonic.pitch() == pitch and result.is_minor == is_minor and has_usual_name(result)

  Key { tonic: spell(pitch, last_sharp: if is_minor { 8 } else { 6 }), is_minor }
}

// The keys on black notes are Db, Eb, F#, Ab and Bb, and C#m, Ebm, F#m, G#m and Bbm.
pub spec fn has_usual_name(key: Key) -> Bool {
  key.tonic.accidental == match key.tonic.pitch() {
    1 | 8 => if key.is_minor { :sharp } else { :flat }
    3 | 10 => :flat
    6 => :sharp
    else => :plain
  }
}

pub fn Key.name(self) -> Text {
  if @is_minor { "{@tonic.name()}m" } else { @tonic.name() }
}

pub fn Key.parse(name: Str) -> Key? {
  (tonic, rest) = try note.read_note(name)
  if rest is "" | "m" { Key { tonic, is_minor: rest == "m" } } else { none }
}

pub fn Key.moved(self, semitones: Int) -> Key {
  claim (result.tonic.pitch() - @tonic.pitch() - semitones) % 12 == 0
  claim result.is_minor == @is_minor and has_usual_name(result)

  Key.on(moved_by(@tonic.pitch(), semitones), @is_minor)
}

// The number of sharps in the key signature, or of flats if it's negative.
fn Key.signature(self) -> Int {
  @tonic.fifths() - if @is_minor { 3 } else { 0 }
}

// Semitones above the tonic of the major key that has the same signature.
fn Key.degree(self, pitch: Pitch) -> Pitch {
  moved_by(pitch, -@tonic.pitch() - if @is_minor { 3 } else { 0 })
}

// The triad that the scale has on each of its notes.
table triad_on(degree: Pitch) -> Triad? {
  0 or 5 or 7 => :major
  2 or 4 or 9 => :minor
  11          => :diminished
  else        => none
}

spec fn semitones_between(low: Note, high: Note) -> Int { (high.pitch() - low.pitch() + 12) % 12 }

spec fn is_in_scale(note: Note, key: Key) -> Bool {
  step = semitones_between(key.tonic, note)
  if key.is_minor { step is 0 | 2 | 3 | 5 | 7 | 8 | 10 } else { step is 0 | 2 | 4 | 5 | 7 | 9 | 11 }
}

// A note of the key's scale is never a sharp in a flat key, or a flat in any other, and a white key
// is never written as E#, B#, Fb or Cb. This is worded from theory, and not from `signature`.
pub spec fn suits(note: Note, key: Key) -> Bool {
  has_flats = match key.tonic.accidental {
    :flat => true
    :sharp => false
    :plain => key.tonic.natural is :f or (key.is_minor and key.tonic.natural is :d | :g | :c)
  }

  (note.accidental is :plain) == (note.pitch() is 0 | 2 | 4 | 5 | 7 | 9 | 11)
    and if is_in_scale(note, key) {
      note.accidental != if has_flats { :sharp } else { :flat }
    }
}

// `after` is the same kind of chord as `before`, with its root and its bass that much higher.
pub spec fn is_moved(before: Chord, after: Chord, semitones: Int) -> Bool {
  after.quality == before.quality
    and (after.root.pitch() - before.root.pitch() - semitones) % 12 == 0
    and match (before.bass, after.bass) {
      (some(was), some(now)) => (now.pitch() - was.pitch() - semitones) % 12 == 0
      (none, none) => true
      else => false
    }
}

// A black key outside the scale, which `suits` leaves free to be a sharp or a flat.
spec fn is_chromatic(note: Note, key: Key) -> Bool {
  note.accidental is not :plain and not is_in_scale(note, key)
}

// In C or Am, such a root is F# or Bb. The other three are C#, D# and G# under a minor or a
// diminished chord, and Db, Eb and Ab under any other. Every key follows that pattern.
spec fn root_fits_role(chord: Chord, key: Key) -> Bool {
  step = (semitones_between(key.tonic, chord.root) + if key.is_minor { 9 } else { 0 }) % 12
  is_raised = step == 6 or (step != 10 and chord.triad() is :minor | :diminished)
  (chord.root.accidental is :sharp) == is_raised
}

// Such a bass note has the letter of its interval above the root, so a third is two letters up.
spec fn bass_fits_role(bass: Note, root: Note, fifth: Accidental) -> Bool {
  interval = (Int(bass.natural) - Int(root.natural) + 7) % 7 + 1
  interval == match semitones_between(root, bass) {
    0 => 1
    1 | 2 => 2
    3 | 4 => 3
    5 => 4
    6 => if fifth is :flat { 5 } else { 4 }
    7 => 5
    8 => if fifth is :sharp { 5 } else { 6 }
    9 => 6
    else => 7
  }
}

// Roles are only given for the keys that a song can be shifted into.
pub spec fn chord_suits(chord: Chord, key: Key) -> Bool {
  suits(chord.root, key)
    and (if has_usual_name(key) and is_chromatic(chord.root, key) { root_fits_role(chord, key) })
    and if chord.bass is some(bass) {
      suits(bass, key)
        and if has_usual_name(key) and is_chromatic(bass, key) {
          bass_fits_role(bass, chord.root, chord.fifth())
        }
    }
}

// Moves a chord by some semitones, and writes it for `key`, the key that it arrives in.
pub fn transpose(chord: Chord, semitones: Int, key: Key) -> Chord {
  claim is_moved(chord, result, semitones) and chord_suits(result, key)

  // Outside the scale, a major chord is usually borrowed from the flat side, as Ab is in C, and a
  // minor or diminished one usually leads upward, as G#dim does.
  lean = if chord.triad() is :minor | :diminished { 9 } else { 6 }
  root = spell(moved_by(chord.root.pitch(), semitones), last_sharp: key.signature() + lean)
  bass =
    chord.bass.map(note => spell_bass(moved_by(note.pitch(), semitones), root, chord.fifth(), key))
  Chord { root, quality: chord.quality, bass }
}

// A bass note that's outside the scale follows its own chord, so that F has A/C# and not A/Db.
fn spell_bass(pitch: Pitch, root: Note, fifth: Accidental, key: Key) -> Note {
  // No root is sharper than D# is in C. The raised fifth of A# would need a double sharp.
  spec is_usual_root =
    suits(root, key) and (root.accidental is :plain or root.fifths() <= key.signature() + 9)
  claim result.pitch() == pitch and suits(result, key)
  claim if has_usual_name(key) and is_usual_root and is_chromatic(result, key) {
    bass_fits_role(result, root, fifth)
  }

  if triad_on(key.degree(pitch)) is not none {
    return spell(pitch, last_sharp: key.signature() + 6)
  }

  spell(pitch, last_sharp: root.fifths() + bass_lean(moved_by(pitch, -root.pitch()), fifth))
}

// How far past its root in the line of fifths a bass note may be. A chord's own fifth is written as
// a fifth, as in Adim/Eb and C+/G#.
table bass_lean(interval: Pitch, fifth: Accidental) -> Int {
  6 | :flat  => 5
  8 | :sharp => 8
  _ | _      => 6
}

// The key that fits these chords best, or none if there are no chords.
pub fn guess(chords: [Chord]) -> Key? {
  claim (result is none) == chords.is_empty()
  claim if result is some(key) {
    has_usual_name(key) or any chord in chords { chord.root == key.tonic }
  }

  first = try chords.first()
  best = best_fit(outline_of(chords, first.root.pitch())).moved(first.root.pitch())

  // A song that's written in Gb isn't said to be in F#.
  home =
    chords.first_where(chord => best.is_home(chord.root.pitch(), chord.triad())) else return best
  Key { ..best, tonic: home.root }
}

// Each chord's triad, with its root counted up from `start`. A song has the same outline in every
// key, so even a tie between two keys is settled the same way.
fn outline_of(chords: [Chord], start: Pitch) -> List<(Pitch, Triad)> {
  chords.map(chord => (moved_by(chord.root.pitch(), -start), chord.triad()))
}

fn best_fit(outline: [(Pitch, Triad)]) -> Key {
  require not outline.is_empty()

  (first, last) = (outline[0], outline[outline.size - 1])
  triads = Set.of(outline).keys()
  keys = List.filled_by(24, i => Key.on(i / 2, i % 2 == 1))
  keys.max_by(key => {
    2 * triads.count(((root, triad)) => key.has_triad(root, triad))
      + (if key.is_home(first.0, first.1) { 3 } else { 0 })
      + if key.is_home(last.0, last.1) { 2 } else { 0 }
  }) else panic("there are 24 keys")
}

fn Key.has_triad(self, root: Pitch, triad: Triad) -> Bool {
  usual = triad_on(@degree(root)) else return false
  is_dominant = root == moved_by(@tonic.pitch(), 7)
  triad == usual or triad is :no_third or (is_dominant and triad is :major)
}

fn Key.is_home(self, root: Pitch, triad: Triad) -> Bool {
  root == @tonic.pitch() and @has_triad(root, triad)
}

// Chords that have been moved, and written for their new key, are found to be in that key.
pub proof fn guess_follows(before: [Chord], after: [Chord], semitones: Int, from: Key) {
  require guess(before) == from and after.size == before.size
  require every i in 0..before.size {
    is_moved(before[i], after[i], semitones) and suits(after[i].root, from.moved(semitones))
  }

  claim guess(after) == from.moved(semitones)

  same_outline(before, after, semitones)

  spec target = from.moved(semitones)
  spec fit = best_fit(outline_of(before, before[0].root.pitch()))
  prove from.is_minor == fit.is_minor
    and (from.tonic.pitch() - fit.tonic.pitch() - before[0].root.pitch()) % 12 == 0

  // There are still chords, so there's a guess.
  prove guess(after) is not none
  if guess(after) is some(found) {
    prove found.is_minor == fit.is_minor
      and (found.tonic.pitch() - fit.tonic.pitch() - after[0].root.pitch()) % 12 == 0
    prove (after[0].root.pitch() - before[0].root.pitch() - semitones) % 12 == 0
    prove found.is_minor == target.is_minor and found.tonic.pitch() == target.tonic.pitch()

    // Its name is the usual one, or that of a root which was spelled for the new key.
    prove has_usual_name(found) or suits(found.tonic, target)
    has_one_name(found, target)
  }
}

proof fn same_outline(before: [Chord], after: [Chord], semitones: Int) {
  require after.size == before.size > 0
  require every i in 0..before.size { is_moved(before[i], after[i], semitones) }

  spec was = before[0].root.pitch()
  spec now = after[0].root.pitch()
  claim outline_of(after, now) == outline_of(before, was)

  prove every i in 0..before.size {
    moved_by(after[i].root.pitch(), -now) == moved_by(before[i].root.pitch(), -was)
  }
}

proof fn has_one_name(key: Key, usual: Key) {
  require has_usual_name(usual) and (has_usual_name(key) or suits(key.tonic, usual))
  require key.is_minor == usual.is_minor and key.tonic.pitch() == usual.tonic.pitch()
  claim key == usual
}
