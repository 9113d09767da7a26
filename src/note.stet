// Notes as they sound, and as they're written.

// Semitones above C. Chord names have no octave.
pub type Pitch = Int where 0 <= it < 12

pub fn moved_by(pitch: Pitch, semitones: Int) -> Pitch {
  claim (result - pitch - semitones) % 12 == 0

  (pitch + semitones.floor_mod(12)) % 12
}

// A note's letter, which is a white key on a piano.
pub table Natural | symbol: Str | pitch: Pitch | fifths: Int {
  c               | "C"         | 0            | 0
  d               | "D"         | 2            | 2
  e               | "E"         | 4            | 4
  f               | "F"         | 5            | -1
  g               | "G"         | 7            | 1
  a               | "A"         | 9            | 3
  b               | "B"         | 11           | 5
}

pub table Accidental | symbol: Str | semitones: Int {
  flat               | "b"         | -1
  plain              | ""          | 0
  sharp              | "#"         | 1
}

pub data Note { natural: Natural, accidental: Accidental = :plain }

pub fn Note.pitch(self) -> Pitch { moved_by(@natural.pitch, @accidental.semitones) }

pub fn Note.name(self) -> Text { "{@natural.symbol}{@accidental.symbol}" }

// The note's place in the line of fifths, which runs … Eb Bb F C G D A E B F# C# …, with C at 0.
// The scale of a key is seven neighbors in that line.
pub fn Note.fifths(self) -> Int { @natural.fifths + 7 * @accidental.semitones }

table natural_at_or_below(pitch: Pitch) -> Natural {
  0 or 1  => :c
  2 or 3  => :d
  4       => :e
  5 or 6  => :f
  7 or 8  => :g
  9 or 10 => :a
  else    => :b
}

// Writes a black key as a sharp if that's no further along the line of fifths than `last_sharp`,
// and otherwise as a flat.
pub fn spell(pitch: Pitch, last_sharp: Int) -> Note {
  claim result.pitch() == pitch

  below = natural_at_or_below(pitch)
  if below.pitch == pitch { return Note { natural: below } }
  sharp = Note { natural: below, accidental: :sharp }
  if sharp.fifths() <= last_sharp { return sharp }
  Note { natural: natural_at_or_below(pitch + 1), accidental: :flat }
}

// Reads the note at the start of `text`, in either case, and returns it with the text after it.
pub fn read_note(text: Str) -> (Note, Str)? {
  first = try text.get(0)
  natural = try Natural.all.first_where(each => each.symbol[0] == first.upper_ascii())
  rest = text[1..]
  if (rest.strip_prefix("#") else rest.strip_prefix("♯")) is some(after) {
    return (Note { natural, accidental: :sharp }, after)
  }

  if (rest.strip_prefix("b") else rest.strip_prefix("♭")) is some(after) {
    return (Note { natural, accidental: :flat }, after)
  }

  (Note { natural }, rest)
}
