// Notes as they sound, and as they're written.

// Semitones above C. Chord names have no octave.
pub type Pitch = Int where 0 <= it < 12

pub fn moved_by(pitch: Pitch, semitones: Int) -> Pitch {
  claim (result - pitch - semitones) % 12 == 0

  (pitch + semitones.floor_mod(12)) % 12
}

// A note's letter, which is a white key on a piano.
pub table Natural | symbol: Str | pitch: Pitch {
  c               | "C"         | 0
  d               | "D"         | 2
  e               | "E"         | 4
  f               | "F"         | 5
  g               | "G"         | 7
  a               | "A"         | 9
  b               | "B"         | 11
}

pub table Accidental | symbol: Str | semitones: Int {
  flat               | "b"         | -1
  plain              | ""          | 0
  sharp              | "#"         | 1
}

pub data Note { natural: Natural, accidental: Accidental = :plain }

pub fn Note.pitch(self) -> Pitch { moved_by(@natural.pitch, @accidental.semitones) }

pub fn Note.name(self) -> Text { "{@natural.symbol}{@accidental.symbol}" }

// Reads the note at the start of `text`, in either case, and returns it with the text after it.
pub fn read_note(text: Str) -> (Note, Str)? {
  first = try text.get(0)
  natural = try Natural.all.first_where(each => each.symbol[0] == first.upper_ascii())
  rest = text[1..]
  if (rest.strip_prefix("#") else rest.strip_prefix("♯")) is some(after) {
    return (Note { natural, accidental: :sharp }, after)
  }

  if (rest.strip_prefix("b") else rest.strip_prefix("♭")) is some(after) {
    return (Note { natural, accidental: :flat }, after)
  }

  (Note { natural }, rest)
}
