// Chord names, such as G, F#m7 and D/F#.
import ./note { Accidental, Note, read_note }
import ./quality { Quality, Triad, fifth_of, read_quality, triad_of, usual_spelling }

pub data Chord { root: Note, quality: Quality = "", bass: Note? = none }

// Returns none if `name` isn't a chord's name. The notes may be in lower case.
pub fn Chord.parse(name: Str) -> Chord? {
  (root, rest) = try read_note(name)
  (quality, bass) = split_off_bass(rest)
  Chord { root, quality: try read_quality(quality), bass }
}

// Among words, a chord's name has to start with a capital, so that "a" and "am" are sung.
pub fn Chord.parse_capitalized(name: Str) -> Chord? {
  if name.bytes is ['A'..='G', ..] { Chord.parse(name) } else { none }
}

fn split_off_bass(text: Str) -> (Str, Note?) {
  (before, after) = text.cut_last('/')
  if after is some(name) and read_note(name) is some((bass, "")) { return (before, bass) }
  (text, none)
}

pub fn Chord.name(self) -> Text {
  var name = "{@root.name()}{@quality}"
  if @bass is some(bass) { name.add("/{bass.name()}") }
  name
}

// Go by these three to tell what kind of chord it is, since `quality` is just as it was typed.
pub fn Chord.usual_quality(self) -> Text { usual_spelling(@quality) }

pub fn Chord.triad(self) -> Triad { triad_of(@quality) }

pub fn Chord.fifth(self) -> Accidental { fifth_of(@quality) }
