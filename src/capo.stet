// Which capo position leaves the most chords that the player knows.
import unicode
import ./chord { Chord }
import ./note { Pitch, moved_by }

// Fret 0 is no capo. The twelfth fret would give the same chords as that.
pub type Fret = Int where 0 <= it < 12

// A chord as the hand knows it: A#m and Bbmin are one shape. The bass note is left out, since a
// player who knows D can play it for D/F#.
pub data Shape { root: Pitch, quality: Text }

pub fn Shape.of(chord: Chord) -> Shape {
  claim result.root == chord.root.pitch() and result.quality == chord.usual_quality()

  Shape { root: chord.root.pitch(), quality: chord.usual_quality() }
}

// The different shapes among these chords.
pub fn shapes_of(chords: [Chord]) -> List<Shape> {
  claim result.all_distinct(shape => shape)
  claim every chord in chords { result.has(Shape.of(chord)) }
  claim every shape in result {
    any chord in chords { shape == Shape.of(chord) }
  }

  Set.of(chords.map(chord => Shape.of(chord))).keys()
}

// Reads a list of chord names, with spaces or commas between them. Returns their shapes, and the
// words that aren't chords.
pub fn read_known(list: Str) -> (List<Shape>, List<Text>) {
  var shapes = List<Shape>(), mistakes = List<Text>()
  for name in names_in(list) {
    if Chord.parse(name) is some(chord) {
      shapes.push(Shape.of(chord))
    } else {
      mistakes.push(name)
    }
  }

  (shapes, mistakes)
}

// A comma in brackets is part of a name, as in A7(#9,b13).
fn names_in(list: Str) -> List<Text> {
  var spaced = "", is_in_brackets = false
  for char in list.chars {
    if char is '(' | ')' or char.is_space() { is_in_brackets = char == '(' }
    spaced.push_char(if char == ',' and not is_in_brackets { ' ' } else { char })
  }

  unicode.words(spaced).map(name => copy name)
}

// A capo raises the pitch, so the hand plays a lower shape to make the same sound.
pub fn Shape.behind_capo(self, fret: Fret) -> Shape {
  claim (result.root + fret) % 12 == @root and result.quality == @quality

  Shape { root: moved_by(@root, -fret), quality: @quality }
}

// What's heard when this shape is played behind a capo on `fret`.
pub fn Shape.sound(self, fret: Fret) -> Shape {
  claim result.root == (@root + fret) % 12 and result.quality == @quality

  Shape { root: moved_by(@root, fret), quality: @quality }
}

// How many of the chords in `sounds` are played with a shape in `known`, behind a capo on `fret`.
pub fn known_count(sounds: [Shape], known: [Shape], fret: Fret) -> Size {
  claim result == sounds.count(sound => known.any(shape => {
    shape.quality == sound.quality and (shape.root + fret) % 12 == sound.root
  }))

  sounds.count(sound => known.has(sound.behind_capo(fret)))
}

// Of frets that are equally good, the lowest is the easiest to play.
pub fn best_fret(sounds: [Shape], known: [Shape]) -> Fret {
  claim every fret in 0..12 {
    known_count(sounds, known, fret) <= known_count(sounds, known, result)
  }

  claim every fret in 0..result {
    known_count(sounds, known, fret) < known_count(sounds, known, result)
  }

  var best: Fret = 0
  for fret in 1..12 {
    if known_count(sounds, known, fret) > known_count(sounds, known, best) { best = fret }
  }

  best
}
