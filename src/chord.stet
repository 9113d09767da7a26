// Chord names, such as G, F#m7 and D/F#.
import ./note { Accidental, Note, read_note }

// What follows the root, such as "m7" or "sus4". It's kept as it was typed.
pub type Quality = Text where is_quality(it)

pub data Chord { root: Note, quality: Quality = "", bass: Note? = none }

// A word comes before any other that it starts with.
const quality_words: List<Text> = [
  "maj", "Maj", "min", "dim", "aug", "sus", "add", "alt", "no", "m", "M", "6/9",
  "13", "11", "9", "7", "6", "5", "4", "3", "2",
  "+", "-", "°", "ø", "Δ", "(", ")", ",", "#", "b",
]

// A quality can't start with a sharp or a flat, which would be read as part of the root: if C# with
// the quality b5 moved down to C, its name would be Cb5.
fn is_quality(text: Str) -> Bool {
  if text.starts_with("#") or text.starts_with("b") { return false }
  var rest = text
  while not rest.is_empty() {
    word = quality_words.first_where(each => rest.starts_with(each)) else return false
    rest = rest.trim_prefix(word)
  }

  true
}

// Returns none if `name` isn't a chord's name. The notes may be in lower case.
pub fn Chord.parse(name: Str) -> Chord? {
  (root, rest) = try read_note(name)
  (quality, bass) = split_off_bass(rest)
  Chord { root, quality: try Quality.of(quality.replace("♯", "#").replace("♭", "b")), bass }
}

fn split_off_bass(text: Str) -> (Str, Note?) {
  (before, after) = text.cut_last('/')
  if after is some(name) and read_note(name) is some((bass, "")) { return (before, bass) }
  (text, none)
}

pub fn Chord.name(self) -> Text {
  var name = "{@root.name()}{@quality}"
  if @bass is some(bass) { name.add("/{bass.name()}") }
  name
}

// The three notes that a chord is built on. A suspended chord or a power chord has no third.
pub type Triad = major | minor | diminished | no_third

pub fn Chord.triad(self) -> Triad {
  if ["dim", "°", "ø"].any(word => @quality.starts_with(word)) { return :diminished }
  if @quality.starts_with("-") or (@quality.starts_with("m") and not @quality.starts_with("maj")) {
    return if @says_flat_five() { :diminished } else { :minor }
  }

  if @quality == "5" or @quality.contains("sus") { :no_third } else { :major }
}

// A - is a flat, unless it comes first and means minor.
fn Chord.says_flat_five(self) -> Bool {
  @quality.contains("b5") or @quality.trim_prefix("-").contains("-5")
}

// Whether the chord's fifth is lowered, as in Cdim and C7b5, or raised, as in Caug and C7#5.
pub fn Chord.fifth(self) -> Accidental {
  if @triad() is :diminished or @says_flat_five() { return :flat }
  is_raised = @quality.starts_with("+")
    or @quality.ends_with("+")
    or ["aug", "#5", "+5"].any(word => @quality.contains(word))
  if is_raised { :sharp } else { :plain }
}
