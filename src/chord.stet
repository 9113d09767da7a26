// Chord names, such as G, F#m7 and D/F#.
import ./note { Accidental, Note, read_note }
import ./quality { usual_spelling }

// What follows the root, such as "m7" or "sus4". It's kept as it was typed.
pub type Quality = Text where is_quality(it)

pub data Chord { root: Note, quality: Quality = "", bass: Note? = none }

// A word comes before any other that it starts with.
const quality_words: List<Text> = [
  "7", "13", "11", "9", "6", "5", "4", "3", "2",
  "maj", "ma", "min", "mi", "m", "Maj", "MAJ", "MA", "Min", "M",
  "dim", "o7", "aug", "sus", "add", "alt", "no", "omit",
  "+", "-", "°", "º", "ø", "Ø", "Δ", "△", "∆", "(", ")", ",", "#", "b", "/",
]

// Every chord's quality is read at each key press, so this saves trying all the words.
const words_by_first_byte: List<List<Text>> =
  List.filled_by(256, byte => quality_words.filter(word => word[0] == byte))

table usual_word(word: Str) -> Str {
  "min" or "mi" or "Min"                => "m"
  "ma" or "Maj" or "MAJ" or "MA" or "M" => "maj"
  "°" or "º"                            => "dim"
  "o7"                                  => "dim7"
  "Ø"                                   => "ø"
  "△" or "∆"                            => "Δ"
  "omit"                                => "no"
  "/"                                   => ""
  else                                  => word
}

// The word that `text` starts with. Another has to follow it, so madd9 starts with m and not ma.
fn first_word(text: Str) -> Str? {
  require not text.is_empty()

  for word in words_by_first_byte[text[0]] {
    rest = text.strip_prefix(word) else continue
    if rest.is_empty() or words_by_first_byte[rest[0]].any(next => rest.starts_with(next)) {
      return word[..]
    }
  }

  none
}

// A slash can only part two numbers, as in 7/9 and m7/b5.
fn may_have_slash(before: Str, after: Str) -> Bool {
  before.bytes is [.., '0'..='9'] and after.bytes is ['0'..='9', ..] | ['#' | 'b', '0'..='9', ..]
}

// Rewrites a quality in the usual words, or returns none if it isn't one.
fn meaning_of(text: Str) -> Text? {
  var meaning = "", rest = text, previous: Str = ""
  while not rest.is_empty() {
    word = try first_word(rest)
    rest = rest.trim_prefix(word)
    if word == "/" and not may_have_slash(meaning, rest) { return none }

    // This keeps Emma a word.
    if previous == "m" and word == "ma" and rest.bytes is not ['0'..='9', ..] { return none }
    meaning.add(usual_word(word))
    previous = word
  }

  meaning
}

// A quality can't start with a sharp or a flat, which would be read as part of the root: if C# with
// the quality b5 moved down to C, its name would be Cb5. Two dashes in a row are tablature.
fn is_quality(text: Str) -> Bool {
  not text.starts_with("#")
    and not text.starts_with("b")
    and not text.contains("--")
    and meaning_of(text) is not none
}

// Returns none if `name` isn't a chord's name. The notes may be in lower case.
pub fn Chord.parse(name: Str) -> Chord? {
  (root, rest) = try read_note(name)
  (quality, bass) = split_off_bass(rest)
  Chord { root, quality: try Quality.of(quality.replace("♯", "#").replace("♭", "b")), bass }
}

// Among words, a chord's name has to start with a capital, so that "a" and "am" are sung.
pub fn Chord.parse_capitalized(name: Str) -> Chord? {
  if name.bytes is ['A'..='G', ..] { Chord.parse(name) } else { none }
}

fn split_off_bass(text: Str) -> (Str, Note?) {
  (before, after) = text.cut_last('/')
  if after is some(name) and read_note(name) is some((bass, "")) { return (before, bass) }
  (text, none)
}

pub fn Chord.name(self) -> Text {
  var name = "{@root.name()}{@quality}"
  if @bass is some(bass) { name.add("/{bass.name()}") }
  name
}

// The quality in the usual words, such as m7b5 for mi7/b5. Go by this to tell what kind of chord it
// is, and not by how it was typed.
pub fn Chord.meaning(self) -> Text { meaning_of(@quality) else panic("it's a quality") }

// The one spelling that stands for all the ways to write this chord's quality.
pub fn Chord.usual_quality(self) -> Text { usual_spelling(@meaning()) }

// The meaning, with its third first and no +, unlike +m7 or 7+b9. The usual spelling is always so,
// but it's too slow to get for every chord at each key press.
fn Chord.plain_meaning(self) -> Text {
  is_plain = not (@quality.has('+') or @quality.starts_with("(") or @quality.starts_with("aug"))
  if is_plain { @meaning() } else { @usual_quality() }
}

// The three notes that a chord is built on. A suspended chord or a power chord has no third.
pub type Triad = major | minor | diminished | no_third

pub fn Chord.triad(self) -> Triad {
  meaning = @plain_meaning()
  if meaning.starts_with("dim") or meaning.starts_with("ø") { return :diminished }
  if meaning.starts_with("-") or (meaning.starts_with("m") and not meaning.starts_with("maj")) {
    return if says_flat_five(meaning) { :diminished } else { :minor }
  }

  if meaning == "5" or meaning.contains("sus") { :no_third } else { :major }
}

// A - is a flat, unless it comes first and means minor.
fn says_flat_five(meaning: Str) -> Bool {
  meaning.contains("b5") or meaning.trim_prefix("-").contains("-5")
}

// Whether the chord's fifth is lowered, as in Cdim and C7b5, or raised, as in Caug and C7#5.
pub fn Chord.fifth(self) -> Accidental {
  meaning = @plain_meaning()
  if @triad() is :diminished or says_flat_five(meaning) { return :flat }
  if meaning.contains("#5") or meaning.contains("aug") { :sharp } else { :plain }
}
