// Reads a chord's quality, which is what follows its root, such as m7 or sus4.
//
// It first puts a quality in the usual words, so that mi7-9 is m7b9, and all the rest goes by
// those. A new spelling belongs in one of three tables, and the order of their rows doesn't matter:
// - `other_words` has the other ways to type one word, as mi is for m.
// - `synonyms` has the words that mean something else together, within any name.
// - `whole_name` has those that only do so if they're all of the name.
import ./note { Accidental }

// It's kept as it was typed.
pub type Quality = Text where is_quality(it)

const usual_words: List<Text> = [
  "2", "3", "4", "5", "6", "7", "9", "11", "13",
  "maj", "m", "dim", "aug", "sus", "add", "alt", "no", "ø", "Δ",
  "#", "b", "+", "(", ")", ",",
]

// Each is given with the usual words for it.
const other_words: List<(Text, Text)> = [
  ("min", "m"),
  ("mi", "m"),
  ("Min", "m"),
  ("ma", "maj"),
  ("Maj", "maj"),
  ("MAJ", "maj"),
  ("MA", "maj"),
  ("M", "maj"),
  ("°", "dim"),
  ("º", "dim"),
  ("o7", "dim7"),
  ("Ø", "ø"),
  ("△", "Δ"),
  ("∆", "Δ"),
  ("omit", "no"),
  ("-", "b"),
  ("/", ""),
]

// These are looked for once the brackets are gone, and the implied numbers are written. Keep each
// row from matching what another one writes, so that they work in any order.
const synonyms: List<(Text, Text)> = [("aug5", "#5"), ("maj6", "6")]

// This comes last, so write each name as `usual_spelling` would otherwise return it.
table whole_name(spelling: Str) -> Str {
  "maj"       => ""
  "ø" or "ø7" => "m7(b5)"
  "sus47"     => "7sus4"
  "m(b5)"     => "dim"
  else        => spelling
}

data Word { typed: Text, usual: Text }

// The longest come first, so that maj isn't taken for m.
const all_words: List<Word> = (
  usual_words.map(word => Word { typed: word, usual: word })
    + other_words.map(((typed, usual)) => Word { typed, usual })
).sorted_by(word => -word.typed.size)

// Every chord's quality is read at each key press, so this saves trying all the words.
const words_by_first_byte: List<List<Word>> =
  List.filled_by(256, byte => all_words.filter(word => word.typed[0] == byte))

// Returns none if `text` isn't a quality. It may have real sharps and flats.
pub fn read_quality(text: Str) -> Quality? { Quality.of(text.replace("♯", "#").replace("♭", "b")) }

// A quality can't start with a sharp or a flat, which would be read as part of the root: if C# with
// the quality b5 moved down to C, its name would be Cb5. Two dashes in a row are tablature.
fn is_quality(text: Str) -> Bool {
  not text.starts_with("#")
    and not text.starts_with("b")
    and not text.contains("--")
    and in_usual_words(text) is not none
}

// Returns none if `text` isn't made of words that may follow each other.
fn in_usual_words(text: Str) -> Text? {
  var words = "", rest = text, previous: Str = ""
  while not rest.is_empty() {
    word = try first_word(rest)
    rest = rest.trim_prefix(word.typed)
    if word.typed == "/" and not may_have_slash(words, rest) { return none }

    // This keeps Emma a word.
    if previous == "m" and word.typed == "ma" and rest.bytes is not ['0'..='9', ..] { return none }
    words.add(if previous.is_empty() { after_root(word) } else { word.usual })
    previous = word.typed
  }

  words
}

// The word that `text` starts with. Another has to follow it, so madd9 starts with m and not ma.
fn first_word(text: Str) -> read Word? {
  from constants
  require not text.is_empty()

  for word in words_by_first_byte[text[0]] {
    rest = text.strip_prefix(word.typed) else continue
    if rest.is_empty() or words_by_first_byte[rest[0]].any(next => rest.starts_with(next.typed)) {
      return word
    }
  }

  none
}

// A slash can only part two numbers, as in 7/9 and m7/b5.
fn may_have_slash(before: Str, after: Str) -> Bool {
  before.bytes is [.., '0'..='9'] and after.bytes is ['0'..='9', ..] | ['#' | 'b', '0'..='9', ..]
}

// Straight after the root, these two signs aren't a flat and a sharp.
fn after_root(word: Word) -> Str {
  match word.typed {
    "-" => "m"
    "+" => "aug"
    else => word.usual
  }
}

fn words_of(quality: Quality) -> Text { in_usual_words(quality) else panic("it's a quality") }

// The one spelling that stands for all the ways to write a quality, such as 7sus4(#5,b9). The order
// of these steps matters, and each comment says why.
pub fn usual_spelling(quality: Quality) -> Text {
  // A + is read while the brackets are there, since 7+(9) isn't 7+9.
  var text = with_sharps_for_pluses(words_of(quality))

  // The rest look at which words are side by side, and sus(2) is sus2.
  for mark in ["(", ")", ","] { text = text.replace(mark, "") }

  // Δ is only maj once it has its number, and Δ6 is only 6 once it's maj6.
  text = with_implied_numbers(text).replace("Δ", "maj")
  for (other, usual) in synonyms { text = text.replace(other, usual) }

  // Every altered note has a sharp or a flat by now, even the fifth of an aug.
  whole_name(with_altered_notes_last(text))
}

// A + sharpens the fifth if it comes last or before a bracket, and otherwise the next number.
fn with_sharps_for_pluses(take text: Text) -> Text {
  if text.ends_with("+") { text.add("5") }
  text.replace("+(5", "#5").replace("+(", "#5").replace("+", "#")
}

fn with_implied_numbers(text: Str) -> Text {
  var full = "", rest = text

  // An aug that comes first sharpens the fifth, whatever number follows it.
  if text.strip_prefix("aug") is some(after) { (full, rest) = ("#5", after.trim_prefix("5")) }
  for char in rest.chars {
    full.add(implied_number(full, char))
    full.push_char(char)
  }

  full + implied_number(full, none)
}

// The number that's understood after the last word of `text`, if `next` follows that.
fn implied_number(text: Str, next: Char?) -> Str {
  from constants

  // Any number but these two is another note, as in sus(9).
  if text.ends_with("sus") {
    return if next is some('2' | '4') { "" } else { "4" }
  }

  if next is some('0'..='9') { return "" }
  if text.ends_with("Δ") { return "7" }

  // A sharp that's still last may belong to the number before it, as in 7(9+).
  if text.ends_with("aug") or (text.ends_with("#") and next is not none) { "5" } else { "" }
}

const altered_notes: List<Text> =
  [2, 3, 4, 5, 6, 7, 9, 11, 13].flat_map(number => ["b{number}", "#{number}"])

// Moves the different notes that have a sharp or a flat into brackets at the end, in a fixed order.
fn with_altered_notes_last(text: Str) -> Text {
  // A 9 after a 6 is an added one. That's marked before a b6 moves away, or mb6/9 would become a
  // ninth chord, and again afterward, when nothing stands between the 6 and the 9 of 6b5/9.
  var rest = text.replace("b69", "b6add9")
  altered = altered_notes.filter(note => rest.contains(note))

  // A space keeps the first b of bb7 from joining the next number.
  for note in altered { rest = rest.replace(note, " ") }
  kind = rest.replace(" ", "").replace("69", "6add9")
  if altered.is_empty() { kind } else { "{kind}({altered.join(",")})" }
}

// The three notes that a chord is built on. A suspended chord or a power chord has no third.
pub type Triad = major | minor | diminished | no_third

pub fn triad_of(quality: Quality) -> Triad { triad_in(plain_words(quality)) }

// Whether the chord's fifth is lowered, as in Cdim and C7b5, or raised, as in Caug and C7#5.
pub fn fifth_of(quality: Quality) -> Accidental {
  words = plain_words(quality)
  if triad_in(words) is :diminished or words.contains("b5") { return :flat }
  if words.contains("#5") or words.contains("aug") { :sharp } else { :plain }
}

// The quality in the usual words, with no +, and with no bracket or aug in front of its third. The
// usual spelling is always so, but it's too slow to get for every chord at each key press, and most
// don't need it. Those keep a bracket or a comma that's in an odd place, as in m7b(5).
fn plain_words(quality: Quality) -> Text {
  is_plain = not (quality.has('+') or quality.starts_with("(") or quality.starts_with("aug"))
  if is_plain { words_of(quality) } else { usual_spelling(quality) }
}

fn triad_in(words: Str) -> Triad {
  if words.starts_with("dim") or words.starts_with("ø") { return :diminished }
  if words.starts_with("m") and not words.starts_with("maj") {
    return if words.contains("b5") { :diminished } else { :minor }
  }

  if words == "5" or words.contains("sus") { :no_third } else { :major }
}
