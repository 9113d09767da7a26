// Tells which ways to write a chord's quality are one kind of chord.

// What each sign that's left in a chord's meaning stands for. C7+(9) has a sharp fifth, and not a
// sharp ninth.
const signs: List<(Text, Text)> = [
  ("+(5", "#5"),
  ("+(", "#5"),
  ("(", ""),
  (")", ""),
  (",", ""),
  ("-", "b"),
  ("+", "#"),
]

// These hold anywhere in a name. The 9 after a b6 has to be marked as added before the b6 is moved,
// or mb6/9 would become a ninth chord.
const synonyms: List<(Text, Text)> = [
  ("Δ", "maj"),
  ("aug5", "#5"),
  ("maj6", "6"),
  ("b69", "b6add9"),
]

const altered_notes: List<Text> =
  [2, 3, 4, 5, 6, 7, 9, 11, 13].flat_map(number => ["b{number}", "#{number}"])

// The one spelling that stands for all the ways to write a quality, given in the usual words. Its
// sharpened and flattened notes come last, as in 7sus4(#5,b9).
pub fn usual_spelling(meaning: Str) -> Text {
  var text = copy meaning

  // Anywhere but first, these two signs flatten or sharpen a note. A + at the end sharpens the
  // fifth, and so does an aug that comes first, whatever follows it.
  if text.starts_with("-") { text = "m{text[1..]}" }
  if text.starts_with("+") { text = "aug{text[1..]}" }
  if text.ends_with("+") { text.add("5") }
  for (other, usual) in signs { text = text.replace(other, usual) }
  if text.strip_prefix("aug") is some(rest) { text = "#5{rest.trim_prefix("5")}" }

  text = with_implied_numbers(text)
  for (other, usual) in synonyms { text = text.replace(other, usual) }
  (rest, altered) = split_off_altered(text)
  kind = rest.replace("69", "6add9")
  written_out(if altered.is_empty() { kind } else { "{kind}({altered.join(",")})" })
}

fn with_implied_numbers(text: Str) -> Text {
  var full = ""
  for char in text.chars {
    full.add(implied_number(full, char))
    full.push_char(char)
  }

  full + implied_number(full, none)
}

// The number that's understood after the last word of `text`, if `next` follows that.
fn implied_number(text: Str, next: Char?) -> Str {
  from constants

  // Any number but these two is another note, as in sus(9).
  if text.ends_with("sus") {
    return if next is some('2' | '4') { "" } else { "4" }
  }

  if next is some('0'..='9') { return "" }
  if text.ends_with("Δ") { return "7" }

  // A sharp that's still last may belong to the number before it, as in 7(9+).
  if text.ends_with("aug") or (text.ends_with("#") and next is not none) { "5" } else { "" }
}

// Returns what's left, and the different notes that have a sharp or a flat, in a fixed order.
fn split_off_altered(text: Str) -> (Text, List<Text>) {
  altered = altered_notes.filter(note => text.contains(note))

  // A space keeps the first b of bb7 from joining the next number.
  var rest = copy text
  for note in altered { rest = rest.replace(note, " ") }
  (rest.replace(" ", ""), altered)
}

// These hold only of a whole name.
table written_out(quality: Str) -> Str {
  "maj"       => ""
  "ø" or "ø7" => "m7(b5)"
  "sus47"     => "7sus4"
  "m(b5)"     => "dim"
  else        => quality
}
