// The lines of a printed sheet that give its key or its capo.
import unicode
import ./capo { Fret }
import ./key { Key }

// The key is the one that the chords are written in.
pub data Details { key: Key? = none, capo: Fret? = none }

// Returns none if it isn't a detail line.
pub fn Details.parse(line: Str) -> Details? {
  // A shift asks this of every line, and few are worth taking apart.
  if unicode.trim(line).first_bytes(3).lower_ascii() is not "cap" | "key" { return none }

  spaced = line.replace(":", ": ")
  items = unicode.words(spaced)
  match items.map(item => item.lower_ascii()) {
    ["capo" | "capo:", fret] => Details { capo: try parse_fret(fret) }
    ["capo" | "capo:", ordinal, "fret"] => Details { capo: try parse_ordinal(ordinal) }
    ["key:", _] => Details { key: try Key.parse(items[1]) }
    ["key", "of", _] => Details { key: try Key.parse(items[2]) }
    ["key", "of", _, "capo", fret, "(play", "in", _] => {
      _ = try Key.parse(try items[2].strip_suffix(","))
      Details { key: try Key.parse(try items[7].strip_suffix(")")), capo: try parse_fret(fret) }
    }
    else => none
  }
}

fn parse_fret(digits: Str) -> Fret? { Fret.of(try digits.parse_digits(10)) }

fn parse_ordinal(text: Str) -> Fret? {
  (digits, ending) = unicode.split_prefix_where(text, char => char.is_digit())
  if ending is "st" | "nd" | "rd" | "th" { parse_fret(digits) } else { none }
}
