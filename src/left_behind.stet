// Finds what looks like a chord or a key among the words, where a shift doesn't reach it.
import unicode
import ./chord { Chord }
import ./chord_line
import ./detail_line { Details }
import ./lyric { Cell, is_any_space }

// Names each different one, in the song's order. It's empty if there are none.
pub fn notice(cells: [Cell]) -> Text {
  var found = Set<Text>()
  for line in lyric.split_lines(cells) {
    words = lyric.text_of(line)
    if chord_line.kind_of(line) is :chords(_) | :doubtful(_) or Details.parse(words) is not none {
      found.add(chord_line.quoted(line))
    }

    trimmed = unicode.trim(words)
    if trimmed.starts_with("\{key:") and trimmed.ends_with("}") { found.add(trimmed) }
    for part in words.split('[').list()[1..] {
      (inside, some(_)) = part.cut(']') else continue
      if may_be_chord(inside) or is_nearly_chord(inside) { found.add("[{inside}]") }
    }
  }

  if found.is_empty() { "" } else { "Not shifted: {found.keys().join(" ")}" }
}

// It starts with a note, which may be the German H, and not with a word such as Chorus.
fn may_be_chord(inside: Str) -> Bool {
  characters = unicode.graphemes(inside).list()
  start = characters.find_where(each => each != "(" and not is_any_space(each)) else return false
  name = characters[start..]
  letters =
    name.find_where(each => not each.chars.any(char => unicode.is_letter(char))) else name.size
  is_word =
    letters >= 3 and (letters == name.size or name[letters] == ":" or is_any_space(name[letters]))
  name[0].bytes is ['A'..='H'] and not is_word
}

// A double flat or the German H can make a name look like a word, as in Bbb and Hmi.
fn is_nearly_chord(inside: Str) -> Bool {
  (inside.cut('b') is (before, some(after)) and is_chord("{before}{after}"))
    or (inside.has('H') and is_chord(inside.replace("H", "B")))
}

fn is_chord(name: Str) -> Bool { Chord.parse_capitalized(name) is not none }
