// Chords that are spelled in every way that their parts allow: first built up from their notes, and
// then from the parts that songbooks write differently.
import ./capo { Shape }
import ./chord { Chord }
import ./notation { chord_named }
import ./song_file

// Notes are semitones above the root, and a _ is a part that's left unwritten.
table Third | before: Str | after: Str       | note: Int {
  major     | "_"         | "_"              | 4
  minor     | "m -"       | "_"              | 3
  fourth    | "_"         | "sus4 sus (sus)" | 5
  second    | "_"         | "sus2 sus(2)"    | 2
}

table Extension | ways: Str                 | notes: List<Int> {
  triad         | "_"                       | []
  plain_triad   | "maj"                     | []
  sixth         | "6 maj6"                  | [9]
  six_nine      | "6/9 6add9 M6/9 M6(add9)" | [9, 14]
  added_ninth   | "add9"                    | [14]
  seventh       | "7"                       | [10]
  ninth         | "9"                       | [10, 14]
  thirteenth    | "13"                      | [10, 14, 21]
  major_seventh | "maj7 Δ"                  | [11]
  major_ninth   | "maj9 Δ9"                 | [11, 14]
}

table Altered     | sign: Str | note: Int {
  flat_fifth      | "b5"      | 6
  sharp_fifth     | "#5"      | 8
  flat_ninth      | "b9"      | 13
  sharp_ninth     | "#9"      | 15
  sharp_eleventh  | "#11"     | 18
  flat_thirteenth | "b13"     | 20
}

data Recipe { third: Third, extension: Extension, altered: List<Altered> }

fn Recipe.notes(self) -> List<Int> {
  fifth: List<Int> = if @altered.has(:flat_fifth) or @altered.has(:sharp_fifth) { [] } else { [7] }
  ([@third.note].list() + fifth + @extension.notes + @altered.map(each => each.note)).sorted()
}

// The altered notes go before the sus or after it, bare or in brackets.
fn Recipe.in_order(self, altered: [Altered]) -> List<Text> {
  signs = altered.map(each => each.sign)
  bracketed = if signs.is_empty() { "" } else { "({signs.join(",")})" }
  var qualities = List<Text>()
  for before in @third.before.words() {
    for extension in @extension.ways.words() {
      for after in @third.after.words() {
        qualities.push("{before}{extension}{after}{bracketed.replace("#", "+").replace("b", "-")}")
        qualities.push("{before}{extension}{bracketed}{after}")
        if @extension is not :triad { qualities.push("{before}{extension}{after}{signs.join("")}") }
      }
    }
  }

  Set.of(qualities.map(quality => quality.replace("_", ""))).keys()
}

fn Recipe.names(self) -> List<Text> {
  var qualities = @in_order(@altered) + @in_order(@altered.reversed())
  if @altered.has(:sharp_fifth) {
    for rest in @in_order(@altered.filter(each => each is not :sharp_fifth)) {
      // A - only means minor straight after the root.
      if not rest.starts_with("-") { qualities.append(["+{rest}", "aug{rest}"]) }
    }
  }

  qualities.map(quality => "C{quality}")
}

// Each has up to two altered notes.
fn recipes(third: Third) -> List<Recipe> {
  var choices: List<List<Altered>> = [[]]
  for at, first in Altered.all {
    choices.push([first])
    for second in Altered.all[..at] { choices.push([first, second]) }
  }

  Extension.all.flat_map(extension => choices.map(altered => Recipe { third, extension, altered }))
}

test "however a chord is spelled, it has one shape, one triad and one fifth" {
  for recipe in recipes(each(Third.all)) {
    names = recipe.names()
    first = chord_named(names[0])
    for name in names {
      chord = chord_named(name)
      expect (names[0], name, Shape.of(chord), chord.triad(), chord.fifth())
        == (names[0], name, Shape.of(first), first.triad(), first.fifth())
    }
  }
}

test "chords with different notes never have one shape" {
  var seen = Map<Shape, (Text, List<Int>)>()
  for recipe in Third.all.flat_map(third => recipes(third)) {
    for name in recipe.names() {
      (other, notes) = seen.get_or_insert(Shape.of(chord_named(name)), (name, recipe.notes()))
      expect (name, other, recipe.notes()) == (name, other, notes)
    }
  }
}

// Each part of a name as a songbook may have it, and what that means.
const triads: List<(Text, Text)> = [
  ("", ""),
  ("m", "m"),
  ("mi", "m"),
  ("Min", "m"),
  ("o7", "dim7"),
  ("º", "°"),
  ("Ø", "ø"),
]

const sevenths: List<(Text, Text)> = [
  ("", ""),
  ("ma", "maj"),
  ("ma7", "maj7"),
  ("MA7", "maj7"),
  ("MAJ9", "maj9"),
  ("△", "Δ"),
  ("∆7", "Δ7"),
  ("6/9", "6(9)"),
  ("7/9", "7(9)"),
  ("7/b5", "7(b5)"),
  ("9/#5", "9(#5)"),
  ("7/11/b13", "7(11)(b13)"),
]

const endings: List<(Text, Text)> = [
  ("", ""),
  ("omit3", "no3"),
  ("(omit5)", "(no5)"),
  ("no3", "no3"),
  ("add9", "add9"),
  ("alt", "alt"),
  ("aug", "aug"),
  ("sus4", "sus4"),
]

// The key that's guessed from this chord alone, and its root and bass after each shift from C.
fn treatment_of(name: Str) -> List<Text> {
  var seen: List<Text> = [song_file.read("[{name}]a").key_line()]
  song = song_file.read("\{key: C}\n[{name}]a")
  for semitones in 1..12 {
    for chord in song.transposed(semitones).chords() {
      seen.push(Chord { ..chord, quality: "" }.name())
    }
  }

  seen
}

test "however its parts are spelled, a chord gets the same capo advice, key, root and bass" {
  (triad, seventh) = (each(triads), each(sevenths))
  for ending in endings {
    for bass in ["", "/G", "/A"] {
      typed = "C#{triad.0}{seventh.0}{ending.0}{bass}"
      meant = "C#{triad.1}{seventh.1}{ending.1}{bass}"
      if triad.0 == "m" and seventh.0 == "ma" {
        expect Chord.parse(typed) is none
        continue
      }

      expect chord_named(typed).name() == typed
      expect (typed, Shape.of(chord_named(typed))) == (typed, Shape.of(chord_named(meant)))
      expect (typed, treatment_of(typed)) == (typed, treatment_of(meant))
    }
  }
}
