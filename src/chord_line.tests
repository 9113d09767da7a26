import ./notation { cells_from }

fn kind(text: Str) -> Kind { kind_of(lyric.cells_of(text)) }

test "apart from its label and marks, a chord line has only names, and at least one" {
  line = each(
    "A",
    "  G   D/F#  Bbmi7  C♯7/9 ",
    "G\u{a0}C\u{3000}D\u{202f}Em\tAm",
    "|: G / - % :| N.C. || C | x2 12x (x3)",
    "||: G C",
    ":|| G (2x) X2 12X (X3) (4X)",
    "N.C. G",
  )

  expect kind(line) is :chords(found) and not found.has_label
}

test "however it's written, a repeat count has one or two digits" {
  (before, after) = each(("x", ""), ("", "x"), ("(X", ")"), ("(", "X)"))
  digits = each(0..8)
  line = "G {before}{"2".repeat(digits)}{after}"
  expect (kind(line) is :chords(_)) == (digits is 1 | 2)
}

test "a label is words in brackets, or one word, perhaps a number, and a colon" {
  label = each("[Verse one]", "[End: slowly]", "Intro:", "Verse 12:", "Pre-chorus:", "前奏:", "A:")
  expect kind("{each("", "  ")}{label}{each("", " ")}G C") is :chords(found)
    and found.has_label
    and found.chords.size == 2
  expect kind(" {label} ") is :wordless
}

test "another line is doubtful if it has two names or more, which are at least half of its items" {
  line = each(
    "G C G* (D)",
    "G C am",
    "Intro: | G | C | la la x2",
    "Verse two: G C",
    "Verse : G C",
    "[Intro G C",
    "G C [Intro]",
    "x2: G C",
    "X2: G C",
    ": G C",
    "G C x",
    "G C (x2",
    "G C 2X)",
    "G C (X)",
    "G C (2)",
    "G C ()",
    "G C x2X",
    "G C ((2x))",
  )

  expect kind(line) is :doubtful(_)
}

table Item | text: Str {
  name     | "A-7"
  dashed   | "G--"
  held     | "D7/F#-----"
  tab      | "B---3--"
  dashes   | "--"
  word     | "la--"
  mark     | "-"
}

type Items = List<Item> where 1 <= it.size <= 5

test "a name with dashes after it counts as a name for a doubtful line, but not for a chord line" (
  items: Items,
) {
  names = items.count(item => item is :name | :dashed | :held)
  others = items.count(item => item is :tab | :dashes | :word)
  found = kind(items.map(item => item.text).join(" "))
  if items.has(:name) and items.all(item => item is :name | :mark) {
    expect found is :chords(_)
  } else if names >= 2 and names >= others {
    expect found is :doubtful(_)
  } else {
    expect found is :words
  }
}

test "any other line is words" {
  line = each(
    "a",
    "am em",
    "Emma",
    "G la",
    "A man Am I now",
    "| | x2",
    "Tuning: E A D G B E",
    " TUNING: D A D F# A d",
    "Key: A",
    "kEY:A",
  )

  expect kind(line) is :words
}

test "a line with a pinned chord is neither" {
  expect kind_of(cells_from(each("[D]G C", "G C[D]_", "G C [D]la"))) is :already_pinned
}

test "a name has the column that it's shown in, and leaves spaces behind" {
  :chords(found) = kind("前奏: C♯m\u{3000}| D  ") else panic("it's a chord line")
  expect found.chords.map(placed => "{placed.chord.name()} {placed.column}") == ["C#m 6", "D 13"]
  expect text_of(found.rest) == "前奏:    \u{3000}|"
}
