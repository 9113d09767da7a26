test "a detail line names a capo, a written key or both" {
  cases: List<(Str, Str?, Fret?)> = [
    ("Capo 2", none, 2),
    (" CAPO:\u{a0} 11 ", none, 11),
    ("capo:0", none, 0),
    ("Capo 1st fret", none, 1),
    ("Capo: 2nd fret", none, 2),
    ("capo 3RD Fret", none, 3),
    ("Capo 11th fret", none, 11),
    ("Key of G", "G", none),
    ("KEY OF F#m", "F#m", none),
    ("key: bb", "Bb", none),
    ("Key of Bb, capo 3 (play in G)", "G", 3),
    ("key of Bm, CAPO 2 (Play In Am)", "Am", 2),
  ]

  for (line, key, capo) in cases {
    details = Details.parse(line) else panic("{line} is a detail line")
    expect (line, details.key, details.capo) == (line, Key.parse(key else ""), capo)
  }
}

test "other lines aren't detail lines" {
  line = each(
    "",
    "Capo",
    "Capo 12",
    "Capo 12th fret",
    "Capo -1",
    "Capo 99999999999999999999",
    "Capo 2nd",
    "Capo 2 fret",
    "Capo 2 for the men",
    "No capo 2",
    "Key G",
    "Key of life",
    "Key: G7",
    "Key of H, capo 4 (play in G)",
    "Key of G, capo 12 (play in G)",
    "Key of Bb, capo 3 (play in G",
    "Key of Bb, capo 3",
  )

  expect Details.parse(line) is none
}
