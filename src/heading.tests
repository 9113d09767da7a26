import ./sheet
import ./typist { Typist, ctrl, shift_by }

const printed = """
  Amazing Grace
  Key of Bb, capo 3 (play in G)

   G      G7         C         G
  Amazing grace, how sweet the sound
  """

test "a printed sheet gives its title, key and capo, and one Ctrl-Z undoes that too" {
  var user = Typist.opening(printed)
  user.press(ctrl('r'))
  expect user.file() == """
    \{title: Amazing Grace}
    \{key: G}
    \{capo: 3}

    A[G]mazing [G7]grace, how [C]sweet the [G]sound
    """
  expect sheet.text(user.app.editor.song, 72) == "{printed}\n"
  user.press(ctrl('z'))
  expect user.file() == printed
}

const tabbed = "Tuning: E A D G B E\nKey: A\nCapo: 2nd fret\nG   D   G\none two three"

test "the line with a capo is read, and moves no chord" {
  var user = Typist.opening(tabbed)
  user.press(ctrl('r'))
  expect user.file() == "\{capo: 2}\n\nTuning: E A D G B E\nKey: A\n[G]one [D]two [G]three"
  expect user.sees("Key of A, capo 2 (play in G)")
  user.press(shift_by(1))
  expect user.app.notice == "Not shifted: “Key: A”"
}

test "it stays among the words if the song has a chord" {
  var user = Typist.opening("{tabbed}\n[C]four")
  user.press(ctrl('r'))
  expect user.file()
    == "Tuning: E A D G B E\nKey: A\nCapo: 2nd fret\n[G]one [D]two [G]three\n[C]four"
}

test "it stays if anything is selected, even the whole song" {
  var user = Typist.opening("Capo 2\nG\nla")
  user.press("\x1b[1;6F{ctrl('r')}")
  expect user.file() == "Capo 2\n[G]la"
}

test "which line is read, and which lines go with it" {
  cases: List<(Str, Str)> = [
    ("Key: A\nKey of D\nG", "\{key: A}\n\nKey of D\n[G]"),
    ("Key: A\nCapo 0\nCapo 2\nG", "Key: A\nCapo 2\n[G]"),
    ("G\n\nCapo 2\nC", "[G]\n\nCapo 2\n[C]"),
    ("Capo 2\nla", "Capo 2\nla"),
    ("\{key: C}\nCapo 2\nG", "\{key: C}\n\nCapo 2\n[G]"),
    ("\{capo: 1}\nKey: A\nG", "\{capo: 1}\n\nKey: A\n[G]"),
    ("\u{a0}Hymn \n KEY  OF G\n \n\nla\n\nG", "\{title: Hymn}\n\{key: G}\n\nla\n\n[G]"),
    ("\{title: Mine}\nHymn\nKey of G\n\nG", "\{title: Mine}\n\{key: G}\n\nHymn\n\n[G]"),
    ("Hymn\nKey: G\nG", "\{key: G}\n\nHymn\n[G]"),
    ("Hymn\n\nKey of G\nG", "\{key: G}\n\nHymn\n\n[G]"),
    ("Hymn\nKey of G\nCapo 2\nG", "\{capo: 2}\n\nHymn\nKey of G\n[G]"),
    ("\nKey of G\nla\nG", "\{key: G}\n\nla\n[G]"),
    ("\n\nCapo 2\n\nG", "\{capo: 2}\n\n[G]"),
    ("\n\nG", "\n\n[G]"),
  ]

  for (text, expected) in cases {
    var user = Typist.opening(text)
    user.press(ctrl('r'))
    expect (text, user.file()) == (text, expected)
  }
}

test "a title that looks doubtful isn't quoted" {
  var user = Typist.opening("A Day A Night\nKey of G\n\n G\nla")
  user.press(ctrl('r'))
  expect user.app.notice == "Pinned 1 chord." and user.app.editor.cursor == 1
  expect user.app.editor.song.title == "A Day A Night"
}

test "a capo that's read doesn't move the chords on the clipboard either" {
  var user = Typist.opening("[G]one\nCapo 2\nG\ntwo")
  user.press("{ctrl('x')}{ctrl('r')}{ctrl('v')}")
  expect user.file() == "\{capo: 2}\n\n[G]one\n[G]two"
}
