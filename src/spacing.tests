// Ctrl-N, as the user sees it.
import ./sheet
import ./song_file
import ./typist { Typist, ctrl, right, shift_right }

// The song's file after Ctrl-N, less its last line break, and the notice.
fn after_closing(text: Str) -> (Text, Text) {
  var user = Typist.opening(text)
  user.press(ctrl('n'))
  (user.file(), user.app.notice)
}

// The song's file after Ctrl-N and then an x, from a cursor that's this far in.
fn after_typing(text: Str, cursor: Size) -> Text {
  var user = Typist.opening(text)
  user.press("{right.repeat(cursor)}{ctrl('n')}x")
  user.file()
}

test "Ctrl-N closes up the words and not the title, and one Ctrl-Z undoes that" {
  heading = "\{title: Amazing  Grace}\n\{capo: 3}\n\n"
  padded = "{heading}   A[G]mazing    [G7]grace,  how [C]sweet  \n   \n  the   [G]sound"
  neat = "{heading}A[G]mazing [G7]grace, how [C]sweet\n\nthe [G]sound"
  var user = Typist.opening(padded)
  user.press(ctrl('n'))
  expect user.sees("\n Removed 16 spaces.\n") and user.file() == neat
  user.press(ctrl('n'))
  expect user.app.notice == "No extra spaces." and user.file() == neat
  user.press(ctrl('z'))
  expect user.file() == padded
  user.press(ctrl('y'))
  expect user.file() == neat
}

test "after Ctrl-R the padding can go, since the sheet makes its own room" {
  var user = Typist.opening("Cmaj7 Am7   Dm7     G7\nI     am    so      glad")
  user.press("{ctrl('r')}{ctrl('n')}")
  expect user.app.notice == "Removed 12 spaces."
  expect user.file() == "[Cmaj7]I [Am7]am [Dm7]so [G7]glad"
  expect sheet.lines(user.app.editor.song, 72)[2..] == ["Cmaj7 Am7 Dm7 G7", "I     am  so  glad"]
}

test "with a selection, just the lines that hold a selected letter are closed up" {
  var user = Typist.opening("one  two\n [G]red sky\nsix   ten")
  user.press("{right.repeat(15)}{shift_right}{ctrl('n')}")
  expect user.app.notice == "Removed 1 space." and not user.app.editor.has_selection()
  expect user.file() == "one  two\n[G]red sky\nsix   ten"
}

test "a selected line break chooses no line" {
  (count, expected) = each((1, " a\n b\n c"), (4, " a\nb\n c"))
  var user = Typist.opening(" a\n b\n c")
  user.press("{right.repeat(2)}{shift_right.repeat(count)}{ctrl('n')}")
  expect user.file() == expected
}

test "with no extra space, the selection ends, and there's no more to undo and no less to redo" {
  var user = Typist.opening("one two")
  user.press("x{ctrl('z')}{shift_right}{ctrl('n')}")
  expect user.app.notice == "No extra spaces." and user.app.editor.selection() == (1, 1)
  user.press(ctrl('z'))
  expect user.app.notice == "There's nothing to undo."
  user.press(ctrl('y'))
  expect user.file() == "xone two"
}

test "Ctrl-N is undone apart from the typing before and after it" {
  var user = Typist()
  user.press("a  b{ctrl('n')}c{ctrl('z')}")
  expect user.file() == "a b"
  user.press(ctrl('z'))
  expect user.file() == "a  b" and user.app.editor.cursor == 4
}

test "the cursor stays on its letter, or goes to what followed the run if its space went" {
  (cursor, expected) =
    each((10, "one txwo"), (7, "one xtwo"), (0, "xone two"), (13, "one twox"), (5, "onex two"))

  expect after_typing("  one    two  ", cursor) == expected
}

test "spaces of any kind count, and a single one stays as it is" {
  expect after_closing("\u{a0}\u{a0}[G]Mr\u{a0}Jones\u{a0}\u{a0} [C]sings\u{a0}")
    == ("[G]Mr\u{a0}Jones [C]sings", "Removed 5 spaces.")
  expect after_closing("你\u{3000}好\u{3000}\u{2003}吗") == ("你\u{3000}好 吗", "Removed 1 space.")
}

test "a zero-width space, or a space that bears an accent, counts as a word" {
  text = each("\u{200b} a \u{200b} b", " \u{301} a  \u{301}")
  expect after_closing(text) == (text, "No extra spaces.")
}

test "a waiting chord counts as a word" {
  expect after_closing("[G]one   [D][]   two  [C][G]")
    == ("[G]one [D][] two [C][G]", "Removed 5 spaces.")
}

test "a space that has a chord stays under it, and the rest of its run goes" {
  expect after_closing("one [G]\u{a0} two") == ("one[G] two", "Removed 2 spaces.")
  expect after_closing("one [G]  [C]  two") == ("one[G] [C] two", "Removed 3 spaces.")
  expect after_closing(" [G]  one [C]  \n [D]  ") == ("[G] one[C] \n[D] ", "Removed 6 spaces.")
  expect after_closing("[G] one[C] [D]\u{a0}") == ("[G] one[C] [D]\u{a0}", "No extra spaces.")
  expect after_typing("one [G]  [C]  two", 6) == "one[G] x[C] two"
}

test "an indented directive is still words when the song is next opened" {
  var user = Typist.opening(" \{capo:  3} \n \{title: T}\n \{key: G}\n ")
  user.press(ctrl('n'))
  song = user.app.editor.song
  expect song.capo == 0 and song_file.read(song_file.write(song)) == song
}

test "a chord line and its words keep their columns until Ctrl-R has pinned them" {
  unpinned = "G       C         D\nAmazing grace how sweet  "
  var user = Typist.opening("  Grace\n{unpinned}\nthe   sound")
  user.press(ctrl('n'))
  expect user.file() == "Grace\n{unpinned}\nthe sound"
  expect user.sees("\n Removed 4 spaces. Not pinned yet: “G C D”\n")
  user.press(ctrl('n'))
  expect user.app.notice == "Not pinned yet: “G C D”"
  user.press(ctrl('r'))
  expect user.app.notice == "Pinned 3 chords."
  user.press(ctrl('n'))
  expect user.app.notice == "Removed 2 spaces."
  expect user.file() == "Grace\n[G]Amazing [C]grace how [D]sweet\nthe sound"
}

test "a doubtful line stays too, and the line below only stays if it would take the chords" {
  doubtful = "G       C*        D\nAmazing  grace"
  expect after_closing("{doubtful}\nIntro:  G   C\none   two\nEm    C\n[G]six   ten")
    == (
      "{doubtful}\nIntro:  G   C\none two\nEm    C\n[G]six ten",
      "Removed 4 spaces. Not pinned yet: “G C* D” “Intro: G C” “Em C”",
    )
}

test "selected words stay under their chord line, which is quoted, and there's nothing to undo" {
  text = "G     C\none   two\nD     Em\nsix   ten"
  var user = Typist.opening(text)
  user.press("{right.repeat(15)}{shift_right}{ctrl('n')}")
  expect user.app.notice == "Not pinned yet: “G C”"
  expect user.file() == text and not user.app.editor.has_selection()
  user.press(ctrl('z'))
  expect user.app.notice == "There's nothing to undo."
}
