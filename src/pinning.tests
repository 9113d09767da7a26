// Ctrl-R, as the user sees it.
import ./typist { Typist, ctrl, down, paste, shift_by, shift_right }

// The song's file after Ctrl-R, less its last line break.
fn after_pinning(text: Str) -> Text {
  var user = Typist.opening(text)
  user.press(ctrl('r'))
  user.file()
}

const grace = """
  [Verse 1]
   G      G7         C         G
  Amazing grace, how sweet the sound
       Em                 D    D7  G
  That saved a wretch like me
  """

const pinned_grace = """
  [Verse 1]
  A[G]mazing [G7]grace, how [C]sweet the [G]sound
  That [Em]saved a wretch like[D] me[D7][G]
  """

const hint = "Ctrl-R pins chord lines to the words."

test "Ctrl-R pins each chord to the letter under it, and one Ctrl-Z undoes that" {
  var user = Typist()
  user.press(paste(grace))
  expect user.sees(hint) and user.file() == grace and user.app.editor.song.chords().is_empty()
  user.press(ctrl('r'))
  expect user.sees("\n Pinned 8 chords.\n") and user.file() == pinned_grace
  expect user.app.editor.cursor == "[Verse 1]\nA".size
  user.press(ctrl('r'))
  expect user.app.notice == "No chord lines found." and user.file() == pinned_grace
  user.press(ctrl('z'))
  expect user.file() == grace
  user.press(ctrl('y'))
  expect user.file() == pinned_grace
}

test "there's a hint only if the file or the pasted text itself has a chord line" {
  text = each("la", "G C la", "[G]la", "Capo 2", "Tuning: E A D G B E")
  expect Typist.opening(text).app.notice == ""
  var user = Typist.opening(grace)
  expect user.sees(hint)
  user.press(each(paste(text), "{down}{ctrl('c')}{ctrl('v')}"))
  expect user.app.notice == ""
}

test "a chord line with a label, or with no words to go over, takes its own chords" {
  var user = Typist.opening(
    "Intro: G C\nSoftly now\n| G | C | x2\n[Chorus]\nAm  D\nN.C.     G\nStop and sing\nC\n[D]la\nG"
  )
  user.press(ctrl('r'))
  expect user.app.notice == "Pinned 9 chords."
  expect user.file() == """
    Intro:[G][C]
    Softly now
    | [G]  | [C]  | x2
    [Chorus]
    [Am][D]
    N.C.
    Stop and [G]sing
    [C]
    [D]la
    [G]
    """
}

test "double repeat bars and a count with a capital X stay in their columns" {
  var user = Typist.opening("||: G   C :|| (2X)\nthe one two")
  user.press(ctrl('r'))
  expect user.app.notice == "Pinned 2 chords."
  expect user.file() == "||:       :|| (2X)\nthe [G]one [C]two"
}

test "a chord line stands alone above a blank line, a label or a doubtful line" {
  next = each("", " \u{a0}", "Verse 2:", "D Em la")
  expect after_pinning("G C\n{next}\nla") == "[G][C]\n{next}\nla"
}

test "a doubtful line is quoted and left as it was, and the cursor goes there" {
  var user = Typist.opening("G     C\nA man Am I now\nG   C   G*  (D)\none two three")
  user.press(ctrl('r'))
  expect user.app.notice == "Pinned 2 chords. Not read: “G C G* (D)”"
  expect user.file() == "[G]A man [C]Am I now\nG   C   G*  (D)\none two three"
  expect user.app.editor.cursor == "A man Am I now\n".size
  user.press(shift_by(1))
  expect user.app.notice == "Not shifted: “G C G* (D)”"
}

test "each different doubtful line is quoted once, even if there's no chord line" {
  var user = Typist.opening("la\n G C la\nD E di\nG  C la")
  user.press(ctrl('r'))
  expect user.app.notice == "No chord lines found. Not read: “G C la” “D E di”"
  expect user.app.editor.cursor == 3
}

test "the cursor goes to the first new chord, and not to an old one" {
  var user = Typist.opening("[D]la\n    G\nla")
  user.press(ctrl('r'))
  expect user.app.notice == "Pinned 1 chord." and user.app.editor.cursor == 5
}

test "with no chord line, the song, the selection and what can be redone all stay" {
  var user = Typist.opening("Emma\na\ncome home")
  user.press("x{ctrl('z')}{each("", shift_right)}")
  selection = user.app.editor.selection()
  user.press(ctrl('r'))
  expect user.app.notice == "No chord lines found." and user.file() == "Emma\na\ncome home"
  expect user.app.editor.selection() == selection
  user.press(ctrl('y'))
  expect user.file() == "xEmma\na\ncome home"
}

test "with a selection, just the chord lines that hold a selected letter are pinned" {
  var user = Typist.opening("Capo 2\nG   C\none two\nD   Em\nred sky")
  user.press("{down}{shift_right}{ctrl('r')}")
  expect user.app.notice == "Pinned 2 chords."
  expect user.file() == "Capo 2\n[G]one [C]two\nD   Em\nred sky"
  user.press(shift_by(1))
  expect user.app.notice == "Not shifted: “Capo 2” “D Em”"
}

test "selecting the words and the line breaks around them chooses no other line" {
  var user = Typist.opening("G\nla\n{each("C", "C D la")}\ndi")
  user.app.editor.move_to(1, selects: false)
  user.press("{shift_right.repeat(4)}{ctrl('r')}")
  expect user.app.notice == "No chord lines found."
}

test "columns are counted as on the screen" {
  expect after_pinning("C\u{a0}\u{a0}G\u{a0}Am\n你好吗 la") == "[C]你[G]好[Am]吗 la"
  expect after_pinning("C    G\ncafe\u{301} au lait") == "[C]cafe\u{301} [G]au lait"
  expect after_pinning("\u{3000}C\tG\nabcde") == "ab[C]cd[G]e"
  expect after_pinning("C G\n\u{200b}ab\u{200b}") == "\u{200b}[C]ab\u{200b}[G]"
}

test "a chord goes over a space at the end of the words, which stays" {
  expect after_pinning("   C  G\nla   ") == "la [C]  [G]"
}

test "if two names are above one very wide letter, the second chord waits after it" {
  wide = "\u{1100}\u{1100}"
  expect after_pinning("C G D\n{wide}a") == "[C]{wide}[G][D]a"
}
