import ./typist { Typist, ctrl, down, escape, home, left, paste, right, shift_right, up }

test "a chord is dropped onto a letter, and floats above it" {
  var user = Typist()
  expect user.sees("Type the words")
  user.press("Amazing grace{home}{right}{ctrl('k')}g\r")
  expect user.sees("   G\n  Amazing grace\n")
  user.press("{home}Oh, ")
  expect user.sees("       G\n  Oh, Amazing grace\n")
}

test "a name that isn't a chord is refused, and can be mended" {
  var user = Typist("[G]la")
  user.press("{ctrl('k')}Amx\r")
  expect user.sees("“Amx” isn't a chord") and user.sees("Replace G with: Amx")
  user.press("\x7f\r")
  expect user.lyric() == "[Am]la" and not user.sees("isn't a chord")
}

test "Esc leaves a chord as it was, and Ctrl-D removes it" {
  var user = Typist("[G]la")
  user.press("{ctrl('k')}C{escape}")
  expect user.lyric() == "[G]la"
  user.press(ctrl('d'))
  expect user.lyric() == "la"
}

test "Enter with no name leaves a chord as it was" {
  var user = Typist("[G]la")
  user.press("{ctrl('k')}{each("", " ")}\r")
  expect user.lyric() == "[G]la" and user.app.mode is :writing
}

test "each key that moves the cursor leads where it should" {
  cases: List<(Str, Str)> = [
    (left, "one two\nsix |three\nten nine"),
    (right, "one two\nsix th|ree\nten nine"),
    (up, "one t|wo\nsix three\nten nine"),
    (down, "one two\nsix three\nten n|ine"),
    (home, "one two\n|six three\nten nine"),
    ("\x1b[F", "one two\nsix three|\nten nine"),     // End
    ("\x1b[1;5D", "one two\nsix |three\nten nine"),  // Ctrl-Left
    ("\x1b[1;5C", "one two\nsix three\n|ten nine"),  // Ctrl-Right
    ("\x1b[1;5H", "|one two\nsix three\nten nine"),  // Ctrl-Home
    ("\x1b[1;5F", "one two\nsix three\nten nine|"),  // Ctrl-End
    ("\t", "one two\nsix three\nten |nine"),
    ("\x1b[Z", "one |two\nsix three\nten nine"),  // Shift-Tab
  ]

  for (keys, expected) in cases {
    var user = Typist("one [G]two\nsix three\nten [C]nine")
    user.app.editor.move_to(13, selects: false)
    user.press("{keys}|")
    expect user.lyric().replace("[G]", "").replace("[C]", "") == expected
  }
}

test "Ctrl-H is Backspace, and Ctrl-J is Enter" {
  var user = Typist.opening("[G]one two")
  user.press("{right.repeat(4)}{ctrl('h')}{ctrl('j')}")
  expect user.file() == "[G]one\ntwo"
}

test "a waiting chord is shown over a blank, and explained" {
  var user = Typist("a [G]b c")
  user.press("\t{right}\x7f")
  expect user.sees("    G\n  a _ c\n") and user.sees("G has no letter")
  user.press(left)
  expect not user.sees("has no letter")
}

test "a narrower window wraps the words with their chords, and the cursor follows" {
  var user = Typist("A[G]mazing grace, how [C]sweet")
  user.press("\t\t")
  user.session.resize((24, 10))
  expect user.sees("   G\n  Amazing grace, how\n    C\n    sweet\n")
  expect user.frame().cursor == (4, 4)
}

test "scrolling never shows chords without their words, or words without their chords" {
  var user = Typist("[G]la\n".repeat(20), (40, 9))
  for _ in 0..20 {
    frame = user.frame()
    expect frame.text().count("  G") == frame.text().count("  la") and frame.cursor is not none
    user.press(down)
  }
}

test "pasted lines are added as words, with any chords that they have in brackets" {
  var user = Typist("[G]la")
  user.press(paste("one\r\t[C]two"))
  expect user.lyric() == "one\n [C]two[G]la"
}

test "a mark that's pasted after a letter is shown on it, and moves no chord" {
  var user = Typist("[C]e ❤ [G]b c")
  user.press("{right}{paste("\u{301}")}{right}{right}{paste("\u{fe0f}")}")
  expect user.sees("  C   G\n  e\u{301} ❤ b c\n")
}

test "a chord goes on the letter that the cursor shows, and not on something invisible before it" {
  var user = Typist("\u{200b}word")
  user.press("{ctrl('k')}G\r")
  expect user.lyric() == "\u{200b}[G]word"
  user.press("{home}{ctrl('k')}")
  expect user.sees("Replace G with")
  user.press(escape)
  user.press(ctrl('d'))
  expect user.lyric() == "\u{200b}word"
}

test "the cursor passes a letter and its pasted accent in one step" {
  var user = Typist("es")
  user.press("{right}{paste("\u{301}")}{left}<{right}>")
  expect user.lyric() == "<e\u{301}>s"
}

test "Ctrl-Z undoes, and Ctrl-Y redoes" {
  var user = Typist("[G]la")
  user.press("{ctrl('d')}{ctrl('z')}{ctrl('z')}")
  expect user.lyric() == "[G]la" and user.sees("nothing to undo")
  user.press(ctrl('y'))
  expect user.lyric() == "la"
}

test "Ctrl-Y says so if there's nothing to redo" {
  var user = Typist.opening("\{capo: 2}\n\none two")
  user.press(ctrl('y'))
  expect user.sees("\n There's nothing to redo.\n")
}

test "Shift selects, and the selection is shown, cut and pasted" {
  var user = Typist("[G]la di")
  user.press(shift_right.repeat(2))
  expect user.frame().runs()[2].any(run => run.text == "a" and run.style.reverse)
  user.press("{ctrl('x')}{right}{ctrl('v')}")
  expect user.lyric() == " [G]ladi"
}

// Columns and lines count from 1 here, as a terminal's do.
fn click(column: Int, line: Int) -> Text { "\x1b[<0;{column};{line}M" }

fn shift_click(column: Int, line: Int) -> Text { "\x1b[<4;{column};{line}M" }

test "a click on a letter, or above it, puts the cursor there, and a drag selects" {
  var user = Typist("one\n[Cmaj7]a [G]bcd")
  user.press("{click(10, each(3, 4))}{ctrl('k')}D\r")
  expect user.lyric() == "one\n[Cmaj7]a [G]b[D]cd"
  user.press("{click(4, 2)}\x1b[<32;1;20M\x7f")
  expect user.lyric() == "o"
}

test "a click with Shift selects from the cursor" {
  var user = Typist.opening("one [G]two six")
  user.press("{right.repeat(4)}{shift_click(10, 3)}{ctrl('x')}{home}{ctrl('v')}")
  expect user.file() == "[G]twoone  six"
}

test "the wheel moves through the song" {
  var user = Typist("la\n".repeat(10))
  user.press("\x1b[<65;5;5M\x1b[<65;5;5M\x1b[<64;5;5M")
  expect user.app.editor.cursor == 9
}

test "the main keys fit on one line, and the help has the rest" {
  var user = Typist()
  expect user.sees("^K chord  ^T key  ^O capo  ^E title  ^P print  ^Z undo  ^G help  ^Q quit")
  user.press(ctrl('g'))
  expect user.sees("Undo and redo") and user.sees("Ctrl-R") and user.sees("Esc back")
  expect user.sees("Ctrl-N")
  user.press(escape)
  expect user.app.mode is :writing
}

test "F1 shows the help too, and the Enter that closes it doesn't reach the words" {
  var user = Typist.opening("\{capo: 2}\n\none two")
  user.press("\x1bOP")
  expect user.sees("Undo and redo")
  user.press("\r")
  expect not user.sees("Undo and redo")
  user.press("x")
  expect user.lyric() == "xone two"
}

test "Ctrl-Z backs out of a prompt or a dialog" {
  var user = Typist("[G]la")
  user.press("{ctrl(each('k', 't'))}{ctrl('z')}")
  expect user.app.mode is :writing and user.lyric() == "[G]la"
}

table DialogKey | keys: Str {
  letter        | "A"
  backspace     | "\x7f"
  wipe          | "\x15"
  next_field    | "\t"
  up            | "\x1b[A"
  down          | "\x1b[B"
  left          | "\x1b[D"
}

type DialogKeys = List<DialogKey> where it.size <= 6

test "whatever is typed in any dialog, Ctrl-Z leaves all that's saved as it was" (
  keys: DialogKeys,
) {
  var user = Typist("[G]la")
  before = copy user.app
  for letter in "ktoepg".bytes {
    user.press("{ctrl(letter)}{keys.map(key => key.keys).join("")}{ctrl('z')}")
    expect user.app.mode is :writing and user.app.editor.song == before.editor.song
    expect user.app.known_chords == before.known_chords
  }
}

test "in a window of any height, the key or the fret that Enter takes is on the screen" {
  var user = Typist("[Bb]one", (50, each(10..=24)))
  moves = each("", up.repeat(11), down.repeat(11))
  user.press("{ctrl('t')}{moves}")
  keys = user.frame().text()
  user.press("\r")
  key = user.app.editor.song.key() else panic("it has a chord")
  expect keys.contains("│ {key.name()}  ")

  user.press("{ctrl('o')}{moves}")
  frets = user.frame().text()
  user.press("\r")
  fret = user.app.editor.song.capo
  expect frets.contains("│ {(if fret == 0 { "none" } else { "{fret}" }).pad_start(4)} ")
}
