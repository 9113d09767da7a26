import ./typist { Typist, ctrl, escape }

test "the title and a stated key go in the top bar, and the key moves with the song" {
  var user = Typist("[C]one [Am]two")
  user.press("{ctrl('e')} Lullaby \tam\r")
  expect user.app.editor.song.title == "Lullaby" and user.sees("Lullaby") and user.sees("Key of Am")
  user.app.editor.transpose(-2)
  expect user.sees("Key of Gm") and user.lyric() == "[Bb]one [Gm]two"
}

test "emptying the key goes back to the guess" {
  var user = Typist("[C]one")
  user.press("{ctrl('e')}\tF\r{ctrl('e')}\t\x7f\r")
  expect user.sees("Key of C")
}

test "a key that doesn't exist is refused, and Esc changes nothing" {
  var user = Typist("[C]one")
  user.press("{ctrl('e')}Title\tG7\r")
  expect user.sees("“G7” isn't a key")
  user.press(escape)
  expect user.sees("Untitled") and user.sees("Key of C")
}
