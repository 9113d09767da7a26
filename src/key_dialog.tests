import ./typist { Typist, ctrl, down, escape, up }

test "each key is listed with its chords, and Enter shifts the song" {
  var user = Typist("[G]one [C]two [D/F#]three [G]four")
  expect user.sees("Key of G")
  user.press(ctrl('t'))
  expect user.sees("Bb   up 3   Bb Eb F/A") and user.sees("E    down 3 E A B/D#")
  user.press("{up}\r")
  expect user.lyric() == "[Ab]one [Db]two [Eb/G]three [Ab]four" and user.sees("Key of Ab")
}

test "Esc leaves the key as it was, and typing in the list doesn't reach the words" {
  var user = Typist("[G]one")
  user.press("{ctrl('t')}x{down}{escape}")
  expect user.lyric() == "[G]one" and user.app.mode is :writing
}

test "a song with no chords can't be shifted" {
  var user = Typist("one")
  user.press(ctrl('t'))
  expect user.sees("no chords to shift")
}
