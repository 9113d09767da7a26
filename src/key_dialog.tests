import ./typist { Typist, ctrl, down, escape, go_to_shift, up }

test "each key is listed with its chords, and Enter shifts the song" {
  var user = Typist("[G]one [C]two [D/F#]three [G]four")
  expect user.sees("Key of G")
  user.press(ctrl('t'))
  expect user.sees("Bb   up 3   Bb Eb F/A") and user.sees("E    down 3 E A B/D#")
  user.press("{up}\r")
  expect user.lyric() == "[Ab]one [Db]two [Eb/G]three [Ab]four" and user.sees("Key of Ab")
}

test "every row shifts the song as far as it says, into the key that it names" {
  keys = "Eb E F F# G Ab A Bb B C Db D".words().list()
  shift = each(-5..=6)
  var user = Typist("[G]one [Em]two [D/F#]three [G]four")
  before = copy user.app.editor.song
  user.press(go_to_shift(shift))
  after = before.transposed(shift)
  key = keys[(shift + 4).floor_mod(12)]
  chords = after.chords().map(chord => chord.name()).join(" ")
  expect user.sees("{key.pad_end(4)} {shift_label(shift).pad_end(6)} {chords}")
  user.press("\r")
  expect user.app.editor.song == after and user.sees("Key of {key}\n")
}

test "in a short window, the list scrolls to the key that's selected" {
  var user = Typist("[Bb]one", (50, 12))
  user.press(go_to_shift(-5))
  expect user.sees("F    down 5")
}

test "Esc leaves the key as it was, and typing in the list doesn't reach the words" {
  var user = Typist("[G]one")
  user.press("{ctrl('t')}x{down}{escape}")
  expect user.lyric() == "[G]one" and user.app.mode is :writing
}

test "a song with no chords can't be shifted" {
  var user = Typist("one")
  user.press(ctrl('t'))
  expect user.sees("no chords to shift")
}
