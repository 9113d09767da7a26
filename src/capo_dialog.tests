import ./typist { Typist, ctrl, down, escape, up }

const in_b_flat = "[Bb]one [Eb]two [Gm]three [F]four [Bb]five"

test "the best capo position is offered, and Enter rewrites the chords for it" {
  var user = Typist(in_b_flat)
  user.press(ctrl('o'))
  expect user.sees("3 4 of 4 best   G C Em D") and user.sees("1 3 of 4        A D (F#m) E")
  user.press("\r")
  expect user.lyric() == "[G]one [C]two [Em]three [D]four [G]five"
  expect user.sees("Key of Bb, capo 3 (play in G)")
}

test "the same fret is offered wherever the capo is now, and the song sounds the same there" {
  var user = Typist("[Bb]one [Ebmaj7]two [Gmin]three [F7/A]four [Ab]five [Bb/D]six")
  user.app.editor.set_capo(each(0..12))
  user.press("{ctrl('o')}{ctrl('u')}G CM7 Em D7 A E")
  expect user.sees("3 4 of 5 best   G Cmaj7 Emin D7/F# (F) G/B")
  user.press("\r")
  expect user.lyric() == "[G]one [Cmaj7]two [Emin]three [D7/F#]four [F]five [G/B]six"
  expect user.sees("Key of Bb, capo 3 (play in G)")
}

test "the advice follows the chords that are typed" {
  var user = Typist(in_b_flat)
  user.press("{ctrl('o')}{down}{ctrl('u')}a, d e f#m H")
  expect user.sees("1 4 of 4 best") and user.sees("Not a chord: H")
  user.press("\r")
  expect user.app.editor.song.capo == 1
}

test "Ctrl-Z brings back a list of chords that was wiped by mistake" {
  var user = Typist(in_b_flat)
  user.app.known_chords = "G C D Em"
  user.press("{ctrl('o')}{ctrl('u')}{ctrl('z')}")
  expect user.app.known_chords == "G C D Em"
}

test "another position can be picked, and the capo can be taken off again" {
  var user = Typist(in_b_flat)
  user.press("{ctrl('o')}{down}{down}\r")
  expect user.app.editor.song.capo == 5
  user.press("{ctrl('o')}{escape}")
  expect user.app.editor.song.capo == 5
  user.press("{ctrl('o')}{up.repeat(3)}\r")
  expect user.lyric() == in_b_flat and not user.sees("capo 0")
}

test "with a capo on, the list of keys names the key that's heard" {
  var user = Typist(in_b_flat)
  user.press("{ctrl('o')}\r{ctrl('t')}")
  expect user.sees("C    up 2   A D F#m E")
}

test "a song with no chords gets no advice, even if it has a capo" {
  var user = Typist.opening("\{capo: 2}\n\none two")
  user.press(ctrl('o'))
  expect user.sees("\n There are no chords to fit a capo to yet. Ctrl-K adds one.\n")
}
