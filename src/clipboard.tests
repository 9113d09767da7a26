// What Ctrl-V gives once the key or the capo has changed since the copy.
import ./typist { Typist, capo_on, ctrl, shift_by }

fn correct_key(name: Str) -> Text { "{ctrl('e')}\t{ctrl('u')}{name}\r" }

test "a line that's cut before the capo goes on comes back in tune" {
  var user = Typist("[Bb]one [Eb]two\n[F]three [Bb]four")
  user.press("{ctrl('x')}{ctrl('o')}\r{ctrl('v')}")
  expect user.lyric() == "[A]one [D]two\n[E]three [A]four"
  expect user.sees("Key of Bb, capo 1 (play in A)")
}

test "a line that's copied before a shift is pasted in the new key" {
  var user = Typist.opening("\{key: G}\n[G]one [D/F#]two\n[C]three")
  user.press("{ctrl('c')}{shift_by(3)}")
  expect user.app.notice == ""
  user.press(ctrl('v'))
  expect user.lyric() == "[Bb]one [F/A]two\n[Bb]one [F/A]two\n[Eb]three"
}

test "the clipboard follows a shift that's undone, or undone and redone" {
  (keys, expected) = each(
    (ctrl('z'), "[G]one [C]two\n[G]one [C]two\n[D]three [G]four"),
    (ctrl('z') + ctrl('y'), "[A]one [D]two\n[A]one [D]two\n[E]three [A]four"),
  )

  var user = Typist("[G]one [C]two\n[D]three [G]four")
  user.press("{shift_by(2)}{ctrl('c')}{keys}{ctrl('v')}")
  expect user.lyric() == expected
}

test "moves that come to nothing or to an octave, and a corrected key, leave the copy as it was" {
  moves = each(shift_by(2) + shift_by(-2), shift_by(6) + shift_by(6), shift_by(3) + capo_on(3))
  var user = Typist.opening("\{key: F}\n[F]one [A#]two\n[C]three")
  user.press("{ctrl('x')}{moves}{correct_key("C")}{ctrl('v')}")
  expect user.lyric() == "[F]one [A#]two\n[C]three"
}

test "text from outside the editor is taken as written" {
  var user = Typist("[C]one")
  user.press("{ctrl('c')}{shift_by(2)}\x1b[200~[G]x\x1b[201~")
  expect user.lyric() == "[G]x[D]one"
}

test "pasted chords are spelled for the key that the song has by then" {
  (key, expected) = each(("F#", "[F#]one [C#]two\n"), ("Gb", "[Gb]one [Db]two\n"))
  var user = Typist("[G]one [D]two\n[G]three")
  user.press("{ctrl('x')}{shift_by(-1)}{correct_key(key)}{ctrl('v')}")
  expect user.lyric() == "{expected}[F#]three"
}

test "in a song that has no key by then, pasted chords are spelled for their own" {
  (shift, expected) = each((1, "[Ab]one [Db]two [Eb/G]_\n"), (-3, "[E]one [A]two [B/D#]_\n"))
  var user = Typist("[G]one [C]two [D/F#]_\n[G]three")
  user.press("{ctrl('x')}{shift_by(shift)}{ctrl('d')}{ctrl('v')}")
  expect user.lyric() == "{expected}three"
}
