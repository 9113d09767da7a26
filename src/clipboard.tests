// What Ctrl-V gives once the key or the capo has changed since the copy.
import ./chord { Chord }
import ./lyric { chords_in }
import ./notation { cells_from }
import ./typist { Typist, capo_on, ctrl, down, paste, shift_by, shift_right }

fn correct_key(name: Str) -> Text { "{ctrl('e')}\t{ctrl('u')}{name}\r" }

test "a line that's cut before the capo goes on comes back in tune" {
  var user = Typist("[Bb]one [Eb]two\n[F]three [Bb]four")
  user.press("{ctrl('x')}{ctrl('o')}\r{ctrl('v')}")
  expect user.lyric() == "[A]one [D]two\n[E]three [A]four"
  expect user.sees("Key of Bb, capo 1 (play in A)")
}

test "a line that's copied before a shift is pasted in the new key" {
  var user = Typist.opening("\{key: G}\n[G]one [D/F#]two\n[C]three")
  user.press("{ctrl('c')}{shift_by(3)}")
  expect user.app.notice == ""
  user.press(ctrl('v'))
  expect user.lyric() == "[Bb]one [F/A]two\n[Bb]one [F/A]two\n[Eb]three"
}

test "the clipboard follows a shift that's undone, or undone and redone" {
  (keys, expected) = each(
    (ctrl('z'), "[G]one [C]two\n[G]one [C]two\n[D]three [G]four"),
    (ctrl('z') + ctrl('y'), "[A]one [D]two\n[A]one [D]two\n[E]three [A]four"),
  )

  var user = Typist("[G]one [C]two\n[D]three [G]four")
  user.press("{shift_by(2)}{ctrl('c')}{keys}{ctrl('v')}")
  expect user.lyric() == expected
}

test "moves that come to nothing or to an octave, and a corrected key, leave the copy as it was" {
  moves = each(shift_by(2) + shift_by(-2), shift_by(6) + shift_by(6), shift_by(3) + capo_on(3))
  var user = Typist.opening("\{key: F}\n[F]one [A#]two\n[C]three")
  user.press("{ctrl('x')}{moves}{correct_key("C")}{ctrl('v')}")
  expect user.lyric() == "[F]one [A#]two\n[C]three"
}

test "text from outside the editor is taken as written" {
  var user = Typist("[C]one")
  user.press("{ctrl('c')}{shift_by(2)}{paste("[G]x")}")
  expect user.lyric() == "[G]x[D]one"
}

test "pasted chords are spelled for the key that the song has by then" {
  (key, expected) = each(("F#", "[F#]one [C#]two\n"), ("Gb", "[Gb]one [Db]two\n"))
  var user = Typist("[G]one [D]two\n[G]three")
  user.press("{ctrl('x')}{shift_by(-1)}{correct_key(key)}{ctrl('v')}")
  expect user.lyric() == "{expected}[F#]three"
}

test "in a song that has no key by then, pasted chords are spelled for their own" {
  (shift, expected) = each((1, "[Ab]one [Db]two [Eb/G]_\n"), (-3, "[E]one [A]two [B/D#]_\n"))
  var user = Typist("[G]one [C]two [D/F#]_\n[G]three")
  user.press("{ctrl('x')}{shift_by(shift)}{ctrl('d')}{ctrl('v')}")
  expect user.lyric() == "{expected}three"
}

// No two of its chords have the same quality, so each can be told in any key.
const verse = "[G]a [D7/F#]b\n[Em]c[Csus2]_\n[Bbmaj7]d [C#dim/G]e"

// How far each root and bass note is from where it was in `verse`.
fn distances(chords: [Chord]) -> Set<Int> {
  originals = chords_in(cells_from(verse))
  var found = Set<Int>()
  for now in chords {
    was = originals.first_where(each => each.quality == now.quality) else panic("it's a new chord")
    found.add((now.root.pitch() - was.root.pitch()).floor_mod(12))
    found.add(((now.bass else now.root).pitch() - (was.bass else was.root).pitch()).floor_mod(12))
  }

  found
}

type Shift = Int where -5 <= it <= 6
type Fret = Int where 0 <= it < 12

type Step =
  | shift(Shift)
  | capo(Fret)
  | correct_key(is_stated: Bool)
  | undo
  | redo
  | copy_line
  | cut
  | paste
  | select
  | next_line
  | write

fn Step.keys(self) -> Text {
  match self {
    :shift(semitones) => shift_by(semitones)
    :capo(fret) => capo_on(fret)
    :correct_key(is_stated) => correct_key(if is_stated { "Gb" } else { "" })
    :undo => ctrl('z')
    :redo => ctrl('y')
    :copy_line => ctrl('c')
    :cut => ctrl('x')
    :paste => ctrl('v')
    :select => shift_right.repeat(3)
    :next_line => down
    :write => "la"
  }
}

type Steps = List<Step> where it.size <= 8

test "whatever is done between a copy and a paste, all the song's chords are in one key" (
  before: Steps,
  is_cut: Bool,
  between: Steps,
  after: Steps,
) {
  set_time_limit(120s)
  var user = Typist(verse)
  taking: Step = if is_cut { :cut } else { :copy_line }
  for step in before + [taking] + between + [Step.paste] + after + [Step.paste] {
    user.press(step.keys())
    expect distances(user.app.editor.song.chords()).size <= 1
  }
}
