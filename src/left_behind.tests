// The notice of what a shift or a change of capo leaves among the words.
import ./song { tidy_title }
import ./typist { Typist, capo_on, ctrl, shift_by, shift_right }

const mixed =
  "\{key: G}\n[Chorus]\n[G]one [G*]two [F##]three [G*]four [(D)]five\n\{key: A}\n[Bridge 2]"

test "a shift or a change of capo goes ahead, and says what it left" {
  (keys, chord) = each((shift_by(2), "A"), (capo_on(2), "F"))
  var user = Typist.opening(mixed)
  user.press(keys)
  expect user.lyric()
    == "[Chorus]\n[{chord}]one [G*]two [F##]three [G*]four [(D)]five\n\{key: A}\n[Bridge 2]"
  expect user.sees("\n Not shifted: [G*] [F##] [(D)] \{key: A}\n")
  user.press("x")
  expect not user.sees("Not shifted")
}

test "there's no notice if the chords don't move" {
  var user = Typist.opening("\{capo: 2}\n{mixed}")
  user.press(each(shift_by(0), capo_on(2), "{ctrl('e')}\tm\r"))
  expect user.app.mode is :writing and user.app.notice == ""
}

test "a list that's too long for the line is shown as far as it fits" {
  var user = Typist.opening("[G]la\n" + List.filled_by(40, i => "[H{i}]").join("\n"))
  user.press(shift_by(1))
  expect user.sees("Not shifted: [H0] [H1] [H2]") and user.sees("…\n ^K chord")
}

test "a singer's name stays a word, and a double flat or an H is named" {
  var user = Typist.opening("[Emma] [G]one [Emma7]two [Bbb]a [Hmi]b [Chorus]")
  user.press(shift_by(2))
  expect user.lyric() == "[Emma] [A]one [F#mma7]two [Bbb]a [Hmi]b [Chorus]"
  expect user.app.editor.song.chords().map(chord => chord.name()) == ["A", "F#mma7"]
  expect user.app.notice == "Not shifted: [Bbb] [Hmi]"
}

test "a line is quoted before anything else from it" {
  var user = Typist.opening("[G]la [H7]\n[A2 part] G C\nD Em [G*]")
  user.press(shift_by(2))
  expect user.app.notice == "Not shifted: [H7] “[A2 part] G C” [A2 part] “D Em [G*]” [G*]"
}

// She has cut a chord line that isn't pinned, with its words.
fn after_cutting() -> Typist {
  var user = Typist.opening("G   C\none two\n[G]three [H7]four")
  user.press("{shift_right.repeat(14)}{ctrl('x')}")
  user
}

test "if the song has moved since the copy, Ctrl-V says what it left in the pasted text alone" {
  (keys, chord) = each((shift_by(2), "A"), (capo_on(2), "F"))
  var user = after_cutting()
  user.press("{keys}{ctrl('v')}")
  expect user.lyric() == "G   C\none two\n[{chord}]three [H7]four"
  expect user.sees("\n Not shifted: “G C”\n")
}

test "Ctrl-V gives no notice if the moves come to nothing or to an octave" {
  var user = after_cutting()
  user.press(each("", shift_by(2) + ctrl('z'), shift_by(3) + capo_on(3), shift_by(6).repeat(2)))
  user.press(ctrl('v'))
  expect user.lyric() == "G   C\none two\n[G]three [H7]four" and user.app.notice == ""
}

test "undoing a shift is a move too, and Ctrl-V says nothing if nothing was copied" {
  var user = Typist.opening("[G]one [H7]two")
  user.press("{shift_by(2)}{ctrl('v')}")
  expect user.app.notice == ""
  user.press("{ctrl('c')}{ctrl('z')}{ctrl('v')}")
  expect user.app.notice == "Not shifted: [H7]"
}

// What a song's words may hold, and what the notice should say of it.
table Part        | text: Str                 | named: Str? {
  chord           | "[D7]la"                  | none
  starred         | "[G*]"                    | "[G*]"
  under_chord     | "[C][E?]"                 | "[E?]"
  escaped         | `\[Am]`                   | "[Am]"
  german          | "[H7]"                    | "[H7]"
  optional        | "[(D)]"                   | "[(D)]"
  spaced          | "[ (F# ) ]"               | "[ (F# ) ]"
  two_chords      | "[Am G]"                  | "[Am G]"
  short_word      | "[Do it]"                 | "[Do it]"
  long_name       | "[Cadd8]"                 | "[Cadd8]"
  reopened        | "[so [B!]"                | "[B!]"
  double_flat     | "[Bbb]"                   | "[Bbb]"
  flat_minor      | "[Ebbmi]"                 | "[Ebbmi]"
  german_minor    | "[Hmi]"                   | "[Hmi]"
  triple_flat     | "[Bbbb]"                  | none
  singers         | "[Emma][Bob][Hal]"        | none
  section         | "[Chorus]"                | none
  numbered        | "[Bridge 2]"              | none
  with_colon      | "[End: slowly]"           | none
  padded          | "[ Coda ]"                | none
  accented        | "[Début][De\u{301}but]"   | none
  other_capital   | "[N.C.][I]"               | none
  lower_case      | "[g*]"                    | none
  two_lines       | "[G*\n]"                  | none
  key             | "\n\{key: A}\n"           | "\{key: A}"
  indented_key    | "\n \{key:Hm} \n"         | "\{key:Hm}"
  key_in_words    | "la \{key: A}"            | none
  other_directive | "\n\{capo: 1}\n"          | none
  chord_line      | "\n  D \u{a0} Em \n"      | "“D Em”"
  doubtful_line   | "\nG   C   G*  (D)\n"     | "“G C G* (D)”"
  tuning          | "\nTuning: E A D G B E\n" | none
  detail_line     | "\nKey  of G\n"           | "“Key of G”"
  line_end        | "\n"                      | none
}

type Move = Int where 1 <= it <= 5

test "the notice names each different thing that may be a chord or a key, in the song's order" (
  parts: List<Part>,
  distance: Move,
  is_capo: Bool,
) {
  var user = Typist.opening("[G]la\n" + parts.map(part => part.text).join(""))
  user.press(if is_capo { capo_on(distance) } else { shift_by(-distance) })
  var named = List<Str>()
  for part in parts {
    if part.named is some(name) { named.push_unique(name) }
  }

  expect user.app.notice == if named.is_empty() { "" } else { "Not shifted: {named.join(" ")}" }
}

test "each of those is named, or not, when it's the only one" {
  part = each(Part.all)
  var user = Typist.opening("[G]la\n{part.text}")
  user.press(shift_by(1))
  expect user.app.notice == if part.named is some(name) { "Not shifted: {name}" } else { "" }
}

// The digit keeps it from being a word such as Chorus.
test "however a chord's name goes on, it's either shifted or named" (ending: Text) {
  name = "D7{tidy_title(ending).replace("[", "").replace("]", "").replace("\\", "")}"
  var user = Typist.opening("[G]la [{name}]di")
  user.press(shift_by(2))
  expect user.app.editor.song.chords().any(chord => chord.root.name() == "E")
    != user.app.notice.starts_with("Not shifted: [D7")
}
