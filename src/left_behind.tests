import ./typist { Typist, capo_on, ctrl, shift_by }

const mixed =
  "\{key: G}\n[Chorus]\n[G]one [G*]two [F##]three [G*]four [(D)]five\n\{key: A}\n[Bridge 2]"

test "a shift or a change of capo goes ahead, and says what it left" {
  (keys, chord) = each((shift_by(2), "A"), (capo_on(2), "F"))
  var user = Typist.opening(mixed)
  user.press(keys)
  expect user.lyric()
    == "[Chorus]\n[{chord}]one [G*]two [F##]three [G*]four [(D)]five\n\{key: A}\n[Bridge 2]"
  expect user.sees("\n Not shifted: [G*] [F##] [(D)] \{key: A}\n")
  user.press("x")
  expect not user.sees("Not shifted")
}

test "there's no notice if the chords don't move" {
  var user = Typist.opening("\{capo: 2}\n{mixed}")
  user.press(each(shift_by(0), capo_on(2), "{ctrl('e')}\tm\r"))
  expect user.app.mode is :writing and user.app.notice == ""
}

test "a list that's too long for the line is shown as far as it fits" {
  var user = Typist.opening("[G]la\n" + List.filled_by(40, i => "[H{i}]").join("\n"))
  user.press(shift_by(1))
  expect user.sees("Not shifted: [H0] [H1] [H2]") and user.sees("…\n ^K chord")
}
