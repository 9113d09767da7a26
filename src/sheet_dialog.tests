import ./typist { Typist, ctrl, escape, left, right }

test "the preview wraps at the width that's chosen, which stays above 0" {
  var user = Typist("[G]one two three four [C]five")
  user.press("{ctrl('p')}{left.repeat(30)}{right.repeat(4)}")
  expect user.sees("20 columns wide") and user.sees("│   C  ") and user.sees("│   five  ")
  user.press(escape)
  expect user.app.request is none and user.app.mode is :writing
}

test "the preview shows where a page ends" {
  var user = Typist("la\n".repeat(61), (40, 80))
  user.press(ctrl('p'))
  expect user.sees("── new page ──") and user.frame().text().count("│ la") == 61
}
