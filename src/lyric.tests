import ./notation { cells_from, chord_named, notation_of }

test "text is split into the characters that a reader sees" {
  expect cells_of("e\u{301}歌").size == 2
  expect notation_of(cells_of("a\tb\r\nc\rd\x1b\u{202e}e")) == "a b\nc\nde"
}

test "a chord stays over its letter as the words before it change" {
  var cells = cells_from("how [G]sweet")
  erase(edit cells, 0, 3)
  add_letter(edit cells, 0, "o", takes_chord: true)
  splice(edit cells, 1, 2, cells_of("h\n"))
  expect notation_of(cells) == "oh\n[G]sweet"
}

test "a letter that's typed just before a chord's letter doesn't take the chord" {
  var cells = cells_from("[G]race")
  add_letter(edit cells, 0, "g", takes_chord: true)
  expect notation_of(cells) == "g[G]race"
}

test "a chord whose letter is erased waits for the next one" {
  var cells = cells_from("the [G]sound [C]of")
  erase(edit cells, 4, 9)
  expect notation_of(cells) == "the [G]_ [C]of"
  add_letter(edit cells, 4, "(", takes_chord: false)
  add_letter(edit cells, 5, "t", takes_chord: true)
  expect notation_of(cells) == "the ([G]t [C]of"
}

test "an accent joins the letter before it, under the same chord" {
  var cells = cells_from("[G]e")
  expect extend_letter(edit cells, 1, '\u{301}')
  expect not extend_letter(edit cells, 1, 'x') and not extend_letter(edit cells, 0, '\u{301}')
  expect cells == [:letter("e\u{301}", chord_named("G"))]
}

test "chords are pinned, replaced and removed" {
  var cells = cells_from("[G]ab\nc")
  for at in [4, 2, 0] { pin(edit cells, at, chord_named("D")) }
  pin(edit cells, 2, chord_named("Em"))
  expect notation_of(cells) == "[D]ab[Em]_\nc[D]_"
  unpin(edit cells, 0, 5)
  expect notation_of(cells) == "ab\nc[D]_"
}

test "a line's ends are found from anywhere in it" {
  cells = cells_of("ab\n\ncd")
  expect List.filled_by(7, at => line_start(cells, at)) == [0, 0, 0, 3, 4, 4, 4]
  expect List.filled_by(7, at => line_end(cells, at)) == [2, 2, 2, 3, 6, 6, 6]
}
