import ./notation { cells_from, chord_named, notation_of, song_from }

// The | in `notation` is the cursor.
fn editing(notation: Str) -> Editor {
  song = song_from(notation.replace("|", ""))
  Editor { ..Editor.new(song), cursor: cells_from(notation.cut('|').0).size }
}

fn Editor.shown(self) -> Text {
  "{notation_of(@song.cells[..@cursor])}|{notation_of(@song.cells[@cursor..])}"
}

fn Editor.type_text(edit self, text: Str) {
  for char in text.chars { @type_char(char) }
}

test "typing and joining lines leave chords over their letters" {
  var editor = editing("how\n|[G]sweet")
  editor.backspace()
  editor.type_text(" very ")
  editor.insert([:line_end])
  expect editor.shown() == "how very \n|[G]sweet"
}

// The claims leave it to the unicode library to say which characters join a letter.
test "a letter is typed beside a chord's letter, an accent onto it, and a control character not at all" {
  var editor = editing("[G]e|")
  editor.type_text("\u{301}\x1b\u{feff}\n歌a")
  expect editor.shown() == "[G]e\u{301}歌a|" and editor.song.cells.size == 3
}

test "a word that's erased and retyped keeps its chord, whichever key erased it" {
  var backward = editing("the [G]sound| of"), forward = editing("the |[G]sound of")
  for _ in 0..5 {
    backward.backspace()
    forward.delete()
  }

  expect backward.shown() == "the |[G]_ of" and forward.shown() == "the |[G]_ of"
  backward.type_text("“voice”")
  expect backward.shown() == "the “[G]voice”| of"
}

test "when a line is rewritten, each new word takes one chord" {
  var editor = editing("[G]one [C]two [D]six|")
  for _ in 0..11 { editor.backspace() }
  space = each(" ", "\u{3000}")
  editor.type_text("here{space}we")
  expect editor.shown() == "[G]here{space}[C]we|[D]_"
}

test "a slip is mended in a word that has two chords" {
  var editor = editing("[G]Ama[C]x|ing")
  editor.backspace()
  editor.type_text("z")
  expect editor.shown() == "[G]Ama[C]z|ing"
}

test "a waiting chord is erased from behind, or from in front at the end of a line" {
  var editor = editing("a[G]_|[C]_\nb")
  editor.backspace()
  expect editor.shown() == "a|[C]_\nb"
  editor.delete()
  expect editor.shown() == "a|\nb"
}

test "a chord that's pinned ahead of the words goes to the next word" {
  var editor = editing("oh |")
  editor.pin(chord_named("Am"))
  editor.type_text("say")
  expect editor.shown() == "oh [Am]say|"
}

test "there's nothing to erase or unpin at the ends of a song" {
  var editor = editing("|")
  editor.backspace()
  editor.delete()
  editor.unpin()
  expect editor.shown() == "|"
}

fn after_moving(notation: Str, motion: Motion) -> Text {
  var editor = editing(notation)
  editor.move(motion)
  editor.shown()
}

test "the cursor moves by words and by chords" {
  expect after_moving("one  tw|o\nsix", :word_left) == "one  |two\nsix"
  expect after_moving("one  tw|o\nsix", :word_right) == "one  two\n|six"
  expect after_moving("|[G]a b[C]c", :next_chord) == "[G]a b|[C]c"
  expect after_moving("[G]a b|[C]c", :next_chord) == "[G]a b|[C]c"
  expect after_moving("[G]a b|[C]c", :previous_chord) == "|[G]a b[C]c"
  expect after_moving("|", each(Motion.all)) == "|"
}

test "Up and Down keep their column, through short, spread and wrapped rows" {
  var editor = editing("abcdef|g\na\n[Cmaj7]a [G]bcd efghij")
  editor.move_by_rows(1, 10)
  expect editor.shown() == "abcdefg\na|\n[Cmaj7]a [G]bcd efghij"
  editor.move_by_rows(1, 10)
  expect editor.shown() == "abcdefg\na\n[Cmaj7]a |[G]bcd efghij"
  editor.move_by_rows(5, 10)
  expect editor.shown() == "abcdefg\na\n[Cmaj7]a [G]bcd efgh|ij"
}

test "a word at a time is undone and redone, and the cursor goes with it" {
  var editor = editing("|[G]la")
  editor.type_text("one two ")
  editor.backspace()
  editor.backspace()
  expect editor.travel(:undo) and editor.shown() == "one two |[G]la"
  expect editor.travel(:undo) and editor.shown() == "one |[G]la"
  expect editor.travel(:undo) and editor.shown() == "|[G]la" and not editor.travel(:undo)
  expect editor.travel(:redo) and editor.shown() == "one |[G]la"
  editor.type_text("x")
  expect not editor.travel(:redo) and editor.shown() == "one x|[G]la"
}

test "undoing a change of key or capo brings back the chords as they were typed" {
  var editor = editing("|[Gb]one [Cb]two [Gb]three")
  original = editor.song
  editor.transpose(1)
  editor.set_capo(2)
  expect editor.travel(:undo) and editor.travel(:undo) and editor.song == original
}

fn selecting(notation: Str, motion: Motion) -> Editor {
  var editor = editing(notation)
  editor.move(motion, selects: true)
  editor
}

test "a selection is rewritten under its chords, removed with them, or stripped of them" {
  selected = selecting("[D]a |[G]one [C]two\n[D]b", :line_end)
  var rewritten = copy selected, removed = copy selected, stripped = copy selected
  rewritten.type_text("so far")
  expect rewritten.shown() == "[D]a [G]so [C]far|\n[D]b"
  if each(true, false) { removed.backspace() } else { removed.delete() }
  expect removed.shown() == "[D]a |\n[D]b"
  stripped.unpin()
  expect stripped.shown() == "[D]a |one two\n[D]b"
}

test "words are copied with their chords" {
  var editor = selecting("oh [G]la|", :word_left)
  editor.copy_cells()
  editor.move(:song_start)
  editor.paste()
  expect editor.shown() == "[G]la|oh [G]la"
}

test "with no selection, a whole line is cut, even the last" {
  var editor = editing("[G]one\n[C]t|wo")
  editor.cut()
  editor.move(:song_start)
  editor.paste()
  expect editor.shown() == "[C]two\n|[G]one\n"
  editor.cut()
  expect editor.shown() == "[C]two\n|"
}
