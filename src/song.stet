// A song, which is all that's saved.
import ./capo { Fret, Shape }
import ./chord { Chord }
import ./key { Key, chord_suits, is_moved }
import ./lyric { Cell, chords_in }

// The chords are the ones that the hand plays, so with a capo the song sounds higher than they
// read.
pub data Song {
  title: Text = "",
  // The key that the chords are written in, if the user has said.
  stated_key: Key? = none,
  capo: Fret = 0,
  cells: List<Cell> = [],
}

pub spec fn same_details(a: Song, b: Song) -> Bool {
  a.title == b.title and a.stated_key == b.stated_key and a.capo == b.capo
}

// Makes `text` fit to be a title, which is one line with no spaces around it.
pub fn tidy_title(text: Str) -> Text {
  var title = ""
  for char in text.chars {
    title.push_char(if char.is_unsafe_to_print() { ' ' } else { char })
  }

  title.trim()
}

// The key that the chords are written in. It's none if there's nothing to go by.
pub fn Song.key(self) -> Key? { @stated_key else key.guess(chords_in(@cells)) }

// The key that the singers hear.
pub fn Song.sounding_key(self) -> Key? {
  if @capo == 0 { @key() } else { (try @key()).moved(@capo) }
}

// Such as "Key of Bb, capo 3 (play in G)". It's empty if there's no key and no capo.
pub fn Song.key_line(self) -> Text {
  (some(heard), some(played)) = (@sounding_key(), @key()) else {
    return if @capo == 0 { "" } else { "Capo {@capo}" }
  }

  if @capo == 0 { return "Key of {heard.name()}" }
  "Key of {heard.name()}, capo {@capo} (play in {played.name()})"
}

// The different chords that the singers hear.
pub fn Song.sounds(self) -> List<Shape> { capo.shapes_of(@with_capo(0).chords()) }

// The different chords, in the order that they first appear.
pub fn Song.chords(self) -> List<Chord> { Set.of(chords_in(@cells)).keys() }

// The song without its words, which is quicker to try in many keys.
pub fn Song.summary(self) -> Song {
  Song { ..self, cells: chords_in(@cells).map(chord => Cell.waiting(chord)) }
}

// Every cell has the letter that it had, and its chord, if any, is that much higher.
spec fn are_moved(before: [Cell], after: [Cell], semitones: Int) -> Bool {
  after.size == before.size and every i in 0..before.size {
    match (before[i], after[i]) {
      (:letter(was, none), :letter(now, none)) => now == was
      (:letter(was, some(a)), :letter(now, some(b))) => now == was and is_moved(a, b, semitones)
      (:waiting(a), :waiting(b)) => is_moved(a, b, semitones)
      (:line_end, :line_end) => true
      else => false
    }
  }
}

// A shift of whole octaves leaves the chords as they were typed.
pub fn Song.transposed(self, semitones: Int) -> Song {
  claim are_moved(@cells, result.cells, semitones) and result.capo == @capo
  claim if semitones % 12 != 0 and @key() is some(from) {
    every cell in result.cells {
      if cell.chord() is some(chord) { chord_suits(chord, from.moved(semitones)) }
    }
  }

  if semitones % 12 == 0 { return self }
  target = (@key() else return self).moved(semitones)
  Song {
    ..self,
    stated_key: if @stated_key is none { none } else { target },
    cells: @cells.map(cell => transpose_cell(cell, semitones, target)),
  }
}

// Moves the capo, and rewrites the chords so that the song sounds the same.
pub fn Song.with_capo(self, fret: Fret) -> Song {
  claim result.capo == fret and are_moved(@cells, result.cells, @capo - fret)
  claim every i in 0..@cells.size {
    if @cells[i].chord() is some(was) {
      result.cells[i].chord() is some(now)
        and (now.root.pitch() + result.capo) % 12 == (was.root.pitch() + @capo) % 12
    }
  }

  Song { ..@transposed(@capo - fret), capo: fret }
}

fn transpose_cell(cell: Cell, semitones: Int, target: Key) -> Cell {
  match cell {
    :letter(text, some(chord)) => :letter(text, key.transpose(chord, semitones, target))
    :waiting(chord) => :waiting(key.transpose(chord, semitones, target))
    :letter(_, none) | :line_end => cell
  }
}
