// A song, which is all that's saved.
import ./capo { Fret, Shape }
import ./chord { Chord }
import ./key { Key, chord_suits, is_moved }
import ./lyric { Cell, chords_in }

// The chords are the ones that the hand plays, so with a capo the song sounds higher than they
// read.
pub data Song {
  title: Text = "",
  // The key that the chords are written in, if the user has said.
  stated_key: Key? = none,
  capo: Fret = 0,
  cells: List<Cell> = [],
}

pub spec fn same_details(a: Song, b: Song) -> Bool {
  a.title == b.title and a.stated_key == b.stated_key and a.capo == b.capo
}

// Makes `text` fit to be a title, which is one line with no spaces around it.
pub fn tidy_title(text: Str) -> Text {
  var title = ""
  for char in text.chars {
    title.push_char(if char.is_unsafe_to_print() { ' ' } else { char })
  }

  title.trim()
}

// The key that the chords are written in. It's none if there's nothing to go by.
pub fn Song.key(self) -> Key? {
  claim if @stated_key is some(stated) { result == stated }

  @stated_key else key.guess(chords_in(@cells))
}

// The key that the singers hear.
pub fn Song.sounding_key(self) -> Key? {
  claim match (@key(), result) {
    (some(played), some(heard)) => heard.is_minor == played.is_minor
      and heard.tonic.pitch() == (played.tonic.pitch() + @capo) % 12
      and if @capo == 0 { heard == played } else { key.has_usual_name(heard) }
    (none, none) => true
    else => false
  }

  if @capo == 0 { @key() } else { (try @key()).moved(@capo) }
}

// Such as "Key of Bb, capo 3 (play in G)". It's empty if there's no key and no capo.
pub fn Song.key_line(self) -> Text {
  claim if @key() is some(played) and @sounding_key() is some(heard) {
    if @capo == 0 {
      result == "Key of {played.name()}"
    } else {
      result == "Key of {heard.name()}, capo {@capo} (play in {played.name()})"
    }
  }

  (some(heard), some(played)) = (@sounding_key(), @key()) else {
    return if @capo == 0 { "" } else { "Capo {@capo}" }
  }

  if @capo == 0 { return "Key of {heard.name()}" }
  "Key of {heard.name()}, capo {@capo} (play in {played.name()})"
}

// The different chords that the singers hear.
pub fn Song.sounds(self) -> List<Shape> {
  claim result.all_distinct(sound => sound)
  claim every chord in chords_in(@cells) { result.has(Shape.of(chord).sound(@capo)) }
  claim every sound in result {
    any chord in chords_in(@cells) { sound == Shape.of(chord).sound(@capo) }
  }

  capo.shapes_of(@chords()).map(shape => shape.sound(@capo))
}

// The different chords, in the order that they first appear.
pub fn Song.chords(self) -> List<Chord> {
  claim result.all_distinct(chord => chord)
  claim every chord: Chord { result.has(chord) == chords_in(@cells).has(chord) }

  Set.of(chords_in(@cells)).keys()
}

// The song without its words, which is quicker to try in many keys.
pub fn Song.summary(self) -> Song {
  claim chords_in(result.cells) == chords_in(@cells) and same_details(result, self)

  Song { ..self, cells: chords_in(@cells).map(chord => Cell.waiting(chord)) }
}

// Every cell has the letter that it had, and its chord, if any, is that much higher.
spec fn are_moved(before: [Cell], after: [Cell], semitones: Int) -> Bool {
  after.size == before.size and every i in 0..before.size {
    match (before[i], after[i]) {
      (:letter(was, none), :letter(now, none)) => now == was
      (:letter(was, some(a)), :letter(now, some(b))) => now == was and is_moved(a, b, semitones)
      (:waiting(a), :waiting(b)) => is_moved(a, b, semitones)
      (:line_end, :line_end) => true
      else => false
    }
  }
}

spec fn all_suit(cells: [Cell], key: Key) -> Bool {
  every cell in cells {
    if cell.chord() is some(chord) { chord_suits(chord, key) }
  }
}

// A shift of whole octaves leaves the chords as they were typed.
pub spec fn is_transposed(before: Song, after: Song, semitones: Int) -> Bool {
  are_moved(before.cells, after.cells, semitones)
    and after.title == before.title
    and (after.stated_key is none) == (before.stated_key is none)
    and if semitones % 12 == 0 {
      after.cells == before.cells and after.stated_key == before.stated_key
    }
}

// The key `now` is that much higher than the key `was`, and these cells' chords are spelled for it.
pub spec fn is_in_new_key(cells: [Cell], was: Key?, now: Key?, semitones: Int) -> Bool {
  if semitones % 12 != 0 and was is some(from) {
    now is some(to) and to == from.moved(semitones) and all_suit(cells, to)
  } else {
    now == was
  }
}

pub fn Song.transposed(self, semitones: Int) -> Song {
  claim is_transposed(self, result, semitones) and result.capo == @capo
  claim if result.key() returns now { is_in_new_key(result.cells, @key(), now, semitones) }

  // The claim above says this too, but only once `result.key()` is known to return. The proof of
  // `bring_along` needs it without that, since it never asks for the new key.
  claim if semitones % 12 != 0 and @key() is some(was) {
    all_suit(result.cells, was.moved(semitones))
  }

  if semitones % 12 == 0 { return self }
  from = @key() else return self
  target = from.moved(semitones)
  cells = @cells.map(cell => transpose_cell(cell, semitones, target))
  proof chords_follow(@cells, cells, semitones, target)
  proof if @stated_key is none {
    key.guess_follows(chords_in(@cells), chords_in(cells), semitones, from)
  }

  Song { ..self, stated_key: if @stated_key is none { none } else { target }, cells }
}

proof fn chords_follow(before: [Cell], after: [Cell], semitones: Int, key: Key) {
  require are_moved(before, after, semitones) and all_suit(after, key)

  spec was = before.filter_map(cell => cell.chord())
  spec now = after.filter_map(cell => cell.chord())
  claim now.size == was.size
  claim every i in 0..was.size {
    is_moved(was[i], now[i], semitones) and chord_suits(now[i], key)
  }

  if before.size > 0 {
    chords_follow(before[..before.size - 1], after[..after.size - 1], semitones, key)
  }
}

// Moves the capo, and rewrites the chords so that the song sounds the same.
pub fn Song.with_capo(self, fret: Fret) -> Song {
  claim result.capo == fret and is_transposed(self, result, @capo - fret)
  claim if result.key() returns now { is_in_new_key(result.cells, @key(), now, @capo - fret) }
  claim every i in 0..@cells.size {
    if @cells[i].chord() is some(was) {
      result.cells[i].chord() is some(now)
        and (now.root.pitch() + result.capo) % 12 == (was.root.pitch() + @capo) % 12
    }
  }

  Song { ..@transposed(@capo - fret), capo: fret }
}

// `after` is `before` with its chords that much higher, and spelled for `song_key`. With no key
// they're spelled for their own, and a move of whole octaves leaves them as they were typed.
pub spec fn is_brought_along(
  before: [Cell],
  after: [Cell],
  semitones: Int,
  song_key: Key?,
) -> Bool {
  are_moved(before, after, semitones)
    and if semitones % 12 == 0 {
      after == before
    } else if song_key is some(to) {
      all_suit(after, to)
    } else {
      if key.guess(chords_in(before)) is some(own) { all_suit(after, own.moved(semitones)) }
    }
}

// Rewrites cells that were copied from this song, whose chords have moved by `semitones` since.
pub fn Song.bring_along(self, copied: [Cell], semitones: Int) -> List<Cell> {
  claim is_brought_along(copied, result, semitones, @key())

  if semitones % 12 == 0 { return copy copied }
  target = @key() else return Song { cells: copy copied }.transposed(semitones).cells
  copied.map(cell => transpose_cell(cell, semitones, target))
}

fn transpose_cell(cell: Cell, semitones: Int, target: Key) -> Cell {
  match cell {
    :letter(text, some(chord)) => :letter(text, key.transpose(chord, semitones, target))
    :waiting(chord) => :waiting(key.transpose(chord, semitones, target))
    :letter(_, none) | :line_end => cell
  }
}
