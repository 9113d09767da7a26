// Takes a song's title, key and capo from the top of a printed sheet that's among its words.
import unicode
import ./chord_line { is_chord_line }
import ./detail_line { Details }
import ./lyric { Cell, chords_in, text_of }
import ./song { Song, tidy_title }

// Reads one detail line from above the first chord line, and removes what it has read. It leaves a
// song that already has chords, a key or a capo alone, since the line may not be about those.
pub fn read(edit song: Song) {
  spec was = old song
  claim if was.stated_key is not none or was.capo > 0 or not chords_in(was.cells).is_empty() {
    song == was
  }

  claim was.title.is_empty() or song.title == was.title

  if song.stated_key is not none or song.capo > 0 { return }
  if song.cells.any(cell => cell.chord() is not none) { return }
  var lines = lines_above_chords(song.cells)
  size = lines.sum(line => line.size + 1)
  (at, details) = best_detail_line(lines) else return
  song.stated_key = details.key
  song.capo = details.capo else 0

  removed = text_of(lines.remove(at)).lower_ascii()
  if at == 1 and unicode.words(removed) is ["key", "of", ..] and song.title.is_empty() {
    song.title = tidy_title(unicode.trim(text_of(lines.remove(0))))
  }

  top = lines.find_where(line => not unicode.trim(text_of(line)).is_empty()) else lines.size
  lyric.splice(edit song.cells, 0, size, lines[top..].flat_map(line => line + [:line_end]))
}

// There are none if there's no chord line.
fn lines_above_chords(cells: [Cell]) -> List<List<Cell>> {
  lines = lyric.split_lines(cells)
  first = lines.find_where(line => is_chord_line(line)) else return []
  lines[..first].map(line => copy line)
}

// The first with a capo, or else the first, and which line it is.
fn best_detail_line(lines: [List<Cell>]) -> (Size, Details)? {
  var first: (Size, Details)? = none
  for at, line in lines {
    details = Details.parse(text_of(line)) else continue
    if details.capo is not none { return (at, details) }
    first = first else (at, details)
  }

  first
}
