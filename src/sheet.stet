// The printable text sheet.
import ./layout
import ./lyric { Cell }
import ./song { Song }

pub type Width = Int where it >= 1

// These fit A4 and Letter paper at a printer's usual 10 characters and 6 lines to the inch.
pub const usual_width: Width = 72
const page_lines = 60

// A form feed has a line of its own, since a viewer that shows it as ^L would push chords along.
pub const page_break = "\x0c"

pub fn text(song: Song, width: Width) -> Text {
  lines(song, width).map(line => "{line}\n").join("")
}

pub fn lines(song: Song, width: Width) -> List<Text> {
  var blocks = List<List<Text>>()
  for heading in [song.title, song.key_line()] {
    if not heading.is_empty() { blocks.append(blocks_of(lyric.cells_of(heading), width)) }
  }

  if not blocks.is_empty() { blocks.push([""]) }
  blocks.append(blocks_of(song.cells, width))
  while blocks.last() is some([""]) { _ = blocks.pop() }
  paginate(blocks)
}

// A block is the lines of one row, which have to stay on the same page.
fn blocks_of(cells: [Cell], width: Width) -> List<List<Text>> {
  var blocks = List<List<Text>>()
  for row in layout.rows_of(cells, width) {
    words = row.word_line(cells)
    if row.has_chords(cells) {
      blocks.push([row.chord_line(cells), words])
    } else if not words.is_empty() or layout.starts_line(cells, row.start) {
      // Spaces that have wrapped by themselves are left out, or they'd look like the end of a
      // verse.
      blocks.push([words])
    }
  }

  blocks
}

// Ends each page between verses if there's a gap in its lower half, and otherwise between rows.
fn paginate(blocks: [List<Text>]) -> List<Text> {
  var lines = List<Text>(), page_start = 0
  for block in blocks {
    if lines.size - page_start + block.size > page_lines {
      middle = page_start + page_lines / 2
      gap = lines[middle..].find_last_where(line => line.is_empty())
      page_start = if gap is some(n) { middle + n + 1 } else { lines.size }
      lines.insert(page_start, page_break)
    }

    lines.extend(block)
  }

  lines
}
