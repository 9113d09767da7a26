// The printable text sheet.
import ./layout { Row }
import ./lyric { Cell }
import ./song { Song }

pub type Width = Int where it >= 1

// These fit A4 and Letter paper at a printer's usual 10 characters and 6 lines to the inch.
pub const usual_width: Width = 72
const page_lines = 60

// A form feed has a line of its own, since a viewer that shows it as ^L would push chords along.
pub const page_break = "\x0c"

// The lines of one row, which have to stay on the same page.
data Block { chords: Text? = none, words: Text = "" }

fn Block.of(row: Row, cells: [Cell]) -> Block {
  chords = if row.has_chords(cells) { some(row.chord_line(cells)) } else { none }
  Block { chords, words: row.word_line(cells) }
}

fn Block.height(self) -> Size {
  if @chords is none { 1 } else { 2 }
}

// The words under a line of chords alone are blank too, but they don't end a verse.
fn Block.is_blank_line(self) -> Bool { @chords is none and @words.is_blank() }

pub fn text(song: Song, width: Width) -> Text {
  lines(song, width).map(line => "{line}\n").join("")
}

pub fn lines(song: Song, width: Width) -> List<Text> {
  var blocks = List<Block>()
  for heading in [song.title, song.key_line()] {
    if not heading.is_empty() { blocks.append(blocks_of(lyric.cells_of(heading), width)) }
  }

  if not blocks.is_empty() { blocks.push(Block {}) }
  blocks.append(blocks_of(song.cells, width))
  while blocks.last() is some(last) and last.is_blank_line() { _ = blocks.pop() }

  var printed = List<Text>()
  for number, page in pages_of(blocks) {
    if number > 0 { printed.push(page_break) }
    for block in page {
      if block.chords is some(chords) { printed.push(chords) }
      printed.push(block.words)
    }
  }

  printed
}

fn blocks_of(cells: [Cell], width: Width) -> List<Block> {
  var blocks = List<Block>()
  for line in lyric.split_lines(cells) {
    // A row of just spaces is left out, or it would look like the end of a verse.
    printed = layout.rows_of(line, width)
      .map(row => Block.of(row, line))
      .filter(block => not block.is_blank_line())
    if printed.is_empty() { blocks.push(Block {}) } else { blocks.append(printed) }
  }

  blocks
}

spec fn printed_height(blocks: [Block]) -> Int {
  blocks.sum(block => if block.chords is none { 1 } else { 2 })
}

// Every page but the first gives a line to its form feed.
fn pages_of(blocks: [Block]) -> List<[Block]> {
  claim result.flat_map(page => page) == blocks
  claim every number, page in result {
    page.size > 0 and printed_height(page) + (if number > 0 { 1 } else { 0 }) <= 60
  }

  var pages = List<[Block]>(), start: Size = 0
  while start < blocks.size {
    end = start + fill_page(blocks[start..], has_form_feed: not pages.is_empty())
    pages.push(blocks[start..end])
    start = end
  }

  pages
}

// Returns how many blocks go on a page. It ends between verses if there's a blank line in its
// lower half, and otherwise between rows.
fn fill_page(blocks: [Block], has_form_feed: Bool) -> Size {
  claim result <= blocks.size and (result > 0 or blocks.is_empty())
  claim printed_height(blocks[..result]) + (if has_form_feed { 1 } else { 0 }) <= 60

  spec feed = if has_form_feed { 1 } else { 0 }
  var used = if has_form_feed { 1 } else { 0 }, last_break: Size = 0
  for at, block in blocks {
    invariant used == feed + printed_height(blocks[..at]) and used <= 60

    if used + block.height() > page_lines {
      return if last_break > 0 { last_break } else { at }
    }

    if block.is_blank_line() and used >= page_lines / 2 { last_break = at + 1 }
    used += block.height()
  }

  blocks.size
}
