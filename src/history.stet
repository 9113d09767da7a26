// Undo and redo. A step stores only the cells that it changed.
import ./note { Pitch }
import ./song { Song }

// What comes back with a version of the song, though it isn't saved: the editor's cursor and shift.
pub data Standing { cursor: Size = 0, shift: Pitch = 0 }

// Turns one version of a song into another.
type Patch {
  // The cells to replace.
  from: Size,
  to: Size,
  // The new title, key and capo, with the cells that go in their place.
  replacement: Song,
  standing: Standing,
}

fn Patch.between(source: Song, target: Song, standing: Standing) -> Patch {
  claim result.from <= result.to <= source.cells.size and result.applied_to(source) == target

  (a, b) = (source.cells, target.cells)
  var from: Size = 0, kept: Size = 0
  while from < min(a.size, b.size) and a[from] == b[from] { from += 1 }
  while from + kept < min(a.size, b.size) and a[a.size - kept - 1] == b[b.size - kept - 1] {
    kept += 1
  }

  replacement = Song { ..target, cells: copy b[from..b.size - kept] }
  Patch { from, to: a.size - kept, replacement, standing }
}

fn Patch.applied_to(self, source: Song) -> Song {
  Song { ..@replacement, cells: source.cells[..@from] + @replacement.cells + source.cells[@to..] }
}

// Everything is Frozen, since the interface copies its whole state at each key.
pub type History {
  past: List<Frozen<Patch>> = [],
  future: List<Frozen<Patch>> = [],
  // The song and its standing as they were when the current step began.
  base: Frozen<Song>,
  base_standing: Standing = Standing {},
}

pub fn History.new(song: Song) -> History { History { base: Frozen.of(song) } }

// Whatever has changed since the last call becomes one step.
pub fn History.begin_step(edit self, song: Song, standing: Standing) {
  if song != @base.value {
    @past.push(Frozen.of(Patch.between(song, @base.value, @base_standing)))
    @future.clear()
    @base = Frozen.of(song)
  }

  @base_standing = standing
}

pub type Direction = undo | redo

// Returns the song and its standing after one step that way, or none if there isn't one.
pub fn History.travel(
  edit self,
  direction: Direction,
  song: Song,
  standing: Standing,
) -> (Song, Standing)? {
  @begin_step(song, standing)
  patch = try if direction is :undo { @past.pop() } else { @future.pop() }
  restored = patch.applied_to(song)
  way_back = Frozen.of(Patch.between(restored, song, standing))
  if direction is :undo { @future.push(way_back) } else { @past.push(way_back) }
  @base = Frozen.of(restored)
  (restored, patch.standing)
}
