// A song, which is all that's saved.
import ./lyric { Cell }

pub data Song { cells: List<Cell> = [] }
