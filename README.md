# Chords Above the Words

A song sheet editor for the terminal. It pins each chord to a letter of the lyric, and keeps it there through rewriting, wrapping and changes of key. It can find the capo position that leaves the most chords you know, and it prints a plain text sheet:

    Amazing Grace
    Key of Bb, capo 3 (play in G)

     G      G7         C         G
    Amazing grace, how sweet the sound

## Running it
`stet build` makes the program, tmp/main.

    tmp/main grace.cho                       # edits the song, which needn't exist yet
    tmp/main grace.cho --print --width 60    # writes the sheet to standard output

Type the words, move to a letter with the arrows or the mouse, press Ctrl-K, and type a chord such as `Am`, `Bb7` or `D/F#`. The song is saved as you go.

| Key | What it does |
|-|-|
| Ctrl-K, Ctrl-D | Put a chord over the letter at the cursor, or remove it |
| Tab, Shift-Tab | Go to the next chord, or the one before |
| Ctrl-T | Shift the song into another key |
| Ctrl-O | List the chords you know, and choose a capo position. The list is kept in ~/.config/chords |
| Ctrl-E | Set the title, or correct the key, which is otherwise guessed from the chords |
| Ctrl-P | Preview the sheet, and write it to grace.sheet.txt in the working folder |
| Shift-arrows, Ctrl-C, Ctrl-X, Ctrl-V | Select, copy, cut and paste, with the chords. With nothing selected, the line is copied or cut |
| Ctrl-Z, Ctrl-Y | Undo and redo |
| Ctrl-S, Ctrl-G, Ctrl-Q | Save now, show the help, and quit |

If you erase a chord's letter, the chord waits over a `_`, and the next word that you type there takes it.

The song's file is text in the style of ChordPro, as in `A[G]mazing [G7]grace`. You can also paste such text into the editor.

## What's proved
- Typing, erasing, pasting and pinning or removing a chord leave every letter elsewhere under the chord that it had. Typing loses no chord, and nor does erasing a letter with Backspace or Delete when nothing is selected.
- Wrapping gives each letter and its chord one column in one row, and leaves none out. Letters don't overlap, chords have a space between them, and nothing crosses the margin unless it's too wide for a row of its own.
- Transposing moves every root and bass note by the same number of semitones, and changes no letter and no chord's quality. A note of the new key's scale is never a sharp in a flat key, or a flat in any other.
- Moving the capo doesn't change the pitch at which any chord sounds. Given the song's chords and yours, no fret leaves more that you know than the one suggested.

## What's only tested
- Measuring letters and chords, choosing where to wrap, and drawing the rows on the screen and the sheet, with its page breaks.
- Reading chord names, guessing the key, spelling notes that are outside it, and deciding which chords count as the same for the capo.
- Saving and reopening a song, including on a failing disk and with two editors on one file.
- Undo and redo, cutting, moving the cursor, and what each key and dialog does. That the cursor is inside the song is checked at run time.
