# Chords Above the Words

A song sheet editor for the terminal. It pins each chord to a letter of the lyric, and keeps it there through rewriting, wrapping and changes of key. It can find the capo position that leaves the most chords you know, and it prints a plain text sheet:

    Amazing Grace
    Key of Bb, capo 3 (play in G)

     G      G7         C         G
    Amazing grace, how sweet the sound

## Running it
`stet build` makes the program, tmp/main.

    tmp/main grace.cho                       # edits the song, which needn't exist yet
    tmp/main grace.cho --print --width 60    # writes the sheet to standard output

Type the words, move to a letter with the arrows or the mouse, press Ctrl-K, and type a chord such as `Am`, `Bb7` or `D/F#`. The song is saved as you go.

| Key | What it does |
|-|-|
| Ctrl-K, Ctrl-D | Put a chord over the letter at the cursor, or remove it |
| Ctrl-R | Pin chord lines to the words under them: all of them, or those that hold a selected letter |
| Ctrl-N | Close up the extra spaces: in the whole song, or in the lines that hold a selected letter |
| Tab, Shift-Tab | Go to the next chord, or the one before |
| Ctrl-T | Shift the song into another key |
| Ctrl-O | List the chords you know, and choose a capo position. The list is kept in ~/.config/chords |
| Ctrl-E | Set the title, or correct the key, which is otherwise guessed from the chords |
| Ctrl-P | Preview the sheet, and write it to grace.sheet.txt in the working folder |
| Shift-arrows, Ctrl-C, Ctrl-X, Ctrl-V | Select, copy, cut and paste, with the chords. With nothing selected, the line is copied or cut. Copied chords follow any change of key or capo |
| Ctrl-Z, Ctrl-Y | Undo and redo |
| Ctrl-S, Ctrl-G, Ctrl-Q | Save now, show the help, and quit |

If you erase a chord's letter, the chord waits over a `_`, and the next word that you type there takes it.

The song's file is text in the style of ChordPro, as in `A[G]mazing [G7]grace`. You can also paste such text into the editor. `[]` straight after a chord, as in `[D][] two`, makes that chord wait. Anywhere else it's words.

It has limits:
- Lines are laid out from the left, so right-to-left lyrics aren't supported.
- Closing the terminal under a `Not saved` warning loses your changes.
- A list of known chords that can't be read stops the editor from opening.

## Sheets with chords above the words
When you open or paste such a sheet, its chord lines are only words. Ctrl-R pins each chord to the letter or space under the start of its name, and one Ctrl-Z undoes that. Chords past the end of the words wait there.

- **A chord line** has only chord names, each starting with a capital, apart from a label and marks, which stay where they are.
  - A label starts the line, as `[Chorus]`, `Intro:` or `Verse 2:` does. Lines labeled `Tuning:` or `Key:` aren't chord lines, and nor is one that has a pinned chord.
  - The marks are `|`, `||`, `|:`, `:|`, `||:`, `:||`, `/`, `-`, `%`, `N.C.` and repeat counts such as `x2`, `2x`, `(x2)` and `(2x)`, whose X may be a capital. A count has one or two digits, so a fingering such as `x32010` isn't a mark.
- **It keeps its own chords** if it has a label, or if the next line is missing, blank, only a label, a chord line or doubtful, or already has a chord.
- **A doubtful line** has other items too, but at least two names, and no fewer names than others. A name with two or more dashes after it, as in `G--- C--- D---`, counts as a name here, but its line is never a chord line. Ctrl-R leaves a doubtful line, quotes it after `Not read:`, and puts the cursor on the first one, for you to mend.
- **A detail line** is one like `Capo 2`, `Capo: 2nd fret`, `Key of G`, `Key: G` or `Key of Bb, capo 3 (play in G)`. With nothing selected, in a song with no chords, key or capo yet, Ctrl-R reads one from above the first chord line: the first with a capo, or else the first. It sets what the line names, and moves no chord. If that's the second line and starts `Key of`, the first becomes the title, unless there is one. What was read goes, and so do any blank lines that are then at the top.

It has limits:
- A lyric line that's only chord names, such as `A`, is taken for chords.
- A tab is one space, so chords that were lined up with tabs will be over other letters.
- A printed sheet's hyphens and wrapping stay in the words.
- Tablature with only single dashes may be read as chords, and so is `Strum: D D D D`.
- Chords that are joined to bars or dashes, as in `|G |C` and `G-C-D`, aren't read, and a shift doesn't name them.
- Other wordings, such as `Capo on 3rd fret`, aren't detail lines, and a bare `Verse 1` isn't a label.

## Extra spaces
Such sheets are often indented, and padded to make room for their chords. The editor makes its own room, so Ctrl-N closes that up and says how many spaces it removed. One Ctrl-Z undoes it.

- Until Ctrl-R has pinned them, it leaves each chord line and doubtful line as it is, and the line under one if that would take its chords. It quotes each different one that it passed over, or whose words it passed over, after `Not pinned yet:`.
- Spaces of any kind go from the start and the end of a line. A line of only spaces becomes empty.
- Any other run of two or more becomes one ordinary space. A waiting chord counts as a word.
- A space that has a chord over it always stays, and the rest of its run goes.
- The selection ends, and the cursor stays on its letter. If its space went, it goes to what followed that run.

## Chord names
Besides the usual names, these songbook spellings may follow a root, at the prompt, in files, in pasted text and in the list of chords you know. Each is kept as you typed it.

| Spelling | Means |
|-|-|
| mi, Min | m |
| ma, MA, MAJ | maj |
| △, ∆ | Δ |
| o7 | dim7 |
| º | ° |
| Ø | ø |
| omit | no |
| A slash between two numbers, the second perhaps with # or b, as in 7/9 and m7/b5 | 7(9) and m7(b5) |

An o with no 7 isn't a chord, and nor is a double sharp or flat, or anything with two dashes in a row, such as the tablature `B-----3---`. After m, ma needs a number next, so Emma7 is a chord and Emma is a word.

For the capo advice, these also hold within any name, alone or together:
- `sus` with no number after it is `sus4`.
- `6/9` is `6add9`, and `maj6` is `6`.
- `+` or `aug` straight after the root is `#5`.
- The order of sharpened and flattened notes makes no difference, so `B+7b9` is `B7(b9,#5)`.

A Δ with no number has a seventh, so CΔ#5 is Cmaj7#5. A + before a bracket sharpens the fifth, as in C7+(9).

The advice has limits:
- It may take other spellings, such as A7(9) and A9, for different chords.
- C(9) counts as C9, though some songbooks mean Cadd9.
- Since `maj6` is `6` within any name, C7M(6) counts as C7(6), and CΔ6 as C6.

No list can be complete. Anything else in square brackets is kept as words, and so is a `{key: …}` line further down, since a song has one key. **A shift or a capo leaves those as they are.** When it moves the chords, the editor says `Not shifted:` and then each different one of these, as far as they fit on the line:
- Each chord line, doubtful line and detail line among the words, in quotes.
- Words in square brackets, within one line, that start with a capital from A to H, perhaps after spaces or a `(`. It leaves out those that start with a word of three or more letters that ends at a space, a colon or the closing bracket, such as `[Chorus]` and `[Bridge 2]`.
- Words in square brackets that would be chords with one b less, or with B for H, such as `[Bbb]` and `[Hmi]`.
- A `{key: …}` line among the words.

Ctrl-V gives the same notice for the pasted text alone, if the song has moved since the copy by other than whole octaves.

## What's proved
These rules are proved of the editor's commands, whenever they finish. That each key and dialog gives the right command is only tested. A chord here is one that's pinned or waiting, and not a name among the words.

- **Editing.** Typing, erasing, cutting, pasting and pinning or removing a chord leave every letter elsewhere under the chord that it had. They leave the title, the capo and any key that you've set alone. Moving the cursor changes nothing in the song.
  - Typing puts just that character in the words, in place of any selection, and loses no chord.
  - Backspace and Delete take the selection, or else at most one letter, line break or waiting chord. Erasing a letter with nothing selected loses no chord.
  - Ctrl-K puts the chord at the cursor, and Ctrl-D removes every chord in the selection or at the cursor. Neither changes the words.
  - Cutting and copying put the selection or the cursor's line on the clipboard, with its chords.
- **Ctrl-V** puts in just the letters that were copied. Their chords move as far as shifts and the capo have moved the song's since the copy. If they move, they're spelled for the song's key, or for their own if it has none.
  - The editor keeps a count of that distance. Pasting, Ctrl-E, Ctrl-R and Ctrl-N are proved to leave it alone. That other edits do too, and that undo and redo bring it back, is only tested.
- **Ctrl-R** is proved for one line at a time. Finding the chords in a chord line, and putting the lines together again, are only tested.
  - The chords that it finds all go, in order, to their own line or the next. Each letter there gets the first chord that starts in its columns, and the other chords wait.
  - Pinning doesn't change the words under a chord line, a line that already has a chord, or any line that neither gives nor gets chords.
  - Ctrl-R also removes the lines that it reads the title, key and capo from, and blank lines at the top. That it removes no others with them is only tested.
  - It never replaces a title. If there's a selection, or the song already has a chord, a key or a capo, it leaves the title, the key that you've set and the capo alone.
- **Ctrl-N** removes nothing but spaces, and never joins two words or two lines. Which characters count as spaces is only tested.
  - Each chord stays over its letter, or over a space between the same letters, or waits where it did.
  - It doesn't change a chord line, a doubtful line, or words just under one that has no label. Telling the kinds of line apart is only tested.
  - With a selection, it changes only the lines that hold a selected letter, and the selection ends.
  - In each other line that it's asked to close up, each space that's left has a chord, or stands alone between two words. If that was already so, the line doesn't change.
  - Its count is how many fewer spaces there are. It leaves the title, the capo and any key that you've set alone.
- **Wrapping** gives each letter and its chord one column in one row, and leaves none out. Letters don't overlap, chords have a space between them, and nothing crosses the margin unless it's too wide for a row of its own.
- **Dividing rows into pages** keeps them all, in order, and each row's chords with its words. No page gets more than 60 lines.
- **Transposing** moves every root and bass note by the same number of semitones. It changes neither the words, the title nor the rest of a chord's name, such as m7. The song's key moves as far, whether you set it or it's guessed, and the heading names that key. With a capo, the key that's heard has its usual name, such as Bb and not A#.
- **Spelling.** After a shift or a change of capo, the chords are spelled for the key that the song then has. A note of its scale is never a sharp in a flat key, or a flat in any other. Outside the scale, a root on a black key is spelled by its place in the key, and such a bass note by its interval above the root.
- **The capo.** Moving it doesn't change the pitch at which any chord sounds. The advice counts each of the song's different chords once, and no fret leaves more that you know than the one suggested.
  - Which names mean the same chord is only tested, and the editor misses some. So it may miss the best fret unless your list spells a chord as the song does.
- **Files.** Opening a song writes nothing, and a song only counts as saved once its file has been written. That what's written is the whole song is only tested.

## What's only tested
- Which command each key, click and dialog gives, and with what. That includes the capo dialog, which reads your list of chords and joins the proved parts of the advice together.
- Where the cursor moves to and which letter it's on, which word takes a waiting chord, and undo and redo. That the cursor is inside the song is checked at run time.
- That a pasted verse is still in tune after undo, redo and other edits. Generated sessions check that a song stays in one key through them all.
- Splitting text into letters, and measuring letters and chords.
- Choosing where to wrap and where to end a page, and turning rows into the text of the sheet and the screen. Generated songs are read back from both as a singer would read them, with wide letters, waiting chords, page breaks and scrolling. So it's only tested that words and verses stay whole.
- Reading and writing the names of chords and keys, telling a chord's triad and fifth from its name, whether the guessed key is the one that a musician would name, and which spellings count as one chord, for the capo and for spelling. Chords are built up from their notes, to check that the spellings of each count as one, and that different notes never do.
- For Ctrl-R: telling the kinds of line apart, finding a chord line's names and columns and what's left of it, which lines are chosen and which stand alone, joining the lines again, and reading the heading. Generated sheets are compared with a slow model, generated songs are printed and read back with Ctrl-R, and generated fingerings and tablature have to stay as they are. Its notices and the hint about it are tested by examples.
- For Ctrl-N: that Ctrl-R then puts each chord where it would have, which letters are spaces, which kind of space is left, where the cursor goes, that one Ctrl-Z undoes it, and its notice. Generated lyrics and sheets are compared with slow models.
- What the `Not shifted:` notice names, and when it's shown.
- That a saved song reads back the same, which lines of a file are its heading, and that opening, pasting and saving lose no word or chord, or another program's lines.
- When a song is saved, including on a failing disk and with two editors on one file, when Ctrl-S may overwrite another's change, and the name of the sheet's file.
