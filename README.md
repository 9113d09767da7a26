# Chords Above the Words

This is a song sheet editor for the terminal, for someone who leads a singalong. It pins each chord to a letter of the lyric, and keeps it there through rewriting, wrapping and changes of key. It can find the capo position that leaves the most chords you know, and it prints a plain text sheet.

## From a song to its sheet
A song's file is text in the style of ChordPro, with each chord in square brackets just before its letter. These commands build the program as tmp/main, write a song and print its sheet:

```sh
stet build
cat > grace.cho <<'END'
{title: Amazing Grace}

A[G]mazing [G7]grace, how [C]sweet the [G]sound
END
tmp/main grace.cho --print
```

```text
Amazing Grace
Key of G

 G      G7         C         G
Amazing grace, how sweet the sound
```

The sheet is 72 columns wide, unless you add an option such as `--width 60`.

To change the key or the capo, open the song in the editor with `tmp/main grace.cho`.

1. Press Ctrl-T to list the keys. Press Up three times and then Enter, which shifts the song to Bb. Its chords are now Bb, Bb7 and Eb.
2. Press Ctrl-O to list the capo positions. The editor has selected the one that leaves the most chords you know, which is fret 1 until you change the list of chords there. Press Enter to take it, or choose another with Up and Down first.
3. Press Ctrl-Q to quit. The song is saved as you go.

Now `tmp/main grace.cho --print` gives this sheet, which sounds in Bb:

```text
Amazing Grace
Key of Bb, capo 1 (play in A)

 A      A7         D         A
Amazing grace, how sweet the sound
```

## Writing a song
To start a new song, open a file that doesn't exist yet. Type the words, move to a letter with the arrows or the mouse, press Ctrl-K, type a chord such as `Am`, `Bb7` or `D/F#`, and press Enter.

| Key | What it does |
|-|-|
| Ctrl-K, Ctrl-D | Put a chord over the letter at the cursor, or remove it. With a selection, Ctrl-D removes all the chords in that |
| Ctrl-R | Pin chord lines to the words under them: all of them, or those that hold a selected letter |
| Ctrl-N | Close up the extra spaces: in the whole song, or in the lines that hold a selected letter |
| Tab, Shift-Tab | Go to the next chord, or the one before |
| Ctrl-T | Shift the song into another key |
| Ctrl-O | List the chords you know, and choose a capo position. The list is kept in ~/.config/chords |
| Ctrl-E | Set the title, or correct the key, which is otherwise guessed from the chords |
| Ctrl-P | Preview the sheet, and write it to grace.sheet.txt in the working folder |
| Shift-arrows, Ctrl-C, Ctrl-X, Ctrl-V | Select, copy, cut and paste, with the chords. With nothing selected, the line is copied or cut. Copied chords follow any change of key or capo |
| Ctrl-Z, Ctrl-Y | Undo and redo |
| Ctrl-S, Ctrl-G, Ctrl-Q | Save now, show the help, and quit |

If you erase a chord's letter, the chord waits over a `_`, and the next word that you type there takes it.

You can also paste text that has chords in square brackets, as a song's file does. `[]` straight after a chord, as in `[D][] two`, makes that chord wait. Anywhere else it's words.

The editor has limits:
- Lines are laid out from the left, so right-to-left lyrics aren't supported.
- Closing the terminal under a `Not saved` warning loses your changes.
- A list of known chords that can't be read stops the editor from opening.

## Sheets with chords above the words
When you open or paste such a sheet, its chord lines are only words. Ctrl-R pins each chord to the letter or space under the start of its name, and one Ctrl-Z undoes that. Chords past the end of the words wait there.

- **A chord line** has only chord names, each starting with a capital, apart from a label and marks, which stay where they are.
  - A label starts the line, as `[Chorus]`, `Intro:` or `Verse 2:` does. Lines labeled `Tuning:` or `Key:` aren't chord lines, and nor is one that has a pinned chord.
  - The marks are `|`, `||`, `|:`, `:|`, `||:`, `:||`, `/`, `-`, `%`, `N.C.` and repeat counts such as `x2`, `2x`, `(x2)` and `(2x)`, whose X may be a capital. A count has one or two digits, so a fingering such as `x32010` isn't a mark.
- **It keeps its own chords** if it has a label, or if the next line is missing, blank, only a label, a chord line or doubtful, or already has a chord.
- **A doubtful line** has other items too, but at least two names, and no fewer names than others. A name with two or more dashes after it, as in `G--- C--- D---`, counts as a name here, but its line is never a chord line. Ctrl-R leaves a doubtful line, quotes it after `Not read:`, and puts the cursor on the first one, for you to mend.
- **A detail line** is one like `Capo 2`, `Capo: 2nd fret`, `Key of G`, `Key: G` or `Key of Bb, capo 3 (play in G)`. With nothing selected, in a song with no chords, key or capo yet, Ctrl-R reads one from above the first chord line: the first with a capo, or else the first. It sets what the line names, and moves no chord. If that's the second line and starts `Key of`, the first becomes the title, unless there is one. What was read goes, and so do any blank lines that are then at the top.

Ctrl-R has limits:
- A lyric line that's only chord names, such as `A`, is taken for chords.
- A tab is one space, so chords that were lined up with tabs will be over other letters.
- A printed sheet's hyphens and wrapping stay in the words.
- Tablature with only single dashes may be read as chords, and so is `Strum: D D D D`.
- Chords that are joined to bars or dashes, as in `|G |C` and `G-C-D`, aren't read, and a shift doesn't name them.
- Other wordings, such as `Capo on 3rd fret`, aren't detail lines, and a bare `Verse 1` isn't a label.

## Extra spaces
Such sheets are often indented, and padded to make room for their chords. The editor makes its own room, so Ctrl-N closes that up and says how many spaces it removed. One Ctrl-Z undoes it.

- Until Ctrl-R has pinned them, it leaves each chord line and doubtful line as it is, and the line under one if that would take its chords. It quotes each different one that it passed over, or whose words it passed over, after `Not pinned yet:`.
- Spaces of any kind go from the start and the end of a line. A line of only spaces becomes empty.
- Any other run of two or more becomes one ordinary space. A waiting chord counts as a word.
- A space that has a chord over it always stays, and the rest of its run goes.
- The selection ends, and the cursor stays on its letter. If its space went, it goes to what followed that run.

## Chord names
Besides the usual names, these songbook spellings may follow a root, at the prompt, in files, in pasted text and in the list of chords you know. Each is kept as you typed it.

| Spelling | Means |
|-|-|
| mi, Min | m |
| ma, MA, MAJ | maj |
| △, ∆ | Δ |
| o7 | dim7 |
| º | ° |
| Ø | ø |
| omit | no |
| A slash between two numbers, the second perhaps with # or b, as in 7/9 and m7/b5 | 7(9) and m7(b5) |

An o with no 7 isn't a chord, and nor is a double sharp or flat, or anything with two dashes in a row, such as the tablature `B-----3---`. Straight after m, the spelling ma needs a number next, so Emma is a word, though Emma7 and Emmaj are chords.

For the capo advice, these also hold within any name, alone or together:
- `sus` with no number after it is `sus4`.
- `6/9` is `6add9`, and `maj6` is `6`.
- `+` or `aug` straight after the root is `#5`.
- The order of sharpened and flattened notes makes no difference, so `B+7b9` is `B7(b9,#5)`.

A Δ with no number has a seventh, so CΔ#5 is Cmaj7#5. A + before a bracket sharpens the fifth, as in C7+(9).

The advice has limits:
- It may take other spellings, such as A7(9) and A9, for different chords, and so miss the best fret unless your list spells a chord as the song does.
- C(9) counts as C9, though some songbooks mean Cadd9.
- Since `maj6` is `6` within any name, C7M(6) counts as C7(6), and CΔ6 as C6.

## What a shift leaves
No list of spellings can be complete. Anything in square brackets that isn't a chord is kept as words, and so is a `{key: …}` line further down, since a song has one key. **A shift or a capo leaves those as they are.** When it moves the chords, the editor says `Not shifted:` and then each different one of these, as far as they fit on the line:
- Each chord line, doubtful line and detail line among the words, in quotes.
- Words in square brackets, within one line, that start with a capital from A to H, perhaps after spaces or a `(`. It leaves out those that start with a word of three or more letters that ends at a space, a colon or the closing bracket, such as `[Chorus]` and `[Bridge 2]`.
- Words in square brackets that would be chords with one b less, or with B for H, such as `[Bbb]` and `[Hmi]`.
- A `{key: …}` line among the words.

Ctrl-V gives the same notice for the pasted text alone, if the song has moved since the copy by other than whole octaves.

## What's proved
These rules are proved of the editor's commands, whenever they finish. A chord here is one that's pinned or waiting, and not a name among the words. `stet prove --list-claims` gives these claims in full, and some lesser ones.

- **Editing.** Typing, erasing, cutting, pasting and pinning or removing a chord leave every letter elsewhere under the chord that it had, and leave the title, the capo and any key that you've set alone. Typing loses no chord, and nor does erasing a letter with nothing selected.
- **Ctrl-V** puts in just the letters that were copied, and moves their chords by the editor's count of how far shifts and the capo have moved the song since. If they move, they're spelled for the song's key, or for their own if it has none.
- **Ctrl-R**, for one line at a time, puts all the chords that it finds, in order, on their own line or the next. Each letter there gets the first chord that starts in its columns, and the others wait. Pinning doesn't change the words under a chord line, or a line that already has a chord. Ctrl-R never replaces a title, a capo or a key that you've set.
- **Ctrl-N** removes nothing but spaces, never joins two words or two lines, and keeps each chord in its place. It doesn't change a chord line, a doubtful line, the words just under one that has no label, or a line that a selection leaves out. In the other lines, each space that's left has a chord or stands alone between two words.
- **Wrapping** gives each letter and its chord one column in one row, and leaves none out. Letters don't overlap, chords have a space between them, and nothing crosses the margin unless it's too wide for a row of its own. Dividing the rows into pages keeps them all, in order and whole, with at most 60 lines on a page.
- **Transposing** moves every root and bass note, and the song's key, by the same number of semitones. It changes neither the words nor the rest of a chord's name. The chords are then spelled for the new key, so a note of its scale is never a sharp in a flat key, or a flat in any other.
- **The capo** can be moved without changing the pitch at which any chord sounds. The advice counts each different chord once, and no fret leaves more that you know than the one suggested, provided that the editor can tell which names are the same chord.
- **Files.** Opening a song writes nothing, and a song only counts as saved once its file has been written.

## What's only tested
These parts are checked by examples, generated songs and sessions, and slow models. Some of the proved rules rely on them.

- **The interface.** Tests cover which command each key, click and dialog gives, and with what, including how the capo dialog puts the advice together. They also cover the notices, where the cursor goes, which word takes a waiting chord, and undo and redo. That the cursor is inside the song is checked at run time.
- **Pasting in tune.** Tests check that Ctrl-V's count is still right after undo, redo and other edits.
- **Letters.** Tests cover splitting text into letters, measuring letters and chords, and which letters are spaces.
- **Names.** Tests cover reading and writing the names of chords and keys, which spellings count as one chord, a chord's triad and fifth, and whether the guessed key is the one that a musician would name.
- **Ctrl-R and Ctrl-N.** Tests cover telling the kinds of line apart. For Ctrl-R, they cover which lines it chooses, finding their chords and columns, joining the lines again, and reading and removing just the heading. For Ctrl-N, they cover which kind of space is left, and that Ctrl-R then puts each chord where it would have.
- **The sheet and the screen.** Tests cover where a line wraps and a page ends, so that words and verses stay whole, and turning the rows into text.
- **Saving.** Tests check that the whole song is written and reads back the same, and that opening, pasting and saving lose no word, chord or line from another program. They also cover when a song is saved or overwritten, even on a failing disk or with two editors on one file, and the name of the sheet's file.
