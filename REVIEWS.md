# Reviews

## 2027-01-07, of fbe87e0

### What I tried
All of it was in the built program, on a terminal.
- About 2,400 random sessions of keys, clicks and pastes of odd Unicode, in windows from 1×1 up. None panicked. Each song saved the same when it was reopened, undoing everything gave the first song back, and Ctrl-N took only spaces.
- Ctrl-R and Ctrl-N on sheets like those on the web, lyrics that look like chords, two songs in one file, and selections. The capo advice on about 40 pairs of chord names.
- Songs behind links, odd file names, a missing folder, two editors on one file, signals, and closing the terminal.
- A megabyte of song. Opening it, Ctrl-R and Ctrl-N each take about a second or less, and a shift under 3 s.

### Bugs
1. **Some spellings of one chord get different capo advice, and so the wrong fret.**
   - Input: open `[B9sus]one [E]two`, press Ctrl-O, and make the list of known chords `A9sus4 D E`.
   - Right: capo 2 is best, with `2 of 2`. B9sus is B9sus4, as B7sus is B7sus4, and rules 5 and 8 in NOTES.md say that the spelling makes no difference. That's the answer for `[B9sus4]one [E]two`.
   - Seen: `none 1 of 2 best`. Fret 2 has `1 of 2`, with `(A9sus)` marked as new to her.
   - The same happens with Bm6/9 when she knows Am6add9, B+9 with A9#5, and Bmaj6 with A6. Nor does it match A13sus with A13sus4, Amaj7#5 with A+maj7, or A7b9#5 with A7#5b9. It does match 7sus with 7sus4, 6/9 with 6add9, and +7 with 7#5.
2. **Empty brackets are dropped from the words, and then from the file.** This is a small loss.
   - Input: open the two lines `[G]one` and `[] learn the solo`, type x, and quit.
   - Right: the second line is unchanged. NOTES.md says that "brackets that don't hold a chord are kept as words", and these follow no waiting chord.
   - Seen: the line is saved as ` learn the solo`, with no notice.

### For the owner to decide
These follow the rules as they're written, but could hurt.
1. **Should a shift warn about more kinds of chord line?** Open the lines `[G]one [C]two`, `|G |C |D |`, `G-C-D`, `Em  (C)  D*` and `Key of G major`. Ctrl-R quotes none of them, and a shift up 2 changes only the first, with no `Not shifted:`. The sheet is then in two keys. A `{capo: 4}` among the words isn't named either.
2. **Should Ctrl-R say when it leaves a line about the capo unread?** With `Key: Bb` and `Capo on 3rd fret` above the chords G, C and D, it takes Bb for the key that they're written in, sets no capo, and says only `Pinned 3 chords.` Choosing capo 2 then gives F, Bb and C under `Key of Bb, capo 2 (play in Ab)`, though that sounds in G. A plain `Capo 2` is also left unread if a line such as `Chords: G C D` is above it.
3. **Should Ctrl-N pass over chord lines that aren't pinned yet?** This is open in NOTES.md, and I'd say yes. On `G     C` above `one   two`, Ctrl-N and then Ctrl-R give `[G]on[C]e two`, and nothing on the screen warns of it. Once she quits, the columns are gone. Chords that were lined up with tabs go wrong as quietly.
4. **Should a song that can't be saved go to a second file?** If another program has changed the file, and she closes the terminal under the warning, there's nowhere to print the song. All that she has typed since is lost.
5. **Should the editor open without the list of known chords, if it can't read that?** If ~/.config/chords/known.txt is a link to another folder, as tools for dotfiles make it, no song can be edited. The program exits with 1, and tells her to change package.stet. A list that isn't UTF-8 stops it too.
