# Notes

## Rules that must always hold
1. My chord stays over its letter, whatever I edit elsewhere.
2. Wrapping never parts a chord from its letter, on the screen or on paper.
3. Two chords never run into each other, and making room for them loses none of my words.
4. Changing key moves every root and bass note by the same number of semitones, and the sharps or flats suit the new key.
5. No capo position leaves more chords that I know than the one suggested, and using a capo doesn't change how the song sounds.
6. The song that I open tomorrow is the one that I left today. Opening and saving it loses none of its words or chords.
7. A verse that I copy or cut, and paste later, is in tune with the rest of my song, whatever I did to the key or the capo in between.
8. Two spellings of one chord get the same capo advice, and are shifted to the same root. Chords with different notes, bass notes aside, never count as one.
9. Ctrl-R puts each chord over the letter that it stood above, loses no chord or sung word, and moves no chord that I'd pinned.
10. Ctrl-N removes nothing but spaces, and never joins two words or two lines.
11. After Ctrl-N, one Ctrl-Z brings back the song just as it was.
12. Ctrl-N and then Ctrl-R put every chord over the letter that Ctrl-R alone would.

## Other rules
### Editing
- A waiting chord goes over the next letter or digit that's typed in front of it, and each word that's typed takes only one.
- A chord that's pinned at the end of a line waits there, and is printed after the words. That's how to write a line of chords alone.
- Left and Right pass over a character that takes no column, such as a zero-width space, and a chord that's put on one goes to the next letter.
- Backspace removes a waiting chord that's just behind the cursor. Delete passes over waiting chords, unless no letter follows on the line.
- Typing over a selection keeps its chords waiting. Erasing it, cutting it, or pasting or pressing Enter over it removes them.
- Ctrl-V moves the copied chords as far as the song's written chords have moved since the copy, by shifts, the capo, undo and redo together. Correcting the key with Ctrl-E moves nothing.
- They're spelled for the key that the song has just before the paste, or if it has none, for the key that's guessed from them alone. If the move comes to nothing, or to whole octaves, they're just as they were copied.
- Text that's pasted from outside the editor gives its chords as they're written, but its directives, such as {capo: 3}, become words.
- A tab becomes a space, and other control characters are left out, whether they're pasted or read from the file.
- Two letters that pasting or erasing brings together, such as a letter and an accent, are erased one at a time until the song is next opened. If joining them would change their width, the sheet has a zero-width space between them.
- Ctrl-Z backs out of a prompt or a dialog, and drops what was typed there. So does Esc, except that it keeps the list of known chords. Ctrl-C there saves the song and exits with 130.

### Chords and keys
- A chord is a root from A to G, with at most one # or b, then a quality made of the usual words and numbers, and perhaps a bass note. Anything else, such as N.C., is refused.
- A spelling in README.md's table counts as what it means for the capo advice, for guessing the key and for spelling. An m before add, alt or aug is minor, so Dmadd9 is Dm(add9).
- Only the spelling ma, straight after the spelling m, needs a number next. So Emma is a word, and Emma7, Emmaj and Emima are chords.
- Chords stay as they were typed until the key or the capo changes.
- The "Not shifted" notice never comes from undo, redo or text that's pasted from outside. After Ctrl-T and Ctrl-O it looks at the song, and not at the clipboard. After Ctrl-V it takes a pasted part of a line as a line, whatever it came from or lands in.
- It quotes a detail line even if that has a chord over it. To see whether a bracketed word would be a chord with one b less, it leaves out the first b.
- Transposing never writes E#, B#, Cb or Fb. It leads to F# and not Gb, and to Ebm and not D#m.
- A note outside the key is spelled by its role, so the key of D has Bb, and the key of F has F#dim and A/C#. A chord's own fifth in the bass is written as a fifth, as in Adim/Eb and C+/G#.
- With a capo, the chords that are typed, shown and saved are the ones that the hand plays. Shifting the key leaves the capo where it is.
- The capo advice covers frets 0 to 11. It counts different chords, however often each is played, and a tie goes to the lowest fret. It ignores bass notes, and treats spellings such as A#m6 and Bbmin6, Cmaj9 and CΔ9, or C7#5, C7+5 and C7+, as one chord. Until the user changes the list, she's taken to know twelve open chords.
- For that advice, a sus is sus4 unless a 2 comes next, so Csus9 is Csus4(9). An aug with no number after it is #5 anywhere, and so is the + in C7+b9. A note that's sharpened or flattened twice over, as in C+7#5, counts once.

### Chord lines
- A label may have spaces before it, and needs none after it. Its word is anything up to a space or a colon that isn't a mark, so `Pre-chorus:` and `1:` are labels, and `||:` isn't.
- A zero-width space doesn't part items. A waiting chord counts as a pinned one.
- Columns are counted from the start of the line, as if the window were wide enough not to wrap it.
- If two names stand above one letter, which takes a letter of three columns or more, the second chord waits just after it.
- A selected space is a selected letter, and a selected line break isn't. With a selection, Ctrl-R only meets the doubtful lines that hold a selected letter.
- If Ctrl-R finds no chord line, it reads no detail line and leaves nothing to undo. It still quotes the doubtful lines, and goes to the first.
- A detail line's key is written as for Ctrl-E. Its colon needs no space after it, any of st, nd, rd and th may follow any fret, and `Capo 0` counts as a line with a capo.
- Blank lines at the top go whenever a detail line is read. A line that becomes the title isn't quoted as doubtful.
- The hint after a paste goes by the pasted text alone, and not by the line that it lands in. Ctrl-V gives none.

### Extra spaces
- Of a run between words that has no chord, the first space is the one that stays, so a cursor there stays too.
- If a run loses a space, those that stay become ordinary ones, under any chords that they had. A run that loses none stays as it is.
- A zero-width space counts as a word, and so does a space that bears an accent.
- `Not pinned yet:` quotes a line even if neither it nor its words have an extra space. A doubtful line that has a label is taken to keep it once it's mended, so the line under it is closed up.
- A selected waiting chord chooses its line, as a letter does. The selection ends even if there's no space to remove.

### The sheet
- A word with two close chords is spread with hyphens, and so is one that has a waiting chord inside it. Wide letters, as in Chinese, are spread with spaces.
- A line wraps at any kind of space but a no-break one. The rest of a wrapped line is indented by two columns.
- The sheet is 72 columns wide, unless that's changed for this run. A form feed ends each page at 60 lines or fewer, between verses if one ends in the page's lower half.
- The sheet is named as the song's file is, less any .cho, with .sheet.txt added. Writing it replaces any earlier one of that name.

### Files
- The song is saved within about a second of a change, and on the way out. Opening it changes nothing.
- When two editors change the list of known chords, the later list wins.
- If another program has changed the file, it isn't overwritten until Ctrl-S is pressed under the warning, with no prompt or dialog open. A song that can't be saved at the end is printed on the terminal, and the exit code is 1.
- Only the directives title, key and capo are read, and only until a line has a chord or repeats one of the three. Other directives, and brackets that don't hold a chord, are kept as words, so transposing leaves them as they are. A file that isn't UTF-8 is refused.
- In the file, a backslash makes a [, { or \ after it a plain letter. Saving writes one only where it's needed, as before a `[]` whose `[` has a chord, so another program's `\\` or `\[` may lose a backslash.
