# Notes

## Open question
- Should a bracket or a comma in an odd place count for the triad and the fifth? Cm7b(5) and C,m get the capo advice of Cm7b5 and Cm, but are taken for a minor chord and a major one when the key is guessed and notes are spelled. That falls short of rule 8. The tidying left it, since it had to keep every answer.

## Rules that must always hold
1. My chord stays over its letter, whatever I edit elsewhere.
2. Wrapping never parts a chord from its letter, on the screen or on paper.
3. Two chords never run into each other, and making room for them loses none of my words.
4. Changing key moves every root and bass note by the same number of semitones, and the sharps or flats suit the new key.
5. No capo position leaves more chords that I know than the one suggested, and using a capo doesn't change how the song sounds.
6. The song that I open tomorrow is the one that I left today. Opening and saving it loses none of its words or chords.
7. A verse that I copy or cut, and paste later, is in tune with the rest of my song, whatever I did to the key or the capo in between.
8. Two spellings of one chord get the same capo advice, and are shifted to the same root. Chords with different notes, bass notes aside, never count as one.
9. Ctrl-R puts each chord over the letter that it stood above, loses no chord or sung word, and moves no chord that I'd pinned.
10. Ctrl-N removes nothing but spaces, and never joins two words or two lines.
11. After Ctrl-N, one Ctrl-Z brings back the song just as it was.
12. Ctrl-N and then Ctrl-R put every chord over the letter that Ctrl-R alone would.

## Other rules
### Editing
- Only a letter or a digit takes a waiting chord, and each word that's typed takes only one.
- A chord that's pinned at the end of a line waits there, and is printed after the words. That's how to write a line of chords alone.
- Left and Right pass over a character that takes no column, such as a zero-width space, and a chord that's put on one goes to the next letter.
- Backspace removes a waiting chord that's just behind the cursor. Delete passes over waiting chords, unless no letter follows on the line.
- Typing over a selection keeps its chords waiting. Erasing it, cutting it, or pasting or pressing Enter over it removes them.
- For Ctrl-V, undo and redo count among the moves that the song's chords have made since the copy, and correcting the key with Ctrl-E doesn't. If the moves come to nothing, or to whole octaves, the chords are just as they were copied. Otherwise they're spelled for the key that the song has just before the paste.
- Text that's pasted from outside the editor gives its chords as they're written, but its directives, such as {capo: 3}, become words.
- Control characters, apart from tabs and line breaks, are left out, whether they're pasted or read from the file.
- Two letters that pasting or erasing brings together, such as a letter and an accent, are erased one at a time until the song is next opened. If joining them would change their width, the sheet has a zero-width space between them.
- Ctrl-Z backs out of a prompt or a dialog, and drops what was typed there. So does Esc, except that it keeps the list of known chords. Ctrl-C there saves the song and exits with 130.

### Chords and keys
- A chord is a root from A to G, with at most one # or b, then a quality made of the usual words and numbers, and perhaps a bass note. Anything else, such as N.C., is refused.
- A spelling counts as what it means for guessing the key too. An m before add, alt or aug is minor, so Dmadd9 is Dm(add9).
- Chords stay as they were typed until the key or the capo changes, which never writes E#, B#, Cb or Fb. A key that's shifted into, or heard behind a capo, has its usual name: Bb and not A#, F# and not Gb, and Ebm and not D#m.
- A note outside the key is spelled by its role, so the key of D has Bb, and the key of F has F#dim and A/C#. A chord's own fifth in the bass is written as a fifth, as in Adim/Eb and C+/G#.
- With a capo, the chords that are typed, shown and saved are the ones that the hand plays. Shifting the key leaves the capo where it is.
- The capo advice covers frets 0 to 11, and a tie goes to the lowest. It ignores bass notes. Until the user changes the list, she's taken to know twelve open chords.
- For that advice, A#m6 and Bbmin6 are one chord, as are Cmaj9 and CΔ9. So are C7#5, C7+5, C7+ and C+7#5, where a note that's altered twice over counts once. An aug with no number after it is #5 anywhere, and so is the + in C7+b9. A sus is sus4 unless a 2 comes next, so Csus9 is Csus4(9). Brackets within a quality make no difference, except after a +.
- The `Not shifted:` notice quotes a detail line even if that has a chord over it, and after Ctrl-V it takes a pasted part of a line as a line. To see whether a bracketed word would be a chord with one b less, it leaves out the first b. Undo, redo and text from outside the editor give no such notice.

### Ctrl-R and Ctrl-N
- A selected space or waiting chord chooses its line, as a letter does, and a selected line break doesn't. With a selection, Ctrl-R only quotes the doubtful lines that are chosen.
- A zero-width space isn't a space to either, and nor is a space that bears an accent. Each counts as a word, or as part of one.
- A label may have spaces before it, and needs none after it. Its word is anything up to a space or a colon that isn't a mark, so `Pre-chorus:` and `1:` are labels, and `||:` isn't.
- A line with a waiting chord counts as one with a pinned chord.
- Columns are counted from the start of the line, as if the window were wide enough not to wrap it.
- If two names stand above one letter, which takes a letter of three columns or more, the second chord waits just after it.
- If Ctrl-R finds no chord line, it reads no detail line and leaves nothing to undo. It still quotes the doubtful lines, and goes to the first.
- A detail line's key is written as for Ctrl-E. Its colon needs no space after it, any of st, nd, rd and th may follow any fret, and `Capo 0` counts as a line with a capo.
- A line that becomes the title isn't quoted as doubtful.
- Opening or pasting a chord line gives a hint about Ctrl-R. It goes by the pasted text alone, and not by the line that it lands in. Ctrl-V gives none.
- Of a run of spaces between words that has no chord, the first is the one that stays, so a cursor there stays too. If any run loses a space, those that stay become ordinary ones, and a run that loses none stays as it is.
- `Not pinned yet:` quotes a line even if neither it nor its words have an extra space. A doubtful line that has a label is taken to keep it once it's mended, so the line under it is closed up.

### The sheet
- A word with two close chords is spread with hyphens, and so is one that has a waiting chord inside it. Wide letters, as in Chinese, are spread with spaces.
- A line wraps at any kind of space but a no-break one. The rest of a wrapped line is indented by two columns.
- A form feed ends each page, between verses if one ends in the page's lower half.
- The sheet is named as the song's file is, less any .cho, with .sheet.txt added. Writing it replaces any earlier one of that name.

### Files
- The song is saved within about a second of a change, and on the way out.
- When two editors change the list of known chords, the later list wins.
- If another program has changed the file, it isn't overwritten until Ctrl-S is pressed under the warning, with no prompt or dialog open. A song that can't be saved at the end is printed on the terminal, and the exit code is 1.
- Only the directives title, key and capo are read, and only until a line has a chord or repeats one of the three. Any others are kept as words. A file that isn't UTF-8 is refused.
- In the file, a backslash makes a [, { or \ after it a plain letter. Saving writes one only where it's needed, as before a `[]` whose `[` has a chord, so another program's `\\` or `\[` may lose a backslash.
