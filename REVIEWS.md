# Reviews

## 2027-01-07, of fbe87e0

### What I tried
All of it was in the built program, on a terminal.
- About 2,400 random sessions of keys, clicks and pastes of odd Unicode, in windows from 1×1 up. None panicked. Each song saved the same when it was reopened, undoing everything gave the first song back, and Ctrl-N took only spaces.
- Ctrl-R and Ctrl-N on sheets like those on the web, lyrics that look like chords, two songs in one file, and selections. The capo advice on about 40 pairs of chord names.
- Songs behind links, odd file names, a missing folder, two editors on one file, signals, and closing the terminal.
- A megabyte of song. Opening it, Ctrl-R and Ctrl-N each take about a second or less, and a shift under 3 s.

### Bugs
1. **Some spellings of one chord get different capo advice, and so the wrong fret.**
   - Input: open `[B9sus]one [E]two`, press Ctrl-O, and make the list of known chords `A9sus4 D E`.
   - Right: capo 2 is best, with `2 of 2`. B9sus is B9sus4, as B7sus is B7sus4, and rules 5 and 8 in NOTES.md say that the spelling makes no difference. That's the answer for `[B9sus4]one [E]two`.
   - Seen: `none 1 of 2 best`. Fret 2 has `1 of 2`, with `(A9sus)` marked as new to her.
   - The same happens with Bm6/9 when she knows Am6add9, B+9 with A9#5, and Bmaj6 with A6. Nor does it match A13sus with A13sus4, Amaj7#5 with A+maj7, or A7b9#5 with A7#5b9. It does match 7sus with 7sus4, 6/9 with 6add9, and +7 with 7#5.
2. **Empty brackets are dropped from the words, and then from the file.** This is a small loss.
   - Input: open the two lines `[G]one` and `[] learn the solo`, type x, and quit.
   - Right: the second line is unchanged. NOTES.md says that "brackets that don't hold a chord are kept as words", and these follow no waiting chord.
   - Seen: the line is saved as ` learn the solo`, with no notice.

### For the owner to decide
These follow the rules as they're written, but could hurt.
1. **Should a shift warn about more kinds of chord line?** Open the lines `[G]one [C]two`, `|G |C |D |`, `G-C-D`, `Em  (C)  D*` and `Key of G major`. Ctrl-R quotes none of them, and a shift up 2 changes only the first, with no `Not shifted:`. The sheet is then in two keys. A `{capo: 4}` among the words isn't named either.
2. **Should Ctrl-R say when it leaves a line about the capo unread?** With `Key: Bb` and `Capo on 3rd fret` above the chords G, C and D, it takes Bb for the key that they're written in, sets no capo, and says only `Pinned 3 chords.` Choosing capo 2 then gives F, Bb and C under `Key of Bb, capo 2 (play in Ab)`, though that sounds in G. A plain `Capo 2` is also left unread if a line such as `Chords: G C D` is above it.
3. **Should Ctrl-N pass over chord lines that aren't pinned yet?** This is open in NOTES.md, and I'd say yes. On `G     C` above `one   two`, Ctrl-N and then Ctrl-R give `[G]on[C]e two`, and nothing on the screen warns of it. Once she quits, the columns are gone. Chords that were lined up with tabs go wrong as quietly.
4. **Should a song that can't be saved go to a second file?** If another program has changed the file, and she closes the terminal under the warning, there's nowhere to print the song. All that she has typed since is lost.
5. **Should the editor open without the list of known chords, if it can't read that?** If ~/.config/chords/known.txt is a link to another folder, as tools for dotfiles make it, no song can be edited. The program exits with 1, and tells her to change package.stet. A list that isn't UTF-8 stops it too.

## 2027-01-07, of 22bac18

### What I tried
The code is the same as for the review above, so I looked elsewhere. All of it was in the built program.
- Ctrl-R on what else a guitarist's sheet holds: tablature, fingerings, strumming patterns, section names and remarks.
- 1,500 random songs, printed at five widths and read back. Every chord was over its letter, every word was whole, and no line or page was too long.
- 300 random sessions through all the dialogs, each typed slowly and then in one burst. Both ways left the same song, sheet and list of chords. In 300 small, scrolled windows, a click and Ctrl-K chose the letter that was clicked.
- The guessed key of 22 progressions, and two songs with bass notes and borrowed chords, shifted through all twelve keys. The spelling kept to NOTES.md.
- Saving while typing without a pause, past a limit on file size, and after the file was renamed or deleted. Odd names for the sheet, a sheet that's a link to the song, and `--print` with pipes and extreme widths.
- Pastes that stall halfway, that go into dialogs, and of 4.8 MB. Where a terminal sends a paste as keys, 2.7 KB takes about a second, and 22 KB takes 47 s.

### Bugs
1. **Ctrl-R takes lines of tablature for chords, and a shift or a capo then renames the strings.**
   - Input: open this, press Ctrl-R, and shift up 2.

     ```
     B-----3---
     G---0-----
     D---------

     Capo 2

     G   C
     one two
     ```
   - Right: Ctrl-R says `Pinned 2 chords.` and sets capo 2, the heading is `Key of A, capo 2 (play in G)`, and the first three lines never change. They aren't chord names, by README.md's "A chord line has only chord names". That's Ctrl-R's answer if each string's name has a `|` after it.
   - Seen: `Pinned 4 chords.`, with `B-----3---` pinned over the G of the next line, and `D---------` waiting. `Capo 2` is left unread, and the heading is `Key of C`. After the shift the file starts with `[C#-----3---]G---0-----` and `[E---------]`, so the riff is on strings that the guitar hasn't got. The notice names only `“Capo 2”`.
   - Dashes after a real chord go wrong too. `G--- C--- D---` above `one  two  three` is pinned as three minor chords, in `Key of Gm`, and Ctrl-O says that she knows `0 of 3`, though G, C and D are in her list.
2. **Ctrl-R takes a list of fingerings apart, and puts one chord's name over another's fingering.**
   - Input: open this, and press Ctrl-R.

     ```
     C  x32010
     D  xx0232

     Capo 2

     G   C
     one two
     ```
   - Right: as in bug 1, two chords are pinned, the capo is 2, and the first two lines stay. `x32010` is how to finger C, and no owner would call it a repeat count "such as `x2`".
   - Seen: `Pinned 3 chords.`, and those lines become `   x32010` and `[C]D  xx0232`. `Capo 2` is left unread, and the heading is `Key of C`. `Am  x02210` above `Em  022000` goes the same way.

### For the owner to decide
These follow the rules as they're written, but could hurt.
1. **Should a seventh chord count in guessing the key?** `[D7]la [G]la [D7]la [G]la` is printed under `Key of D`, and G7 C G7 C under `Key of G`. A musician would say G and C. Ctrl-E corrects it, but the sheet doesn't say that it's a guess.
2. **Should a section's name without brackets or a colon be a label?** With `G  C  D` as an intro just above `Verse 1`, Ctrl-R gives `[G]Ver[C]se [D]1`. `[Chorus] x2` takes the chords above it too.
3. **Should `Strum:` lines be passed over, as `Tuning:` lines are?** Ctrl-R pins `Strum: D D D D`, which is four downstrokes. They make a song of G and C `Key of D`, and a shift up 2 turns them into E E E E.
4. **Should a line wrap at a no-break space, sooner than inside a word?** Web pages use those, and Ctrl-N keeps single ones. With them between its words, `Amazing grace how sweet the sound` is printed at width 20 as `Amazing grace how sw` and `eet the sound`.
5. **Should a vertical tab be a line break?** Some word processors use it for one. It's left out as a control character, so pasting `one`, a vertical tab and `two` gives `onetwo`. A form feed does the same.
