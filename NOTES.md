# Notes

## Open questions
- The spec doesn't say what becomes of a chord when its own letter is erased. Here it waits in place for the word that's typed next, so that rewriting never loses it.
- Does "the most chords she knows" count different chords, or every time that one is played? Here it counts different chords, and a tie goes to the lowest fret.

## Rules that must always hold
1. My chord stays over its letter, whatever I edit elsewhere.
2. Wrapping never parts a chord from its letter, on the screen or on paper.
3. Two chords never run into each other, and making room for them loses none of my words.
4. Changing key moves every root and bass note by the same number of semitones, and the sharps or flats suit the new key.
5. No capo position leaves more chords that I know than the one suggested, and using a capo doesn't change how the song sounds.
6. The song that I open tomorrow is the one that I left today.
