#!/bin/sh
# Prints a long run of each thing that's read or measured by looking at its neighbors. None of them
# may take minutes.
set -e

accent='\314\201' joiner='\342\200\215' as_emoji='\357\270\217' invisible='\342\200\213'
half_flag='\360\237\207\272'
for part in "$accent" "$joiner" "$as_emoji" "$invisible" "$half_flag" ' ' '[' '\\' '[C]'; do
  # After a waiting chord, each is in a cell of its own.
  for before in '' '[]' '[C][]'; do
    awk -v part="$before$part" \
      'BEGIN { printf "a"; for (i = 0; i < 200000; i++) printf "%s", part; print " [G7]x" }' > marks.cho
    timeout 20 "$PROGRAM" marks.cho --print > marks.txt
    grep -q 'G7$' marks.txt
  done
done
