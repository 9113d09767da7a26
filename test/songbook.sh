#!/bin/sh
# Prints a megabyte of song, and one enormous word, and checks that no chord or letter is lost.
set -e

awk 'BEGIN { for (i = 0; i < 20000; i++) print "a[G]mazing [G7]grace, how [C]sweet the [G]sound" }' > book.cho
"$PROGRAM" book.cho --print --width 20 > book.txt
test "$(grep -c '^amazing grace, how$' book.txt)" = 20000
test "$(grep -c '^ G      G7$' book.txt)" = 20000
test "$(grep -c '^  C         G$' book.txt)" = 20000

awk 'BEGIN { for (i = 0; i < 100000; i++) printf "[Bm7]ox" }' > word.cho
"$PROGRAM" word.cho --print > word.txt
test "$(tr -cd x < word.txt | wc -c)" -eq 100000
test "$(tr -cd 7 < word.txt | wc -c)" -eq 100000
