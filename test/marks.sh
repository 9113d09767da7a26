#!/bin/sh
# Prints a letter with very many accents, each in a cell of its own, which mustn't take minutes.
set -e

awk 'BEGIN { printf "a"; for (i = 0; i < 200000; i++) printf "[]\314\201"; print "[G]x" }' > marks.cho
timeout 20 "$PROGRAM" marks.cho --print > marks.txt
grep -q '^ G$' marks.txt
