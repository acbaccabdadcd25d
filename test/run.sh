#!/bin/sh
# Tests the output and exit codes of the built program, $PROGRAM. It runs in an empty folder.
set -e

# Runs a command, saves what it prints in the files out and err, and checks its exit code.
expect_exit() {
  expected_code=$1
  shift
  code=0
  "$@" > out 2> err || code=$?
  if [ "$code" != "$expected_code" ]; then
    echo "$*: expected exit code $expected_code, but got $code: $(cat err)"
    exit 1
  fi
}

expect_text() {
  grep -qF -- "$2" "$1" || { echo "expected '$2' in $1, but got: $(cat "$1")"; exit 1; }
}

seq -f 'p%g.tif' 12 > whole
expect_exit 0 "$PROGRAM" whole
expect_text out '0 gaps found'

# A whole book isn't passed if its report was lost.
expect_exit 3 sh -c '"$PROGRAM" whole > /dev/full'
expect_text err 'the report is incomplete'

grep -v p10 whole > short
expect_exit 1 "$PROGRAM" < short
expect_text out 'page 10, between p9.tif and p11.tif'

# A very thick book, in no order, with a rescan that makes the count come out right.
{ seq -f 'ms7_p%03g.tif' 999; seq -f 'ms7_p%05g.tif' 1000 5000; echo ms7_p776_rescan.tif; } |
  grep -v p777 | sort -R > thick
expect_exit 1 "$PROGRAM" thick
expect_text out '5,000 files: 5,000 in 1 run, 0 unplaced. 1 gap found.'
expect_text out 'page 777, between ms7_p776.tif and ms7_p778.tif'
expect_text out 'Leading zeros'

# Read as one name, this would have thousands of numbers to choose among.
tr '\n' ' ' < thick > one_line
expect_exit 1 "$PROGRAM" one_line
expect_text out 'put each on its own line'

# The names are read again when a title has a rescan word, but not once for each time it's there.
seq -f 'dup %g' 500 | tr '\n' ' ' > many_marks
expect_exit 1 timeout 20 "$PROGRAM" many_marks

# Any of a name's numbers may be a counter for any earlier one, and trying them all stays quick.
for n in 1 2 3; do yes "$n" | head -n 400 | paste -sd _; done > many_numbers
expect_exit 0 timeout 20 "$PROGRAM" many_numbers

# Every other chapter of a very thick book is lost.
{ seq -f 'ch%g_p1.tif' 1 2 5000; seq -f 'ch%g_p2.tif' 1 2 5000; } > chapters
expect_exit 1 "$PROGRAM" chapters
[ "$(grep -c 'where another number skips' out)" = 2499 ]

# Each of those chapters is described, and so is each that was lost.
seq -f '*ch%g_p#: 1-2' 5000 > book
expect_exit 1 timeout 60 "$PROGRAM" --book book chapters
[ "$(grep -c 'checked against the book' out)" = 2500 ]
[ "$(grep -c 'no run fits' out)" = 2500 ]

# The longest range, which lacks a great many pages.
echo "ms7_p#: 1-999999999999999999 lacks $(seq -s, 105000 -1 5001)" > book
expect_exit 1 timeout 60 "$PROGRAM" --book book thick
expect_text out '2 gaps found'
expect_text out 'pages 105001 to 999999999999999999, after ms7_p05000.tif'

# A very thick book that was shot two pages at a time, whole and then with one image lost.
seq -f '%03g' 10000 | paste -d- - - | sed 's/.*/bk_&.tif/' > spreads
expect_exit 0 timeout 60 "$PROGRAM" spreads
expect_text out 'pages 1 to 10000 in 5,000 files, from bk_001-002.tif to bk_9999-10000.tif'
grep -v _777- spreads > fewer_spreads
echo 'bk_#.tif: 1-10000' > book
expect_exit 1 timeout 60 "$PROGRAM" --book book fewer_spreads
expect_text out '4,999 files: 4,999 in 1 run, 0 unplaced. 1 gap found.'
expect_text out 'pages 777 to 778, between bk_775-776.tif and bk_779-780.tif'

# Any two of these numbers could be a spread, and trying them all stays quick.
for n in 1 2 3; do echo "$(seq -s- 400)_p$n.tif"; done > many_pairs
expect_exit 0 timeout 20 "$PROGRAM" many_pairs
expect_text out 'pages 1 to 3 in 3 files'

# Very many deeds of two pages, less one whole deed and another's second page.
{ seq -f 'deed%g_p1.tif' 2500; seq -f 'deed%g_p2.tif' 2500; } |
  grep -v -e deed777_ -e deed900_p2 > deeds
expect_exit 1 timeout 60 "$PROGRAM" deeds
expect_text out '4,997 files: 4,997 in 2,499 runs'
[ "$(grep -c 'where another number skips' out)" = 2 ]

# Three very thick volumes that are named after the page, one of which lost a page.
for n in 1 2 3; do seq -f "%04g_vol$n.tif" 1600; done | grep -v 0777_vol3 > volumes
expect_exit 1 timeout 60 "$PROGRAM" volumes
expect_text out '4,799 files: 4,799 in 3 runs, 0 unplaced. 1 gap found.'

# A very thick book whose counter is one ahead of its pages.
for n in $(seq 5000); do echo "p$n-$((n + 1)).tif"; done | grep -v p777- > counted
expect_exit 1 timeout 60 "$PROGRAM" counted
expect_text out 'page 777, between p776-777.tif and p778-779.tif'

expect_exit 2 "$PROGRAM" missing
expect_text err 'no such file or folder'

expect_exit 0 "$PROGRAM" --help
expect_text out usage
