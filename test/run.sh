#!/bin/sh
# Runs the built program, $PROGRAM, on the example's two days of files.
set -eu
example=$(dirname "$0")/../example

cp -r "$example/book" book
"$PROGRAM" merge book "$example"/inbox/*0105* > first
grep -qx 'Book: 4 cases, 4 open, 1205.50 in dispute' first
"$PROGRAM" merge book "$example"/inbox/*0120* > second
grep -qx 'Book: 5 cases, 4 open, 1165.49 in dispute' second

# Sending everything again changes nothing.
cp book/book.json before.json
"$PROGRAM" merge book "$example"/inbox/* > again
grep -qx 'Duplicates: 10' again
cmp before.json book/book.json

# The files are read at once: the first pipe is only filled after the second has been emptied.
mkfifo PAC-slow PAC-fast
timeout 20 sh -c 'yes TRL0 | head -n 100000 > PAC-fast; echo TRL0 > PAC-slow' &
timeout 20 "$PROGRAM" merge book PAC-slow PAC-fast > piped
wait
