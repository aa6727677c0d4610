#!/bin/sh
# Runs README.md's example on the built program, $PROGRAM, and expects just what it shows.
set -eu
project=$(dirname "$0")/..

cp -r "$project/example" example
mkdir tmp
ln -s "$PROGRAM" tmp/main

sed -n '/^```console$/,/^```$/p' "$project/README.md" | grep -v '^```' > shown
sed -n 's/^\$ //p' shown | while read -r command; do
  echo "\$ $command"
  sh -c "$command"
done > printed
diff shown printed
