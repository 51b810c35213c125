#!/bin/sh
# Runs the commands in README.md's console blocks on the built program, $PROGRAM, and checks that
# they print what's shown.
set -eu
project=$(dirname "$0")/..

mkdir out
cp "$PROGRAM" out/readaloud
cp -R "$project/example" example

awk '/^```/ { is_console = /console/; next } is_console' "$project/README.md" > shown.txt
test -s shown.txt
sed -n 's/^\$ //p' shown.txt | while IFS= read -r command; do
  printf '$ %s\n' "$command"
  sh -c "$command" 2>&1 || echo "exit code $?"
done | diff shown.txt -
