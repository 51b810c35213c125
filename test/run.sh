#!/bin/sh
# Runs the built program, $PROGRAM, on the sample district. It starts in an empty folder.
set -eu
example=$(dirname "$0")/../example

test "$("$PROGRAM" say '(x + 1)/2')" = 'the quantity X plus one, end quantity, over two'

"$PROGRAM" write "$example/questions.txt" --rules "$example/rules.txt" --out scripts
diff -r "$example/scripts" scripts

# A mistake is reported by its line, and leaves the scripts as they were.
sed 's/{4,052}/4,052/' "$example/questions.txt" > wrong.txt
code=0
"$PROGRAM" write wrong.txt --rules "$example/rules.txt" --out scripts 2> errors || code=$?
test "$code" = 1
grep -q "wrong.txt:15: put '4' in braces" errors
diff -r "$example/scripts" scripts

# Output that can't be written has the same exit code as a file that can't be.
if [ -w /dev/full ]; then
  code=0
  "$PROGRAM" say 1 > /dev/full 2> errors || code=$?
  test "$code" = 3
fi
