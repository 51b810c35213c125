#!/bin/sh
# Runs the built program, $PROGRAM, on the sample district. It starts in an empty folder.
set -eu
example=$(dirname "$0")/../example

test "$("$PROGRAM" say '(x + 1)/2')" = 'the quantity X plus one, end quantity, over two'

"$PROGRAM" write "$example/questions.txt" --rules "$example/rules.txt" --out scripts
diff -r "$example/scripts" scripts

# A mistake is reported by its line, and leaves the scripts as they were.
sed 's/{4,052}/4,052/' "$example/questions.txt" > wrong.txt
code=0
"$PROGRAM" write wrong.txt --rules "$example/rules.txt" --out scripts 2> errors || code=$?
test "$code" = 1
grep -q "wrong.txt:15: put '4' in braces" errors
diff -r "$example/scripts" scripts

# A release that's refused makes no folder. Once every box is signed, only the headings change.
code=0
"$PROGRAM" write "$example/questions.txt" --rules "$example/rules.txt" --out new --final \
  2> errors || code=$?
test "$code" = 4
test "$(grep -c 'grade [47], question [1-4]$' errors)" = 6
test ! -e new
for grade in 4 7; do
  sed 's/^  \[ ]/  [JM]/' "$example/scripts/grade-$grade-review.txt" > scripts/grade-$grade-review.txt
done
"$PROGRAM" write "$example/questions.txt" --rules "$example/rules.txt" --out scripts --final
for grade in 4 7; do
  sed '1s/^/FINAL /' "$example/scripts/grade-$grade-script.txt" | diff - scripts/grade-$grade-script.txt
done

# Output that can't be written has the same exit code as a file that can't be.
if [ -w /dev/full ]; then
  code=0
  "$PROGRAM" say 1 > /dev/full 2> errors || code=$?
  test "$code" = 3
fi
