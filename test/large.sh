#!/bin/sh
# Runs the built program, $PROGRAM, on far more questions than a district has, and on the deepest
# expressions that it accepts.
set -eu

awk 'BEGIN {
  print "grades K-12"
  for (skill = 0; skill < 200; skill++) print "skill s" skill (skill % 2 ? " tests + < numbers" : "")
  print "neutral + < \"the symbol shown\"\nneutral numbers digit-by-digit"
}' > rules.txt
{ cat rules.txt; echo 'decimals place-value'; } > place-value.txt

awk 'BEGIN {
  for (grade = 1; grade <= 10; grade++) {
    print "grade: " grade
    for (n = 1; n <= 1000; n++) {
      print "question: " n "\nskill: s" n % 200
      print "text: Which is more than {(x + " n ")/2 < 3^(n - 1)}?"
      print "table:\n| Day | Length |\n| Monday | {" n " cm} |"
      print "A. {" n "/4}\nB. {$" n ".25}\nC. {2 1/2 ft}\nD. {-sqrt(" n ")}"
    }
  }
}' > questions.txt

"$PROGRAM" write questions.txt --rules rules.txt --out scripts
test "$(cat scripts/*-script.txt | grep -c '^Choice ')" = 40000

# All of them are signed and released, and then all of them change.
for sheet in scripts/*-review.txt; do
  sed 's/^  \[ ]/  [JM]/' "$sheet" > signed.txt
  mv signed.txt "$sheet"
done
"$PROGRAM" write questions.txt --rules rules.txt --out scripts --final > summary.txt
test "$(grep -c ', 0 to review, 1000 signed off$' summary.txt)" = 10
sed 's/Monday/Friday/' questions.txt > changed.txt
"$PROGRAM" write changed.txt --rules rules.txt --out scripts > summary.txt
test "$(grep -c ', 1000 to review, 1000 changed since signing$' summary.txt)" = 10

repeat() { awk -v text="$1" -v count="$2" 'BEGIN { while (count--) printf "%s", text }'; }
cat > deep.txt <<END
grade: K
question: 1
skill: s0
text: {$(repeat '(' 499)1$(repeat ')' 499)}
A. {$(repeat - 999)1}
B. {$(repeat '1+' 499)1}
C. {$(repeat x 1000)}
D. {$(repeat '1/(' 249)1$(repeat ')' 249)}
E. {2^($(repeat - 995)1)}
F. {$(repeat 9 1000)}
END
"$PROGRAM" write deep.txt --rules rules.txt --out scripts
test "$(grep -c '^Choice ' scripts/grade-K-script.txt)" = 6

# One very long text, whose five things for the sheet are each listed once.
cat > long.txt <<END
grade: K
question: 1
skill: s0
text: $(repeat '{20}, {1} AB x-y ... {5}! or ' 20000)
END
"$PROGRAM" write long.txt --rules rules.txt --out scripts
test "$(grep -c '^      - ' scripts/grade-K-review.txt)" = 5

# One very long run of measures, all of which describe a thing.
cat > measures.txt <<END
grade: K
question: 1
skill: s0
text: A $(repeat '{3 ft} by ' 50000){$(repeat '2 ft ' 200)} box
END
"$PROGRAM" write measures.txt --rules rules.txt --out scripts
test "$(grep -ow 'f[eo][eo]t' scripts/grade-K-script.txt | sort | uniq -c | xargs)" = '50200 foot'

# One question with very many checks, and a very long one that's full of what looks like signatures.
cat > checks.txt <<END
grade: K
question: 1
skill: s0
text: Spin it.
$(repeat 'check: Is it fair?\n' 50000)
check: $(repeat '[AB] # Question 2: s0 ' 50000)
END
"$PROGRAM" write checks.txt --rules rules.txt --out checks
sed 's/^  \[ ]/  [JM]/' checks/grade-K-review.txt > signed.txt
cp signed.txt checks/grade-K-review.txt
"$PROGRAM" write checks.txt --rules rules.txt --out checks --final
test "$(grep -c '^  \[JM]' checks/grade-K-review.txt)" = 50001

# Place value, in 10,000 questions with indented notes, and in the deepest and longest texts.
sed 's/{\([0-9]*\) cm}/{\1} and {0.125 cm}/' questions.txt > decimals.txt
"$PROGRAM" write decimals.txt --rules place-value.txt --out decimals > summary.txt
test "$(cat decimals/*-script.txt | grep -ow decimal | wc -l)" = 5000
for sheet in decimals/*-review.txt; do
  awk '{ sub(/^  \[ ]/, "  [JM]"); print } /^  \[JM] A table/ { print "      # Fine." }' "$sheet" \
    > signed.txt
  mv signed.txt "$sheet"
done
"$PROGRAM" write decimals.txt --rules place-value.txt --out decimals --final > summary.txt
test "$(cat decimals/*-review.txt | grep -c '^# Fine.$')" = 10000

cat > long-decimals.txt <<END
grade: K
question: 1
skill: s0
text: {$(repeat '1/(' 249)1$(repeat ')' 249)} and {$(repeat '.5+' 332).5}
text: $(repeat '{4} and {0.5} or ' 20000)
A. {5/10}
B. {$(repeat 9 18).999}
END
"$PROGRAM" write long-decimals.txt --rules place-value.txt --out scripts
test "$(grep -ow 'decimal' scripts/grade-K-script.txt | wc -l)" = 20000

# Very many decimals and their mixed numbers, and a very long choice and table that end in a label.
cat > pairs.txt <<END
grade: K
question: 1
skill: s0
$(awk 'BEGIN { for (n = 1; n <= 20000; n++) print "text: {" n ".5 = " n " 5/10}" }')
text: {$(repeat '.5+1/10+' 124)5/10} or {$(repeat '|x|*y+' 165)|x|y}
A. $(repeat '{9:00} A.M. or ' 20000)
B.
sideways table:
$(repeat '| a | C. |\n' 20000)
| C. | b |
END
"$PROGRAM" write pairs.txt --rules place-value.txt --out scripts
test "$(grep -c '^      - .* are both' scripts/grade-K-review.txt)" = 20001
grep -q 'a line may hold two' scripts/grade-K-review.txt
