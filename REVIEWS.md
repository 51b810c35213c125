# Reviews

## 2027-01-09, at 7599ccf

**Tried,** through the built program: the place-value table and its edges; some 31,000 random
expressions under two fraction styles and five skills, with no crash, no digit left in a script, and
no two groupings that sound alike among the matches that I read; choices in several layouts; sheets
with notes at odd indents, with Windows line ends, doubled, cut at every byte and reached through a
link; six runs at once; the program's output as its input; 50,000 questions (about 2 seconds a run)
and tables of 20,000 rows. The examples below use these rules:

    grade 4
    skill c
    decimals place-value

### Bugs

**1. Choices in two columns lose C and D, and the script is released with nothing to review.**

    grade: 4
    question: 1
    skill: c
    text: Which is largest?
    A. {5}    C. {7}
    B. {6}    D. {8}

- Right: SPEC.md has every choice read once, in order and in the same style, and rule 7 has no
  script written from a guess. So this should be read as four choices, be refused, or get the box "a
  line may hold two". The same choices typed as `A. B.` over `C. D.` do get that box.
- Seen: `write --final` into a new folder exits 0 with "0 to review". The FINAL script has
  `Choice A: five C. seven. [pause 2 s]` and `Choice B: six D. eight. [pause 2 s]`. The pupil hears
  two choices, and the right answer is the tail of a wrong one. `F. H.` over `G. J.` does the same,
  and so does a grade without place value.

### For the owner to decide

README.md or NOTES.md allows each of these, or leaves it open. I saw each one, and it could hurt.

**The answer is read aloud, and the question isn't on the review sheet.**

1. Place value, where the decimal isn't all of its expression or the fraction all of its choice.
   These are usual grade 4 questions, and "point" gave none of them away.
   - `Which fraction makes this true? {0.7 = ?}` with `A. {7/10}` is "seven tenths equals blank",
     and "Choice A: seven tenths".
   - `Which is true?` with `A. {0.7 = 7/10}` is "Choice A: seven tenths equals seven tenths".
   - So too with `{0.7 m}` and `A. {7/10}`, or `{0.7} of a mile` and `A. {7/10} of a mile`.
2. `Add {$4} and {$0.50}.` is "Add four dollars and fifty cents", the very words of `A. {$4.50}`.
   `the sum of four and {0.5}` and `A. {4.5}` are both "four and five tenths". Nor is anything added
   to `{4}; and {0.5}` or `{4}—and {0.5}`.

**A reviewer's work is lost, with exit code 0.**

3. A stray mark before the sheet's first heading, as in `x Question 1: c`, drops that unchanged
   question's signatures, with no "Changed" note, and moves its notes to the top of the sheet. The
   same mark on any later heading is reported as a mistake, and nothing is lost.
4. A note that runs on to a second, indented line with no `#` loses that line, and the unchanged
   question's boxes are emptied as "Changed since JM signed it". A note at the end of a box's line is
   lost whole, with the same result. If the editor's indent pushes the next box or heading six
   columns in, its signatures go too. The ticket says that the district's editor indents new lines.
5. A question that leaves the sheet for one run loses its notes and signatures for good, and the
   summary doesn't say so. A typo of "figrue" for "figure" is enough. Writing a second booklet for
   the same grade into the same folder wipes the first one's signed sheet. A note under a heading
   that the reviewer adds, for a question that isn't listed, is deleted too.

**Wording.**

6. `{2.5} million dollars`, which is how README.md says to write a large price, becomes "two and
   five tenths million dollars". The ticket says that prices keep today's words, but NOTES.md counts
   only a number with `$` or `¢` as a price.
7. `{12} sq. in.` and `{5} yrs` reach the script as "twelve sq. in." and "five yrs", and aren't on
   the sheet, so proctors may say them differently. `two {12 oz} cans` is "two twelve ounces cans",
   and isn't on the sheet either.
8. Under a skill that hides units, `{$4.50}` is "four point five zero the unit shown" and
   `{4.50 m}` is "four and fifty hundredths the unit shown". The question is on the sheet.

**Refused, with nothing lost.**

9. A signature with a vowel mark, such as `[राम]` or `[สิริ]`, is a mistake, though NOTES.md allows
   letters of any alphabet.
10. A sheet that's a link to a file in another folder stops the run with exit code 3, and a message
    about package.stet that a user can't act on. A link to the whole folder works.

## 2027-01-09, a second review, at 26d4899

**Tried,** through the built program, where the review above didn't look: notation that a teacher
might type and the program might take another way; a district's own units and phrases; neutral
wording for signs, parentheses, powers, times and units; odd tables; a reviewer's own boxes, and
renumbering; odd output folders, pipes as input, and a sheet's permissions. The names of 5,000
random numbers of up to 18 digits, and those questions' times, matched a separate calculation.
Expressions nested up to the limit of 1,000 characters, 200 skills in each of 13 grades, and 20,000
expressions, texts or checks in one question each took under a second, with no crash.

Unless it says otherwise, each example is the `text:` of a grade 7 question with `skill: c`, under
these rules:

    grade 7
    skill c

### Bugs

In each of these, `write --final` into a new folder exits 0 with "0 to review", and the wrong words
are in the FINAL script.

**1. A variable that touches a mixed number is read as a unit.**

    text: Solve {1 1/2m = 6}.

- Right: README.md has units "after a space", and NOTES.md has letters that touch multiply. So this
  should be read with the letter M, or be refused, as `{1 1/2x = 6}` and `{3/2m = 6}` are.
  `{1.5m = 6}` is read with M, and even gets the box "A letter may be a variable or a unit".
- Seen: "Solve one and one half meters equals six." The pupil hears an equation with no unknown.
  `{2 1/2h + 3 = 8}` is "two and one half hours plus three equals eight". `say` does the same with a
  district's one-letter unit, as in `2 1/2t + 4` once `t` is a ton.

**2. A word that begins with "pi" or "div" is read as math.**

    text: How many cups are in {1 pint}?

- Right: NOTES.md says that letters after a space are a unit, and rule 7 has no script written from
  a guess. So this should be refused, as `{1 quart}` and `{3 apples}` are: "isn't a known unit".
- Seen: "How many cups are in one pi N T?" So too `{3 pies}` is "three pi E S", `{4 pigs}` is "four
  pi G S", and `{3 dives}` is "three divided by E S". `{2 pints}` is "two pi N T S", but that one is
  on the review sheet.

**3. An absolute value inside another is read with a different grouping.**

    text: What is {|2|x| - 3|} when {x = 1}?

- Right: this is the absolute value of 2|x| − 3, which is 1. The bars can be paired in another way,
  but README.md says that notation which people take in two ways is refused. So it should be read as
  `{|2 * |x| - 3|}` is, or be refused, as `{|2|x| + 3|}` is.
- Seen: "the absolute value of two, times X times the absolute value of negative three", which is 6.
  Those are the very words of `{|2| * x * |-3|}`, though SPEC.md says that different groupings never
  get the same wording.

### For the owner to decide

README.md or NOTES.md allows each of these, or leaves it open. I saw each one, and it could hurt.
The questions in 1 to 5 are released with nothing to review.

**The answer is read aloud.**

1. `Which is the same as {75¢}?` with `A. {$0.75}` says "seventy-five cents" for both.
2. A number in braces with a word after it. `Which number is {4} thousand?` with `A. {4,000}` says
   "four thousand" for both. By place value, so it goes with `{7} tenths` and `A. {0.7}`, and with
   `{3} and {5} tenths` and `A. {3.5}`. Typed as `seven tenths`, the question is on the sheet.

**The pupil hears other math than was meant.**

3. Variables that spell a unit. `Which is the product of {h} and {r}?` with `A. {hr}` has "Choice A:
   hours", and `{y = 2 m + 3}` is "Y equals two meters plus three".
4. Common ways to type math. `{8^1/3}` is "eight to the first power over three", `{2 +- sqrt(3)}` is
   "two plus negative the square root of three", and the pattern `{95,100,105}` is "ninety-five
   million one hundred thousand one hundred five". `—{5°F}`, with a long dash, is "—five degrees
   Fahrenheit", and `{10}-n` is "ten-n".
5. Choices on a `text:` line, as in `text: Which is largest? A. {5} B. {6} C. {7} D. {8}`, are read
   as prose, with no "Choice" and no pauses. After real choices A and B, `text: C. {7}` is read as a
   part of B.

**A reviewer's objection is lost.**

6. `[NO]` in a box is a signature, so `--final` releases the question.
7. A box that a reviewer adds, such as `[ ] The figure has no scale.`, does stop `--final`. But the
   next ordinary run deletes it, and empties the entry's other boxes as "Changed since JM signed it".
8. Notes go by the question's number. If a new question 1 is put first, the note on the old one, such
   as `# graph is missing from the booklet`, is now under the new question. The old one has no note,
   and if its boxes weren't signed, nothing says that anything moved.
