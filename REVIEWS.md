# Reviews

## 2027-01-09, at 7599ccf

**Tried,** through the built program: the place-value table and its edges; some 31,000 random
expressions under two fraction styles and five skills, with no crash, no digit left in a script, and
no two groupings that sound alike among the matches that I read; choices in several layouts; sheets
with notes at odd indents, with Windows line ends, doubled, cut at every byte and reached through a
link; six runs at once; the program's output as its input; 50,000 questions (about 2 seconds a run)
and tables of 20,000 rows. The examples below use these rules:

    grade 4
    skill c
    decimals place-value

### Bugs

**1. Choices in two columns lose C and D, and the script is released with nothing to review.**

    grade: 4
    question: 1
    skill: c
    text: Which is largest?
    A. {5}    C. {7}
    B. {6}    D. {8}

- Right: SPEC.md has every choice read once, in order and in the same style, and rule 7 has no
  script written from a guess. So this should be read as four choices, be refused, or get the box "a
  line may hold two". The same choices typed as `A. B.` over `C. D.` do get that box.
- Seen: `write --final` into a new folder exits 0 with "0 to review". The FINAL script has
  `Choice A: five C. seven. [pause 2 s]` and `Choice B: six D. eight. [pause 2 s]`. The pupil hears
  two choices, and the right answer is the tail of a wrong one. `F. H.` over `G. J.` does the same,
  and so does a grade without place value.

### For the owner to decide

README.md or NOTES.md allows each of these, or leaves it open. I saw each one, and it could hurt.

**The answer is read aloud, and the question isn't on the review sheet.**

1. Place value, where the decimal isn't all of its expression or the fraction all of its choice.
   These are usual grade 4 questions, and "point" gave none of them away.
   - `Which fraction makes this true? {0.7 = ?}` with `A. {7/10}` is "seven tenths equals blank",
     and "Choice A: seven tenths".
   - `Which is true?` with `A. {0.7 = 7/10}` is "Choice A: seven tenths equals seven tenths".
   - So too with `{0.7 m}` and `A. {7/10}`, or `{0.7} of a mile` and `A. {7/10} of a mile`.
2. `Add {$4} and {$0.50}.` is "Add four dollars and fifty cents", the very words of `A. {$4.50}`.
   `the sum of four and {0.5}` and `A. {4.5}` are both "four and five tenths". Nor is anything added
   to `{4}; and {0.5}` or `{4}—and {0.5}`.

**A reviewer's work is lost, with exit code 0.**

3. A stray mark before the sheet's first heading, as in `x Question 1: c`, drops that unchanged
   question's signatures, with no "Changed" note, and moves its notes to the top of the sheet. The
   same mark on any later heading is reported as a mistake, and nothing is lost.
4. A note that runs on to a second, indented line with no `#` loses that line, and the unchanged
   question's boxes are emptied as "Changed since JM signed it". A note at the end of a box's line is
   lost whole, with the same result. If the editor's indent pushes the next box or heading six
   columns in, its signatures go too. The ticket says that the district's editor indents new lines.
5. A question that leaves the sheet for one run loses its notes and signatures for good, and the
   summary doesn't say so. A typo of "figrue" for "figure" is enough. Writing a second booklet for
   the same grade into the same folder wipes the first one's signed sheet. A note under a heading
   that the reviewer adds, for a question that isn't listed, is deleted too.

**Wording.**

6. `{2.5} million dollars`, which is how README.md says to write a large price, becomes "two and
   five tenths million dollars". The ticket says that prices keep today's words, but NOTES.md counts
   only a number with `$` or `¢` as a price.
7. `{12} sq. in.` and `{5} yrs` reach the script as "twelve sq. in." and "five yrs", and aren't on
   the sheet, so proctors may say them differently. `two {12 oz} cans` is "two twelve ounces cans",
   and isn't on the sheet either.
8. Under a skill that hides units, `{$4.50}` is "four point five zero the unit shown" and
   `{4.50 m}` is "four and fifty hundredths the unit shown". The question is on the sheet.

**Refused, with nothing lost.**

9. A signature with a vowel mark, such as `[राम]` or `[สิริ]`, is a mistake, though NOTES.md allows
   letters of any alphabet.
10. A sheet that's a link to a file in another folder stops the run with exit code 3, and a message
    about package.stet that a user can't act on. A link to the whole folder works.
