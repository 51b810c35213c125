# Math read-aloud scripts

During testing week, some pupils have their math questions read aloud, and every proctor has to say
the same thing. `readaloud` takes a district's questions and its speaking rules, and writes a script
for each grade, with the exact words, the pauses and the reading times. The words keep each
expression's grouping clear, and don't give away the skill that's being tested. It also writes a
review sheet of the delicate questions, which someone signs before the scripts are released.

## From questions to FINAL scripts

Build the program with `stet release -o out/readaloud`. These steps use the sample district's
[questions](example/questions.txt) and [rules](example/rules.txt), and run from this folder.

First, write the drafts. Each grade gets a `grade-N-script.txt` and a `grade-N-review.txt`, like
those in [example/scripts](example/scripts).

```console
$ out/readaloud write example/questions.txt --rules example/rules.txt --out tmp/scripts
grade 4: 4 questions, about 2 min 13 s, 3 to review
grade 7: 4 questions, about 2 min 8 s, 3 to review
```

Next, a reviewer reads each sheet. It shows what the proctor will say, and has a box for each thing
to check.

```console
$ sed -n 5,13p tmp/scripts/grade-4-review.txt
Question 2: read-numbers, which tests reading numbers
  > Question two.
  > What is the word form of four zero five two?
  > Choice A: four hundred fifty-two.
  > Choice B: four thousand fifty-two.
  > Choice C: four thousand five hundred two.
  [ ] Neutral wording is used. Check that the rest of the question doesn't give
      it away.
      - {4,052} is "four zero five two"
```

If something is wrong, mend the questions or the rules and write the drafts again. If it's right,
the reviewer types their initials in the box and saves the sheet. This command stands in for that,
and signs every box as JM.

```console
$ sed -i.bak 's/\[ ]/[JM]/' tmp/scripts/grade-4-review.txt tmp/scripts/grade-7-review.txt
```

Last, release the scripts with `--final`, which refuses while any box is empty.

```console
$ out/readaloud write example/questions.txt --rules example/rules.txt --out tmp/scripts --final
grade 4: 4 questions, about 2 min 13 s, 0 to review, 3 signed off
grade 7: 4 questions, about 2 min 8 s, 0 to review, 3 signed off
$ sed -n '1p;9,13p' tmp/scripts/grade-4-script.txt
FINAL READ-ALOUD SCRIPT: grade 4, edition 12d6e552
[Question 1: about 39 s]
Question one. [pause 1 s]
Mia uses one and one fourth cups of flour and three fourths cup of sugar. How
    much is that in all? [pause 2 s]
Choice A: one half cup. [pause 3 s]
```

Give the proctors the scripts, and not the sheets. The edition code changes with a script's words,
so they can check that they hold the same one. To try a single expression, use `say`.

```console
$ out/readaloud say '(x + 1)/2'
the quantity X plus one, end quantity, over two
$ out/readaloud say '4,052' --rules example/rules.txt --grade 4 --skill read-numbers
four zero five two
```

The exit code is 1 for mistakes in the input or an old sheet, which are listed by file and line, and
then nothing is written. It's 2 for a wrong command line or a file that can't be read, 3 for one
that can't be written, and 4 if `--final` finds an empty box.

## The questions file

    title: Spring mathematics test
    grade: 4

    question: 1
    skill: data
    text: How much longer than {1/2 yd} is the blue ribbon?
    table: Ribbons
    | Color | Length      |
    | Red   | {1 ft 6 in} |
    | Blue  | {2 yd}      |
    A. {1 1/2 yd}
    B. {2 1/2 yd}

A `grade:` line, from K to 12, covers the questions after it. `skill:` comes straight after
`question:`. Then come any number of `text:` lines and tables, and any choices, each on its own
line. Text or a table that follows a choice is a part of it. A `sideways table:` has its headings in
the first column. A line that starts with `#` is a comment, in the rules too.

A line such as `check: Is the spinner in large print?` may stand wherever a `text:` line may. It
adds a box to the review sheet, after the program's own, and changes nothing in the script. It may
hold any characters, but can't be empty.

### Notation

Every digit, symbol and unit abbreviation goes in braces. Outside them, `___` is a blank.

| To print | Write in braces |
|-|-|
| numbers | `4,052` `0.75` `-3` `25%` `pi` |
| operations | `+` `-` `*` `div` `2x` `3(x + 1)` `[(1 + 2) * 3]` |
| comparisons | `=` `!=` `<` `>` `<=` `>=` `~`, which may also stand alone |
| fractions | `3/4` `2 1/2` `(x + 1)/(2y)` |
| powers and roots | `x^2` `2^(n - 1)` `sqrt(9)` `cbrt(8)` |
| absolute values | `\|x - 3\|` |
| [units](src/units.stet), after a space | `5 m` `12 cm^2` `3 ft 4 in` `60 km/h`, and alone `cm` or `unit m` |
| degrees and money | `90°` `-5°C` `$4.50` `75¢` |
| a time, a ratio, a pair | `3:05` `3 : 5` `(3, 5)` |
| a blank | `?` or `_` |

`× ÷ − ≠ ≤ ≥ ≈ π √ ∛ □` work too. `/` is a fraction's bar, so `1/2 div 3/4` divides two fractions.

### What is refused

The program refuses what could be taken in two ways.

| Subject | Refused | Write instead |
|-|-|-|
| Grouping | `1/2x`, `1/2/3`, `2^3^2` | `(1/2)x`, `(1/2)/3`, `2^(3^2)` |
| | a factor straight after a closing bar, if another bar comes later: `\|2\|x\| - 3\|`, `\|x\|y + \|z\|` | `\|2 * \|x\| - 3\|`, `\|x\| * y + \|z\|` |
| Units | `m^2` or `m/s` by itself | `unit m^2`, or `m ^ 2` for the power |
| | letters that touch a mixed number: `1 1/2m` | `1 1/2 m`, or `1 1/2 * m` for the variable |
| | after a value and a space, a word that only begins with `pi` or `div`, unless it's the district's unit: `1 pint`, `2 pir` | `1 pt`, `2 pi r` |
| | only "square" or "cubic" between a number and its unit: `{1} square {ft}` | `{1 ft^2}` |
| Numbers | a whole number with its own ordinal ending: `3rd`, `3^rd`, `22ND`, `10ths` | "third", or `3r*d` for the product |
| | dollars just before hundred, thousand, million, billion or trillion: `{$2.5} million` | `{2.5} million dollars` |
| Signs | a ratio without a space on each side of its colon: `x:y`, `$3:50` | `x : y` |
| | an `x` or `X` alone between two expressions or blanks: `{3} x {4}` | `{3 * 4}`, `{3 ft} by {4 ft}` |

## The rules file

A line such as `grades 3-5` or `grade K` begins a section. Where lines disagree, the later one wins.

| Line | Meaning |
|-|-|
| `skill computation` | A skill that tests the reading of nothing. Every skill has to be listed. |
| `skill comparing tests < > decimals` | A skill that tests reading these. They may be symbols, `negative`, `numbers` (of every kind), `decimals`, `fractions`, `times` or `units`. |
| `neutral < > "the symbol shown"` | What's said for them, in a question that tests them. |
| `neutral decimals digit-by-digit` | The other neutral way to read a kind of number. |
| `say * "multiplied by"` | The ordinary words for a symbol, or for `negative`, `start-group` or `end-group`. [src/symbols.stet](src/symbols.stet) has the standard ones. |
| `unit c "cup" "cups"` | A new unit, or new words for one. |
| `fractions ordinal` or `over` | "three fourths" (standard), or "three over four" |
| `decimals point` or `place-value` | "three point two five" (standard), or "three and twenty-five hundredths" |
| `powers named`, `ordinal` or `long` | "squared" (standard), "to the second power", or "to the power of two" |
| `tables labeled` or `plain` | Each cell after its heading (standard), or the headings only once. |
| `pace 130` | Words a minute. |
| `pause choice 2` | Seconds after a question's `number` (1), a `text` (2), a `row` (1) or a `choice` (2). |

Rules whose phrases a listener couldn't tell apart are refused, such as `say / "divided by"`, which
is what `div` says.

## How questions are worded

**Place value** names a decimal of one to three places, so `0.5 lb` is "five tenths pound" and
`2.50` is "two and fifty hundredths", even under `fractions over`. It has no name for `3.1416` or
`007.5`. A question with such a decimal has all of its decimals read with "point", so that no choice
stands out. A price, which is one number with `$` or `¢`, is never read by place value.

**Two numbers that "and" joins** are set apart if they would sound like one. So `{4} and {2/3}` is
"four and the fraction two thirds". In a grade with place value, `{4} and {0.5}` is "four and the
decimal five tenths".

**A measure that describes a thing** has all of its units in the singular, so `a {12 oz} can` is "a
twelve ounce can". A measure is a price, or only numbers with their units, and may be negative. It
describes a thing in these three places, with only spaces between:

- It follows "a" or "an". With a capital, that word has to begin its text, title, cell or choice, or
  follow a `.`, `?` or `!`, so `Turn Figure A {90°} left` keeps "degrees".
- It comes before angle, rotation, bill or coin, or its plural, as in `two {$5} bills`.
- It follows such a measure and "by", as in `a {3 ft} by {4 ft} rug`.

`say`, and the review sheet where it quotes an expression, give the expression's own words.

## The review sheet

### What is listed

A question gets a box where the program has used neutral wording, added words or chosen a longer
style, and for such things as a table, a picture or choices that sound alike.
[src/concerns.stet](src/concerns.stet) lists every box. These four leave the words as they are:

- **Prose may be math.** The signs are a word of two or more capitals and apostrophes (`IV`, `P'`),
  apart from NOT, ALL, BEST, MOST, LEAST, EXCEPT, TWO and THREE; single letters joined by a hyphen
  (`x-y`, but not `x-axis`); a `!` next after an expression; and three dots in a row.
- **Two numbers may be heard as one,** as in `{300} and {40}` or `{20}, {1}`. Only "and" or a comma
  joins two expressions, and the whole numbers on each side of it make one number's name. Before
  "and", the first has to be a multiple of 100. A number with neutral wording doesn't count.
- **A choice may hold another's label,** which is a lone capital and then `.` or `)`, with more
  after it on its line. So `A. {5}    C. {7}` is listed, and `A. At point C.` isn't.
- **Place value gives a decimal a fraction's words,** as with `0.7` and `7/10`, or `2.5` and
  `2 5/10`, anywhere in the question's braces. Signs and units don't count.

### Signing and releasing

A reviewer edits the sheet in place, and signs a box with one to eight letters, such as `[JM]` or
`[x]`. A box with only spaces, or nothing, is empty. A line that starts with `#` is a note, however
far it's indented.

`write` reads each grade's old sheet before replacing it. It refuses anything else in a box, a
question that's listed twice, and an unindented line below the first question that's neither a
heading nor a note.

- A question keeps its signatures if its whole entry is the same: its number, skill, what that
  tests, words, concerns and details. Spacing, line breaks, notes and the sheet's heading don't
  count. So a new pace, or an edit to another question, costs no signature.
- Otherwise all of its boxes are emptied. If any was signed, it gains a note such as
  `# Changed since JM, KL signed it.`, and the summary counts it as "changed since signing".
  Changing it back restores nothing.
- Notes are kept in order at the end of their question's entry, changed or not. Those above the
  first question stay there.
- Questions with an empty box come first, and count as "to review". Then come the signed-off ones.
  Each group is in the test's order.

If any grade in the questions file would have an empty box, `--final` lists each such question on
standard error, prints no summary and changes no file. Otherwise it writes as usual, and each
script's heading begins with FINAL and keeps its edition code.

## Limits

The sheet goes by simple signs. It can miss math in prose, a text that gives its own answer away,
and most of what follows. A `check:` line puts any question on it.

**Reading aloud may give the answer away.** Reword such a question, or add a `check:` line.

- Two amounts may sound like one. Nothing is added at `{4}; and {2/3}`, `{4}. And {2/3}`,
  `{4}—and {0.5}`, `{$4} and {$0.50}` or `four and {0.5}`. Nor is `"{20}", "{1}"` listed, or a cell
  `{1}` after its heading `{20}`. Put a word between the two.
- `{75¢}` has the words of the choice `{$0.75}`. `{4} thousand` has those of `{4,000}`, and by place
  value `{7} tenths` has those of `{0.7}`. Typed wholly in words, as `four thousand`, it's listed.
- A fraction that's typed in words isn't paired with a decimal, so `{0.7 = ?}` with the choice
  `seven tenths` isn't listed. Type the choice as `{7/10}`.
- Where a skill hides units, a price keeps "point", so by place value a pupil could tell `$4.50`
  from `4.50 m`. A phrase for fractions doesn't hide `(x + 1)/2` or `2x/3`, since grouping comes
  first. Both kinds of question are on the sheet for their neutral wording.

**The pupil may hear something other than what was meant.**

| Typed | Heard | Write instead |
|-|-|-|
| `{1} square {m}`, where a lone letter is a variable | one square M | `{1 m^2}` |
| `{hr}` or `{2 m + 3}`, for variables | hours; two meters plus three | `{h * r}`, `{2m + 3}` |
| `{1pint}` | one pi N T | `{1 pt}` |
| `two {12 oz} cans` | two twelve ounces cans | `two {12}-ounce cans` |
| `"A {90°} turn"`, with a quotation mark or a parenthesis beside the sentence's start | A ninety degrees turn | `"A {90}-degree turn"` |
| `{12} sq. in.` or `{5} yrs` | whatever the proctor makes of it | `{12 in^2}`, `{5} years` |
| `{2.5} million dollars`, by place value | two and five tenths million dollars | `{$2,500,000}`, or all in words |
| `{8^1/3}` | eight to the first power over three | `{8^(1/3)}` |
| `{2 +- sqrt(3)}` | two plus negative the square root of three | `{2} plus or minus {sqrt(3)}` |
| `{95,100,105}`, for a list | one number in the millions | `{95}, {100}, {105}` |
| `—{5°F}` or `{10}-n` | no negative or minus sign | `{-5°F}`, `{10 - n}` |
| `{\|2\|-x\| - 3\|}` | the words for `\|2\| - x\|-3\|` | `{\|2 * \|-x\| - 3\|}` |
| `{3 : 5}` | three to five, with a "to" that sounds like "two" | the rule `say : "compared with"` |
| choices on the question's `text:` line | prose, with no "Choice" and no pauses | each choice on its own line |

**A reviewer's work may be lost.** `write` only sees what's saved, so save and close a sheet first.

- Any letters sign a box, so `[NO]` releases the question. A box that a reviewer adds stops
  `--final`, but the next ordinary run deletes it and empties the entry's other boxes. To object,
  leave the box empty and write a note, or add a `check:` line to the question.
- A note at the end of a box's line is lost, and so is a note's indented second line without a `#`.
  The entry then counts as changed. It does too if a check's line is broken just before a `#`, or if
  the next box or heading is pushed six columns in, which costs that one its signatures as well.
  Start every line of a note with `#`, and leave the other lines where they are.
- A stray mark before the first question's heading drops its signatures, with no "Changed" note, and
  moves its notes to the top. Don't edit the headings.
- A question that leaves the sheet for even one run loses its signatures and notes. That happens if
  it's removed or renumbered, or has nothing left to check. A second booklet for the same grade
  replaces the first one's sheet, and a note under a heading that the reviewer adds is deleted. Give
  each booklet its own folder, keep a copy of a signed sheet, and put other notes at the top.
- Notes go by the question's number, so after renumbering they may be under another question. Move
  them by hand.

**Two things are refused that might be expected to work.** A signature can't have a vowel mark, as
`[राम]` does, so use letters without one. A sheet that's a link to a file in another folder stops the
run with exit code 3 and a message about package.stet, so link the whole folder instead.

## What is proved, and what is only tested

Three jobs are only tested, and the proofs depend on them: reading the input files and finding their
mistakes; the English words for a number, a letter, a symbol or a unit; and joining those words into
sentences and tables' lines. Given those, the following is proved.

- **Grouping.** A listener who can tell the phrases apart and knows the order of operations gets an
  expression's grouping back. A fraction, a mixed number or a price may count as one value, and the
  sign of `-2sqrt(3)` may go with its first factor. That listener needs every added grouping phrase,
  except where people hear words in two ways, as with "one over two over three".
- **Neutral wording.** In braces, each tested symbol, unit, number and time gets the district's
  wording, and so does a tested fraction of two single values.
- **Choices.** Each choice that was found in the file is read once, in order and in one style.
- **Numbers and units.** Place value is only used if the grade asks for it, and never for a price.
  `{4} and {2/3}` is set apart, with any whole number and any spoken fraction of whole numbers in
  those braces. A unit's words are the same whichever whole number or decimal a phrase hides.
- **The script** has each question once and in order, and its time adds up its words and pauses.
- **The sheet** has just the questions with a concern or a check, with a box for each. No text or
  cell is left out of the searches for math in prose and for numbers heard as one, and no choice out
  of the search for a label. In braces, a place-value decimal that has the words of a mixed number,
  or of a fraction of two numbers, always raises its concern.
- **Signing.** A box only keeps its signature if its question is unchanged. A question that stays on
  the sheet keeps its notes, and its signatures if it's unchanged. `--final` saves nothing unless
  every question has nothing to check, or is unchanged and fully signed.
- **Saving.** Nothing is saved unless the questions and the old sheets were accepted. A run that
  succeeds has saved every grade's whole script.

That the district's phrases can't be confused with each other is checked on every run.

Take everything else here as only tested. That includes the order of operations itself, spotting an
"and" and choosing the words that are added, which measures describe a thing, what the sheet's
searches find, counting words, telling whether a question is unchanged, and that only `--final`
prints FINAL. To test that the English alone gives the grouping, a model pupil hears some 3,000
expressions under 11 districts' rules. Other tests try crashes, a failing disk, two runs at once and
a file of 10,000 questions, which takes about 2 seconds.
