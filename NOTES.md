# Notes

## Open questions about the spec

There are none.

## Rules that must always hold

README.md's limits give the known cases that these don't reach.

1. Two expressions that are grouped differently never sound the same.
2. A pupil hears an added grouping phrase only where the expression could be misheard without it.
3. When a question tests reading a number or a symbol, the pupil hears the district's neutral
   wording for it, and never the ordinary one, unless that would break rule 1.
4. Every answer choice is read once, in printed order, and in the same style as the others. So none
   has a number in braces read by name while neutral wording has another read digit by digit, and
   one that holds another's label isn't released until a reviewer has signed for it.
5. A unit agrees with a number that's spoken, unless its measure describes a thing. It never tells
   anything about a number that's hidden.
6. Two numbers that are joined by "and" never sound like one mixed number, or like one decimal.
7. A decimal's place-value name tells its value and how many places are printed.
8. Every proctor says the same thing: a script leaves no digit or symbol to put into words.
9. A reading time allows for every word and every pause.
10. A mistake in the questions, the rules or a review sheet is reported, and no script is written
    from a guess.
11. A question is on the review sheet if any part of it has one of README.md's signs of math in
    prose, two numbers that may be heard as one, or a decimal with the words of a fraction that's in
    braces. The sheet says that what's tested isn't in braces only when that's true.
12. A signature never covers words or concerns that its reviewer didn't see, and nothing typed in a
    question can pass for a signature or a note.
13. No run loses a signature or a note from an unchanged question, however the note is indented.
14. A script says FINAL only if every box in its run is signed.

## Other rules that a user would notice

### The questions file

- A question's number is digits and at most one letter, and is used once in its grade. `05a` and
  `5A` are one number, on a sheet too, where respelling it is a change.
- Only the first mistake in each question is reported.
- A row of dashes is skipped if it's a table's second, as in Markdown, and is otherwise refused.
- A `check:` line may also stand between a table's rows. Each one has its own box, even if two are
  alike, and any kind of space in it is printed as a plain one.
- Punctuation that stands for a symbol is refused outside braces: a `?` or `:` that ends no word or
  expression, a quotation mark after an expression that ends no quotation on its line, as in `{6}"`,
  and a text, cell or choice with nothing else in it.
- After an expression or alone in parentheses, a unit's abbreviation is also refused with an "s" or
  all in one case, as `lbs` and `ml` are. `{5} in` and `Length (m)` go on the review sheet instead.
- The refusals before "million", and before "square" or "cubic" and a lone unit, go by what ends the
  expression as it's typed, as in `{3 * $2} million` and `{A = 1} square {ft}`. A parenthesis or a
  bar after a price lets it through. The number may be a decimal, a fraction or a mixed number, and
  may be negative. A letter, a blank, a power or `9pi` is accepted there.

### Notation

- An expression has at most 1,000 characters.
- Letters that multiply have to touch, except beside `pi`. After a space they're a unit, and `5cm`
  is refused. A unit's symbol may touch even a mixed number, as in `1 1/2°C`.
- Inside bars, a bar that follows a value closes them.
- An ordinal is refused wherever a whole number may stand, as in `1/4th` and `x^2nd`. After a
  decimal, or with any more letters than an `s`, its ending is a product. A raised one is refused
  with spaces around the `^` too, but `3^(rd)` is a power.
- One number with a comma in parentheses, as in `(3,400)` or `(-3,400)`, may be a pair, and is
  refused. A negative number or a fraction is accepted in a calculation, as in `5 + (-3,400)`, and
  `(x + 3,400)` is a sum.

### The rules file

- A second `skill` line for the same skill adds to what it tests. A skill can't be used unless its
  grade has neutral wording for all of that. `-` and `negative` are separate topics.
- A pace is from 1 to 1,000, and a pause is at most an hour. A question's time is its words at the
  grade's pace, rounded up to a second, plus its pauses.
- A district's phrase has only Latin letters. It can't be just a word of a number or a time, such as
  "one", "thirds" or "oh", nor "capital".
- Signs may share their neutral words with each other and with `negative`, and so may kinds of
  numbers, apart from fractions. In one skill, a sign can't share them with a number, a unit, `%`,
  `/`, `^` or a root.
- Under a skill with a phrase for all numbers, a unit's singular only has to be told apart from the
  other phrases once a question has that unit in a measure that describes a thing.

### Grouping

- Printed parentheses around an operation are always read, so `(2 + 3) + 4` and `2 + 3 + 4` sound
  different. Those around a single value beside a sign, as in `5 - (-3)`, aren't read unless the
  skill tests them, and nor are those of `(1/2)x`. Those that only mark out a numerator, a
  denominator, an exponent or a root's argument count as not printed, unless they're doubled.
- For rule 2, people mishear a chain such as "one over two over three", a product after "over", and
  words such as "two to the power of negative X Y".
- A product with no sign is read as it's printed ("two X"), with "times" only where its factors
  would run together. So `-2sqrt(3)` is read like `-2 * sqrt(3)`.

### Numbers and units

- If one fraction, power or price in a question can't be read in the grade's style, all of that kind
  in the question get the longer style. A fraction has an ordinal name if its numerator is below 100
  and its denominator is from 2 to 20, 100 or 1,000. Ordinal powers go up to 20.
- A whole number with a leading zero, or with more than 18 digits, is read digit by digit. A decimal
  with such a whole part has no place-value name.
- A place-value name is one value, as a price is, so `2.5^2` and `x/2.5` get no grouping phrase.
  `0.0` is "zero tenths". A price has no say in how the question's other decimals are read.
- Outside a measure that describes a thing, a unit is singular after 1, and after a fraction or a
  place-value name between 0 and 1, unless a neutral phrase stands for a number in its own amount.
  Each part of `1 ft 1.5 in` is judged by itself.
- The numbers of such a measure are whole numbers, decimals, mixed numbers and fractions of two
  numbers. One with `pi`, a letter, a blank, a power or printed parentheses stays plural. "By" may
  be in any case, and only carries the singular forward. A hyphen ends a word, so
  `{25¢} coin-operated` is singular.
- For rule 6, the joint is "and" alone, in any case and with any commas, quotation marks or
  parentheses. The second expression is set apart if the first one's words end with a whole number,
  and its own begin with a fraction of two whole numbers that no neutral phrase stands for. In a
  grade with place value, it also is if they begin with tenths, hundredths or thousandths.
  - Where the skill tests numbers, fractions or `/`, it goes in the district's grouping phrases, in
    place of "the fraction" or "the decimal".
  - The 4 of `|4|` is such a whole number. A denominator, an exponent or a root's argument is one
    only before tenths and the like, or `{sqrt(2)} and {3/10}` would sound like `{sqrt(2.3)}`.
  - Before the "and", a decimal or a time counts as whole if a neutral phrase stands for it. On
    either side, so does a time that's read digit by digit, and a decimal, a time, `pi` or `?` that
    has the skill's phrase for `numbers`.

### Neutral wording

- It covers everything in braces in the question, its tables and its choices, and comes before place
  value. A number that should be heard as usual has to be written in words. A script never names
  the skill.
- Where it hides the grouping, as when `+` and `*` are both "the sign shown", the signs stay neutral
  and a grouping phrase is added. Under such a skill, or one that tests `negative`, a sign in its
  own braces beside a value is refused, as in `{2} {+} {3 * 4}`.
- A phrase for `fractions` stands for a mixed number, or a fraction of two single values, which may
  be negative. A sign before the fraction, as in `-1/2`, is said. Digit by digit covers just the
  numbers that are such single values.
- If it has a number in any choice read digit by digit, all the choices are read as under a skill
  that also tests `numbers` digit by digit. That covers their fractions, powers, prices and times,
  and how they're set apart after "and". A number that the skill has a neutral phrase for keeps it,
  and what comes before the choices isn't affected.

### What the review sheet lists

- For a skill that tests reading, it says either "Neutral wording is used" or "isn't in braces". The
  first lists each expression that holds something tested, even if its words are the ordinary ones,
  and any other whose words the skill changes. A product with no sign holds `*` only where a word is
  said for it, as in `2sqrt(3)`. `x/y` holds a fraction but no number, and `pi` is a symbol.
  Parentheses that aren't printed don't count, and nor do the signs within a unit, a time or a
  number, as in `km/h`, `3:05` and `4,052`.
- If only some choices have a neutral phrase, even where the others are prose, it names those that
  have one, since they may stand out.
- A choice in words sounds like a measure that describes a thing whether it has the units in the
  singular or the plural. A choice with braces is listed as sounding like a whole expression in the
  question only if place value makes it so, as with `{7/10}` and `{0.7}`.
- A mixed number's own fraction may have a decimal's words, so `{0.7}` is listed with `{2 7/10}`.
  `{2.7}` isn't listed with `{7/10}`. The sheet names the two numbers alone, without any commas.
- Two numbers that are set apart are shown with a plain "and", without the marks around it.
- For two numbers that may be heard as one, a name is the longest one at that end of the words, and
  may be a part of a value: `{20}, {3/4}`, `{300} and {40.5}` and `{3:20}, {5}` are listed. Only the
  program's own names count, so `{20}, {1,000}` is listed and `{20}, {100}` isn't. A comma joins
  them only if it has nothing but spaces around it.
- What looks like a label may be any capital, even the choice's own, and needs no space after it, as
  in `red C.dog`. `(C) {7}` counts. A capital doesn't stand alone after a letter, a hyphen or an
  apostrophe, or among initials with no spaces, as in `A.M.` A table's row is one line. With a
  colon, only the next label counts, and only in the last choice.
- For the signs of math in prose, a single quotation mark is an apostrophe, so `'A'` and `'NOT'` are
  listed. A blank is an expression, and is listed as `{_}`. Spaces may come before the `!`, and
  between the dots. A hyphen ends a word, so `ABC-shaped` and `x-y-plane` count.

### Signing and saving

- A signature's letters may be of any alphabet, and may have spaces around them, but not between
  them. `JM` and `jm` are two signatures.
- A line that's indented at least four columns more than the box above it continues that box, unless
  it's a note. A tab is four columns. Any other box or question's heading may be indented as the
  reviewer likes. The program never wraps a line just before `[`, `#` or "Question", even if that
  makes it too long.
- Entries are compared word by word. So splitting a `text:` line between its sentences costs no
  signature, but retyping `{2<3}` as `{2 < 3}` does if the entry quotes it. The script's first line
  and each box have to begin their own lines, since elsewhere a `>` may be a tested sign and a `[` a
  part of a check. An entry from before sheets had the script's words counts as changed.
- A note belongs to the question above it. Any other text above the first question is dropped.
- A title that looks like a note or a question's heading has "Title:" before it on the sheet.
- Every mistake in every grade's sheet is reported, and comes before a refusal by `--final`. A sheet
  that isn't UTF-8 is unreadable.
- A refused `--final` doesn't make the output folder. A later run without `--final` replaces final
  scripts with ordinary ones.
- A run replaces the two files of each grade in its questions file, and leaves other files alone.
  Each file is saved whole, but a run that fails partway may leave some from the run before.
