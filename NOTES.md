# Notes

## Open questions about the spec

- **The district's formats aren't given.** The notation, the questions file and the rules file are
  this program's own, and README.md describes them.
- **Are printed parentheses read when the value doesn't depend on them?** Here they are, so that
  `(2 + 3) + 4` and `2 + 3 + 4` sound different in a question on the associative property. "Only
  where needed" is taken to be about the phrases that the program adds.
- **What if neutral wording hides the grouping?** If `+` and `*` are both "the sign shown", then
  `2 + 3 * 4` and `2 * 3 + 4` would sound alike. Both rules are kept: the signs stay neutral, a
  grouping phrase is added, and the question goes on the review sheet.

## Rules that must always hold

1. Two expressions that are grouped differently never sound the same.
2. A pupil hears an added grouping phrase only where the expression could be misheard without it.
3. When a question tests reading a number or a symbol, the pupil hears the district's neutral
   wording for it, and never the ordinary one.
4. Every answer choice is read once, in printed order, and in the same style as the others.
5. Every proctor says the same thing: a script leaves no digit or symbol to put into words.
6. A reading time allows for every word and every pause.
7. A mistake in the questions or the rules is reported, and no script is written from a guess.
