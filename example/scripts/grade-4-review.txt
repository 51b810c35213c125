REVIEW SHEET: grade 4, edition 12d6e552
Spring mathematics test
3 of 4 questions to check. This sheet isn't for proctors or pupils.

Question 2: read-numbers, which tests reading numbers
  [ ] Neutral wording is used. Check that the rest of the question doesn't give
      it away.
      - {4,052} is "four zero five two"

Question 3: comparison-symbols, which tests reading < > =
  [ ] Neutral wording is used. Check that the rest of the question doesn't give
      it away.
      - {<} is "the symbol shown"
      - {>} is "the symbol shown"
      - {=} is "the symbol shown"
  [ ] Some choices sound the same, so the pupil has to follow them on the page.
      - choices A, B, C

Question 4: data
  [ ] A table is read. Check that its headings are the ones that the script
      names.
