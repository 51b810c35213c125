REVIEW SHEET: grade 4, edition 12d6e552
Spring mathematics test
3 of 4 questions to check. This sheet isn't for proctors or pupils.

Question 2: read-numbers, which tests reading numbers
  > Question two.
  > What is the word form of four zero five two?
  > Choice A: four hundred fifty-two.
  > Choice B: four thousand fifty-two.
  > Choice C: four thousand five hundred two.
  [ ] Neutral wording is used. Check that the rest of the question doesn't give
      it away.
      - {4,052} is "four zero five two"

Question 3: comparison-symbols, which tests reading < > =
  > Question three.
  > Which symbol goes in the blank? two thirds blank three fourths.
  > Choice A: the symbol shown.
  > Choice B: the symbol shown.
  > Choice C: the symbol shown.
  [ ] Neutral wording is used. Check that the rest of the question doesn't give
      it away.
      - {<} is "the symbol shown"
      - {>} is "the symbol shown"
      - {=} is "the symbol shown"
  [ ] Some choices sound the same, so the pupil has to follow them on the page.
      - choices A, B, C

Question 4: data
  > Question four.
  > Leo bought one of each. How much did he spend?
  > The table's title is: Ribbons. It has two rows, with these headings: Color;
    Length; Price.
  > Row one reads: Color, Red; Length, one foot six inches; Price, one dollar
    and twenty-five cents.
  > Row two reads: Color, Blue; Length, two yards; Price, three dollars.
  [ ] A table is read. Check that its headings are the ones that the script
      names.
