REVIEW SHEET: grade 7, edition 4d3d35ff
Spring mathematics test
3 of 4 questions to check. This sheet isn't for proctors or pupils.

Question 1: expressions
  > Question one.
  > Which expression is half of the sum of X and six?
  > Choice A: X plus, six over two.
  > Choice B: the quantity X plus six, end quantity, over two.
  > Choice C: X over two, plus six.
  > Choice D: two, open parenthesis, X plus six, close parenthesis.
  [ ] A grouping phrase that isn't printed is added.
      - {(x + 6)/2} is "the quantity X plus six, end quantity, over two"

Question 2: exponent-notation, which tests reading ^
  > Question two.
  > Which is the same as five with a raised three?
  > Choice A: five multiplied by three.
  > Choice B: five multiplied by five multiplied by five.
  > Choice C: three multiplied by three multiplied by three multiplied by three
    multiplied by three.
  [ ] Neutral wording is used. Check that the rest of the question doesn't give
      it away.
      - {5^3} is "five with a raised three"

Question 4: expressions
  > Question four.
  > Which equation matches the table?
  > There is a table. It has three columns, with these headings: X; Y.
  > Column one reads: negative one; one.
  > Column two reads: two; four.
  > Column three reads: three; nine.
  > Choice A: Y equals negative X to the power of two.
  > Choice B: Y equals open parenthesis, negative X, close parenthesis, to the
    power of two.
  > Choice C: Y equals two to the power of X.
  [ ] A longer style is used, so that the whole question is read the same way.
      - {y = -x^2} is "Y equals negative X to the power of two"
      - {y = (-x)^2} is "Y equals open parenthesis, negative X, close
        parenthesis, to the power of two"
  [ ] A table is read. Check that its headings are the ones that the script
      names.
