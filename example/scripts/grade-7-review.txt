REVIEW SHEET: grade 7, edition 4d3d35ff
Spring mathematics test
3 of 4 questions to check. This sheet isn't for proctors or pupils.

Question 1: expressions
  [ ] A grouping phrase that isn't printed is added.
      - {(x + 6)/2} is "the quantity X plus six, end quantity, over two"

Question 2: exponent-notation, which tests reading ^
  [ ] Neutral wording is used. Check that the rest of the question doesn't give
      it away.
      - {5^3} is "five with a raised three"

Question 4: expressions
  [ ] A longer style is used, so that the whole question is read the same way.
      - {y = -x^2} is "Y equals negative X to the power of two"
      - {y = (-x)^2} is "Y equals open parenthesis, negative X, close
        parenthesis, to the power of two"
  [ ] A table is read. Check that its headings are the ones that the script
      names.
