# A sample district's speaking rules. Where two lines disagree, the later one wins.

grades K-8
  skill computation
  skill measurement
  skill data
  skill read-numbers tests numbers
  skill comparison-symbols tests < > =
  neutral < > = "the symbol shown"
  neutral numbers digit-by-digit

grades K-5
  pace 110
  pause choice 3
  unit c "cup" "cups"
  skill name-fractions tests fractions
  neutral fractions "the fraction shown"

grades 6-8
  pace 140
  fractions over
  tables plain
  say * "multiplied by"
  skill expressions
  skill exponent-notation tests ^
  neutral ^ "with a raised"
