title: Spring mathematics test

grade: 4

question: 1
skill: computation
text: Mia uses {1 1/4 c} of flour and {3/4 c} of sugar. How much is that in all?
A. {1/2 c}
B. {1 c}
C. {1 1/2 c}
D. {2 c}

question: 2
skill: read-numbers
text: What is the word form of {4,052}?
A. four hundred fifty-two
B. four thousand fifty-two
C. four thousand five hundred two

question: 3
skill: comparison-symbols
text: Which symbol goes in the blank? {2/3} ___ {3/4}
A. {<}
B. {>}
C. {=}

question: 4
skill: data
text: Leo bought one of each. How much did he spend?
table: Ribbons
| Color | Length      | Price   |
| Red   | {1 ft 6 in} | {$1.25} |
| Blue  | {2 yd}      | {$3.00} |

grade: 7

question: 1
skill: expressions
text: Which expression is half of the sum of {x} and {6}?
A. {x + 6/2}
B. {(x + 6)/2}
C. {x/2 + 6}
D. {2(x + 6)}

question: 2
skill: exponent-notation
text: Which is the same as {5^3}?
A. {5 * 3}
B. {5 * 5 * 5}
C. {3 * 3 * 3 * 3 * 3}

question: 3
skill: measurement
text: A square has an area of {49 cm^2}. How long is each side?
A. {7 cm}
B. {12.25 cm}
C. {24.5 cm}

question: 4
skill: expressions
text: Which equation matches the table?
sideways table:
| {x} | {-1} | {2} | {3} |
| {y} | {1}  | {4} | {9} |
A. {y = -x^2}
B. {y = (-x)^2}
C. {y = 2^x}
