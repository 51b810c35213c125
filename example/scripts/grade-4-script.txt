READ-ALOUD SCRIPT: grade 4, edition 12d6e552
Spring mathematics test
4 questions, about 2 min 13 s of reading.

Say the words exactly as they are written, and nothing that is in [brackets]. A
capital letter by itself is the name of that letter. Give every choice the same
tone.

[Question 1: about 39 s]
Question one. [pause 1 s]
Mia uses one and one fourth cups of flour and three fourths cup of sugar. How
    much is that in all? [pause 2 s]
Choice A: one half cup. [pause 3 s]
Choice B: one cup. [pause 3 s]
Choice C: one and one half cups. [pause 3 s]
Choice D: two cups. [pause 3 s]

[Question 2: about 29 s]
Question two. [pause 1 s]
What is the word form of four zero five two? [pause 2 s]
Choice A: four hundred fifty-two. [pause 3 s]
Choice B: four thousand fifty-two. [pause 3 s]
Choice C: four thousand five hundred two. [pause 3 s]

[Question 3: about 28 s]
Question three. [pause 1 s]
Which symbol goes in the blank? two thirds blank three fourths. [pause 2 s]
Choice A: the symbol shown. [pause 3 s]
Choice B: the symbol shown. [pause 3 s]
Choice C: the symbol shown. [pause 3 s]

[Question 4: about 37 s]
Question four. [pause 1 s]
Leo bought one of each. How much did he spend? [pause 2 s]
The table's title is: Ribbons. It has two rows, with these headings: Color;
    Length; Price. [pause 1 s]
Row one reads: Color, Red; Length, one foot six inches; Price, one dollar and
    twenty-five cents. [pause 1 s]
Row two reads: Color, Blue; Length, two yards; Price, three dollars. [pause 2 s]

[End of script]
