READ-ALOUD SCRIPT: grade 7, edition 4d3d35ff
Spring mathematics test
4 questions, about 2 min 8 s of reading.

Say the words exactly as they are written, and nothing that is in [brackets]. A
capital letter by itself is the name of that letter. Give every choice the same
tone.

[Question 1: about 32 s]
Question one. [pause 1 s]
Which expression is half of the sum of X and six? [pause 2 s]
Choice A: X plus, six over two. [pause 2 s]
Choice B: the quantity X plus six, end quantity, over two. [pause 2 s]
Choice C: X over two, plus six. [pause 2 s]
Choice D: two, open parenthesis, X plus six, close parenthesis. [pause 2 s]

[Question 2: about 27 s]
Question two. [pause 1 s]
Which is the same as five with a raised three? [pause 2 s]
Choice A: five multiplied by three. [pause 2 s]
Choice B: five multiplied by five multiplied by five. [pause 2 s]
Choice C: three multiplied by three multiplied by three multiplied by three
    multiplied by three. [pause 2 s]

[Question 3: about 24 s]
Question three. [pause 1 s]
A square has an area of forty-nine square centimeters. How long is each side?
    [pause 2 s]
Choice A: seven centimeters. [pause 2 s]
Choice B: twelve point two five centimeters. [pause 2 s]
Choice C: twenty-four point five centimeters. [pause 2 s]

[Question 4: about 45 s]
Question four. [pause 1 s]
Which equation matches the table? [pause 2 s]
There is a table. It has three columns, with these headings: X; Y. [pause 1 s]
Column one reads: negative one; one. [pause 1 s]
Column two reads: two; four. [pause 1 s]
Column three reads: three; nine. [pause 2 s]
Choice A: Y equals negative X to the power of two. [pause 2 s]
Choice B: Y equals open parenthesis, negative X, close parenthesis, to the power
    of two. [pause 2 s]
Choice C: Y equals two to the power of X. [pause 2 s]

[End of script]
