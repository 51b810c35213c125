// These tests run the real main on a simulated machine. Those of signing and `--final` are in
// signing.tests.
import server/scenarios { CommandResult, check_concurrent, read_file, run_command, write_file }
import ./helpers

// ---- Rules and questions

const district = `
  grades K-4
  pace 60
  skill adding
  skill comparing tests < >
  neutral < > "the symbol shown"
  `

const one_question = `
  title: Spring test
  grade: 4
  question: 1
  skill: comparing
  text: Which is true?
  A. {1/2 < 1/3}
  B. {1/4 < 1/3}
  `

const plain_rules = "grade 5\npace 60\nskill plain\n"

const number_skills = `
  grade 5
  pace 60
  skill plain
  skill dec tests decimals
  neutral decimals digit-by-digit
  skill frac tests fractions
  neutral fractions "the fraction shown"
  skill num tests numbers
  neutral numbers digit-by-digit
  `

const phrase_skills = `
  grade 5
  pace 60
  skill frac tests fractions
  skill dec tests decimals
  skill clock tests times
  skill num tests numbers
  neutral fractions "the fraction shown"
  neutral decimals "the decimal shown"
  neutral times "the time shown"
  neutral numbers "the number shown"
  `

const digit_skills = `
  grade 5
  pace 60
  skill dec tests decimals
  skill clock tests times
  neutral decimals times digit-by-digit
  `

const by_place = `
  grades 4-6
  pace 60
  skill rounding
  decimals place-value
  grade 4
  fractions over
  grade 6
  decimals point
  `

const sample_rules: [u8] = embed "../example/rules.txt"
const sample_questions: [u8] = embed "../example/questions.txt"

// ---- Helpers

fn with_tool(scene: fn()) {
  other = one_question.replace("1/4", "1/5")
  files: [(Str, [u8])] = [("rules", district), ("questions", one_question), ("other", other)]
  scenarios.run(main, autostart: false, files: files, scene)
}

// Runs `write` on a grade 5 question for each of the bodies.
fn run_write(bodies: [Text], rules_text: Str = plain_rules, skill: Str = "plain") -> CommandResult {
  write_file("plain", helpers.file_of(bodies, skill, grade: 5))
  write_file("skills", rules_text)
  run_command("write plain --rules skills --out a")
}

// What `say` prints under one of `phrase_skills`.
fn said(skill: Str, expression: Str) -> Text {
  write_file("skills", phrase_skills)
  run_command("say '{expression}' --rules skills --grade 5 --skill {skill}").stdout
}

// What `run_write` prints if it succeeds.
fn summary(counts: Str) -> CommandResult { CommandResult { stdout: "grade 5: {counts}\n" } }

fn refusal(exit_code: u8, message: Str) -> CommandResult {
  CommandResult { exit_code, stderr: "readaloud: {message}\n" }
}

fn page(path: Str) -> Text { read_file(path) else panic("{path} wasn't written") }

fn lines_with(path: Str, word: Str) -> List<Text> {
  page(path).lines().filter(line => line.contains(word)).map(line => "{line}")
}

// The lines of the script that `run_write` saved, after the first question's number.
fn spoken() -> List<Text> {
  lines = page("a/grade-5-script.txt").replace("\n    ", " ").lines().map(line => "{line}")
  lines.filter(line => line.contains(" [pause"))[1..].map(line => "{line.cut_text(" [pause").0}")
}

// The review sheet that `run_write` saved, as one line.
fn sheet() -> Text { page("a/grade-5-review.txt").words().list().join(" ") }

// ---- The commands and their files

test "write saves a script with its pauses and times" with scenarios {
  with_tool(() => {
    expect run_command("write questions --rules rules --out a/b")
      == CommandResult { stdout: "grade 4: 1 question, about 30 s, 1 to review\n" }
    expect read_file("a/b/grade-4-script.txt") == `
      READ-ALOUD SCRIPT: grade 4, edition 52122572
      Spring test
      1 question, about 30 s of reading.

      Say the words exactly as they are written, and nothing that is in [brackets]. A
      capital letter by itself is the name of that letter. Give every choice the same
      tone.

      [Question 1: about 30 s]
      Question one. [pause 1 s]
      Which is true? [pause 2 s]
      Choice A: one half the symbol shown one third. [pause 2 s]
      Choice B: one fourth the symbol shown one third. [pause 2 s]

      [End of script]

      `
  })
}

test "write saves a review sheet for the same edition" with scenarios {
  with_tool(() => {
    expect run_command("write questions --rules rules --out a").exit_code == 0
    expect read_file("a/grade-4-review.txt") == `
      REVIEW SHEET: grade 4, edition 52122572
      Spring test
      1 of 1 question to check. This sheet isn't for proctors or pupils.

      Question 1: comparing, which tests reading < >
        > Question one.
        > Which is true?
        > Choice A: one half the symbol shown one third.
        > Choice B: one fourth the symbol shown one third.
        [ ] Neutral wording is used. Check that the rest of the question doesn't give
            it away.
            - {1/2 < 1/3} is "one half the symbol shown one third"
            - {1/4 < 1/3} is "one fourth the symbol shown one third"

      `
  })
}

test "each grade's files have its own questions, in printed order" with scenarios {
  with_tool(() => {
    var text = ""
    for (grade, number, word) in [("4", 2, "pear"), ("K", 1, "plum"), ("4", 1, "lime")] {
      text.add("grade: {grade}\nquestion: {number}\nskill: adding\ntext: Draw a {word} picture.\n")
    }

    write_file("grades", text)
    expect run_command("write grades --rules rules --out a").stdout
      == "grade 4: 2 questions, about 18 s, 2 to review\ngrade K: 1 question, about 9 s, 1 to review\n"
    expect lines_with("a/grade-4-script.txt", "Draw")
      == ["Draw a pear picture. [pause 2 s]", "Draw a lime picture. [pause 2 s]"]
    expect lines_with("a/grade-K-script.txt", "Draw") == ["Draw a plum picture. [pause 2 s]"]
    expect lines_with("a/grade-4-review.txt", "adding")
      == ["Question 2: adding", "Question 1: adding"]
    expect lines_with("a/grade-K-review.txt", "adding") == ["Question 1: adding"]
  })
}

test "files from Windows give the same script" with scenarios {
  with_tool(() => {
    write_file("windows", "\u{feff}" + one_question.replace("\n", "\r\n"))
    expect run_command("write questions --rules rules --out a").exit_code == 0
    expect run_command("write windows --rules rules --out b").exit_code == 0
    expect read_file("a/grade-4-script.txt") == read_file("b/grade-4-script.txt")
  })
}

test "a mistake in any grade stops every script" with scenarios {
  with_tool(() => {
    write_file("bad", one_question + "\ngrade: K\nquestion: 1\nskill: ading\nquestion: x")
    expect run_command("write bad --rules rules --out a") == refusal(
      1,
      "bad:10: the rules have no skill 'ading'\nreadaloud: bad:11: expected a number such as 12 or 12a",
    )
    expect read_file("a/grade-4-script.txt") is none

    write_file("bad", "pace 100")
    expect run_command("write questions --rules bad --out a")
      == refusal(1, "bad:1: expected a line such as: grades 3-5")
  })
}

test "files that can't be read or written" with scenarios {
  with_tool(() => {
    expect run_command("write x --rules rules --out a") == refusal(2, `"x": no such file or folder`)
    expect run_command("write questions --rules rules --out rules").exit_code == 3

    write_file("grade-4-script.txt", one_question)
    expect run_command("write grade-4-script.txt --rules rules --out .")
      == refusal(3, "grade-4-script.txt would replace the input grade-4-script.txt")
    expect read_file("grade-4-script.txt") == one_question
  })
}

test "two runs into one folder act as if one ran after the other" with scenarios {
  with_tool(
    () => check_concurrent(
      "write questions --rules rules --out a",
      "write other --rules rules --out a",
    )
  )
}

test "say prints one expression's words" with scenarios {
  with_tool(() => {
    expect run_command("say -3/4") == CommandResult { stdout: "negative three fourths\n" }
    expect run_command("say 1<2 --rules rules --grade K --skill comparing")
      == CommandResult { stdout: "one the symbol shown two\n" }
    expect run_command("say 1/2x")
      == refusal(1, `in {1/2x}, at character 4: a/bc is unclear: write (a/b)c or a/(bc)`)
    expect run_command("say 1 --rules rules --grade 5") == refusal(1, "the rules have no grade '5'")
    expect run_command("say 1 --skill comparing").exit_code == 2
  })
}

// A thorough run damages these files, which have tables, units and most kinds of rule.
test "the sample district's files are accepted" with scenarios {
  files: [(Str, [u8])] = [("rules", sample_rules), ("questions", sample_questions)]
  scenarios.run(main, autostart: false, files: files, () => {
    expect run_command("write questions --rules rules --out a").stdout
      == "grade 4: 4 questions, about 2 min 13 s, 3 to review\n"
        + "grade 7: 4 questions, about 2 min 8 s, 3 to review\n"
  })
}

test "say groups an expression and names its units by the grade's rules" with scenarios {
  with_tool(() => {
    expect run_command("say '(x + 1)/2 = 2^(n - 1)'").stdout
      == "the quantity X plus one, end quantity, over two, "
        + "equals two to the power of the quantity N minus one, end quantity\n"
    expect run_command("say '5m + 5 m + 1 1/2 ft + 9pi cm^2'").stdout
      == "five M plus five meters plus one and one half feet plus nine pi square centimeters\n"

    write_file("rules", "grade 5\nskill signs tests + *\nneutral + * \"the sign shown\"")
    expect run_command("say '2 + 3 * 4' --rules rules --grade 5 --skill signs").stdout
      == "two the sign shown the quantity three the sign shown four, end quantity\n"

    write_file("rules", "grade 5\nsay / \"divided by\"")
    expect run_command("say 1/2 --rules rules --grade 5")
      == refusal(1, `the rules give "divided by" two meanings`)
  })
}

test "write follows each grade's style of tables" with scenarios {
  with_tool(() => {
    pets = "text: Read the table.\ntable: Pets\n| Name | Age |\n| Rex | \{3} |"
    pairs = "text: Read the table.\nsideways table:\n| \{x} | \{1} | \{2} |\n| \{y} | \{3} | \{6} |"
    write_file("rules", "grades 5-6\npace 60\nskill s\ngrade 6\ntables plain")
    write_file("questions", helpers.file_of([pets], grade: 5) + helpers.file_of([pairs], grade: 6))
    expect run_command("write questions --rules rules --out a").stdout
      == "grade 5: 1 question, about 32 s, 1 to review\n"
        + "grade 6: 1 question, about 35 s, 1 to review\n"
  })
}

// ---- Notation that is refused

test "a ratio with no spaces is refused, since it may be a mistyped price" with scenarios {
  with_tool(() => {
    advice = "write a time as 3:05, and a ratio with spaces, as 3 : 5"
    expect run_command("say '$3:50'") == refusal(1, "in \{$3:50}, at character 3: {advice}")
    expect run_write([`text: Simplify {x:y}.`])
      == refusal(1, "plain:4: in \{x:y}, at character 2: {advice}")
  })
}

test "an ordinal in braces is refused, and isn't spelled out" with scenarios {
  with_tool(() => {
    advice = `write an ordinal in words, such as "third", or put * between the letters of a product`
    expect run_write([`text: What is the {3rd} term?`])
      == refusal(1, "plain:4: in \{3rd}, at character 2: {advice}")
    expect run_command("say 'x + 21st'") == refusal(1, "in \{x + 21st}, at character 7: {advice}")
    expect run_command("say '3^rd'") == refusal(1, "in \{3^rd}, at character 2: {advice}")
    expect run_command("say '2st + 11st + 3r*d'")
      == CommandResult { stdout: "two S T plus eleven S T plus three R times D\n" }
  })
}

test "a letter that touches a mixed number is refused, and isn't made a unit" with scenarios {
  with_tool(() => {
    advice = "after a mixed number, put a space before a unit, or * before a variable"
    expect run_command("say '1 1/2m = 6'")
      == refusal(1, "in \{1 1/2m = 6}, at character 6: {advice}")
    expect run_write([`text: Cut {1 1/2ft}.`])
      == refusal(1, "plain:4: in \{1 1/2ft}, at character 6: {advice}")
    expect run_command("say '1 1/2 m, 1 1/2°C'").stdout
      == "one and one half meters comma one and one half degrees Celsius\n"
  })
}

test "a word that begins with pi or div is refused, and isn't read as math" with scenarios {
  with_tool(() => {
    advice = "isn't a known unit. To multiply, write * or leave out the space"
    pint: List<Text> = [`text: How many cups are in {1 pint}?`]
    expect run_write(pint) == refusal(1, "plain:4: in \{1 pint}, at character 3: 'pint' {advice}")
    expect run_command("say '3 dives'")
      == refusal(1, "in \{3 dives}, at character 3: 'dives' {advice}")
    expect run_command("say '2 pir'") == refusal(1, "in \{2 pir}, at character 3: 'pir' {advice}")

    expect run_command("say '2 pi r = 2pir, 6 div x'").stdout
      == "two pi R equals two pi R comma six divided by X\n"
    expect run_write(pint, plain_rules + `unit pint "pint" "pints"`).exit_code == 0
    expect lines_with("a/grade-5-script.txt", "cups")
      == ["How many cups are in one pint? [pause 2 s]"]
  })
}

test "an absolute value inside another is refused, and isn't regrouped" with scenarios {
  with_tool(() => {
    advice = "the bars may be paired in two ways: write * for each product, as in |2 * |x| - 3|"
    expect run_command("say '|2|x| - 3|'")
      == refusal(1, "in \{|2|x| - 3|}, at character 4: {advice}")
    expect run_command("say '1 1/2 * m + 2 pi r = 2|x| - 3|y|'").stdout
      == "one and one half times M plus two pi R equals two times the absolute value of X, "
        + "minus three times the absolute value of Y\n"
  })
}

// ---- Prose that is refused beside an expression

test "an x that's typed for times is refused" with scenarios {
  with_tool(() => {
    expect run_write([`text: What is {3} x {4}?`]) == refusal(
      1,
      `plain:4: in place of 'x', write * in the braces, as in {3 * 4}, or a word such as "by"`,
    )
    expect read_file("a/grade-5-script.txt") is none
  })
}

test "a price before \"million\" is refused, and isn't scrambled" with scenarios {
  with_tool(() => {
    expect run_write([`text: The bridge cost {$2.5} million.`])
      == refusal(1, `plain:4: write a large price as in {2.5} million dollars`)
    expect run_write([`text: The bike cost {$2} hundred.`])
      == refusal(1, `plain:4: write a large price as in {2.5} million dollars`)
    expect run_write([
      `text: It cost {2.5} million dollars.`,
      `text: It costs {$5}. Millions buy it.`,
    ]) == summary("2 questions, about 24 s, 0 to review")
  })
}

test "a square unit that's apart from its number is refused" with scenarios {
  with_tool(() => {
    expect run_write([`text: Each tile covers {1} square {ft}.`]) == refusal(
      1,
      `plain:4: put the number and its unit in one pair of braces, as in {1 ft^2} or {1 ft^3}`,
    )
    expect run_write(
      [`text: Each tile covers {1 ft^2}. How many square {ft}?`],
      number_skills,
    ).exit_code == 0
    expect spoken() == ["Each tile covers one square foot. How many square feet?"]
  })
}

// ---- Neutral wording

test "one choice that's read digit by digit gives that reading to all" with scenarios {
  with_tool(() => {
    in_words = `
      text: Which number is twelve and five tenths?
      A. {12.5}
      B. {125}
      C. {1,250}
      `
    expect run_write([in_words], number_skills, "dec")
      == summary("1 question, about 35 s, 1 to review")
    expect spoken() == [
      "Which number is twelve and five tenths?",
      "Choice A: one two point five.",
      "Choice B: one two five.",
      "Choice C: one two five zero.",
    ]
    in_a_story = `
      text: Mia has {1,250} beads. Half are red. Which shows that part?
      A. {0.5}
      B. {15/100}
      `
    expect run_write([in_a_story], number_skills, "dec")
      == summary("1 question, about 37 s, 1 to review")
    expect spoken() == [
      "Mia has one thousand two hundred fifty beads. Half are red. Which shows that part?",
      "Choice A: zero point five.",
      "Choice B: one five over one zero zero.",
    ]
  })
}

test "digits before the choices don't change how they're read" with scenarios {
  with_tool(() => {
    expect run_write(
      ["text: Round \{12.5} to the nearest ten.\nA. \{10}\nB. \{100}"],
      number_skills,
      "dec",
    ) == summary("1 question, about 25 s, 1 to review")
    expect spoken() == [
      "Round one two point five to the nearest ten.",
      "Choice A: ten.",
      "Choice B: one hundred.",
    ]
  })
}

test "the sheet lists what's tested, even if its neutral words are the usual ones" with scenarios {
  with_tool(() => {
    question = `
      text: Which is three and twenty-five hundredths?
      A. {3.25}
      B. {0.325}
      `
    expect run_write([question], digit_skills, "dec")
      == summary("1 question, about 29 s, 1 to review")
    expect sheet().ends_with(
      "which tests reading decimals > Question one. > Which is three and twenty-five hundredths? "
        + "> Choice A: three point two five. > Choice B: zero point three two five. "
        + "[ ] Neutral wording is used. Check that the rest of the question doesn't give it away. "
        + `- {3.25} is "three point two five" - {0.325} is "zero point three two five"`
    )

    expect run_write([`text: Read {7}.`], number_skills, "num").exit_code == 0
    expect sheet().ends_with(`give it away. - {7} is "seven"`)

    over = "grade 5\nfractions over\nskill frac tests fractions\nneutral fractions digit-by-digit"
    expect run_write([`text: Read {2/3}.`], over, "frac").exit_code == 0
    expect sheet().ends_with(`give it away. - {2/3} is "two over three"`)
  })
}

test "a fraction that's read out to keep its grouping is on the sheet" with scenarios {
  with_tool(() => {
    expect run_write([`text: Read {(x + 1)/2} or {2x/3}.`], number_skills, "frac").exit_code == 0
    expect sheet().contains(
      `give it away. - {(x + 1)/2} is "the quantity X plus one, end quantity, over two" `
        + `- {2x/3} is "two X over three"`
    )
  })
}

// ---- Units

test "a unit agrees with a spoken number, though the skill hides others" with scenarios {
  with_tool(() => {
    expect said("frac", "1/2 lb + 1 lb") == "the fraction shown pounds plus one pound\n"
    expect said("dec", "1 ft 1.5 in") == "one foot the decimal shown inches\n"
    expect said("clock", "$1.01") == "one dollar and one cent\n"
    expect said("dec", "1/2 mi") == "one half mile\n"

    expect run_write([`text: Which is less than {1 lb}?`], phrase_skills, "frac")
      == summary("1 question, about 11 s, 1 to review")
    expect spoken() == ["Which is less than one pound?"]
    expect sheet().contains("isn't in braces") and not sheet().contains("Neutral wording is used")
  })
}

test "a measure that describes a thing is singular" with scenarios {
  with_tool(() => {
    question = `
      text: Draw a {90°} angle, a {$20} bill and a {12 oz} can.
      text: Draw four {90°} angles, two {$5} bills and a {3 ft} by {4 ft} rug.
      text: A {60 km/h} wind takes a {$1.25} toy.
      text: Turn Figure A {90°} left, with two {12 oz} cans or two {12}-ounce cans.
      `
    expect run_write([question], number_skills).exit_code == 0
    expect spoken() == [
      "Draw a ninety degree angle, a twenty dollar bill and a twelve ounce can.",
      "Draw four ninety degree angles, two five dollar bills and a three foot by four foot rug.",
      "A sixty kilometer per hour wind takes a one dollar and twenty-five cent toy.",
      "Turn Figure A ninety degrees left, with two twelve ounces cans or two twelve-ounce cans.",
    ]
  })
}

test "a reading time follows from a district's own singular" with scenarios {
  with_tool(() => {
    packs = `unit pk "pack" "packs of ten"`
    describing: List<Text> = [
      `text: She buys a {3 pk} box.`,
      `text: A {2 pk} by {4 pk} tray fell. An {8 pk} tray did not.`,
      `text: Count the {5 pk} coins.`,
    ]
    expect run_write(describing, plain_rules + packs)
      == summary("3 questions, about 40 s, 0 to review")

    others: List<Text> = [
      `text: Move Box A {3 pk} up.`,
      `text: She has two {3 pk} boxes.`,
      `text: Add a {3 pk + 2 pk} load.`,
    ]
    expect run_write(others, plain_rules + packs) == summary("3 questions, about 43 s, 0 to review")

    hiding = "{packs}\nskill plain tests numbers\nneutral numbers \"the number shown\""
    hidden: List<Text> = [
      `text: Take a {1 pk} box.`,
      `text: Take a {3 pk} box.`,
      `text: Take {1 pk} now.`,
    ]
    expect run_write(hidden, plain_rules + hiding)
      == summary("3 questions, about 37 s, 3 to review")
  })
}

// ---- Place value

test "write and say follow each grade's style of decimals" with scenarios {
  with_tool(() => {
    rounding = `
      question: 1
      skill: rounding
      text: Round {4.67} to the nearest tenth.
      A. {4.6}
      B. {4.7}
      `
    write_file("rules", by_place)
    write_file("questions", "grade: 5\n{rounding}\ngrade: 6\n{rounding}")
    expect run_command("write questions --rules rules --out a").stdout
      == "grade 5: 1 question, about 31 s, 0 to review\n"
        + "grade 6: 1 question, about 28 s, 0 to review\n"
    expect lines_with("a/grade-5-script.txt", "Round")
      == ["Round four and sixty-seven hundredths to the nearest tenth. [pause 2 s]"]
    expect run_command("say 2.50 --rules rules --grade 4").stdout == "two and fifty hundredths\n"
    expect run_command("say 2.50 --rules rules --grade 6").stdout == "two point five zero\n"
    expect run_command("say 2.50").stdout == "two point five zero\n"

    write_file("rules", "grade 5\nskill rounding\ndecimals words")
    expect run_command("write questions --rules rules --out b")
      == refusal(1, "rules:3: decimals are place-value or point")
  })
}

test "a decimal that place value gives a fraction's words goes on the sheet" with scenarios {
  with_tool(() => {
    fill_in = "text: Fill in \{0.7 = ?}.\nA. \{7/10}\nB. \{7/100}"
    expect run_write([fill_in]) == summary("1 question, about 24 s, 0 to review")
    expect run_write(
      [fill_in, `text: Is {2.5 m = 2 5/10 m}?`, `text: Is {0.7 > 7/100}?`],
      plain_rules + "decimals place-value",
    ) == summary("3 questions, about 53 s, 2 to review")

    advice = "[ ] A decimal has the very words of a fraction, which may give the answer away."
    expect sheet().contains(
      "> Fill in seven tenths equals blank. > Choice A: seven tenths. > Choice B: seven hundredths. "
        + "{advice} - \{0.7} and \{7/10} are both \"seven tenths\" Question 2"
    )
    expect sheet().ends_with("{advice} - \{2.5} and \{2 5/10} are both \"two and five tenths\"")

    expect run_write(
      [
        "text: Which is true?\nA. \{0.7 = 7/10}\nB. \{0.7 = 7/100}",
        "text: Mia ran \{0.7} of a mile.\nA. \{7/10} of a mile\nB. \{7/100} of a mile",
      ],
      plain_rules + "decimals place-value",
    ).stdout.ends_with(", 2 to review\n")
  })
}

test "a sheet with both of place value's boxes signed is released" with scenarios {
  with_tool(() => {
    write_file(
      "a/grade-5-review.txt",
      `
        REVIEW SHEET: grade 5

        Question 1: plain
          > Question one.
          > Which equals seven tenths?
          > Choice A: seven tenths.
          > Choice B: seven hundredths.
          [JM] A choice sounds like a part of the question, which may give the answer
              away.
              - choice A
          [JM] A decimal has the very words of a fraction, which may give the answer
              away.
              - {0.7} and {7/10} are both "seven tenths"
        `,
    )
    question = "text: Which equals \{0.7}?\nA. \{7/10}\nB. \{7/100}"
    signed = summary("1 question, about 21 s, 0 to review, 1 signed off")
    expect run_write([question], plain_rules + "decimals place-value") == signed
    expect run_command("write plain --rules skills --out a --final") == signed
  })
}

// ---- Two numbers side by side

test "a whole number and a fraction don't sound like a mixed number" with scenarios {
  with_tool(() => {
    product = `
      text: What is the product of {4} and {2/3}?
      A. {8/3}
      B. {4 2/3}
      `
    expect run_write([product], number_skills) == summary("1 question, about 30 s, 1 to review")
    expect spoken() == [
      "What is the product of four and the fraction two thirds?",
      "Choice A: eight thirds.",
      "Choice B: four and two thirds.",
    ]
    two_expressions = `
      text: Which shows two expressions?
      A. {x + 4} and {1/2}
      B. {x + 4 1/2}
      `
    expect run_write([two_expressions], number_skills)
      == summary("1 question, about 31 s, 1 to review")
    expect spoken() == [
      "Which shows two expressions?",
      "Choice A: X plus four and the fraction one half.",
      "Choice B: X plus four and one half.",
    ]
    expect run_write([`text: Add {4} and {2/3}.`], number_skills, "num")
      == summary("1 question, about 15 s, 1 to review")
    expect spoken() == ["Add four and the quantity two over three, end quantity."]
  })
}

test "nothing is added to numbers that can't be taken for a mixed number" with scenarios {
  with_tool(() => {
    expect run_write(
      [`text: Add {1/4} and {2/3}, {4} and {5}, {4 ft} and {2/3 ft}, then {4} and {1 2/3}.`],
      number_skills,
    ) == summary("1 question, about 27 s, 0 to review")
    expect spoken() == [
      "Add one fourth and two thirds, four and five, four feet and two thirds foot, then four and one and two thirds.",
    ]
    expect run_write([`text: Add {4} and {2/3}.`], number_skills, "frac")
      == summary("1 question, about 11 s, 1 to review")
    expect spoken() == ["Add four and the fraction shown."]
  })
}

test "a fraction is set apart from a hidden decimal, a time in digits and a comma" with scenarios {
  with_tool(() => {
    expect run_write([`text: Add {4.5} and {2/3}.`], phrase_skills, "num")
      == summary("1 question, about 21 s, 1 to review")
    expect spoken() == [
      "Add the number shown and the quantity the number shown over the number shown, end quantity.",
    ]

    question = `
      text: Order {1/2}, {4}, and {2/3}.
      text: Write {3:05} and {1/2}.
      `
    expect run_write([question], digit_skills, "clock")
      == summary("1 question, about 25 s, 1 to review")
    expect spoken() == [
      "Order one half, four, and the fraction two thirds.",
      "Write three zero five and the fraction one half.",
    ]
    expect sheet().contains(
      `one mixed number. - {4} and {2/3} is "four and the fraction two thirds" `
        + `- {3:05} and {1/2} is "three zero five and the fraction one half"`
    )
  })
}

test "by place value, a decimal below one is set apart, and so are tenths" with scenarios {
  with_tool(() => {
    expect run_write(
      [`text: Add {4} and {0.5}.`, `text: Add {sqrt(2)} and {3/10}.`, `text: Add {4} and {1.5}.`],
      plain_rules + "decimals place-value",
    ) == summary("3 questions, about 40 s, 2 to review")
  })
}

test "nothing is added after a longer pause, between prices or beside a word" with scenarios {
  with_tool(() => {
    question = `
      text: Add {4}; and {2/3}, then {4}. And {2/3}.
      text: Add {$4} and {50¢}, then four and {2/3}, then {300} and forty.
      `
    expect run_write([question], number_skills) == summary("1 question, about 33 s, 0 to review")
    expect spoken() == [
      "Add four; and two thirds, then four. And two thirds.",
      "Add four dollars and fifty cents, then four and two thirds, then three hundred and forty.",
    ]
  })
}

test "two numbers that may be heard as one go on the sheet" with scenarios {
  with_tool(() => {
    expect run_write([
      `text: What is the sum of {300} and {40}?`,
      `text: Order {20}, {1}, {9}.`,
      "text: Which pair is it?\nA. \{2,000} and \{400}\nB. \{7} and \{8}",
    ]) == summary("3 questions, about 48 s, 3 to review")
    advice = "[ ] Two numbers may be heard as one. Put a word between them."
    expect sheet().ends_with(
      "Question 1: plain > Question one. > What is the sum of three hundred and forty? "
        + "{advice} - \{300} and \{40} is \"three hundred and forty\" "
        + "Question 2: plain > Question two. > Order twenty, one, nine. "
        + "{advice} - \{20}, \{1} is \"twenty, one\" "
        + "Question 3: plain > Question three. > Which pair is it? "
        + "> Choice A: two thousand and four hundred. > Choice B: seven and eight. "
        + "{advice} - \{2,000} and \{400} is \"two thousand and four hundred\""
    )
  })
}

test "numbers that can't be heard as one stay off the sheet" with scenarios {
  with_tool(() => {
    expect run_write([
      `text: Add {20} and {5}.`,
      `text: Add {300} and {400}.`,
      `text: Add {$300} and {$40}.`,
      `text: Count {10}, {20}, {30}.`,
    ]) == summary("4 questions, about 41 s, 0 to review")
  })
}

test "no pair is listed across quotation marks, or a cell with its heading" with scenarios {
  with_tool(() => {
    expect run_write([`text: Order "{20}", "{1}".`, "table:\n| \{20} |\n| \{1} |"]).exit_code == 0
    expect sheet().contains("1 of 2 questions to check") and not sheet().contains("heard as one")
  })
}

// ---- Other boxes on the review sheet

test "prose that may be math goes on the sheet" with scenarios {
  with_tool(() => {
    expect run_write([
      "text: The point is in Quadrant IV.",
      "text: Where is P' now?",
      "text: Find x-y.",
      `text: What is {5}!`,
      `text: What comes next? {2}, {4}, {6}, ...`,
    ]) == summary("5 questions, about 47 s, 5 to review")
    advice = "[ ] Proctors may read this in different ways. Write it in words."
    for (number, words, typed) in [
      (1, "one. > The point is in Quadrant IV.", "IV"),
      (2, "two. > Where is P' now?", "P'"),
      (3, "three. > Find x-y.", "x-y"),
      (4, "four. > What is five!", `{5}!`),
      (5, "five. > What comes next? two, four, six, ...", "..."),
    ] {
      expect sheet().contains("Question {number}: plain > Question {words} {advice} - {typed}")
    }

    expect run_write([
      "text: Which quadrant is it in?\nA. I\nB. II",
      "text: Which is the image?\nA. triangle A’B’C’\nB. a square",
    ]) == summary("2 questions, about 41 s, 2 to review")
  })
}

test "ordinary prose stays off the sheet" with scenarios {
  with_tool(() => {
    expect run_write([
      "text: Which TWO are NOT on the x-axis?",
      `text: Ms. O'Neil gave {5} A's. Great job!`,
      `text: Point A is at {1.5 : 30}.`,
    ]) == summary("3 questions, about 39 s, 0 to review")
  })
}

test "choices in two columns aren't released until they're signed for" with scenarios {
  with_tool(() => {
    expect run_write([
      "text: Which is largest?\nA. \{5}    C. \{7}\nB. \{6}    D. \{8}",
      "text: Which is a color?\nF) red H) dog\nG) cat J) pig",
    ]) == summary("2 questions, about 45 s, 2 to review")
    expect sheet().contains(
      "> Choice A: five C. seven. > Choice B: six D. eight. "
        + "[ ] There is only one choice, a line may hold two,"
    )

    release = "write plain --rules skills --out a --final"
    expect run_command(release).exit_code == 4
    write_file("a/grade-5-review.txt", page("a/grade-5-review.txt").replace("[ ]", "[JM]"))
    expect run_command(release).exit_code == 0

    expect run_write(["text: Where is the ball?\nA. At point C.\nB. At point D."])
      == summary("1 question, about 23 s, 0 to review")
  })
}

test "a capital with a colon is only a label in the last choice" with scenarios {
  with_tool(() => {
    expect run_write(["text: Pick.\nA. \{5}\nB. \{6} C: \{7}"])
      == summary("1 question, about 18 s, 1 to review")
    expect run_write(["text: Pick.\nA. Plan C: save\nB. Spend"])
      == summary("1 question, about 18 s, 0 to review")
  })
}

test "a check adds a box after the program's own, and leaves the script alone" with scenarios {
  with_tool(() => {
    _ = run_write(["text: Look at the graph.", "text: Spin it."])
    script = read_file("a/grade-5-script.txt")
    expect run_write([
      "check: Is side \{AB}\u{2028}3 cm?\ntext: Look at the graph.\ncheck: Is [B] too easy?",
      "text: Spin it.\ncheck: There's a spinner.",
    ]) == summary("2 questions, about 16 s, 2 to review")
    expect read_file("a/grade-5-script.txt") == script
    expect sheet().ends_with(
      "the script doesn't describe. [ ] Is side \{AB} 3 cm? [ ] Is [B] too easy? "
        + "Question 2: plain > Question two. > Spin it. [ ] There's a spinner."
    )
  })
}
