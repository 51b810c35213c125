import ./helpers { file_of }
import ./numbers
import ./question_parts

const district = `
  grades 3-4
  skill adding
  skill comparing tests <
  skill signs tests + *
  neutral + * "the sign shown"
  grade 5
  skill adding
  say + "and"
  `

fn problems(text: Str) -> List<Text> {
  book = rules.parse(district)
  _ = parse(text, book) catch found {
    return found.all.map(mistake => "{mistake.line}: {mistake.message}")
  }

  []
}

// The mistake in a question whose lines begin at line 4.
fn problem(lines: Str) -> Text { problems(file_of([lines], "adding")).join("\n") }

fn sources(blocks: [Block]) -> Text { maths(blocks).map(math => math.source).join(" ") }

test "questions are kept by grade, with their parts in printed order" {
  book = rules.parse(district)
  booklet = parse(
    `
      title: Spring test, 2027
      grade: 4

      # A comment
      question: 2a
      skill: adding
      text: Look: {1}.
      table: Sizes
      | {x} | {|x|} |
      |-----|-------|
      | {2} | {3}
      B. {4}
      A)
      sideways table:
      | {5} | {6} |
      | {7} | {8} |

      grade: 3
      question: 2a
      skill: adding
      text: Explain.
      `,
    book,
  )
  expect booklet.title == "Spring test, 2027" and booklet.grades.keys() == [4, 3]
  question = booklet.grades[4][0]
  expect sources(question.stem) == "1 x |x| 2 3"
  expect question.choices.map(choice => "{choice.label} {sources(choice.body)}")
    == ["B 4", "A 5 7 6 8"]
  expect booklet.grades[3][0].choices.is_empty()
}

test problem {
  ""                                       => "2: the question has no text"
  "text:"                                  => "4: the text is empty"
  "text: Pick.\ncheck: \u{a0}"             => "5: the check is empty"
  "check: Look."                           => "2: the question has no text"
  "text: Pick.\nA.\ncheck: Look."          => "2: choice A is empty"
  "text: Pick.\nquestion: 2\ncheck: Look." => "5: expected 'skill:' on the next line"
  "text: Pick.\ngrade: 3\ncheck: Look."    => "6: expected 'question:', 'grade:' or the file's one 'title:'"
  "text: Pick.\nA. one\nA. two"            => "6: the question already has a choice A"
  "text: Pick.\nA. one\nB."                => "2: choice B is empty"
  "text: Pick.\na. one"                    => "5: expected 'text:', 'table:', a row or a choice such as 'A.'"
  "text: Pick.\nskill: comparing"          => "5: expected 'text:', 'table:', a row or a choice such as 'A.'"
  "text: Pick.\n| a |"                     => "5: expected 'table:' before its rows"
  "table:\n| a | b |"                      => "2: a table needs its headings and at least one line of cells"
  "table:\n| a | b |\n| c |"               => "6: this row has 1 cell, but the first has 2"
  "sideways table:\n| a | b |\n| c | d | e |" => "6: this row has 3 cells, but the first has 2"
}

test "each question's mistake is reported" {
  expect problems(`
    question: 1
    grade: 4
    text: Lost.
    question: one
    question: 2
    text: No skill.
    question: 3
    skill: ading
    question: 4
    skill: comparing
    question: 5a
    skill: adding
    text: Fine.
    question: 5A
    skill: adding
    text: Again.
    grade: 9
    question: 1
    grade: 5
    question: 1
    skill: adding
    text: Fine.
    `)
    == [
      "1: expected a line such as 'grade: 4' first",
      "3: expected 'question:', 'grade:' or the file's one 'title:'",
      "4: expected a number such as 12 or 12a",
      "5: expected 'skill:' on the next line",
      "8: the rules have no skill 'ading'",
      "10: the rules have no neutral wording for '<', which comparing tests",
      "14: this grade already has a question 5A",
      "17: the rules have no grade '9'",
      `20: the rules give "and" two meanings`,
    ]
  expect problems("# nothing\n") == ["1: there are no questions"]
}

test "an expression can't be split at a sign whose phrase hides its grouping" {
  expect problems(file_of([`text: {2} {+} {3 * 4}`], "signs"))
    == [`2: under this skill, put {+} in one pair of braces with the rest of its expression`]
}

test "a row of dashes in a table's body isn't dropped" {
  expect problem("table:\n| a | b |\n| c | d |\n| -- | -- |").starts_with("7: put '-' in braces")
}

test "an accepted table has every row but a rule under its headings" {
  kinds = ["| a | b |", "|   |   |", "|---|:--|", "| -- | -- |", "|   | -- |"]
  rows = [each(kinds), each(kinds), each(kinds), each(kinds)]
  is_sideways = each(false, true)
  start = "{if is_sideways { "sideways " } else { "" }}table:"
  book = rules.parse(district)
  booklet = parse(file_of(["{start}\n{rows.join("\n")}"], "adding"), book) catch _ {
    expect [rows[0], rows[2], rows[3]].any(row => row.contains("--")) or rows[1] == kinds[4]
    return
  }

  [:table(table)] = booklet.grades[4][0].stem else panic("the question is one table")
  has_rule = rows[1].count("--") == 2
  expect (if is_sideways { table.lines[0].size } else { table.lines.size }) == 4 - Int(has_rule)
}

test "a leading zero doesn't make a new question number" {
  expect problem("text: Add.\nquestion: 01\nskill: adding\ntext: Add.")
    == "5: this grade already has a question 01"
}

test "an x alone between two expressions or blanks is refused, wherever in the question" {
  place = each(question_parts.all)
  letter = each("x", "X")
  line = 4 + place.cut('@').0.count("\n")
  refusal = "{line}: in place of '{letter}', write * in the braces, as in \{3 * 4}, or a word such as \"by\""
  values = [`{3}`, `{3 ft}`, `{y + 1}`, `{?}`, "___"]
  for first in values {
    for second in values {
      for gap in [" ", "", "  ", "\t", "\u{a0}"] {
        text = "Is \{1} or {first}{gap}{letter}{gap}{second} more?"
        expect problem(place.replace("@", text)) == refusal
      }
    }
  }
}

test "any other x in prose is a letter" {
  text = each(
    `{3} by {4}`,
    `{3} y {4}`,
    `{3} or {x} or ___`,
    `x {4}`,
    `{3} x`,
    `{3}, x, {4}`,
    `{3} and x {4}`,
    `{3} x or {4}`,
    `{3} x-rays {4}`,
  )
  expect problem(each(question_parts.all).replace("@", text)) == ""
}

const large_price = `write a large price as in {2.5} million dollars`

test "an expression that ends with dollars is refused before a large number's word" {
  place = each(question_parts.all)
  line = 4 + place.cut('@').0.count("\n")
  for price in ["$2", "$2.50", "$0.50", "-$2", "2 $", "x $", "3 * $2", "x = 1 - -$2", "1 ft 2 $"] {
    for gap in [" ", "", "  ", "\t", "\u{a0}", "-"] {
      for word in ["thousand", "Million.", "BILLION more", "trillion-dollar", `million or {1}`] {
        expect problem(place.replace("@", "Is \{1} or \{{price}}{gap}{word}"))
          == "{line}: {large_price}"
      }
    }
  }
}

// The words come from the names of numbers, and not from a list like the code's.
test "a price is refused before each word that multiplies a number, up to a trillion" {
  for zeros in 2..=12 {
    (_, some(words)) = numbers.cardinal(Int(10).pow(zeros)).cut(' ') else continue
    expect problem("text: It cost \{$2} {words}.") == "4: {large_price}"
  }
}

test "any other expression may come before that word, and any other word after a price" {
  place = each(question_parts.all)
  for other in ["2.5", "50¢", "2 ft", "$2 * 3", "$2 = x", "3($2)", "2 $ 50¢", "$"] {
    expect problem(place.replace("@", "\{{other}} million")) == ""
  }

  for rest in [
    " millions", " millionaire", " hundredths", " thousandths", ", million", ". Million",
    " a million",
  ] {
    expect problem(place.replace("@", "\{$2}{rest}")) == ""
  }

  expect problem(place.replace("@", `a million {$2} bills`)) == ""
}

const split_measure =
  `put the number and its unit in one pair of braces, as in {1 ft^2} or {1 ft^3}`

test "a number is refused before \"square\" or \"cubic\" and a unit, wherever in the question" {
  place = each(question_parts.all)
  line = 4 + place.cut('@').0.count("\n")
  for number in ["1", "1,200", "0.5", "-1", "1/2", "2 1/2", "A = 1", "2 * -1/2"] {
    for joint in [" square ", " cubic ", "  Square\t", "\u{a0}CUBIC ", "-square "] {
      for unit in ["ft", "cm", "unit m", "kg"] {
        expect problem(place.replace("@", "Is \{1} or \{{number}}{joint}\{{unit}} more?"))
          == "{line}: {split_measure}"
      }
    }
  }
}

test "a square unit may be apart from anything else" {
  text = each(
    `How many square {ft}?`,
    `___ square {ft}`,
    `{x} cubic {ft}`,
    `{9pi} square {cm}`,
    `{$1} square {ft}`,
    `{1} square foot`,
    `{1} square {A}`,
    `{1} square {2 ft} wide`,
    `{1} per square {ft}`,
    `{1}, square {ft}`,
    `{1} square in {ft}`,
  )
  expect problem(each(question_parts.all).replace("@", text)) == ""
}

test "a check may stand on any line after the skill, and changes nothing else" {
  ruled = "table:\n| a |\n|---|\n| b |"
  lines = each(question_parts.all + [ruled]).replace("@", `{1/2}`).lines().map(line => "{line}")
  book = rules.parse(district)
  plain = helpers.question_of(lines.join("\n"), book, "adding")
  typed = `A. 3/4 cm: {1/2x} | [x] # }`
  for at in 0..=lines.size {
    text = (lines[..at] + ["check: {typed}"] + lines[at..] + ["check:last"]).join("\n")
    expect parse(file_of([text], "adding"), book).grades[4]
      == [Question { ..plain, checks: [typed, "last"] }]
  }
}
