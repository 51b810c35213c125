import ./helpers { question_of, rulebook }

fn read(lines: Str, more_rules: Str = "") -> List<Text> {
  book = rulebook(more_rules)
  question = Question { ..question_of(lines, book), number: "12b" }
  of(question).lines().map(each_line => "{each_line.words} [{each_line.pause}]")
}

test "a question is read with its number, its text and each choice" {
  expect read(`
    text: What   is {1/2 + 1/4}?
    A. {3/4}
    B. It can't be added.
    `)
    == [
      "Question twelve B. [1]",
      "What is one half plus one fourth? [2]",
      "Choice A: three fourths. [2]",
      "Choice B: It can't be added. [2]",
    ]
}

test "one choice that needs a longer style gives it to all" {
  expect read("text: Pick.\nA. \{1/2}\nB. \{3/32}\nC. \{x^2}\nD. \{x^n}", "pause choice 5")[2..]
    == [
      "Choice A: one over two. [5]",
      "Choice B: three over thirty-two. [5]",
      "Choice C: X to the power of two. [5]",
      "Choice D: X to the power of N. [5]",
    ]
}

test "decimals are all read by place value, or none is" {
  lines = "text: Is it \{3.1}?\nA. \{3.14}\nB. \{3.142}"
  expect read(lines, "decimals place-value")[1..] == [
    "Is it three and one tenth? [2]",
    "Choice A: three and fourteen hundredths. [2]",
    "Choice B: three and one hundred forty-two thousandths. [2]",
  ]

  longer = lines.replace(each("3.1}", "3.14}", "3.142}"), "3.1416}")
  expect read(longer, "decimals place-value") == read(longer)
}

test "prices are all read in cents, or none is" {
  expect read("text: Pick.\nA. \{$0.50}\nB. \{$0.005}")[2..] == [
    "Choice A: zero point five zero dollars. [2]",
    "Choice B: zero point zero zero five dollars. [2]",
  ]
}

test "a number with a neutral phrase keeps it among choices that go digit by digit" {
  skill = `
    skill s tests decimals fractions
    neutral decimals digit-by-digit
    neutral fractions "the fraction shown"
    `
  expect read("text: Pick \{x^2}.\nA. \{0.5}\nB. \{1/2}\nC. \{10^2}", skill)[1..] == [
    "Pick X squared. [2]",
    "Choice A: zero point five. [2]",
    "Choice B: the fraction shown. [2]",
    "Choice C: one zero to the power of two. [2]",
  ]

  // Neither a decimal that a phrase hides nor a leading zero is neutral wording's digit by digit.
  expect read("text: Pick.\nA. " + each(`{0.5/2}`, `{05}`) + "\nB. \{10}", skill)[3]
    == "Choice B: ten. [2]"
}

test "only an \"and\" by itself, or after a comma, makes two numbers sound like one" {
  expect read(`text: {4}, and {1/2}; {4} or {1/2}; {4} and then {1/2}; {4}, {1/2}`)[1]
    == "four, and the fraction one half; four or one half; four and then one half; four, one half. [2]"
}

test "a time is set apart from a fraction among choices that go digit by digit" {
  skill = "skill s tests decimals\nneutral decimals digit-by-digit"
  expect read(
    "text: Pick \{3:05} and \{1/2}.\nA. \{0.5} and \{1/2}\nB. \{3:05} and \{1/2}",
    skill,
  )[1..]
    == [
      "Pick three oh five and one half. [2]",
      "Choice A: zero point five and one over two. [2]",
      "Choice B: three zero five and the quantity one over two, end quantity. [2]",
    ]
}

test "a fraction is set apart if the phrase for whole numbers hides its decimal" {
  question = `text: {4} and {0.2/3}`
  expect read(question, "skill s tests numbers\nneutral numbers \"it\"")[1]
    == "it and the quantity it over it, end quantity. [2]"
  expect read(question, "skill s tests decimals\nneutral decimals \"it\"")[1]
    == "four and it over three. [2]"
}

test "an expression in the district's grouping phrases doesn't end with a number" {
  chain = `text: {1} and {1/2 + 3} and {1/4}`
  expect read(chain)[1]
    == "one and the fraction one half plus three and the fraction one fourth. [2]"
  expect read(chain, `
    skill s tests /
    neutral / "above"
    say start-group "the group"
    say end-group "end group"
    `)[1]
    == "one and the group one above two, plus three, end group and one above four. [2]"
}

const distances = `
  table: Walks
  |        | Distance ({km}) |
  | Monday | {1.5}           |
  | Friday |                 |
  `

test "a table is read by rows, with or without each cell's heading" {
  expect read(distances)[1..] == [
    "The table's title is: Walks. It has two rows, with these headings: empty; Distance (kilometers). [1]",
    "Row one reads: Monday; Distance (kilometers), one point five. [1]",
    "Row two reads: Friday; Distance (kilometers), empty. [2]",
  ]
  expect read(distances, "tables plain")[2] == "Row one reads: Monday; one point five. [1]"
}

test "a sideways table is read by columns, and a table can be a choice" {
  expect read(
    "text: Pick.\nA.\nsideways table:\n| \{x} | \{1} |\n| \{y} | \{3} |",
    "pause choice 4",
  )[2..]
    == [
      "Choice A: There is a table. It has one column, with these headings: X; Y. [1]",
      "Column one reads: X, one; Y, three. [4]",
    ]
}

test "a reading time counts the words and the pauses" {
  lines = [
    Line { words: "Question twenty-one.", pause: 1 },
    Line { words: "Add X, now.", pause: 3 },
  ]
  expect seconds(lines, 60) == 10
  expect seconds(lines, 100) == 8
  expect seconds([], 100) == 0
}

// What's heard for the text, or none if it's refused.
fn heard_if_accepted(text: Str, more_rules: Str) -> List<Text>? {
  lines = read("text: {text}", more_rules) catch _ { return none }
  speech.heard_words(lines[1])
}

test "an expression that's split at a sign sounds like the whole one, or is refused" {
  topics = each("units", "< > =", "+ -", "+ *", "= +", "negative", "+ - * < = negative")
  skill = "skill s tests {topics}\nneutral {topics} \"sign\""
  signs = ["+", "-", "*", "<", "="]
  (first, second) = (each(signs), each(signs))
  whole = heard_if_accepted("\{2 {first} 3 {second} 4}", skill)
  expect whole is not none
  for form in [`{2} {@} {3 # 4}`, `{2 @ 3} {#} {4}`, `{2} {@} {3} {#} {4}`] {
    split = heard_if_accepted(form.replace("@", first).replace("#", second), skill)
    expect split == whole or (split is none and topics is not "units" | "< > =" | "+ -")
  }

  expect (heard_if_accepted(`{-} {3}`, skill) is none) or not topics.contains("negative")
  expect heard_if_accepted("\{2} ___ \{3}, with \{{first}} \{{second}}", skill) is not none
}

test "quotation marks don't keep two numbers from sounding like one" {
  expect read(`text: The cards say "{4}" and "{2/3}".`)[1]
    == `The cards say "four" and "the fraction two thirds". [2]`
}

// How each question is announced, or none if they're refused.
fn announced(labels: [Str]) -> List<Text>? {
  book = rulebook()
  text = "grade: 4" + labels.map(label => "\nquestion: {label}\nskill: s\ntext: Add.").join("")
  booklet = questions.parse(text, book) catch _ { return none }
  booklet.grades[4].map(question => of(question).stem[0].words)
}

test "two questions are refused just if they'd be announced alike" {
  labels = ["0", "00", "0a", "1", "01", "001", "10", "010", "1a", "01A", "1b"]
  (first, second) = (each(labels), each(labels))
  expect (announced([first, second]) is none) == (announced([first]) == announced([second]))
}

type Height = Int where 2 <= it <= 25
type Width = Int where 2 <= it <= 12

test "each cell of a table is read once, in order and under its heading" (
  height: Height,
  width: Width,
  is_sideways: Bool,
  is_labeled: Bool,
) {
  var text = if is_sideways { "sideways table:" } else { "table:" }
  for row in 0..height {
    text.add("\n|" + List.filled_by(width, column => " \{{100 * row + column}} |").join(""))
  }

  lines = read(text, if is_labeled { "" } else { "tables plain" })[1..]
  (count, size) = if is_sideways { (width, height) } else { (height, width) }
  cells = List.filled_by(count, at => List.filled_by(size, place => {
    numbers.cardinal(if is_sideways { 100 * place + at } else { 100 * at + place })
  }))

  expect lines.size == count
  expect lines[0].contains("It has {numbers.cardinal(count - 1)} ")
  expect lines[0].ends_with("headings: {cells[0].join("; ")}. [1]")
  for at in 1..count {
    entries = List.filled_by(size, place => {
      if is_labeled { "{cells[0][place]}, {cells[at][place]}" } else { cells[at][place] }
    })

    expect lines[at].contains(" {numbers.cardinal(at)} reads: {entries.join("; ")}. [")
  }
}
