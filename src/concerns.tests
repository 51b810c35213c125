import ./helpers { question_of, rulebook }
import ./units

const district = `
  skill adding
  skill comparing tests < >
  neutral < > "the symbol shown"
  skill rounding tests decimals
  neutral decimals digit-by-digit
  `

fn found(lines: Str, skill: Str = "adding", more_rules: Str = "") -> Text {
  of(question_of(lines, rulebook("{district}\n{more_rules}"), skill))
    .map(concern => (["{concern.kind}"] + concern.details).join(": "))
    .join("; ")
}

test "an ordinary question raises nothing" {
  expect found(`
    text: What is {1/2 + 1/4} of {8 m}, plus {2xy}?
    A. {3/4}
    B. {8 m}
    C. none of these
    `)
    == ""
}

test "each concern about an expression shows how it's read" {
  expect found(`text: {2^(n + 1)}`)
    == `grouping: {2^(n + 1)} is "two to the power of the quantity N plus one, end quantity"`
  expect found(`text: {1/2} or {1/32}`) == `style: {1/2} is "one over two"`
  expect found(`text: {5m} or {5m}`) == `letter_or_unit: {5m} is "five M"`
  expect found(`text: {b h}`) == `letter_or_unit: {b h} is "B hours"`
  expect found(`text: {2tan}`) == `spelled: {2tan} is "two T A N"`
  expect found(`text: {2:10}`) == `time: {2:10} is "two ten"`
  expect found(`text: {05}`) == `digits: {05} is "zero five"`
}

test "words that keep two numbers apart are shown" {
  expect found("text: Add \{4} and \{2/3}.\nA. \{x = 1} and \{1/2 ft}\nB. \{4} and \{2/3}")
    == `set_apart: {4} and {2/3} is "four and the fraction two thirds": `
      + `{x = 1} and {1/2 ft} is "X equals one and the fraction one half foot"`
}

test "neutral wording is reported, and so is its absence" {
  expect found("text: Is \{1} or \{2} larger?", "comparing") == "neutral_unused"
  expect found("text: Pick.\nA. \{<}\nB. \{=}\nC. \{>}", "comparing")
    == `neutral: {<} is "the symbol shown": {>} is "the symbol shown"; `
      + "stand_out: choice A: choice C; alike_choices: choices A, C"
}

// The choices that may stand out, under a skill that has a phrase for each of the topics.
fn standing_out(topics: Str, choices: Str) -> List<Text> {
  book = rulebook("skill s tests {topics}\nneutral {topics} \"it\"")
  of(question_of("text: Pick.\n{choices}", book))
    .filter(concern => concern.kind is :stand_out)
    .flat_map(concern => concern.details)
}

test standing_out {
  "<", "A. \{3 < 2}\nB. \{3 > 2}"           => ["choice A"]
  "< >", "A. \{3 < 2}\nB. \{3 > 2}"         => []
  "=", "A. \{3 < 2}\nB. \{3 > 2}"           => []
  "<", "A. it\nB.\ntable:\n| a |\n| \{<} |" => ["choice B"]
  "units", "A. \{$1.50}\nB. \{2}\nC. \{cm}" => ["choice A", "choice C"]
  "*", "A. \{2x}\nB. \{2sqrt(x)}"           => ["choice B"]
  "decimals", "A. \{1.5 ft}\nB. \{1 ft}"    => ["choice A"]
  "fractions", "A. \{1/2}\nB. \{(x + 1)/2}" => ["choice A"]
}

test "choices that go digit by digit are checked as they're read" {
  expect found("text: Pick \{40}, or one two.\nA. \{1.5}\nB. \{12}\nC. one two", "rounding")
    == `neutral: {1.5} is "one point five": {12} is "one two"; `
      + `echoed_choice: choice B; alike_choices: choices B, C`
  expect found("text: Add \{4} and \{2/3}.\nA. \{1.5}\nB. \{4} and \{2/3}", "rounding")
    == `neutral: {1.5} is "one point five": {2/3} is "two over three"; `
      + `set_apart: {4} and {2/3} is "four and the fraction two thirds": `
      + `{4} and {2/3} is "four and the quantity two over three, end quantity"`
}

test "a choice that reading aloud would match to the question" {
  expect found("text: Which is Forty-two?\nA. \{24}\nB. \{42}") == "echoed_choice: choice B"
  expect found("text: What is \{1/4} called?\nA. one fourth\nB. one half")
    == "echoed_choice: choice A"
}

test "a measure that describes a thing matches a choice in the singular or the plural" {
  choices = "\nA. twelve ounce\nB. twelve ounces\nC. two ounce"
  expect found(`text: Name a {12 oz} can.` + choices) == "echoed_choice: choice A: choice B"
  expect found(`text: Name {12 oz}.` + choices) == "echoed_choice: choice B"
}

test "concerns about the text and the labels" {
  expect found(`text: It is {5} in. long.`) == "inches"
  expect found("text: Use the number lines.") == "picture"
  expect found("table:\n| a |\n| b |") == "table"
  expect found("text: Pick.\n" + each("A. yes B. no", "B. yes\nA. no", "A. yes\nC. no"))
    == "odd_choices"
  expect found("text: Pick.\nF. a\nG. b\nH. c\nJ. d") == ""
}

test "a unit's letter in a heading is asked about" {
  expect found("table:\n| Length (m) |\n| \{5} |")
    == "letter_or_unit: (m) is left as a letter; table"
}

test "an abbreviation where a unit would stand is refused, or goes on the sheet" {
  unit = each(units.standard.keys() + ["in.", "lbs", "hrs", "mins", "ml", "CM", "LBS"])
  for place in [`It is {5} @`, `It is {5}  @ long`, `A {5}-@ rope`, "Length (@)", "( @ )"] {
    raised = found("text: {place.replace("@", unit)}") catch _ { continue }
    expect raised.starts_with("inches") or raised.starts_with("letter_or_unit")
  }
}

test "a word or a name isn't taken for an abbreviation" {
  text = each(
    `On day {5} Min walks`,
    `At {5} Ms. Lee left`,
    `A {3}-D shape`,
    `A {5}-inch nail`,
    `It is {5} inches`,
    "Name the number(s)",
    "Length (in feet)",
    "See part (a)",
    `The {5}'s place`,
  )
  expect found("text: {text}") == ""
}

test "a last choice that's on the line before it is asked about" {
  expect found("text: Pick.\nA. \{1}\nB. \{2}\nC. \{3} D. \{4}") == "odd_choices"
}

test "choices are odd just if a line break between them is lost" {
  labels = each("ABCD", "FGHJ").char_list()
  mark = each(".", ")", ":")
  breaks = ["\n", each("\n", " "), each("\n", "\t"), each("\n", "  ")]
  var text = "text: Pick."
  for at, body in ["Go to A, and stop.", `{2}`, "point D.", `{4}`] {
    text.add("{breaks[at]}{labels[at]}{mark} {body}")
  }

  expect found(text) == if breaks.all(gap => gap == "\n") { "" } else { "odd_choices" }
}

fn by_place(lines: Str) -> Text { found(lines, more_rules: "decimals place-value") }

test "a choice is listed if only place value makes it sound like a part of the question" {
  tenths = `{0.7} and {7/10} are both "seven tenths"`
  (stem, choice, pair) = each(
    ("0.7", "7/10", tenths),
    ("2 7/100", "2.07", `{2.07} and {2 7/100} are both "two and seven hundredths"`),
    ("0.7 m", "7/10 m", tenths),
  )
  lines = "text: Which equals \{{stem}}?\nA. \{7/1000}\nB. \{{choice}}"
  expect by_place(lines) == "echoed_choice: choice B; place_value_pair: {pair}"
  expect found(lines) == ""

  // Here the page shows the match too.
  expect by_place("text: Is \{{stem}} or \{1} more?\nA. \{{stem}}\nB. \{1}") == ""
}

test "each of place value's two boxes is raised where the other isn't" {
  expect by_place("text: Which equals \{0.7}?\nA. \{7} tenths\nB. \{7}")
    == "echoed_choice: choice A"
  expect by_place(`text: Is {0.7 = 7/10}?`)
    == `place_value_pair: {0.7} and {7/10} are both "seven tenths"`
}

test "the other concerns go by the place-value words" {
  expect by_place("text: Pick.\nA. \{0.7}\nB. \{7/10}")
    == `place_value_pair: {0.7} and {7/10} are both "seven tenths"; alike_choices: choices A, B`
  expect by_place("text: Which is seven tenths?\nA. \{0.7}\nB. \{0.07}")
    == "echoed_choice: choice A"
  expect by_place(`text: {3.14} or {3.1416}`) == `style: {3.14} is "three point one four"`
  expect by_place(`text: {3.1416}`) == ""
  expect by_place(`text: {4} and {0.5}`)
    == `set_apart: {4} and {0.5} is "four and the decimal five tenths"`
}
