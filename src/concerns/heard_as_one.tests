// Reads the sheet for two expressions whose numbers may run together.
import ../helpers { listed, rulebook, rulebook_by_place }
import ../number_skills
import ../numbers { Nameable }
import ../question_parts
import ../rules { Rulebook }

const advice = "Two numbers may be heard as one. Put a word between them."

fn is_listed(text: Str, book: Rulebook) -> Bool {
  not listed(advice, "text: {text}", book).is_empty()
}

// This goes by arithmetic. The first number's last three digits may count the second one's
// thousands or millions, as "twenty" does before "one thousand".
fn run_together(first: Nameable, second: Nameable) -> Bool {
  both = "{numbers.cardinal(first)} {numbers.cardinal(second)}".replace("-", " ")
  last = first % 1000
  for power in 0..6 {
    n = Nameable.of(first - last + last * Int(1000).pow(power) + second) else continue
    if numbers.cardinal(n).replace("-", " ") == both { return true }
  }

  false
}

fn check_pair(first: Nameable, second: Nameable, book: Rulebook) {
  is_one = run_together(first, second)
  expect is_listed("\{{first}}, \{{second}}", book) == is_one
  expect is_listed("\{{first}} and \{{second}}", book) == (is_one and first % 100 == 0)
}

const samples: List<Nameable> = [
  0, 1, 9, 10, 15, 20, 21, 90, 100, 105, 120, 300, 340, 1000, 1001, 1500, 2300, 20_000, 340_000,
  1_000_000, 1_000_300, 5_000_020, 900_000_000_000_000_000, 777_777_777_777_777_770,
  777_777_777_777_777_777,
]

test "two whole numbers are listed just if their names make one number's" {
  first = each(samples)
  book = rulebook()
  for second in samples { check_pair(first, second, book) }
}

type Digits = Int where 0 <= it < 1000
type Zeros = Int where 0 <= it <= 15

test "that's so of round numbers of any size" (a: Digits, b: Digits, zeros: (Zeros, Zeros)) {
  check_pair(a * Int(10).pow(zeros.0), b * Int(10).pow(zeros.1), rulebook())
}

test "a pair is listed once with its words, wherever in the question it stands" {
  text = `Add {300} and {40}, or {x + 2,000}, {400}, {5 ft}, or {300}, and {40}`
  expect listed(advice, each(question_parts.all).replace("@", text), rulebook()) == [
    `{300} and {40} is "three hundred and forty"`,
    `{x + 2,000}, {400} is "X plus two thousand, four hundred"`,
    `{400}, {5 ft} is "four hundred, five feet"`,
  ]
}

test "only an \"and\" or a comma joins them" {
  for joint in [" and ", " AND ", ", and ", " and, ", " (and ", " and \"", "\u{a0}and\t"] {
    expect is_listed("\{300}{joint}\{40}", rulebook())
    expect not is_listed("\{20}{joint}\{1}", rulebook())
  }

  for joint in [", ", " , ", " ,", ",\t"] { expect is_listed("\{20}{joint}\{1}", rulebook()) }
  for joint in ["; ", ". ", "; and ", ". And ", " or ", ", or ", " and then ", " plus "] {
    expect not is_listed("\{300}{joint}\{40}", rulebook())
  }
}

// Whether the words end with "twenty", and whether they begin with "five".
const firsts: List<(Text, Bool)> = [
  ("-20", true),
  ("x = 20", true),
  ("5 - (-20)", true),
  ("|20|", true),
  ("sqrt(20)", true),
  ("x/20", true),
  ("x^120", true),
  ("3:20", true),
  ("1 : 20", true),
  ("(20)", false),
  ("20 ft", false),
  ("$20", false),
  ("20%", false),
  ("20x", false),
  ("0.20", false),
  ("020", false),
  ("1/20", false),
  ("sqrt(x + 20)", false),
  ("?", false),
]

const seconds: List<(Text, Bool)> = [
  ("5 + x", true),
  ("5x", true),
  ("5^2", true),
  ("5.25", true),
  ("5 ft 1 in", true),
  ("$5", true),
  ("$0.05", true),
  ("5%", true),
  ("5/8", true),
  ("5 1/2", true),
  ("5:30", true),
  ("(5) - 1", true),
  ("-5", false),
  ("(5)", false),
  ("0.5", false),
  (".5", false),
  ("05", false),
  ("x + 5", false),
  ("(5 + x)/2", false),
  ("sqrt(5)", false),
  ("500 ft", false),
]

test "it's the words on each side of the joint that count" {
  (first, ends_with_it) = each(firsts)
  book = rulebook()
  for (second, begins_with_it) in seconds {
    expect is_listed("\{{first}}, \{{second}}", book) == (ends_with_it and begins_with_it)
  }
}

test "words that set a fraction apart keep the numbers apart too" {
  bar = rulebook("skill s tests /\nneutral / \"above\"")
  expect not is_listed(`{300} and {2/3}`, rulebook()) and is_listed(`{300} and {2/x}`, rulebook())
  expect not is_listed(`{7} and {1/20}, {5}`, bar) and is_listed(`{7} or {1/20}, {5}`, bar)
}

test "a number doesn't count if neutral wording hides it, or has it read digit by digit" {
  // These phrases begin and end as numbers do.
  skill = number_skills.each_skill().replace("\"hidden ", "\"one of the ")
  book = rulebook(skill.replace("s\"\n", "s of twenty\"\n"))
  tested = book[4].skills["s"].map(topic => topic.key())
  for (second, kind) in [
    ("5", "numbers"),
    ("5 + 0.5", "numbers"),
    ("5.5", "decimals"),
    ("5.5^2 ft", "decimals"),
    ("$5.50", "decimals"),
    ("5/8", "fractions"),
    ("5 1/2 + x", "fractions"),
    ("5:30", "times"),
  ] {
    expect is_listed("\{20}, \{{second}}", book) == not (tested.has(kind) or tested.has("numbers"))
  }

  for (first, kind) in [("0.5 + 20", "numbers"), ("x/20", "fractions"), ("3:20", "times")] {
    expect is_listed("\{{first}}, \{5}", book) == not (tested.has(kind) or tested.has("numbers"))
  }
}

test "nor do those of choices that go digit by digit to match another" {
  book = rulebook("skill s tests decimals\nneutral decimals digit-by-digit")
  expect listed(advice, "text: \{300} and \{40}\nA. \{20}, \{1}\nB. \{1.5}", book)
    == [`{300} and {40} is "three hundred and forty"`]
}

test "a place-value name counts by the number that begins it" {
  book = rulebook_by_place()
  expect listed(advice, `text: {20}, {0.5} or {300} and {40.5} or {300} and {0.5}`, book) == [
    `{20}, {0.5} is "twenty, five tenths"`,
    `{300} and {40.5} is "three hundred and forty and five tenths"`,
  ]
}
