// Puts measures where they describe a thing and where they don't, and listens to the script.
import ./concerns
import ./mistakes
import ./number_skills
import ./question_parts
import ./helpers { heard, listed, question_of, rulebook }
import ./rules
import ./speech

const packs = `unit pk "pack" "packs of ten"`

// Each measure, and its words when it describes a thing.
const examples: List<(Text, Text)> = [
  ("90°", "ninety degree"),
  ("-5°C", "negative five degree Celsius"),
  ("1 ft", "one foot"),
  ("0.5 m^2", "zero point five square meter"),
  ("3/2 in", "three halves inch"),
  ("3/-2 in", "three over negative two inch"),
  ("2 1/2 lb", "two and one half pound"),
  ("5 ft 3 in", "five foot three inch"),
  ("-2 h 5 min 30 s", "negative two hour five minute thirty second"),
  ("60 km/h", "sixty kilometer per hour"),
  ("3 pk", "three pack"),
  ("$20", "twenty dollar"),
  ("-$20.00", "negative twenty dollar"),
  ("$0.25", "twenty-five cent"),
  ("$2.25", "two dollar and twenty-five cent"),
  ("$3.459", "three point four five nine dollar"),
  ("75¢", "seventy-five cent"),
]

const not_measures: List<Text> = [
  "3", "5%", "ft", "x ft", "? ft", "2x ft", "x/2 ft", "9pi ft", "10^3 ft", "(1 + 2) ft", "(3 ft)",
  "|-3 ft|", "3 ft + 4 ft", "x = 3 ft", "2 * $3", "3 ft, 4 ft", "5 ft 3x in", "2x ft 3 in",
]

// Passages, with # for the expression.
const describing_places: List<Text> = [
  "a # box",
  "See an # box",
  "See a  \t\u{a0}# box",
  "See (a # box)",
  `See "a # box"`,
  "See—a #",
  "A # box",
  "An # box",
  "AN # box",
  "Go. A # box",
  "Why? An # box",
  "Go!  A #",
  `See {1}. A #`,
  "# angle",
  "two # Angles",
  "the #  rotation.",
  "# ROTATIONS",
  "one # bill, now",
  "# bills",
  "# coin",
  "# coins?",
  `{1} or # coins or {2}`,
  `a {1 m} by # box`,
  `A {1 m}  By {1 m} by #`,
]

const other_places: List<Text> = [
  "#",
  "two # boxes",
  "Turn Figure A # left",
  "See An # box",
  "Go, A # box",
  "Go: A # box",
  `{1} A # box`,
  "Give Ana #",
  "Give Zoëa #",
  "Dan #",
  "a big # box",
  "a, # box",
  `a "#" box`,
  "# a box",
  "# anglers",
  "# billboards",
  "# coiné",
  "#, angle",
  "#. Bill",
  "#-angle",
  "# right angle",
  "by # box",
  `{1 m} by # box`,
  `a {1} by # box`,
  `a {x m} by # box`,
  `a {1 m} or # box`,
  `a {1 m} box by #`,
  `a {1 m}, by #`,
  `# by {1 m} coin`,
  `{1 m} coin by #`,
]

fn filled(bodies: [Text], math: Str) -> List<Text> {
  bodies.map(body => body.replace("#", "\{{math}}"))
}

// The words of an expression that's a text by itself.
fn own_words(math: Str, book: rules.Rulebook) -> Text { heard(["text: \{{math}}"], book)[0] }

// Checks that the expression has these words in each passage, and that nothing else changes.
fn check_words(place: Str, passages: [Text], math: Str, words: Str, book: rules.Rulebook) {
  bodies = passages.map(text => place.replace("@", text))
  sound = speech.heard_words(words).join(" ")
  expected = heard(filled(bodies, "?"), book).map(text => text.replace("blank", sound))
  expect heard(filled(bodies, math), book) == expected
}

test "a measure is singular just where it describes a thing, in every part of a question" {
  book = rulebook(packs)
  place = each(question_parts.all)
  for (math, singular) in examples {
    check_words(place, describing_places, math, singular, book)
    check_words(place, other_places, math, own_words(math, book), book)
  }

  for math in not_measures {
    check_words(place, describing_places, math, own_words(math, book), book)
  }
}

test "a label, a heading or the line before has no say in it" {
  body = each("text: Pick.\nA. #\nB. no", "text: a\ntext: #\ntext: bill", "table: a\n| a |\n| # |")
  expect heard(filled([body], "3 ft"), rulebook())[0].contains("three feet")
}

// The words with every unit in the singular.
fn in_singular(words: Str, book: rules.Rulebook) -> Text {
  var text = "{words} "
  for _, name in book[4].units {
    text = text.replace(" {name.plural.lower_ascii()} ", " {name.singular.lower_ascii()} ")
  }

  text.trim_end()
}

test "only its units change, whether its numbers are named, hidden or read digit by digit" {
  book = rulebook(number_skills.each_skill() + packs)

  // The decimal may have the other choice read digit by digit too.
  bodies = filled(["text: @ #", "text: Pick.\nA. \{0.5}\nB. @ #"], each(examples).0)
  after_a = heard(bodies.map(body => body.replace("@", "take a")), book)
  after_the = heard(bodies.map(body => body.replace("@", "take the")), book)
  expect after_a == after_the.map(words => in_singular(words, book).replace("take the", "take a"))
}

test "a unit that's tested keeps its neutral wording" {
  book = rulebook("skill s tests units\nneutral units \"the units shown\"\n{packs}")
  for (math, _) in examples {
    check_words("text: @", describing_places, math, own_words(math, book), book)
  }
}

test "a unit tells nothing about a hidden number, wherever it stands" {
  (topic, amounts) = each(
    ("numbers", ["1", "0", "2", "01", "1.0", "2.25"][..]),
    ("decimals", ["1.0", "1.01", "0.25", "2.00"][..]),
    ("fractions", ["1/2", "3/2", "1/1", "1/-2", "(-1)/2", "0.5/2", "1 1/2"][..]),
  )
  book = rulebook("skill s tests {topic}\nneutral {topic} \"it\"")
  for form in ["@ ft", "-@ ft", "@ ft 1 in", "@ $"] {
    bodies = (describing_places + other_places).map(text => "text: {text}")
    sounds = amounts.map(amount => heard(filled(bodies, form.replace("@", amount)), book))
    expect sounds.all(sound => sound == sounds[0])
  }
}

type RunSize = Int where 1 <= it <= 3

// Each item is a run of measures that "by" joins: whether "a" begins it, and how many it has.
test "in a long text, each run of measures goes by its own first word" (
  runs: List<(Bool, RunSize)>,
) {
  var text = "text: Go", expected = "go"
  for (has_article, size) in runs {
    start = if has_article { " a " } else { " two " }
    text.add(start + List.filled(size, "\{3 ft}").join(" by "))
    words = if has_article { "three foot" } else { "three feet" }
    expected.add(start + List.filled(size, "{words}").join(" by "))
  }

  expect heard([text], rulebook()) == [expected]
}

test "the sheet quotes an expression's own words" {
  book = rulebook("skill s tests decimals\nneutral decimals digit-by-digit")
  text = `text: See a {2.5 ft} box, {300} and {40°} angles, or {4} and {3/2 in} coins.`
  expect heard([text], book) == [
    "see a two point five foot box three hundred and forty degree angles "
      + "or four and the fraction three halves inch coins",
  ]
  expect concerns.of(question_of(text, book)).flat_map(concern => concern.details) == [
    `{2.5 ft} is "two point five feet"`,
    `{4} and {3/2 in} is "four and the fraction three halves inches"`,
    `{300} and {40°} is "three hundred and forty degrees"`,
  ]
}

test "a singular that a phrase for all numbers lets through has to be told apart too" {
  book = rulebook(`
    skill s tests numbers
    neutral numbers "it"
    unit u "squared" "squares"
    `)
  harmless: List<Text> = [`text: Take {3 u}.`, `text: Take a {3 ft} box.`]
  expect heard(harmless, book) == ["take it squares", "take a it foot box"]

  body = each(question_parts.all).replace("@", each(`a {3 u} box`, `{-1 ft 3 u} coins`))
  message = `the rules give "squared" two meanings`
  expect heard([body], book) fails mistakes.Mistakes {
    all: [mistakes.Mistake { line: 2, message }],
  }

  expect heard(harmless + [body], book) fails mistakes.Mistakes { .. }
}

test "a capital article only counts with nothing but spaces between it and a sentence's start" {
  passages: List<Text> = [`"A # turn"`, "(A # turn)", `Say "Go." A # turn`]
  check_words("text: @", passages, "90°", "ninety degrees", rulebook())
}

test "two numbers are heard as one by the words of the script" {
  book = rulebook("unit pk \"pack of twenty\" \"packs\"")
  advice = concerns.Kind.heard_as_one.advice
  expect listed(advice, `text: Take a {3 pk}, {1}`, book).size == 1
  expect listed(advice, `text: Take {3 pk}, {1}`, book) == []
}
