// Listens to two expressions with "and" between them. The checks in listener.tests take one
// expression at a time.
import ./helpers { heard, question_of, questions_of, rulebook, rulebook_by_place }
import ./notation
import ./questions { Question }
import ./reading
import ./speech
import ./wording { Speaker }

// The whole number is always 7 and the fraction 2/3, so that one mixed number stands for them all.
const firsts: List<Text> = [
  "7", "-7", "x + 7", "x = 1 - 7", "1 + 5 * 7", "5 - (7)", "5 * (-7)", "1 : 7", "1, 7", "|7|",
  "5|-7|", "|x + 7|", "(7)", "5(x + 7)", "7 ft", "$7", "7%", "7x", "x", "?",
]

// These may end in "seven", but as a part of something else.
const other_endings: List<Text> = [
  "1/7", "x/7", "x/-7", "x/|7|", "1 1/7", "x^7", "x^-7", "1 + x^(-7)", "sqrt(7)", "-cbrt(-7)",
  "|sqrt(7)|", "x/0.7", "x^0.7", "sqrt(0.7)", "x/(3:07)", "(0.7)", "$0.70",
]

// Where the setting has these count as whole numbers, they're treated just as a 7 is.
const decimal_endings: List<Text> = ["0.7", "x + 1.7", "|-0.7|"]
const time_endings: List<Text> = ["3:07", "x = 12:00"]

const seconds: List<Text> = [
  "2/3", "(2)/(3)", "2/3 + x", "2/3 * 5 = x", "(2/3) - 1", "(2/3)xy", "2/3 ft", "2/3 ft 1 in",
  "2/3%", "(2/3)", "(2/3)^2", "(2/3)/5", "-2/3", "1 2/3", "x + 2/3", "sqrt(2/3)", "2", "x/3",
]

// These may begin with "two over three", but not as a fraction of two whole numbers.
const other_beginnings: List<Text> = ["2/3^5"]

// Nor do these, but one phrase for all numbers gives them the words of 2/3.
const decimal_beginnings: List<Text> = ["2/3.5", "0.2/3"]

table Setting      | tests: Str  | lines: Str                                 | decimals_count: Bool | times_count: Bool {
  ordinary         | ""          | ""                                         | false                | false
  over             | ""          | "fractions over\npowers long"              | false                | false
  digits           | "numbers"   | "neutral numbers digit-by-digit"           | false                | true
  hidden_numbers   | "numbers"   | `neutral numbers "it"`                     | true                 | true
  decimal_digits   | "decimals"  | "neutral decimals digit-by-digit"          | false                | false
  hidden_decimals  | "decimals"  | `neutral decimals "it"`                    | true                 | false
  time_digits      | "times"     | "neutral times digit-by-digit"             | false                | true
  hidden_times     | "times"     | `neutral times "it"`                       | false                | true
  fraction_digits  | "fractions" | "neutral fractions digit-by-digit"         | false                | false
  hidden_fractions | "fractions" | `neutral fractions "it"`                   | false                | false
  hidden_bar       | "/"         | `neutral / "above"`                        | false                | false
  hidden_signs     | "+ * ("     | "neutral + * \"sign\"\nneutral ( \"mark\"" | false                | false
}

fn Setting.rules(self) -> Text {
  if @tests.is_empty() { @lines } else { "skill s tests {@tests}\n{@lines}" }
}

fn sound(text: Str) -> Text { " {speech.heard_words(text).join(" ")} " }

// Whether the words of a mixed number would be heard across an "and" between the two.
fn can_be_misheard(question: Question, first: Str, second: Str) -> Bool {
  units = question.voice.rules.units
  before = notation.parse(first, units)
  after = notation.parse(second, units)
  speaker = Speaker(question.voice, [before, after])
  mixed_sound = sound(speaker.say(notation.parse("7 2/3", units)))
  firsts.has(first)
    and seconds.has(second)
    and mixed_sound.contains(" and ")
    and sound("{speaker.say(before)} and {speaker.say(after)}").contains(mixed_sound)
    and not sound(speaker.say(after)).contains(mixed_sound)
}

// Checks a question whose text is "{first}", the joint and "{second}".
fn listen(setting: Setting, question: Question, first: Str, joint: Str, second: Str) {
  counts_as_whole = (setting.decimals_count and decimal_endings.has(first))
    or (setting.times_count and time_endings.has(first))
  is_disguised = setting is :hidden_numbers and decimal_beginnings.has(second)
  is_mixed = can_be_misheard(
    question,
    if counts_as_whole { "7" } else { first },
    if is_disguised { "2/3" } else { second },
  )

  exprs = questions.maths(question.stem).map(math => math.expr)
  speaker = Speaker(question.voice, exprs)
  after = speaker.say(exprs[1])
  ending = if not is_mixed {
    after
  } else if setting.tests is "numbers" | "fractions" | "/" {
    "the quantity {after}, end quantity"
  } else {
    "the fraction {after}"
  }

  expect reading.of(question).stem[1].words == "{speaker.say(exprs[0])}{joint}{ending}."
}

test "words are added between two expressions just where they'd sound like a mixed number" {
  set_time_limit(120s)
  setting = each(Setting.all)
  joint = each(" and ", ", and ")
  book = rulebook(setting.rules())
  var pairs = List<(Text, Text)>()
  for first in firsts + other_endings + decimal_endings + time_endings {
    for second in seconds + other_beginnings + decimal_beginnings { pairs.push((first, second)) }
  }

  all = questions_of(pairs.map(((first, second)) => "text: \{{first}}{joint}\{{second}}"), book)
  for at, (first, second) in pairs { listen(setting, all[at], first, joint, second) }
}

test "no part of a question has two numbers that sound like a mixed number" {
  book = rulebook(each(Setting.all).rules())
  pair = "\{7}{each(" and ", "  And\t", "\u{a0}AND ", ", and ", ",and ", " , And ")}\{2/3}"
  parts = "text: {pair}\n{each("table", "sideways table")}: {pair}\n| {pair} | a |\n| b | {pair} |"
  body = "{parts}\nA. {pair}\n{parts}\nB. \{7 2/3}"
  lines = reading.of(question_of(body, book)).lines().map(line => line.words)
  [.., last] = lines else panic("the question has no lines")
  mixed = sound(last.trim_prefix("Choice B:"))

  // A neutral phrase for the whole mixed number has no "and" in it to mishear.
  expect not (mixed.contains(" and ") and sound(lines[..lines.size - 1].join(" ")).contains(mixed))
}

// This goes by ear alone, with no list of what counts as a whole number.
test "no two values, whatever disguises them, have the very words of a mixed number" {
  set_time_limit(120s)
  book = rulebook(
    "fractions over\n" + each(
      "skill s tests numbers\nneutral numbers digit-by-digit",
      "skill s tests fractions times\nneutral fractions times digit-by-digit",
      "skill s tests numbers\nneutral numbers \"it\"",
      "skill s tests numbers times\nneutral numbers \"it\"\nneutral times digit-by-digit",
      "skill s tests numbers decimals pi ?\nneutral numbers pi ? \"it\"\nneutral decimals \"It\"",
    )
  )

  values = ["7", "307", "0.7", "3:07", "pi", "?", "x"]
  var pairs = List<Text>(), mixed = List<Text>()
  for first in values {
    for top in values {
      for bottom in values {
        pairs.push("text: \{{first}} and \{({top})/({bottom})}")
        if [first, top, bottom].all(value => value.to_int() is not none) {
          mixed.push("text: \{{first} {top}/{bottom}}")
        }
      }
    }
  }

  mixed_sounds = heard(mixed, book)
  for words in heard(pairs, book) { expect not mixed_sounds.has(words) }
}

test "no comma, quotation mark or parenthesis is relied on to keep two numbers apart" {
  book = rulebook(each(Setting.ordinary, :digits, :hidden_numbers).rules())
  var texts = List<Text>()
  for first in [`{7}`, `{7},`, `"{7}"`, `“{7},”`, `'{7}'`, `‘{7}’,`, `(about {7})`] {
    for joint in ["and", "and,", "(and", `"and"`] {
      for second in [`{2/3}`, `"{2/3}"`, `“{2/3}”`, `'{2/3}'`, `‘{2/3}’`] {
        texts.push("text: {first} {joint} {second}")
      }
    }
  }

  mixed = heard([`text: {7 2/3}`], book)[0]
  expect heard(texts, book).count(words => words.contains(mixed)) == 0
}

fn said_by_place(text: Str, lines: Str = "") -> Text {
  heard(["text: {text}"], rulebook_by_place(lines))[0]
}

test "a decimal that's read by place value is set apart from a whole number and \"and\"" {
  expect said_by_place(`{4} and {0.5}`) == "four and the decimal five tenths"
  expect said_by_place(`{4} and {5/10}`) == "four and the fraction five tenths"
  expect said_by_place(`{4} and {1.5}`) == "four and one and five tenths"
  expect said_by_place(`{0.4} and {0.5}`) == "four tenths and five tenths"
  expect said_by_place(`{4} and {0.5000}`) == "four and zero point five zero zero zero"
  expect said_by_place(`{4} and {0.5}`, "skill s tests fractions\nneutral fractions \"it\"")
    == "four and the quantity five tenths end quantity"
  expect said_by_place(`{sqrt(2)} and {3/10}, not {3.1416}`)
    .starts_with("the square root of two and the fraction three tenths")
}

// These may begin with "five tenths", "five hundredths" or "five thousandths".
const place_beginnings: List<Text> = [
  "0.5", ".05", "0.005", "0.5 + x", "0.5xy", "0.5^2", "0.5/3", "(0.5/3)x", "(0.5) - 1",
  "0.5 ft 1 in", "0.5%", "5/10", "5/100 ft", "(5/1000)x", "(0.5)", "(0.5 + x)/2", "-0.5", "1.5",
  "1 5/10", "$0.5", "0.5¢", "$0.05", "sqrt(0.5)", "0.5 + 0.5555", "5/10 + 0.5555",
]

// This goes by ear alone. Times are left out, as "three oh seven" isn't a whole number.
test "words are added just where seven, \"and\" and what follows would sound like a decimal" {
  set_time_limit(120s)
  setting = each(Setting.all)
  book = rulebook_by_place(setting.rules())
  var bodies = List<Text>()
  for first in firsts + ["1/7", "x/7", "x/-7", "1 1/77", "x^7", "y^x + x^-7", "-cbrt(-7)", "1.7"] {
    for second in place_beginnings + seconds { bodies.push("text: \{{first}} and \{{second}}") }
  }

  book_without = rulebook(setting.rules())
  without = questions_of(bodies, book_without)
  for at, question in questions_of(bodies, book) {
    exprs = questions.maths(question.stem).map(math => math.expr)
    speaker = Speaker(question.voice, exprs)
    (before, after) = (sound(speaker.say(exprs[0])), sound(speaker.say(exprs[1])))
    is_seven = before.ends_with(" seven ") and not before.ends_with(" point seven ")
    is_hidden_decimal = setting is :hidden_decimals and before == " it "
    is_decimal = (is_seven or is_hidden_decimal)
      and ["tenths", "hundredths", "thousandths"].any(part => after.starts_with(" five {part} "))
    expect is_added(question) == (is_decimal or is_added(without[at]))
  }
}

fn is_added(question: Question) -> Bool {
  exprs = questions.maths(question.stem).map(math => math.expr)
  speaker = Speaker(question.voice, exprs)
  reading.of(question).stem[1].words != "{speaker.say(exprs[0])} and {speaker.say(exprs[1])}."
}

test "a grade without place value has nothing added for it" {
  book = rulebook(each("", "decimals place-value\ndecimals point"))
  expect heard([`text: {4} and {0.5}`, `text: {sqrt(2)} and {3/10}`], book)
    == ["four and zero point five", "the square root of two and three tenths"]
}
