// Listens to two expressions with "and" between them. The checks in listener.tests take one
// expression at a time.
import ./notation
import ./questions { Question }
import ./reading
import ./rules
import ./speech
import ./wording { Speaker }

// The whole number is always 7 and the fraction 2/3, so that one mixed number stands for them all.
const firsts: List<Text> = [
  "7", "-7", "x + 7", "x = 1 - 7", "1 + 5 * 7", "5 - (7)", "5 * (-7)", "1 : 7", "1, 7", "|7|",
  "5|-7|", "|x + 7|", "(7)", "5(x + 7)", "7 ft", "$7", "7%", "7x", "x", "?",
]

// These may end in "seven", but as a part of something else.
const other_endings: List<Text> = [
  "1/7", "x/7", "x/-7", "x/|7|", "1 1/7", "x^7", "x^-7", "1 + x^(-7)", "sqrt(7)", "-cbrt(-7)",
  "|sqrt(7)|", "0.7", "x + 1.7", "3:07",
]

const seconds: List<Text> = [
  "2/3", "(2)/(3)", "2/3 + x", "2/3 * 5 = x", "(2/3) - 1", "(2/3)xy", "2/3 ft", "2/3 ft 1 in",
  "2/3%", "(2/3)", "(2/3)^2", "(2/3)/5", "-2/3", "1 2/3", "x + 2/3", "sqrt(2/3)", "2", "x/3",
]

// These may begin with "two over three", but not as a fraction of two whole numbers.
const other_beginnings: List<Text> = ["2/3.5", "2/3^5", "0.2/3"]

table Setting      | lines: Str {
  ordinary         | ""
  over             | "fractions over\npowers long"
  digits           | "skill s tests numbers\nneutral numbers digit-by-digit"
  hidden_numbers   | "skill s tests numbers\nneutral numbers \"it\""
  fraction_digits  | "skill s tests fractions\nneutral fractions digit-by-digit"
  hidden_fractions | "skill s tests fractions\nneutral fractions \"it\""
  hidden_bar       | "skill s tests /\nneutral / \"above\""
  hidden_signs     | "skill s tests + * (\nneutral + * \"sign\"\nneutral ( \"mark\""
}

fn sound(text: Str) -> Text { " {speech.heard_words(text).join(" ")} " }

// Checks a passage that has "{first} and {second}", given all that's said for it.
fn listen(question: Question, first: Str, second: Str, words: Str) {
  units = question.voice.rules.units
  before = notation.parse(first, units)
  after = notation.parse(second, units)
  speaker = Speaker(question.voice, [before, after])
  plain = "{speaker.say(before)} and {speaker.say(after)}"
  mixed_sound = sound(speaker.say(notation.parse("7 2/3", units)))

  // The mixed number has to be heard across the "and" between them.
  can_be_misheard = firsts.has(first)
    and seconds.has(second)
    and mixed_sound.contains(" and ")
    and sound(plain).contains(mixed_sound)
    and not sound(speaker.say(after)).contains(mixed_sound)

  if not can_be_misheard {
    expect words.contains(plain)
  } else if question.voice.tested.any(topic => topic is :number(_) | :symbol(:over)) {
    expect words.contains(
      "{speaker.say(before)} and the quantity {speaker.say(after)}, end quantity"
    )
  } else {
    expect words.contains("{speaker.say(before)} and the fraction {speaker.say(after)}")
  }
}

test "words are added between two expressions just where they'd sound like a mixed number" {
  set_time_limit(120s)
  book = rules.parse("grade 4\nskill s\n{each(Setting.all).lines}")
  var text = "grade: 4", pairs = List<(Text, Text)>()
  for first in firsts + other_endings {
    for second in seconds + other_beginnings {
      pairs.push((first, second))
      text.add("\nquestion: {pairs.size}\nskill: s\ntext: \{{first}} and \{{second}}")
    }
  }

  all = questions.parse(text, book).grades[4]
  for at, (first, second) in pairs {
    listen(all[at], first, second, reading.of(all[at]).stem[1].words)
  }
}

test "no part of a question has two numbers that sound like a mixed number" {
  book = rules.parse("grade 4\nskill s\n{each(Setting.all).lines}")
  pair = "\{7}{each(" and ", "  And\t", "\u{a0}AND ")}\{2/3}"
  parts = "text: {pair}\n{each("table", "sideways table")}: {pair}\n| {pair} | a |\n| b | {pair} |"
  text = "grade: 4\nquestion: 1\nskill: s\n{parts}\nA. {pair}\n{parts}\nB. \{7 2/3}"
  lines = reading.of(questions.parse(text, book).grades[4][0]).lines().map(line => line.words)
  [.., last] = lines else panic("the question has no lines")
  mixed = sound(last.trim_prefix("Choice B:"))

  // A neutral phrase for the whole mixed number has no "and" in it to mishear.
  expect not (mixed.contains(" and ") and sound(lines[..lines.size - 1].join(" ")).contains(mixed))
}
