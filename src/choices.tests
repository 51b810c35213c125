// Listens to a question's choices side by side, under every way that a skill can test numbers.
import ./helpers { questions_of, rulebook }
import ./number_skills { Testing, skill_lines }
import ./questions { Question }
import ./reading { Line }
import ./wording { Speaker }

// Each has a 12, which is only "one two" when it's read digit by digit, or else no number at all.
const samples: List<Text> = [
  `{12}`,
  `{12.5}`,
  `{1/12}`,
  `{12 1/2}`,
  `{12.5/x}`,
  `{12/x}`,
  `{(x + 12)/y}`,
  `{12:00}`,
  `{$12.50}`,
  `{12^2}`,
  `{-sqrt(12.5) < 1 ft 12 in}`,
  `{(2 * 12.5%)}`,
  `{x/y}`,
  "neither",
  "Look.\ntable:\n| \{12} |\n| \{12.5} |",
]

const names: List<Text> = ["twel", "half", "squared", "o'clock", "fifty"]

fn each_pair_of_choices() -> List<Text> {
  var bodies = List<Text>()
  for at, first in samples {
    for second in samples[at + 1..] {
      bodies.push("text: Use \{12} or \{1/12}.\nA. {first}\nB. {second}")
    }
  }

  bodies
}

fn words(lines: [Line]) -> Text { lines.map(line => line.words).join(" ") }

// The words for the blocks if the skill alone decided them, with nothing added for the choices.
fn by_skill(question: Question, blocks: [questions.Block]) -> Text {
  exprs = questions.maths(question.blocks()).map(math => math.expr)
  words(reading.block_lines(Speaker(question.voice, exprs), blocks))
}

test "no choice has a number read by name while another is read digit by digit" {
  set_time_limit(120s)
  numbers = each(Testing.all)
  district = skill_lines(:numbers, numbers)
    + skill_lines(:decimals, each(Testing.all))
    + skill_lines(:fractions, each(Testing.all))
    + skill_lines(:times, each(Testing.all))
  book = rulebook(district)
  digits_book =
    rulebook(district + if numbers is :untested { skill_lines(:numbers, :digits) } else { "" })
  with_digits = questions_of(each_pair_of_choices(), digits_book)

  for number, question in questions_of(each_pair_of_choices(), book) {
    read = reading.of(question)
    heard = words(read.choices.flat_map(choice => choice.lines))
    expect not (heard.contains("one two") and names.any(name => heard.contains(name)))

    // Nothing else changes, and a neutral phrase is never lost.
    expect words(read.stem[1..]) == by_skill(question, question.stem)
    has_digits = question.choices.any(choice => by_skill(question, choice.body).contains("one two"))
    model = if has_digits { with_digits[number] } else { question }
    for at, choice in question.choices {
      expect words(read.choices[at].lines)
        == "Choice {choice.label}: {by_skill(model, choice.body)}"
    }
  }
}
