// Checks the finished script as a proctor would see it, on generated questions.
import ./helpers

const district = `
  pace 70
  skill hidden-skill-one
  skill hidden-skill-two tests numbers <
  neutral numbers "the value shown"
  neutral < "the sign shown"
  `

table Sample      | source: Str {
  simple_fraction | `{3/4}`
  mixed           | `{2 1/4 in}`
  odd_fraction    | `{3/64}`
  letters         | `{(x + 3)/y}`
  square          | `{x^2}`
  fifth_power     | `{3^5}`
  any_power       | `{3^(n - 1)}`
  price           | `{$3.25}`
  comparison      | `{3 < 3.5}`
  time            | `at {3:05}`
  prose           | "none of these"
}

type Choices = List<(Sample, Int)> where it.size <= 6

// The choices are labeled in the order of their numbers, which needn't be the printed one.
fn labels_of(choices: Choices) -> List<Text> {
  ranked = List.filled_by(choices.size, at => at).sorted_by(at => choices[at].1)
  ranked.map(rank => "ABCDEF"[rank..rank + 1].upper_ascii())
}

fn script_for(skill: Str, choices: Choices) -> Script {
  var text = "text: Pick."
  for at, label in labels_of(choices) { text.add("\n{label}. {choices[at].0.source}") }
  book = helpers.rulebook(district)
  of("", 4, [helpers.question_of(text, book, skill)])
}

// What's said from the first question on: all that isn't in brackets.
fn spoken(script: Script) -> Text {
  body = script.text.cut_text("[Question").1 else panic("the script has no question")
  body.split(']').list()[1..].map(part => part.cut('[').0).join(" ").words().list().join(" ")
}

test "each choice is read once, in printed order and in one style" (choices: Choices) {
  words = spoken(script_for("hidden-skill-one", choices))
  parts = words.split_text("Choice ")[1..]
  expect parts.map(part => part[..1].upper_ascii()) == labels_of(choices)
  for at, part in parts {
    expect part.contains("none of these") == (choices[at].0 is :prose)
    expect part.contains("dollars") == (choices[at].0 is :price)
  }

  expect not (words.contains("fourth") and words.contains("over"))
  expect ["squared", " power.", "power of"].count(style => words.contains(style)) <= 1
}

test "a script has only words to say, and doesn't name the skill" (choices: Choices) {
  script = script_for(each("hidden-skill-one", "hidden-skill-two"), choices)
  expect spoken(script).bytes.all(byte => byte.is_letter() or byte is ' ' | ',' | '.' | ':' | '-')
  expect not script.text.contains("skill")
}

test "a script says nothing of the numbers and the sign that are tested" (choices: Choices) {
  words = spoken(script_for("hidden-skill-two", choices)).trim_prefix("Question one.")
  for giveaway in [" one", "two", "three", "four", "five", "fifth", "squared", "less"] {
    expect not words.contains(giveaway)
  }

  expect words.count("the sign shown") == choices.count(choice => choice.0 is :comparison)
}

test "the reading time is that of the words and pauses on the page" (choices: Choices) {
  script = script_for("hidden-skill-one", choices)
  words = spoken(script).replace("-", " ").words().count()
  pauses = script.text.count("[pause 1 s]") + 2 * script.text.count("[pause 2 s]")
  expect pauses == 3 + 2 * choices.size
  expect script.seconds == pauses + (words * 60 + 69) / 70
}
