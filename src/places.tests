// For the tests of what has to be noticed wherever in a question it stands.
import ./concerns
import ./questions
import ./rules

// A question's lines, with @ for a passage. The last has it in several places at once.
pub const all: List<Text> = [
  "text: @",
  "text: Read.\ntext: @\nA. yes\nB. no",
  "table: @\n| a |\n| b |",
  "table:\n| a | @ |\n| b | c |",
  "table:\n| a | b |\n| c | d |\n| e | @ |",
  "sideways table:\n| a | b |\n| c | @ |",
  "text: Pick.\nA. @\nB. no",
  "text: Pick.\nA. yes\nB. no\ntext: @",
  "text: Pick.\nA. yes\nB.\ntable: @\n| a |\n| b |",
  "text: Pick.\nA. yes\nB.\ntable:\n| a |\n| @ |",
  "text: @\ntable:\n| @ |\n| b |\nA. @\nB. no",
]

// What the sheet lists under the advice, for one question whose skill is named s.
pub fn listed(advice: Str, lines: Str, book: rules.Rulebook) -> List<Text> {
  question = questions.parse("grade: 4\nquestion: 1\nskill: s\n{lines}", book).grades[4][0]
  concern =
    concerns.of(question).first_where(concern => concern.kind.advice == advice) else return []
  expect not concern.details.is_empty()
  concern.details
}
