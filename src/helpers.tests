// What many tests share. Unless a test says otherwise, its questions are in grade 4, and their
// skill is named s.
import ./concerns
import ./notation
import ./questions { Question }
import ./reading
import ./rules { Rulebook }
import ./speech
import ./voice { Voice }
import ./wording { Speaker }

// The rules of a grade that has that skill, which tests nothing unless the lines say so.
pub fn rulebook(lines: Str = "") -> Rulebook { rules.parse("grade 4\nskill s\n{lines}") }

pub fn rulebook_by_place(lines: Str = "") -> Rulebook { rulebook("decimals place-value\n{lines}") }

// A questions file with a question for each body, numbered from 1. The first body begins at line 4.
pub fn file_of(bodies: [Text], skill: Str = "s", grade: Int = 4) -> Text {
  var file = "grade: {grade}\n"
  for at, body in bodies { file.add("question: {at + 1}\nskill: {skill}\n{body}\n") }
  file
}

pub fn questions_of(bodies: [Text], book: Rulebook) -> List<Question> {
  questions.parse(file_of(bodies), book).grades[4]
}

pub fn question_of(body: Str, book: Rulebook, skill: Str = "s") -> Question {
  questions.parse(file_of([body], skill), book).grades[4][0]
}

// The words that a pupil hears for an expression by itself.
pub fn heard_alone(voice: Voice, source: Str) -> List<Text> {
  expr = notation.parse(source, voice.rules.units)
  speech.heard_words(Speaker(voice, [expr]).say(expr))
}

// What a pupil hears for each body's question after its number, with a space between the words.
pub fn heard(bodies: [Text], book: Rulebook) -> List<Text> {
  questions_of(bodies, book).map(question => {
    words = reading.of(question).lines()[1..].map(line => line.words).join(" ")
    speech.heard_words(words).join(" ")
  })
}

// What the sheet lists under the advice, for one question.
pub fn listed(advice: Str, body: Str, book: Rulebook) -> List<Text> {
  found = concerns.of(question_of(body, book))
  concern = found.first_where(concern => concern.kind.advice == advice) else return []
  expect not concern.details.is_empty()
  concern.details
}
