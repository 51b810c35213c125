// Lays out the sheet of delicate questions. It names their skills, so it isn't for proctors.
import ./concerns
import ./layout
import ./questions { Question }
import ./rules { Grade }

pub data Sheet { text: Text, question_count: Int }

// `edition` is that of the script which the sheet is about.
pub fn of(title: Str, grade: Grade, all: [Question], edition: Str) -> Sheet {
  claim result.question_count == all.count(question => not concerns.of(question).is_empty())

  var body = "", question_count = 0
  for question in all {
    found = concerns.of(question)
    if found.is_empty() { continue }

    question_count += 1
    topics = question.voice.tested.map(topic => topic.key()).join(" ")
    body.add("\nQuestion {question.number}: {question.skill}")
    body.add(if topics.is_empty() { "\n" } else { ", which tests reading {topics}\n" })
    for concern in found {
      body.add(item("  [ ]", concern.kind.advice))
      for detail in concern.details { body.add(item("      -", detail)) }
    }
  }

  summary = "{question_count} of {all.size.with_noun("question", "questions")} to check."
  text = layout.heading("REVIEW SHEET", title, grade, edition)
    + "{summary} This sheet isn't for proctors or pupils.\n{body}"
  Sheet { text, question_count }
}

fn item(marker: Str, text: Str) -> Text {
  layout.wrapped(["{marker}"] + layout.words(text), indent: " ".repeat(marker.size + 1))
}
