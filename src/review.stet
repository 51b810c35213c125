// Decides what's on the sheet of delicate questions.
import ./concerns
import ./questions { Question }
import ./reading
import ./sheet { Checkbox, Entry, Sheet }

spec fn needs_review(question: Question) -> Bool {
  not concerns.of(question).is_empty() or not question.checks.is_empty()
}

pub fn of(all: [Question]) -> Sheet {
  claim result.entries.size == all.count(question => needs_review(question))

  Sheet { entries: all.filter_map(question => entry_for(question)) }
}

// Returns none if there's nothing to check.
fn entry_for(question: Question) -> Entry? {
  found = concerns.of(question)
  boxes = found.map(concern => Checkbox { text: concern.kind.advice, details: concern.details })
    + question.checks.map(text => Checkbox { text })
  if boxes.is_empty() { return none }

  topics = question.voice.tested.map(topic => topic.key()).join(" ")
  Entry {
    number: question.number,
    skill: question.skill + if topics.is_empty() { "" } else { ", which tests reading {topics}" },
    script: reading.of(question).lines().map(line => line.words),
    boxes,
  }
}
