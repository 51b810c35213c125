// Decides what's on the sheet of delicate questions, and what it keeps of the sheet before.
import ./concerns
import ./questions { Question }
import ./reading
import ./sheet { Checkbox, Entry, Sheet }

spec fn needs_review(question: Question) -> Bool {
  not concerns.of(question).is_empty() or not question.checks.is_empty()
}

pub data Review {
  sheet: Sheet,
  changed_count: Int,  // the questions that have just lost a signature
}

pub fn of(all: [Question], earlier: Sheet) -> Review {
  claim result.sheet.entries.size == all.count(question => needs_review(question))

  by_number = Map.of(earlier.entries, entry => (questions.number_key(entry.number), entry))
  updates = all.filter_map(question => {
    update(try entry_for(question), by_number.get(questions.number_key(question.number)))
  })

  entries = updates.map(updated => updated.entry)
  open = entries.filter(entry => not entry.is_signed_off())
  signed_off = entries.filter(entry => entry.is_signed_off())
  Review {
    sheet: Sheet { notes: earlier.notes, entries: open + signed_off },
    changed_count: updates.count(updated => updated.lost_signatures),
  }
}

data Update { entry: Entry, lost_signatures: Bool = false }

// Gives a blank entry what it keeps of the same question's entry on the earlier sheet.
fn update(blank: Entry, earlier: read Entry?) -> Update {
  before = earlier else return Update { entry: blank }
  var entry = Entry { ..blank, notes: before.notes }
  if before.content() == blank.content() {
    for at, edit box in entry.boxes { box.signature = before.boxes[at].signature }
    return Update { entry }
  }

  signatures = Set.of(before.boxes.filter_map(box => box.signature)).keys()
  if signatures.is_empty() { return Update { entry } }

  entry.notes.push("# Changed since {signatures.join(", ")} signed it.")
  Update { entry, lost_signatures: true }
}

pub fn Review.counts(self) -> Text {
  open_count = @sheet.open_count()
  signed_count = @sheet.entries.size - open_count
  var text = "{open_count} to review"
  if signed_count > 0 { text.add(", {signed_count} signed off") }
  if @changed_count > 0 { text.add(", {@changed_count} changed since signing") }
  text
}

// Returns none if there's nothing to check.
fn entry_for(question: Question) -> Entry? {
  found = concerns.of(question)
  boxes = found.map(concern => Checkbox { text: concern.kind.advice, details: concern.details })
    + question.checks.map(text => Checkbox { text })
  if boxes.is_empty() { return none }

  topics = question.voice.tested.map(topic => topic.key()).join(" ")
  Entry {
    number: question.number,
    skill: question.skill + if topics.is_empty() { "" } else { ", which tests reading {topics}" },
    script: reading.of(question).lines().map(line => line.words),
    boxes,
  }
}
