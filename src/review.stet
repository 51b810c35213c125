// Decides what's on the sheet of delicate questions, and what it keeps of the sheet before.
import ./concerns
import ./questions { Question }
import ./reading
import ./sheet { Checkbox, Entry, Sheet }

pub data Review {
  sheet: Sheet,
  changed_count: Int,  // the questions that have just lost a signature
}

spec fn needs_review(question: Question) -> Bool {
  not concerns.of(question).is_empty() or not question.checks.is_empty()
}

// Whether the question has nothing to check, or the sheet has its entry with every box signed.
pub spec fn is_cleared(question: Question, earlier: Sheet) -> Bool {
  opaque

  not needs_review(question)
    or (entry_for(question) is some(blank) and any seen in earlier.entries {
      seen.reads_like(blank) and every box in seen.boxes { box.signature is not none }
    })
}

// Whether the two differ in nothing but signatures and notes.
spec fn shows(entry: Entry, blank: Entry) -> Bool {
  (entry.number, entry.skill, entry.script) == (blank.number, blank.skill, blank.script)
    and entry.boxes.size == blank.boxes.size
    and every at, box in entry.boxes {
      box.text == blank.boxes[at].text and box.details == blank.boxes[at].details
    }
}

spec fn has_signatures_of(entry: Entry, other: Entry) -> Bool {
  entry.boxes.size == other.boxes.size
    and every at, box in entry.boxes { box.signature == other.boxes[at].signature }
}

spec fn is_unsigned(entry: Entry) -> Bool {
  every box in entry.boxes { box.signature is none }
}

spec fn lists_each_once(earlier: Sheet) -> Bool {
  earlier.entries.all_distinct(entry => questions.number_key(entry.number))
}

// Whether the entry is the question's, and has what it should of the earlier sheet.
spec fn is_carried_over(entry: Entry, question: Question, earlier: Sheet) -> Bool {
  entry_for(question) is some(blank)
    and shows(entry, blank)
    // A signature only covers what was in front of the reviewer who gave it.
    and (is_unsigned(entry)
      or any seen in earlier.entries { seen.reads_like(blank) and has_signatures_of(entry, seen) })
    // An unchanged question loses no signature, and no question on the sheet loses a note.
    and (not lists_each_once(earlier) or every seen in earlier.entries {
      (not seen.reads_like(blank) or (has_signatures_of(entry, seen) and entry.notes == seen.notes))
        and (questions.number_key(seen.number) != questions.number_key(question.number)
          or entry.notes.starts_with(seen.notes))
    })
}

pub fn of(all: [Question], earlier: Sheet) -> Review {
  // The sheet has the questions that need review, and no others.
  claim result.sheet.entries.size == all.count(question => needs_review(question))
  claim every question in all {
    if needs_review(question) {
      any entry in result.sheet.entries { is_carried_over(entry, question, earlier) }
    }
  }

  claim every entry in result.sheet.entries {
    any question in all { is_carried_over(entry, question, earlier) }
  }

  claim result.sheet.notes == earlier.notes

  // A sheet with no empty box has passed over no question.
  claim if every entry in result.sheet.entries { entry.is_signed_off() } {
    every question in all { is_cleared(question, earlier) }
  } by {
    prove every question in all { is_cleared(question, earlier) } by {
      signed_entry_clears(result.sheet.entries, question, earlier)
    }
  }

  by_number = Map.of(earlier.entries, entry => (questions.number_key(entry.number), entry))
  var entries = List<Entry>(), changed_count = 0
  for at, question in all {
    invariant entries.size == all[..at].count(done => needs_review(done))
    invariant every done in all[..at] {
      if needs_review(done) {
        any entry in entries { is_carried_over(entry, done, earlier) }
      }
    }

    invariant every entry in entries {
      any done in all { is_carried_over(entry, done, earlier) }
    }

    blank = entry_for(question) else continue
    updated = update(blank, by_number.get(questions.number_key(question.number)))
    prove is_carried_over(updated.entry, question, earlier)
    changed_count += Int(updated.lost_signatures)
    entries.push(updated.entry)
  }

  Review { sheet: Sheet { notes: earlier.notes, entries: open_first(entries) }, changed_count }
}

proof fn signed_entry_clears(entries: [Entry], question: Question, earlier: Sheet) {
  require not needs_review(question)
    or any entry in entries { is_carried_over(entry, question, earlier) }
  require every entry in entries { entry.is_signed_off() }
  claim is_cleared(question, earlier)

  if not needs_review(question) { return }
  prove entry_for(question) is some(blank) and blank.boxes.size > 0
}

fn open_first(entries: [Entry]) -> List<Entry> {
  claim result.size == entries.size
  claim every entry: Entry { result.has(entry) == entries.has(entry) }

  entries.filter(entry => not entry.is_signed_off())
    + entries.filter(entry => entry.is_signed_off())
}

data Update { entry: Entry, lost_signatures: Bool = false }

// Gives a blank entry what it keeps of the same question's entry on the earlier sheet.
fn update(blank: Entry, earlier: read Entry?) -> Update {
  proved require is_unsigned(blank) and blank.notes.is_empty()
  claim shows(result.entry, blank)
  claim match earlier {
    some(seen) if seen.reads_like(blank) => has_signatures_of(result.entry, seen)
      and result.entry.notes == seen.notes
      and not result.lost_signatures
    some(seen) => is_unsigned(result.entry)
      and result.lost_signatures == not is_unsigned(seen)
      and result.entry.notes.starts_with(seen.notes)
      and result.entry.notes.size == seen.notes.size + Int(result.lost_signatures)
    none => result.entry == blank and not result.lost_signatures
  }

  before = earlier else return Update { entry: blank }
  var entry = Entry { ..blank, notes: before.notes }
  if before.reads_like(blank) {
    for at, edit box in entry.boxes { box.signature = before.boxes[at].signature }
    return Update { entry }
  }

  signatures = Set.of(before.boxes.filter_map(box => box.signature)).keys()
  if signatures.is_empty() { return Update { entry } }

  entry.notes.push("# Changed since {signatures.join(", ")} signed it.")
  Update { entry, lost_signatures: true }
}

pub fn Review.counts(self) -> Text {
  open_count = @sheet.open_count()
  signed_count = @sheet.entries.size - open_count
  var text = "{open_count} to review"
  if signed_count > 0 { text.add(", {signed_count} signed off") }
  if @changed_count > 0 { text.add(", {@changed_count} changed since signing") }
  text
}

// Returns none if there's nothing to check.
fn entry_for(question: Question) -> Entry? {
  claim (result is not none) == needs_review(question)
  claim if result is some(blank) {
    is_unsigned(blank)
      and blank.number == question.number
      and blank.notes.is_empty()
      and blank.boxes.size == concerns.of(question).size + question.checks.size
      and blank.script == reading.of(question).lines().map(line => line.words)
  }

  // Each concern has its box, and then each check.
  claim if result is some(blank) {
    raised = concerns.of(question)
    every at, box in blank.boxes {
      if at < raised.size {
        box.text == raised[at].kind.advice and box.details == raised[at].details
      } else {
        box.text == question.checks[at - raised.size]
      }
    }
  }

  found = concerns.of(question)
  boxes = found.map(concern => Checkbox { text: concern.kind.advice, details: concern.details })
    + question.checks.map(text => Checkbox { text })
  if boxes.is_empty() { return none }

  topics = question.voice.tested.map(topic => topic.key()).join(" ")
  Entry {
    number: question.number,
    skill: question.skill + if topics.is_empty() { "" } else { ", which tests reading {topics}" },
    script: reading.of(question).lines().map(line => line.words),
    boxes,
  }
}
