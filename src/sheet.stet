// Prints a review sheet, and reads it back once a reviewer has edited it. It names the questions'
// skills, so it isn't for proctors.
import unicode
import ./layout
import ./mistakes { Invalid, Mistakes }
import ./questions
import ./rules { Grade }

pub data Sheet {
  notes: List<Text> = [],  // those above the first question
  entries: List<Entry> = [],
}

// One question's part of a sheet.
pub data Entry {
  number: Text,
  skill: Text,  // with what it tests
  script: List<Text> = [],
  boxes: List<Checkbox> = [],
  notes: List<Text> = [],  // each with its #
}

pub data Checkbox { text: Text, details: List<Text> = [], signature: Text? = none }

pub fn Entry.is_signed_off(self) -> Bool { @boxes.all(box => box.signature is not none) }

pub fn Sheet.open_count(self) -> Int {
  // It counts the questions that have an empty box.
  claim result == @entries.count(entry => entry.boxes.any(box => box.signature is none))

  @entries.count(entry => not entry.is_signed_off())
}

// Whether a reviewer sees the same in both, apart from spacing, line breaks, signatures and notes.
pub fn Entry.reads_like(self, other: Entry) -> Bool {
  claim if result { @number == other.number and @boxes.size == other.boxes.size }

  @number == other.number and @boxes.size == other.boxes.size and @parts() == other.parts()
}

// The skill, the whole script and each box.
fn Entry.parts(self) -> List<Text> {
  boxes = @boxes.map(box => ([box.text] + box.details).join(" - "))
  ([@skill, @script.join(" ")] + boxes).map(part => unicode.words(part).join(" "))
}

// `edition` is that of the script which the sheet is about, and `total` counts its questions.
pub fn Sheet.printed(self, title: Str, grade: Grade, edition: Str, total: Size) -> Text {
  is_misleading = unicode.trim(title).starts_with("#") or parse_heading(title) is not none
  layout.heading(
    "REVIEW SHEET",
    if is_misleading { "Title: {title}" } else { title },
    grade,
    edition,
  )
    + "{@open_count()} of {total.with_noun("question", "questions")} to check."
    + " This sheet isn't for proctors or pupils.\n"
    + printed_notes(@notes)
    + @entries.map(entry => entry.printed()).join("")
}

fn Entry.printed(self) -> Text {
  var text = "\nQuestion {@number}: {@skill}\n"
  for line in @script { text.add(item("  >", line, indent: 4)) }
  for box in @boxes {
    text.add(item("  [{box.signature else " "}]", box.text, indent: 6))
    for detail in box.details { text.add(item("      -", detail, indent: 8)) }
  }

  text + printed_notes(@notes)
}

fn printed_notes(notes: [Text]) -> Text { notes.map(note => "{note}\n").join("") }

fn item(marker: Str, text: Str, indent: Size) -> Text {
  var pieces: List<Text> = ["{marker}"]

  // A check may hold a space that an editor would show as a line break, such as U+2028.
  for word in unicode.words(text) {
    // At the start of a line, these would look like a box, a note or a question's heading.
    if word[0] is '[' | '#' or word.starts_with("Question") {
      pieces[pieces.size - 1].add(" {word}")
    } else {
      pieces.push(word)
    }
  }

  layout.wrapped(pieces, " ".repeat(indent))
}

// A box's text begins this many columns after its bracket.
const box_width = 4

const tab_width = 4
const max_signature_letters = 8
const line_ends = ascii_set("\r\n")

// Fails with `Mistakes`. A line break tells nothing once a reviewer may have moved it, so a box's
// details are read as a part of its text.
pub fn parse(text: Str, title: Str) -> Sheet {
  var reader = Reader {}, mistakes = Mistakes {}
  for index, raw in text.replace("\r\n", "\n").split_in(line_ends) {
    (margin, _) = unicode.split_prefix_where(raw, c => c.is_space())
    line = unicode.trim(raw)

    // An earlier version printed even a title that looks like a note or a question's heading bare.
    if line.is_empty() or (index == 1 and line == unicode.trim(title)) { continue }

    indent = margin.char_count() + margin.count("\t") * (tab_width - 1)
    reader.add(line, indent) catch invalid { mistakes.add(index + 1, invalid.message) }
  }

  mistakes.fail_if_any()
  reader.sheet
}

type Reader {
  sheet: Sheet = Sheet {},
  numbers: Set<Text> = Set(),
  box_indent: Int? = none,  // that of the current question's latest box
}

fn Reader.add(edit self, line: Str, indent: Int) {
  // What hangs under a box may have been typed in a question, so it's never a box or a heading.
  is_hanging = @box_indent is some(box_indent) and indent >= box_indent + box_width
  if not is_hanging and parse_heading(line) is some(entry) { return @begin(entry) }

  // A note may hang too, since `item` never begins a line with a question's own #.
  is_note = line.starts_with("#")
  edit entry = @sheet.entries.last() else {
    if is_note { @sheet.notes.push(line) }
    return
  }

  if is_note { return entry.notes.push(line) }
  if indent == 0 {
    fail Invalid {
      message: "expected a question's heading, an indented line or a note that starts with #",
    }
  }

  if not is_hanging and line.starts_with("[") {
    @box_indent = indent
    entry.boxes.push(parse_box(line))
  } else {
    entry.add_words(line)
  }
}

fn Reader.begin(edit self, take entry: Entry) {
  number = entry.number
  @sheet.entries.push(entry)
  @box_indent = none
  if not @numbers.add(questions.number_key(number)) {
    fail Invalid { message: "question {number} is listed twice" }
  }
}

fn Entry.add_words(edit self, line: Str) {
  if edit @boxes.last() is some(box) { return box.text.add(" {line}") }

  // A script has no symbols, so every > in its lines is the sheet's own.
  if line.starts_with(">") or not @script.is_empty() {
    @script.push(line.replace(">", " ").trim())
  } else {
    @skill.add(" {line}")
  }
}

fn parse_heading(line: Str) -> Entry? {
  (label, skill) = line.cut(':')
  ["Question", number] = unicode.words(label) else return none
  if questions.is_question_number(number) {
    Entry { number, skill: (try skill).trim() }
  } else {
    none
  }
}

fn parse_box(line: Str) -> Checkbox {
  refusal = Invalid { message: "a box is empty, or has one to eight letters, as in [JM]" }
  (inside, some(text)) = line.trim_prefix("[").cut(']') else fail refusal
  letters = unicode.nfc(unicode.trim(inside))
  if letters.char_count() > max_signature_letters or not letters.chars.all(unicode.is_letter) {
    fail refusal
  }

  Checkbox { text: text.trim(), signature: if letters.is_empty() { none } else { letters } }
}
