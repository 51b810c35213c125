// The text of a review sheet. It names the questions' skills, so it isn't for proctors.
import unicode
import ./layout
import ./rules { Grade }

pub data Sheet { entries: List<Entry> = [] }

// One question's part of a sheet.
pub data Entry {
  number: Text,
  skill: Text,  // with what it tests
  script: List<Text> = [],
  boxes: List<Checkbox> = [],
}

pub data Checkbox { text: Text, details: List<Text> = [] }

// `edition` is that of the script which the sheet is about, and `total` counts its questions.
pub fn Sheet.printed(self, title: Str, grade: Grade, edition: Str, total: Size) -> Text {
  layout.heading("REVIEW SHEET", title, grade, edition)
    + "{@entries.size} of {total.with_noun("question", "questions")} to check."
    + " This sheet isn't for proctors or pupils.\n"
    + @entries.map(entry => entry.printed()).join("")
}

fn Entry.printed(self) -> Text {
  var text = "\nQuestion {@number}: {@skill}\n"
  for line in @script { text.add(item("  >", line)) }
  for box in @boxes {
    text.add(item("  [ ]", box.text))
    for detail in box.details { text.add(item("      -", detail)) }
  }

  text
}

fn item(marker: Str, text: Str) -> Text {
  // A check may hold a space that an editor would show as a line break, such as U+2028.
  words = unicode.words(text).map(word => "{word}")
  layout.wrapped(["{marker}"] + words, indent: " ".repeat(marker.size + 1))
}
