// Lays out the script that a proctor holds. It never names a question's skill.
import crc
import ./layout
import ./questions { Question }
import ./reading { Line }
import ./rules { Grade }

// The edition changes with the words, so that proctors can check that they hold the same script.
pub data Script { text: Text, edition: Text, seconds: Int }

const instructions = "Say the words exactly as they are written, and nothing that is in [brackets]."
  + " A capital letter by itself is the name of that letter. Give every choice the same tone."

const ending = "\n[End of script]\n"

pub fn of(title: Str, grade: Grade, all: [Question], is_final: Bool = false) -> Script {
  // Each question is on the page once and in order, and the total time is the sum of theirs.
  claim result.text
    == cover(title, grade, all.size, result.edition, result.seconds, is_final)
      + all.map(question => entry_for(question).text).join("")
      + ending
  claim result.seconds == all.sum(question => entry_for(question).seconds)

  entries = all.map(question => entry_for(question))
  body = entries.map(entry => entry.text).join("")
  seconds = entries.sum(entry => entry.seconds)
  edition = Int(crc.crc32(0, body)).hex(8)
  opening = cover(title, grade, all.size, edition, seconds, is_final)
  Script { text: opening + body + ending, edition, seconds }
}

fn cover(
  title: Str,
  grade: Grade,
  count: Size,
  edition: Str,
  seconds: Int,
  is_final: Bool,
) -> Text {
  summary =
    "{count.with_noun("question", "questions")}, about {layout.duration(seconds)} of reading."
  kind = if is_final { "FINAL READ-ALOUD SCRIPT" } else { "READ-ALOUD SCRIPT" }
  layout.heading(kind, title, grade, edition)
    + "{summary}\n\n{layout.wrapped(layout.words(instructions), indent: "")}"
}

// One question's part of the script.
data Entry { text: Text, seconds: Int }

fn entry_for(question: Question) -> Entry {
  // It has each line of the stem and then of each choice, once and in order, and the time for them.
  spec read = reading.of(question)
  claim read.lines() == read.stem + read.choices.flat_map(choice => choice.lines)
  claim result.text
    == label(question, result.seconds) + read.lines().map(line => printed(line)).join("")
  claim result.seconds == reading.seconds(read.lines(), question.voice.rules.pace)

  lines = reading.of(question).lines()
  seconds = reading.seconds(lines, question.voice.rules.pace)
  Entry { text: label(question, seconds) + lines.map(line => printed(line)).join(""), seconds }
}

fn label(question: Question, seconds: Int) -> Text {
  "\n[Question {question.number}: about {layout.duration(seconds)}]\n"
}

fn printed(line: Line) -> Text {
  // It has the line's words and then its pause, with nothing else.
  claim result.bytes.word_list()
    == line.words.bytes.word_list()
      + if line.pause > 0 { pause_mark(line.pause).bytes.word_list() } else { [] }
  claim result.ends_with("\n")

  var words = layout.words(line.words)
  if line.pause > 0 { words.push(pause_mark(line.pause)) }
  layout.wrapped(words)
}

fn pause_mark(seconds: Int) -> Text { "[pause {layout.duration(seconds)}]" }
