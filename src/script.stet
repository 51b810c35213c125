// Lays out the script that a proctor holds. It never names a question's skill.
import crc
import ./layout
import ./questions { Question }
import ./reading
import ./rules { Grade }

// The edition changes with the words, so that proctors can check that they hold the same script.
pub data Script { text: Text, edition: Text, seconds: Int }

const instructions = "Say the words exactly as they are written, and nothing that is in [brackets]."
  + " A capital letter by itself is the name of that letter. Give every choice the same tone."

pub fn of(title: Str, grade: Grade, all: [Question]) -> Script {
  var body = "", total = 0
  for question in all {
    lines = reading.of(question).lines()
    seconds = reading.seconds(lines, question.voice.rules.pace)
    total += seconds
    body.add("\n[Question {question.number}: about {layout.duration(seconds)}]\n")
    for line in lines {
      var words = layout.words(line.words)
      if line.pause > 0 { words.push("[pause {layout.duration(line.pause)}]") }
      body.add(layout.wrapped(words))
    }
  }

  edition = Int(crc.crc32(0, body)).hex(8)
  summary =
    "{all.size.with_noun("question", "questions")}, about {layout.duration(total)} of reading."
  text = layout.heading("READ-ALOUD SCRIPT", title, grade, edition)
    + "{summary}\n\n{layout.wrapped(layout.words(instructions), indent: "")}{body}\n[End of script]\n"
  Script { text, edition, seconds: total }
}
