// These tests run the real main on sheets that a reviewer has edited.
import server/scenarios { CommandResult, read_file, run_command, write_file }
import ./main

const district = `
  grades 4-5
  pace 60
  skill data
  skill signs tests < >
  neutral < > "the sign shown"
  `

const sheet_path = "out/grade-5-review.txt"
const script_path = "out/grade-5-script.txt"
const command = "write questions --rules rules --out out"

fn with_tool(scene: fn()) {
  files: [(Str, [u8])] = [("rules", district)]
  scenarios.run(main.main, autostart: false, files: files, scene)
}

// Numbers the questions from 1.
fn grade_of(bodies: [Str], grade: Int = 5) -> Text {
  var text = "grade: {grade}\n"
  for at, body in bodies { text.add("question: {at + 1}\nskill: data\n{body}\n") }
  text
}

fn write(text: Str, flags: Str = "") -> CommandResult {
  write_file("questions", text)
  run_command("{command} {flags}")
}

fn page(path: Str = sheet_path) -> Text { read_file(path) else panic("{path} wasn't written") }

// Edits the sheet as a reviewer would.
fn retype(before: Str, after: Str, path: Str = sheet_path) {
  expect page(path).contains(before)
  write_file(path, page(path).replace(before, after))
}

fn all_pages() -> List<Text?> {
  ["4-review", "4-script", "5-review", "5-script"].map(name => read_file("out/grade-{name}.txt"))
}

const graph = "text: Look at the graph."

test "every sheet's mistakes are reported, and then nothing is written" with scenarios {
  with_tool(() => {
    both = grade_of([graph], 4) + grade_of([graph, graph])
    expect write(both).exit_code == 0
    retype("[ ]", "[?]", "out/grade-4-review.txt")
    retype("Question 2: data\n", "Question 1: data\nFine.\n")
    before = all_pages()
    expect write(both.replace("graph", "chart")) == CommandResult {
      exit_code: 1,
      stderr: `
        readaloud: out/grade-4-review.txt:7: a box is empty, or has one to eight letters, as in [JM]
        readaloud: out/grade-5-review.txt:9: question 1 is listed twice
        readaloud: out/grade-5-review.txt:10: expected a question's heading, an indented line or a note that starts with #

        `,
    }

    expect all_pages() == before
  })
}

test "a sheet that can't be read stops every grade, and isn't replaced" with scenarios {
  with_tool(() => {
    saved: List<u8> = [0xff, 0xfe, 'R', 0]
    write_file(sheet_path, saved)
    answer = write(grade_of([graph], 4) + grade_of([graph]))
    expect answer.exit_code == 2 and answer.stdout.is_empty() and answer.stderr.contains(sheet_path)
    expect scenarios.read_file_bytes(sheet_path) == saved
    expect read_file(script_path) is none and read_file("out/grade-4-script.txt") is none

    // It's only read if its grade is in the questions file.
    expect write(grade_of([graph], 4)).exit_code == 0
  })
}
