// These tests run the real main on sheets that a reviewer has edited.
import server/scenarios {
  CommandResult, check_all_or_nothing, check_concurrent, read_file, run_command, write_file,
}
import ./helpers
import ./main

const district = `
  grades 4-5
  pace 60
  skill data
  skill signs tests < >
  neutral < > "the sign shown"
  `

const sheet_path = "out/grade-5-review.txt"
const script_path = "out/grade-5-script.txt"
const command = "write questions --rules rules --out out"

fn with_tool(scene: fn()) {
  files: [(Str, [u8])] = [("rules", district)]
  scenarios.run(main.main, autostart: false, files: files, scene)
}

fn grade_of(bodies: [Text], grade: Int = 5) -> Text { helpers.file_of(bodies, "data", grade) }

fn write(text: Str, flags: Str = "") -> CommandResult {
  write_file("questions", text)
  run_command("{command} {flags}")
}

fn page(path: Str = sheet_path) -> Text { read_file(path) else panic("{path} wasn't written") }

// Edits the sheet as a reviewer would.
fn retype(before: Str, after: Str, path: Str = sheet_path) {
  expect page(path).contains(before)
  write_file(path, page(path).replace(before, after))
}

fn all_pages() -> List<Text?> {
  ["4-review", "4-script", "5-review", "5-script"].map(name => read_file("out/grade-{name}.txt"))
}

const graph = "text: Look at the graph."

test "every sheet's mistakes are reported, and then nothing is written" with scenarios {
  with_tool(() => {
    both = grade_of([graph], 4) + grade_of([graph, graph])
    expect write(both).exit_code == 0
    retype("[ ]", "[?]", "out/grade-4-review.txt")
    retype("Question 2: data\n", "Question 1: data\nFine.\n")
    before = all_pages()
    expect write(both.replace("graph", "chart")) == CommandResult {
      exit_code: 1,
      stderr: `
        readaloud: out/grade-4-review.txt:7: a box is empty, or has one to eight letters, as in [JM]
        readaloud: out/grade-5-review.txt:9: question 1 is listed twice
        readaloud: out/grade-5-review.txt:10: expected a question's heading, an indented line or a note that starts with #

        `,
    }

    expect all_pages() == before
  })
}

test "a sheet that can't be read stops every grade, and isn't replaced" with scenarios {
  with_tool(() => {
    saved: List<u8> = [0xff, 0xfe, 'R', 0]
    write_file(sheet_path, saved)
    answer = write(grade_of([graph], 4) + grade_of([graph]))
    expect answer.exit_code == 2 and answer.stdout.is_empty() and answer.stderr.contains(sheet_path)
    expect scenarios.read_file_bytes(sheet_path) == saved
    expect read_file(script_path) is none and read_file("out/grade-4-script.txt") is none

    // It's only read if its grade is in the questions file.
    expect write(grade_of([graph], 4)).exit_code == 0
  })
}

fn counts(answer: CommandResult) -> Text {
  expect answer.exit_code == 0 and answer.stderr.is_empty()
  answer.stdout.trim().split_text(", ")[2..].join(", ")
}

// The sheet's headings, notes and what's in its boxes.
fn marks() -> List<Text> {
  page().lines().filter_map(line => {
    if line.starts_with("  [") { return "{line.trim().cut(']').0}]" }
    if line.starts_with("#") or line.starts_with("Question") { "{line}" } else { none }
  })
}

const picture = "The text may mention a picture, which the script doesn't describe."

test "signatures and notes are kept until their question changes" with scenarios {
  with_tool(() => {
    questions = grade_of([
      graph,
      "text: Look at the figure.\ncheck: Is side \{AB} labeled?",
      `text: Add {2} and {3}.`,
      "text: Spin the spinner.\ncheck: The spinner is on page 3 of the large print booklet, beside "
        + "its two labels [AB] and [CD], and a little further down the same page we have the "
        + "heading Question 1: data",
    ])
    write_file(sheet_path, """
      REVIEW SHEET: grade 5, edition 00000000
      # Reviewed on 12 March.
      2 of 3 questions to check. This sheet isn't for proctors or pupils.

      Question 1: data
      # Pupils have the graph in large print.
        > Question one.
        > Look at the graph.
        [JM] {picture}
      # And in braille.

      Question 2: data
        > Question two.
        > Look at the figure.
        [JM] {picture}
        [ ] Is side \{AB} labeled?
      """)
    expect write(questions)
      == CommandResult { stdout: "grade 5: 4 questions, about 35 s, 2 to review, 1 signed off\n" }
    expect page().cut('\n').1 == """
      2 of 4 questions to check. This sheet isn't for proctors or pupils.
      # Reviewed on 12 March.

      Question 2: data
        > Question two.
        > Look at the figure.
        [JM] {picture}
        [ ] Is side \{AB} labeled?

      Question 4: data
        > Question four.
        > Spin the spinner.
        [ ] The spinner is on page 3 of the large print booklet, beside its two
            labels [AB] and [CD], and a little further down the same page we have the
            heading Question 1: data

      Question 1: data
        > Question one.
        > Look at the graph.
        [JM] {picture}
      # Pupils have the graph in large print.
      # And in braille.

      """

    expect write(questions, "--final") == unsigned(["grade 5, question 2", "grade 5, question 4"])
    expect write(questions.replace("the graph", "the bar graph")).stdout
      == "grade 5: 4 questions, about 36 s, 3 to review, 1 changed since signing\n"
    changed = marks()
    expect changed == [
      "# Reviewed on 12 March.",
      "Question 1: data",
      "[ ]",
      "# Pupils have the graph in large print.",
      "# And in braille.",
      "# Changed since JM signed it.",
      "Question 2: data",
      "[JM]",
      "[ ]",
      "Question 4: data",
      "[ ]",
    ]

    // Changing it back restores nothing.
    expect write(questions).stdout == "grade 5: 4 questions, about 35 s, 3 to review\n"
    expect marks() == changed
  })
}

const signs_question = `
  grade: 5
  question: 1a
  skill: signs
  text: Is {2 < 3} true?
  A. yes
  B. no
  check: Is it fair?
  check: Is it short?
  `

// Writes that question, and signs its three boxes.
fn sign_signs_question() {
  expect counts(write(signs_question)) == "1 to review"
  retype("[ ] Neutral", "[KL] Neutral")
  retype("[ ] Is it fair", "[JM] Is it fair")
  retype("[ ] Is it short?\n", "[KL] Is it short?\n# Fine.\n")
}

test "any change to an entry empties all of its boxes, and names each signer once" with scenarios {
  (before, after) = each(
    ("1a", "01A"),
    ("skill: signs", "skill: data"),
    ("skill: signs", "skill: twin"),
    ("tests < >", "tests <"),
    ("the sign shown", "the mark shown"),
    ("true?", "true."),
    ("B. no", "B. No"),
    ("B. no", "B. no\nC. maybe"),
    ("A. yes\nB. no", "B. no\nA. yes"),
    ("2 < 3", "2 > 3"),
    ("it fair", "it unfair"),
    ("it fair", "itfair"),
    ("check: Is it short?", ""),
    ("check: Is it short?", "check: Is it short?\ncheck: Is it short?"),
    ("\ncheck: Is it short?", " [KL] Is it short?"),
    ("Is it fair?\ncheck: Is it short?", "Is it short?\ncheck: Is it fair?"),
  )
  with_tool(() => {
    sign_signs_question()
    write_file("rules", district.replace(before, after) + "\nskill twin tests < >")
    expect counts(write(signs_question.replace(before, after)))
      == "1 to review, 1 changed since signing"
    expect marks()[1..].filter(mark => mark != "[ ]")
      == ["# Fine.", "# Changed since KL, JM signed it."]
  })
}

test "a change to anything else costs no signature" with scenarios {
  (before, after) = each(
    ("pace 60", "pace 99\npause choice 9\npause text 0"),
    ("grade: 5", "title: Autumn test\ngrade: 5"),
    ("grade: 5", "title: #1 test\ngrade: 5"),
    ("grade: 5", "title: Question 1a: signs\ngrade: 5"),
    ("question: 1a", "question: 7\nskill: data\ntext: Add.\nquestion: 1a"),
    ("true?", "  true?\n# A comment"),
    ("it fair", "it \t fair"),
  )
  with_tool(() => {
    sign_signs_question()
    signed = marks()
    write_file("rules", district.replace(before, after))
    expect counts(write(signs_question.replace(before, after))) == "0 to review, 1 signed off"
    expect marks() == signed
    expect counts(write(signs_question)) == "0 to review, 1 signed off"
    expect marks() == signed
  })
}

test "spacing and line breaks in the sheet cost no signature" with scenarios {
  (before, after) = each(
    ("\n", " \r\n\r\n"),
    (" ", "  "),
    ("\n  ", "\n\t"),
    ("\n      ", " "),
    ("\n  > Choice", " >Choice"),
    ("] ", "]"),
    (" the ", "\n      the "),
    (" true?", "\n  > true?"),
    (", which", ",\n  which"),
    ("REVIEW SHEET", "\u{feff}# Top\nREVIEW SHEET"),
  )
  with_tool(() => {
    sign_signs_question()
    retype(before, after)
    expect counts(write(signs_question)) == "0 to review, 1 signed off"

    // A note keeps its own spacing.
    note = "# Fine.".replace(before, after)
    top: List<Text> = if after.contains("Top") { ["# Top"] } else { [] }
    expect marks()
      == top + ["Question 1a: signs, which tests reading < >", "[KL]", "[JM]", "[KL]", note]
  })
}

test "a note that's indented like the wrapped box or the detail above it is kept" with scenarios {
  above = each("doesn't give\n", "it away.\n", "shown three\"\n")
  with_tool(() => {
    sign_signs_question()
    signed = marks()
    retype(above, "{above}      # Asked KL.\n")
    for _ in 0..2 {
      expect counts(write(signs_question)) == "0 to review, 1 signed off"
      expect marks() == signed[..4] + ["# Asked KL.", "# Fine."]
    }
  })
}

test "a sheet with a note under its wrapped box is released" with scenarios {
  with_tool(() => {
    write_file(sheet_path, `
      REVIEW SHEET: grade 5, edition 00000000
      1 of 1 question to check. This sheet isn't for proctors or pupils.

      Question 1: data
        > Question one.
        > Look at the graph.
        [JM] The text may mention a picture, which the script doesn't
            describe.
            # Pupils have the graph in large print.
      `)
    expect write(grade_of([graph]), "--final")
      == CommandResult { stdout: "grade 5: 1 question, about 9 s, 0 to review, 1 signed off\n" }
    expect marks() == ["Question 1: data", "[JM]", "# Pupils have the graph in large print."]
  })
}

// There a > may be a tested sign, and a [ may have been typed in a check.
test "words that are joined to the heading, or a box to the line above, are a change"
    with scenarios {
  start = each("> Question", "[JM]")
  with_tool(() => {
    sign_signs_question()
    retype("\n  {start}", " {start}")
    expect counts(write(signs_question)) == "1 to review, 1 changed since signing"
  })
}

test "other details or words, or none as on an earlier version's sheet, are a change"
    with scenarios {
  with_tool(() => {
    write_file("rules", district + "\nsay * \"multiplied by\"")
    write_file(sheet_path, """
      REVIEW SHEET: grade 5, edition 00000000
      4 of 4 questions to check. This sheet isn't for proctors or pupils.

      Question 1: signs, which tests reading < >
        > Question one.
        > Is two the sign shown three true?
        [JM] Neutral wording is used. Check that the rest of the question doesn't give
            it away.
            - \{2 < 3} is "two the sign shown three"

      Question 2: data
        > Question two.
        > Shade two times three squares of the grid.
        [JM] {picture}

      Question 3: data
        [x] {picture}

      Question 4: data
        > Question four.
        > Look at the chart.
        [JM] {picture}
      """)
    questions = grade_of([
      `text: Is {2 > 3} true?`,
      `text: Shade {2 * 3} squares of the grid.`,
      graph,
      "text: Look at the chart.",
    ])
    expect write(questions.replace("1\nskill: data", "1\nskill: signs")).stdout
      == "grade 5: 4 questions, about 44 s, 3 to review, 1 signed off, 3 changed since signing\n"
  })
}

test "a question that leaves the sheet takes its signatures and notes with it" with scenarios {
  with_tool(() => {
    _ = write(grade_of([graph]))
    retype("[ ] {picture}", "[JM] {picture}\n# Fine.")
    expect counts(write(grade_of(["text: Add."]))) == "0 to review"
    expect counts(write(grade_of([graph]))) == "1 to review"
    expect marks() == ["Question 1: data", "[ ]"]
  })
}

test "each group is in the test's order, and a grade has only its own signatures" with scenarios {
  with_tool(() => {
    var questions = grade_of([graph], 4) + "grade: 5\n"
    for number in [3, 1, 4, 2] { questions.add("question: {number}\nskill: data\n{graph}\n") }
    _ = write(questions)
    for word in ["three", "one"] {
      start = "{word}.\n  > Look at the graph.\n  "
      retype("{start}[ ]", "{start}[x]")
    }

    expect write(questions).stdout
      == "grade 4: 1 question, about 9 s, 1 to review\n"
        + "grade 5: 4 questions, about 36 s, 2 to review, 2 signed off\n"
    expect marks().filter(mark => mark.starts_with("Question"))
      == [4, 2, 3, 1].map(number => "Question {number}: data")
  })
}

test "two runs on a signed sheet act as if one ran after the other" with scenarios {
  with_tool(() => {
    sign_signs_question()
    write_file("other", signs_question.replace("true", "false"))
    check_concurrent(command, command.replace("questions", "other"))
  })
}

test "a crash or a failing disk leaves the whole signed sheet, old or new" with scenarios {
  with_tool(() => {
    sign_signs_question()
    write_file("rules", district.replace("pace 60", "pace 90"))
    check_all_or_nothing(command, ignored_files: [script_path])
  })
}

fn unsigned(open: [Str]) -> CommandResult {
  stderr = open.map(question => "readaloud: not signed off: {question}\n").join("")
  CommandResult { exit_code: 4, stderr }
}

test "scripts are final only once every box of every grade is signed" with scenarios {
  with_tool(() => {
    questions = grade_of([graph], 4) + grade_of(["text: Add.", "{graph}\ncheck: Fair?", graph])
    all_open = unsigned(["grade 4, question 1", "grade 5, question 2", "grade 5, question 3"])
    expect write(questions, "--final") == all_open
    expect all_pages() == [none, none, none, none]

    _ = write(questions)
    expect write(questions, "--final") == all_open
    retype("[ ] The", "[JM] The")
    expect write(questions, "--final") == unsigned(["grade 4, question 1", "grade 5, question 2"])
    retype("[ ] Fair", "[KL] Fair")
    expect write(questions, "--final") == unsigned(["grade 4, question 1"])
    retype("[ ]", "[x]", "out/grade-4-review.txt")

    // The sheets are all signed now, but not for these words.
    signed = all_pages()
    expect write(questions.replace("Fair", "Short"), "--final") == unsigned(["grade 5, question 2"])
    expect write(questions.replace("Add", "Chart"), "--final") == unsigned(["grade 5, question 1"])
    expect all_pages() == signed

    usual = write(questions)
    [some(sheet_4), some(script_4), some(sheet_5), some(script_5)] =
      all_pages() else panic("unsaved")
    expect script_5.starts_with("READ-ALOUD SCRIPT: grade 5, edition ")
    expect write(questions, "--final") == usual
    expect all_pages() == [sheet_4, "FINAL {script_4}", sheet_5, "FINAL {script_5}"]

    expect write(questions) == usual
    expect all_pages() == [sheet_4, script_4, sheet_5, script_5]
  })
}

test "questions with nothing to check are released without a sheet" with scenarios {
  with_tool(() => {
    expect counts(write(grade_of(["text: Add."]), "--final")) == "0 to review"
    expect page(script_path).starts_with("FINAL READ-ALOUD SCRIPT: grade 5")
  })
}

test "a sheet's mistake comes before a refusal to release" with scenarios {
  with_tool(() => {
    _ = write(grade_of([graph, graph]))
    retype("Question 2", "Question 1")
    expect write(grade_of([graph, graph]), "--final").exit_code == 1
  })
}

test "a sheet from Windows, with new pauses and a check between choices, is released"
    with scenarios {
  with_tool(() => {
    write_file("rules", district + "\npause choice 5")
    write_file(
      sheet_path,
      `
        REVIEW SHEET: grade 5, edition 00000000
        1 of 2 questions to check. This sheet isn't for proctors or pupils.
        # Reviewed on 12 March.

        Question 1: data
          > Question one.
          > Look at the graph.
          > Choice A: one half.
          > Choice B: three.
          [x] The text may mention a picture, which the script doesn't
              describe.
          [KL] Is [B] too easy?
        `
        .replace("describe.", "describe.  ")
        .replace("\n", "\r\n"),
    )
    questions =
      grade_of(["{graph}\nA. \{1/2}\ncheck: Is [B] too easy?\nB. \{3}", `text: Add {2} and {4}.`])
    for flags in ["--final", ""] {
      expect write(questions, flags)
        == CommandResult { stdout: "grade 5: 2 questions, about 35 s, 0 to review, 1 signed off\n" }
    }
  })
}

test "a release and an edit act as if one ran after the other" with scenarios {
  with_tool(() => {
    sign_signs_question()
    write_file("other", signs_question.replace("true", "false"))
    check_concurrent("{command} --final", command.replace("questions", "other"))
  })
}
