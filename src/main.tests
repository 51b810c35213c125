// These tests run the real main on a simulated machine.
import server/scenarios { CommandResult, check_concurrent, read_file, run_command, write_file }

const district = `
  grades K-4
  pace 60
  skill adding
  skill comparing tests < >
  neutral < > "the symbol shown"
  `

const one_question = `
  title: Spring test
  grade: 4
  question: 1
  skill: comparing
  text: Which is true?
  A. {1/2 < 1/3}
  B. {1/4 < 1/3}
  `

fn with_tool(scene: fn()) {
  other = one_question.replace("1/4", "1/5")
  files: [(Str, [u8])] = [("rules", district), ("questions", one_question), ("other", other)]
  scenarios.run(main, autostart: false, files: files, scene)
}

fn refusal(exit_code: u8, message: Str) -> CommandResult {
  CommandResult { exit_code, stderr: "readaloud: {message}\n" }
}

test "write saves a script with its pauses and times" with scenarios {
  with_tool(() => {
    expect run_command("write questions --rules rules --out a/b")
      == CommandResult { stdout: "grade 4: 1 question, about 30 s, 1 to review\n" }
    expect read_file("a/b/grade-4-script.txt") == `
      READ-ALOUD SCRIPT: grade 4, edition 52122572
      Spring test
      1 question, about 30 s of reading.

      Say the words exactly as they are written, and nothing that is in [brackets]. A
      capital letter by itself is the name of that letter. Give every choice the same
      tone.

      [Question 1: about 30 s]
      Question one. [pause 1 s]
      Which is true? [pause 2 s]
      Choice A: one half the symbol shown one third. [pause 2 s]
      Choice B: one fourth the symbol shown one third. [pause 2 s]

      [End of script]

      `
  })
}

test "write saves a review sheet for the same edition" with scenarios {
  with_tool(() => {
    expect run_command("write questions --rules rules --out a").exit_code == 0
    expect read_file("a/grade-4-review.txt") == `
      REVIEW SHEET: grade 4, edition 52122572
      Spring test
      1 of 1 question to check. This sheet isn't for proctors or pupils.

      Question 1: comparing, which tests reading < >
        [ ] Neutral wording is used. Check that the rest of the question doesn't give
            it away.
            - {1/2 < 1/3} is "one half the symbol shown one third"
            - {1/4 < 1/3} is "one fourth the symbol shown one third"

      `
  })
}

test "files from Windows give the same script" with scenarios {
  with_tool(() => {
    write_file("windows", "\u{feff}" + one_question.replace("\n", "\r\n"))
    expect run_command("write questions --rules rules --out a").exit_code == 0
    expect run_command("write windows --rules rules --out b").exit_code == 0
    expect read_file("a/grade-4-script.txt") == read_file("b/grade-4-script.txt")
  })
}

test "a mistake in any grade stops every script" with scenarios {
  with_tool(() => {
    write_file("bad", one_question + "\ngrade: K\nquestion: 1\nskill: ading\nquestion: x")
    expect run_command("write bad --rules rules --out a") == refusal(
      1,
      "bad:10: the rules have no skill 'ading'\nreadaloud: bad:11: expected a number such as 12 or 12a",
    )
    expect read_file("a/grade-4-script.txt") is none

    write_file("bad", "pace 100")
    expect run_command("write questions --rules bad --out a")
      == refusal(1, "bad:1: expected a line such as: grades 3-5")
  })
}

test "files that can't be read or written" with scenarios {
  with_tool(() => {
    expect run_command("write x --rules rules --out a") == refusal(2, `"x": no such file or folder`)
    expect run_command("write questions --rules rules --out rules").exit_code == 3

    write_file("grade-4-script.txt", one_question)
    expect run_command("write grade-4-script.txt --rules rules --out .")
      == refusal(3, "grade-4-script.txt would replace the input grade-4-script.txt")
    expect read_file("grade-4-script.txt") == one_question
  })
}

test "two runs into one folder act as if one ran after the other" with scenarios {
  with_tool(
    () => check_concurrent(
      "write questions --rules rules --out a",
      "write other --rules rules --out a",
    )
  )
}

test "say prints one expression's words" with scenarios {
  with_tool(() => {
    expect run_command("say -3/4") == CommandResult { stdout: "negative three fourths\n" }
    expect run_command("say 1<2 --rules rules --grade K --skill comparing")
      == CommandResult { stdout: "one the symbol shown two\n" }
    expect run_command("say 1/2x")
      == refusal(1, `in {1/2x}, at character 4: a/bc is unclear: write (a/b)c or a/(bc)`)
    expect run_command("say 1 --rules rules --grade 5") == refusal(1, "the rules have no grade '5'")
    expect run_command("say 1 --skill comparing").exit_code == 2
  })
}
