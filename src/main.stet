import cli
import io
import system
import ./layout
import ./mistakes { Invalid, Mistakes }
import ./passage
import ./questions
import ./review
import ./rules { Rulebook, Rules }
import ./script
import ./vocabulary
import ./voice { Voice }
import ./wording { Speaker }

// Writes the exact words that a proctor says for each math question.
data Options { command: Command }

type Command =
  | write(questions: cli.File, Write)  // write each grade's script and review sheet
  | say(expression: cli.AnyText, Say)  // print the words for one expression

data Write {
  rules: cli.File,  // the district's speaking rules
  out: cli.File,    // the folder to write in
}

data Say {
  rules: cli.File?,  // the district's speaking rules
  grade: Text?,      // whose rules to use, from K to 12
  skill: Text?,      // what the question tests
}
  where (rules is none) == (grade is none), "--rules and --grade go together",
    skill is none or rules is not none, "--skill needs --rules and --grade"

Options is cli.Cli { command as "COMMAND" }
Write is cli.Cli { rules as "--rules FILE", out as "--out FOLDER" }

Say is cli.Cli {
  rules as "--rules FILE", grade as "--grade GRADE", skill as "--skill SKILL"
}

type Failure =
  | wrong_file(name: Text, Mistakes)
  | wrong_argument(Text)
  | unreadable(Text)
  | unwritable(Text)

fn read_text(file: cli.File) -> Text {
  text = io.read_text(file.path()) catch e { fail Failure.unreadable("{e}") }
  text.trim_prefix("\u{feff}")
}

fn read_rules(file: cli.File) -> Rulebook {
  text = read_text(file)
  rules.parse(text) catch found { fail Failure.wrong_file(file.text(), found) }
}

fn write(file: cli.File, options: Write) {
  // Nothing is written unless the questions, and so the rules, were read without a mistake.
  claim before io.save(_, _, _) { questions.parse returned _ }
  claim never uses files except [files.read, io.save, io.make_folders, io.lock]

  // A run that succeeds has saved the whole script of every grade.
  claim if succeeds {
    any questions.parse(_, _) returned booklet {
      every grade, all in booklet.grades {
        any io.save(_, saved, _) returned _ {
          saved == script.of(booklet.title, grade, all).text.bytes
        }
      }
    }
  }

  book = read_rules(options.rules)
  text = read_text(file)
  booklet = questions.parse(text, book) catch found { fail Failure.wrong_file(file.text(), found) }

  var pages = List<(Text, Text)>(), summary = ""
  for grade, all in booklet.grades {
    invariant every done, its_questions in booklet.grades {
      _rest.has(done)
        or any page in pages { page.1 == script.of(booklet.title, done, its_questions).text }
    }

    label = rules.grade_label(grade)
    written = script.of(booklet.title, grade, all)
    sheet = review.of(all)

    // The sheet is saved first, so that a run that's cut short leaves no script without one.
    pages.push(
      ("grade-{label}-review.txt", sheet.printed(booklet.title, grade, written.edition, all.size))
    )
    pages.push(("grade-{label}-script.txt", written.text))
    summary.add("grade {label}: {all.size.with_noun("question", "questions")}, ")
    summary.add("about {layout.duration(written.seconds)}, {sheet.entries.size} to review\n")
  }

  {
    save_pages(options.out.path(), pages, [file, options.rules])
    io.write_stdout(summary)
  } catch io.Error(e) {
    fail Failure.unwritable("{e}")
  }
}

fn save_pages(folder: Path, pages: [(Text, Text)], inputs: [cli.File]) {
  claim if succeeds {
    every page in pages {
      any io.save(_, saved, _) returned _ { saved == page.1.bytes }
    }
  }

  io.make_folders(folder)

  // Two runs take turns, so that the folder doesn't end up with some pages from each.
  _lock = io.lock("{folder}/")
  for (name, _) in pages {
    for input in inputs {
      if io.is_same_file("{folder}/{name}", input.path()) {
        fail Failure.unwritable("{name} would replace the input {input.text()}")
      }
    }
  }

  for (name, text) in pages { io.save("{folder}/{name}", text) }
}

fn say(expression: Str, options: Say) {
  var chosen = Rules {}
  if options.rules is some(file) and options.grade is some(label) {
    book = read_rules(file)
    refusal = Failure.wrong_argument("the rules have no grade '{label}'")
    chosen = book.get(rules.parse_grade(label) else fail refusal) else fail refusal
  }

  words = {
    voice = if options.skill is some(skill) {
      Voice.for_skill(chosen, skill)
    } else {
      Voice.ordinary(chosen)
    }

    vocabulary.check(voice)
    expr = passage.parse_math(expression, chosen.units).expr
    Speaker(voice, [expr]).say(expr)
  } catch Invalid(invalid) {
    fail Failure.wrong_argument(invalid.message)
  }

  io.write_stdout("{words}\n") catch e { fail Failure.unwritable("{e}") }
}

fn report(exit_code: u8, message: Str) -> u8 {
  io.report(exit_code, "readaloud: {system.unquoted_line(message)}")
}

fn main() -> u8 {
  options = cli.read<Options>("readaloud") catch e { return cli.report(e) }
  {
    match options.command {
      :write(file, given) => write(file, given)
      :say(expression, given) => say(expression.text(), given)
    }
  } catch failure {
    return match failure {
      :wrong_file(name, found) => {
        for mistake in found.all { _ = report(1, "{name}:{mistake.line}: {mistake.message}") }
        1
      }
      :wrong_argument(message) => report(1, message)
      :unreadable(message) => report(2, message)
      :unwritable(message) => report(3, message)
    }
  }

  0
}
