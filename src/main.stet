import cli
import io
import system
import ./layout
import ./mistakes { Invalid, Mistakes }
import ./passage
import ./questions { Booklet }
import ./review { Review }
import ./rules { Grade, Rulebook, Rules }
import ./script
import ./sheet { Sheet }
import ./vocabulary
import ./voice { Voice }
import ./wording { Speaker }

// Writes the exact words that a proctor says for each math question.
data Options { command: Command }

type Command =
  | write(questions: cli.File, Write)  // write each grade's script and review sheet
  | say(expression: cli.AnyText, Say)  // print the words for one expression

data Write {
  rules: cli.File,  // the district's speaking rules
  out: cli.File,    // the folder to write in
  is_final: Bool,   // release the scripts, if every box on the review sheets is signed
}

data Say {
  rules: cli.File?,  // the district's speaking rules
  grade: Text?,      // whose rules to use, from K to 12
  skill: Text?,      // what the question tests
}
  where (rules is none) == (grade is none), "--rules and --grade go together",
    skill is none or rules is not none, "--skill needs --rules and --grade"

Options is cli.Cli { command as "COMMAND" }

Write is cli.Cli {
  rules as "--rules FILE", out as "--out FOLDER", is_final as "--final"
}

Say is cli.Cli {
  rules as "--rules FILE", grade as "--grade GRADE", skill as "--skill SKILL"
}

type Failure =
  | wrong_files(List<(Text, Mistakes)>)  // each with its name
  | wrong_argument(Text)
  | unreadable(Text)
  | unwritable(Text)
  | unsigned(List<Text>)  // the questions that keep the scripts from being final

const byte_order_mark = "\u{feff}"

fn read_text(file: cli.File) -> Text {
  text = io.read_text(file.path()) catch e { fail Failure.unreadable("{e}") }
  text.trim_prefix(byte_order_mark)
}

fn read_rules(file: cli.File) -> Rulebook {
  text = read_text(file)
  rules.parse(text) catch found { fail Failure.wrong_files([(file.text(), found)]) }
}

fn sheet_name(grade: Grade) -> Text { "grade-{rules.grade_label(grade)}-review.txt" }
fn script_name(grade: Grade) -> Text { "grade-{rules.grade_label(grade)}-script.txt" }

// The old sheet of each grade that has one.
fn read_sheets(out: cli.File, booklet: Booklet) -> Map<Grade, Sheet> {
  var sheets = Map<Grade, Sheet>(), wrong = List<(Text, Mistakes)>()
  for grade, _ in booklet.grades {
    name = sheet_name(grade)
    text = io.read_text("{out.path()}/{name}") catch e {
      if e.reason is :missing { continue }
      fail Failure.unreadable("{e}")
    }

    sheets[grade] = sheet.parse(text.trim_prefix(byte_order_mark), booklet.title) catch found {
      wrong.push(("{out.text().trim_suffix("/")}/{name}", found))
      continue
    }
  }

  if not wrong.is_empty() { fail Failure.wrong_files(wrong) }
  sheets
}

spec fn is_cleared(booklet: Booklet, earlier: Map<Grade, Sheet>) -> Bool {
  every grade, all in booklet.grades {
    every question in all {
      review.is_cleared(question, earlier.get(grade) else Sheet {})
    }
  }
}

fn write(file: cli.File, options: Write) {
  // Nothing is written unless the rules, the questions and the old sheets were read without a
  // mistake.
  claim before io.save(_, _, _) { questions.parse returned _ }
  claim before io.save(_, _, _) { read_sheets returned _ and sheet.parse never failed }
  claim never uses files except [files.read, io.save, io.make_folders, io.lock]

  // A release saves nothing unless every question of every grade is cleared by its old sheet.
  claim before io.save(_, _, _) {
    if options.is_final {
      any questions.parse(_, _) returned booklet {
        any read_sheets(_, _) returned earlier { is_cleared(booklet, earlier) }
      }
    }
  }

  // A run that succeeds has saved the whole script of every grade.
  claim if succeeds {
    any questions.parse(_, _) returned booklet {
      every grade, all in booklet.grades {
        any io.save(_, saved, _) returned _ {
          saved == script.of(booklet.title, grade, all, options.is_final).text.bytes
        }
      }
    }
  }

  book = read_rules(options.rules)
  text = read_text(file)
  booklet = questions.parse(text, book) catch found {
    fail Failure.wrong_files([(file.text(), found)])
  }

  {
    summary = replace_pages(booklet, options, [file, options.rules])
    io.write_stdout(summary)
  } catch io.Error(e) {
    fail Failure.unwritable("{e}")
  }
}

// Returns the summary.
fn replace_pages(booklet: Booklet, options: Write, inputs: [cli.File]) -> Text {
  claim if succeeds {
    every grade, all in booklet.grades {
      any io.save(_, saved, _) returned _ {
        saved == script.of(booklet.title, grade, all, options.is_final).text.bytes
      }
    }
  }

  folder = options.out.path()

  // A missing folder has no signatures, and a release that's refused mustn't make it.
  if options.is_final and not io.exists(folder) { refuse_unsigned(reviews_of(booklet, Map())) }
  io.make_folders(folder)

  // Two runs take turns, so that the folder doesn't end up with some pages from each, and so that
  // the sheets which a run reads are those that it replaces.
  _lock = io.lock("{folder}/")
  refuse_to_replace(inputs, folder, booklet)
  reviews = reviews_of(booklet, read_sheets(options.out, booklet))
  if options.is_final { refuse_unsigned(reviews) }

  var pages = List<(Text, Text)>(), summary = ""
  for grade, all in booklet.grades {
    invariant every done, its_questions in booklet.grades {
      _rest.has(done) or any page in pages {
        page.1 == script.of(booklet.title, done, its_questions, options.is_final).text
      }
    }

    written = script.of(booklet.title, grade, all, options.is_final)
    reviewed = reviews[grade]
    sheet_text = reviewed.sheet.printed(booklet.title, grade, written.edition, all.size)

    // The sheet is saved first, so that a run that's cut short leaves no script without one.
    pages.push((sheet_name(grade), sheet_text))
    pages.push((script_name(grade), written.text))
    summary.add("grade {rules.grade_label(grade)}: {all.size.with_noun("question", "questions")}, ")
    summary.add("about {layout.duration(written.seconds)}, {reviewed.counts()}\n")
  }

  save_pages(folder, pages)
  summary
}

spec fn is_signed(reviewed: Review) -> Bool {
  every entry in reviewed.sheet.entries { entry.is_signed_off() }
}

fn reviews_of(booklet: Booklet, earlier: Map<Grade, Sheet>) -> Map<Grade, Review> {
  claim if every _, reviewed in result { is_signed(reviewed) } { is_cleared(booklet, earlier) }

  var reviews = Map<Grade, Review>()
  for grade, all in booklet.grades {
    invariant every done, its_questions in booklet.grades {
      _rest.has(done)
        or (reviews.get(done) is some(reviewed)
          and (not is_signed(reviewed) or every question in its_questions {
            review.is_cleared(question, earlier.get(done) else Sheet {})
          }))
    }

    reviews[grade] = review.of(all, earlier.get(grade) else Sheet {})
  }

  reviews
}

fn refuse_unsigned(reviews: Map<Grade, Review>) {
  claim succeeds == every _, reviewed in reviews { is_signed(reviewed) }

  var open = List<Text>()
  for grade, reviewed in reviews {
    for entry in reviewed.sheet.entries {
      if entry.is_signed_off() { continue }
      open.push("grade {rules.grade_label(grade)}, question {entry.number}")
    }
  }

  if not open.is_empty() { fail Failure.unsigned(open) }
}

fn refuse_to_replace(inputs: [cli.File], folder: Path, booklet: Booklet) {
  for grade, _ in booklet.grades {
    for name in [sheet_name(grade), script_name(grade)] {
      for input in inputs {
        if io.is_same_file("{folder}/{name}", input.path()) {
          fail Failure.unwritable("{name} would replace the input {input.text()}")
        }
      }
    }
  }
}

fn save_pages(folder: Path, pages: [(Text, Text)]) {
  claim if succeeds {
    every page in pages {
      any io.save(_, saved, _) returned _ { saved == page.1.bytes }
    }
  }

  for (name, text) in pages { io.save("{folder}/{name}", text) }
}

fn say(expression: Str, options: Say) {
  var chosen = Rules {}
  if options.rules is some(file) and options.grade is some(label) {
    book = read_rules(file)
    refusal = Failure.wrong_argument("the rules have no grade '{label}'")
    chosen = book.get(rules.parse_grade(label) else fail refusal) else fail refusal
  }

  words = {
    voice = if options.skill is some(skill) {
      Voice.for_skill(chosen, skill)
    } else {
      Voice.ordinary(chosen)
    }

    vocabulary.check(voice)
    expr = passage.parse_math(expression, chosen.units).expr
    Speaker(voice, [expr]).say(expr)
  } catch Invalid(invalid) {
    fail Failure.wrong_argument(invalid.message)
  }

  io.write_stdout("{words}\n") catch e { fail Failure.unwritable("{e}") }
}

fn report(exit_code: u8, message: Str) -> u8 {
  io.report(exit_code, "readaloud: {system.unquoted_line(message)}")
}

fn main() -> u8 {
  options = cli.read<Options>("readaloud") catch e { return cli.report(e) }
  {
    match options.command {
      :write(file, given) => write(file, given)
      :say(expression, given) => say(expression.text(), given)
    }
  } catch failure {
    return match failure {
      :wrong_files(files) => {
        for (name, found) in files {
          for mistake in found.all { _ = report(1, "{name}:{mistake.line}: {mistake.message}") }
        }

        1
      }
      :wrong_argument(message) => report(1, message)
      :unreadable(message) => report(2, message)
      :unwritable(message) => report(3, message)
      :unsigned(open) => {
        for question in open { _ = report(4, "not signed off: {question}") }
        4
      }
    }
  }

  0
}
