// Reads the district's file of questions.
import unicode
import ./measures
import ./mistakes { Invalid, Mistake, Mistakes }
import ./passage { Math, Passage }
import ./rules { Grade, Rulebook, Rules }
import ./units { Units }
import ./vocabulary
import ./voice { Voice }

pub data Booklet { title: Text = "", grades: Map<Grade, List<Question>> = Map() }

pub data Question {
  number: Text,  // digits, and perhaps a letter for the part, as in 12a
  skill: Text,
  voice: Voice,
  stem: List<Block> = [],
  choices: List<Choice> = [],  // in printed order
  checks: List<Text> = [],     // what the district wants reviewed, which is never read aloud
}

pub data Choice { label: Char, body: List<Block> }
pub type Block = text(Passage) | table(Table)

// A table's first line has its headings. Lines are rows, or columns if the table is sideways.
pub data Table { title: Passage, is_sideways: Bool, lines: List<List<Passage>> }

// Whether the expression is printed anywhere in the blocks, a table's title and cells included.
pub spec fn is_printed_in(blocks: [Block], math: Math) -> Bool {
  any block in blocks {
    match block {
      :text(text) => text.pieces.has(:math(math))
      :table(table) => table.title.pieces.has(:math(math)) or any cells in table.lines {
        any cell in cells { cell.pieces.has(:math(math)) }
      }
    }
  }
}

// Whether the passage is one of the blocks' texts, or a table's title or cell.
pub spec fn has_passage(blocks: [Block], text: Passage) -> Bool {
  any block in blocks {
    match block {
      :text(printed) => printed == text
      :table(table) => table.title == text or any cells in table.lines { cells.has(text) }
    }
  }
}

pub spec fn Question.has_passage_in_choices(self, text: Passage) -> Bool {
  any choice in @choices { has_passage(choice.body, text) }
}

pub spec fn Question.has_in_choices(self, math: Math) -> Bool {
  any choice in @choices { is_printed_in(choice.body, math) }
}

pub spec fn Question.has(self, math: Math) -> Bool {
  is_printed_in(@stem, math) or @has_in_choices(math)
}

pub fn Question.blocks(self) -> List<Block> {
  claim every math: Math { is_printed_in(result, math) == @has(math) }
  claim every text: Passage {
    has_passage(result, text) == (has_passage(@stem, text) or @has_passage_in_choices(text))
  }

  @stem + @choice_blocks()
}

pub fn Question.choice_blocks(self) -> List<Block> {
  claim every math: Math { is_printed_in(result, math) == @has_in_choices(math) }
  claim every text: Passage { has_passage(result, text) == @has_passage_in_choices(text) }

  @choices.flat_map(choice => choice.body)
}

pub fn passages(blocks: [Block]) -> List<Passage> {
  claim every text: Passage { result.has(text) == has_passage(blocks, text) }
  claim every math: Math {
    (any text in result { text.pieces.has(:math(math)) }) == is_printed_in(blocks, math)
  }

  blocks.flat_map(block => match block {
    :text(text) => [text]
    :table(table) => [table.title] + table.lines.flat_map(cells => cells)
  })
}

pub fn maths(blocks: [Block]) -> List<Math> {
  claim every math: Math { result.has(math) == is_printed_in(blocks, math) }

  passages(blocks).flat_map(text => text.maths())
}

pub fn prose(blocks: [Block]) -> List<Text> {
  pieces = passages(blocks).flat_map(text => text.pieces)
  pieces.filter_map(piece => if piece is :prose(words) { words } else { none })
}

// A line that isn't blank or a comment. A table's row has the key "|", and a choice its label.
data Line { number: Int, key: Str, value: Str }

fn split_line(number: Int, text: Str) -> Line {
  if text.strip_prefix("|") is some(cells) { return Line { number, key: "|", value: cells } }
  if text.bytes is ['A'..='Z', '.' | ')', ..] {
    return Line { number, key: text[..1], value: text[2..].trim() }
  }

  (key, some(value)) = text.cut(':') else return Line { number, key: "", value: text }
  Line { number, key, value: value.trim() }
}

fn Line.mistake(self, message: Str) -> Mistake { Mistake { line: @number, message } }

// Markdown puts such a row under a table's headings.
fn Line.is_markdown_rule(self) -> Bool {
  @key == "|"
    and @value.contains("--")
    and split_cells(@value)
      .all(cell => cell.has('-') and cell.bytes.all(byte => byte is '-' | ':' | ' '))
}

// Splits the file before each title, grade and question.
fn sections(text: Str) -> List<List<Line>> {
  var found = List<List<Line>>()
  for index, raw in text.lines() {
    trimmed = unicode.trim(raw)
    if trimmed.is_empty() or trimmed.starts_with("#") { continue }
    line = split_line(index + 1, trimmed)
    if found.is_empty() or line.key is "title" | "grade" | "question" { found.push([]) }
    found[found.size - 1].push(line)
  }

  found
}

// Fails with `Mistakes`, which has the first one in each question.
pub fn parse(text: Str, book: Rulebook) -> Booklet {
  var booklet = Booklet {}, mistakes = Mistakes {}
  var grade: Grade? = none, is_grade_wrong = false
  var numbers = Set<(Grade, Text)>(), checked_skills = CheckedSkills()
  for lines in sections(text) {
    first = lines[0]
    {
      if first.key == "question" {
        if is_grade_wrong { continue }
        current = grade else fail first.mistake("expected a line such as 'grade: 4' first")
        question = parse_question(lines, book[current])
        if not numbers.add((current, number_key(question.number))) {
          fail first.mistake("this grade already has a question {question.number}")
        }

        check_phrases(edit checked_skills, current, question) catch invalid {
          fail first.mistake(invalid.message)
        }

        booklet.grades.get_or_insert(current, []).push(question)
        continue
      }

      if first.key == "grade" {
        grade = rules.parse_grade(first.value)
        is_grade_wrong = not (grade is some(known) and book.has(known))
        if is_grade_wrong {
          fail first.mistake("the rules have no grade '{first.value}'")
        }
      } else if first.key == "title"
          and booklet.title.is_empty()
          and not first.value.has_controls() {
        booklet.title = first.value
      } else {
        fail first.mistake(outside_question)
      }

      if lines.get(1) is some(extra) { fail extra.mistake(outside_question) }
    } catch mistake {
      mistakes.add(mistake.line, mistake.message)
    }
  }

  if booklet.grades.is_empty() and mistakes.all.is_empty() {
    mistakes.add(1, "there are no questions")
  }

  mistakes.fail_if_any()
  booklet
}

// For each skill of a grade, the units whose singulars had to be added to its phrases.
type CheckedSkills = Map<(Grade, Text), Set<Text>>

// A skill is checked at its first question, and at each one that adds a singular.
fn check_phrases(edit checked: CheckedSkills, grade: Grade, question: Question) {
  var is_due = not checked.has((grade, question.skill))
  edit singulars = checked.get_or_insert((grade, question.skill), Set())
  if not vocabulary.has_singulars(question.voice) {
    for unit in passages(question.blocks()).flat_map(measures.singular_units) {
      if singulars.add(unit) { is_due = true }
    }
  }

  if is_due { vocabulary.check(question.voice, singulars.keys()) }
}

const outside_question = "expected 'question:', 'grade:' or the file's one 'title:'"

fn parse_question(lines: [Line], rules: Rules) -> Question {
  first = lines[0]
  if not is_question_number(first.value) {
    fail first.mistake("expected a number such as 12 or 12a")
  }

  if lines is not [_, Line { key: "skill", .. }, ..] {
    fail first.mistake("expected 'skill:' on the next line")
  }

  skill = lines[1]
  voice = Voice.for_skill(rules, skill.value) catch invalid { fail skill.mistake(invalid.message) }
  var question = Question { number: first.value, skill: skill.value, voice }

  // The keys of the last two lines, not counting checks, which have no part in a table's layout.
  var keys = (first.key, skill.key)
  for line in lines[2..] {
    if not (keys.0 is "table" | "sideways table" and line.is_markdown_rule()) {
      question.add(line, rules.units) catch invalid { fail line.mistake(invalid.message) }
    }

    if line.key != "check" { keys = (keys.1, line.key) }
  }

  if question.stem.is_empty() { fail first.mistake("the question has no text") }
  if question.choices.first_where(choice => choice.body.is_empty()) is some(choice) {
    fail first.mistake("choice {choice.label} is empty")
  }

  if question.blocks().any(block => block is :table(table) and table.lines.size < 2) {
    fail first.mistake("a table needs its headings and at least one line of cells")
  }

  if question.voice.needs_signs_in_context() {
    for text in passages(question.blocks()) {
      sign = text.split_off_sign() else continue
      fail first.mistake(
        "under this skill, put \{{sign.source}} in one pair of braces with the rest of its expression"
      )
    }
  }

  question
}

pub fn is_question_number(text: Str) -> Bool {
  digits = text.bytes.skip(0, ascii_set("0123456789"))
  digits > 0 and (digits == text.size or text.size == digits + 1 and text[digits].is_letter())
}

// It's the same for each spelling of a question's number, such as 05a and 5A.
pub fn number_key(number: Str) -> Text { number.trim_start_chars("0").lower_ascii() }

fn Question.add(edit self, line: Line, units: Units) {
  if line.key.bytes is [label] and label is 'A'..='Z' {
    if @choices.any(choice => choice.label == Char(label)) {
      fail Invalid { message: "the question already has a choice {line.key}" }
    }

    body: List<Block> = if line.value.is_empty() {
      []
    } else {
      [:text(passage.parse(line.value, units))]
    }

    return @choices.push(Choice { label: Char(label), body })
  }

  // What's printed after a choice is a part of it.
  edit blocks = if @choices.is_empty() { @stem } else { @choices[@choices.size - 1].body }
  match line.key {
    "text" if line.value.is_empty() => fail Invalid { message: "the text is empty" }
    "text" => blocks.push(:text(passage.parse(line.value, units)))
    "check" if line.value.is_empty() => fail Invalid { message: "the check is empty" }
    "check" => @checks.push(line.value)
    "table" | "sideways table" => {
      title = passage.parse(line.value, units)
      blocks.push(:table(Table { title, is_sideways: line.key != "table", lines: [] }))
    }
    "|" => {
      if edit blocks.last() is some(:table(table)) { return table.add_row(line.value, units) }
      fail Invalid { message: "expected 'table:' before its rows" }
    }
    else => fail Invalid { message: "expected 'text:', 'table:', a row or a choice such as 'A.'" }
  }
}

fn Table.add_row(edit self, text: Str, units: Units) {
  cells = split_cells(text).map(cell => passage.parse(cell, units))
  if @is_sideways and @lines.is_empty() { @lines = cells.map(_ => []) }
  width = if @is_sideways { @lines.size } else { @lines.first()?.size else cells.size }
  if cells.size != width {
    fail Invalid {
      message: "this row has {cells.size.with_noun("cell", "cells")}, but the first has {width}",
    }
  }

  if not @is_sideways { return @lines.push(cells) }
  for at, cell in cells { @lines[at].push(cell) }
}

// A bar in braces belongs to an absolute value, and doesn't end its cell.
fn split_cells(text: Str) -> List<Str> {
  var cells = List<Str>(), start = 0, is_in_braces = false
  for at, byte in text.bytes {
    if byte is '{' | '}' { is_in_braces = byte == '{' }
    if byte == '|' and not is_in_braces {
      cells.push(text[start..at])
      start = at + 1
    }
  }

  if start < text.size or cells.is_empty() { cells.push(text[start..]) }
  cells
}
