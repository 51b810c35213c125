// Works out the lines that a proctor says for one question, and how long they take.
import unicode
import ./measures
import ./numbers { Numeral }
import ./passage { Math, Passage }
import ./questions { Block, Choice, Question, Table }
import ./rules { Pace, Pause, Seconds }
import ./set_apart
import ./speech
import ./voice { Voice, all_digits_names_no_number }
import ./wording { Speaker }

// Some words, and the silence after them.
pub data Line { words: Text, pause: Seconds }

pub data ChoiceReading { label: Char, lines: List<Line> }
pub data Reading { stem: List<Line>, choices: List<ChoiceReading> }

pub data Speakers { stem: Speaker, choices: Speaker }

// What a search finds in the stem and then in the choices, each with its own speaker.
pub fn Speakers.search<T: Copy + Owned>(
  self,
  question: Question,
  find: fn(Speaker, [Block]) -> List<T>,
) -> List<T> {
  find(@stem, question.stem) + find(@choices, question.choice_blocks())
}

// The style is chosen from the whole question, so that every part of it can be read that way. If a
// number in one choice is read digit by digit, so are those in the others, or it would stand out.
pub fn speakers_for(question: Question) -> Speakers {
  // The one style of the choices can read every one of them.
  claim every math: Math {
    if question.has(math) {
      result.choices.style.suits(math.expr) and result.stem.style.suits(math.expr)
    }
  }

  // Each part of the question has the neutral wording of its skill.
  claim identical(result.stem.voice, question.voice)
  claim result.choices.voice.tested == question.voice.tested
    and identical(result.choices.voice.rules, question.voice.rules)

  // Units agree with their numbers, apart from where `piece_words` says otherwise.
  claim not result.stem.is_all_singular and not result.choices.is_all_singular

  // No number in a choice is read by name if one is read digit by digit. Otherwise the skill
  // decides.
  spec voice = result.choices.voice
  claim if has_digit_choice(question, voice) {
    every math: Math { not voice.reads_a_number(math.expr, none) }
  } by {
    prove every math: Math {
      if voice.is_all_digits { not voice.reads_a_number(math.expr, none) }
    } by {
      all_digits_names_no_number(voice, math.expr)
    }
  }

  claim has_digit_choice(question, question.voice) or identical(voice, question.voice)

  exprs = questions.maths(question.blocks()).map(math => math.expr)
  stem = Speaker(question.voice, exprs)
  has_digits = questions.maths(question.choice_blocks()).any(math => stem.says_digits(math.expr))
  Speakers {
    stem,
    choices: if has_digits { Speaker(question.voice.all_digits(), exprs) } else { stem },
  }
}

spec fn has_digit_choice(question: Question, voice: Voice) -> Bool {
  any math: Math {
    question.has_in_choices(math) and voice.reads_a_number(math.expr, :digit_by_digit)
  }
}

pub fn of(question: Question) -> Reading {
  // Every choice is read once and in printed order, and by the same speaker as the others.
  claim result.choices.size == question.choices.size
  claim every at, choice in question.choices {
    result.choices[at].label == choice.label
      and result.choices[at].lines == choice_lines(speakers_for(question).choices, choice)
  }

  // Before them come the question's number, and then its text and tables.
  claim result.stem.size > 0
    and result.stem[1..] == block_lines(speakers_for(question).stem, question.stem)

  speakers = speakers_for(question)
  heading = line(speakers.stem, "Question {number_words(question.number)}.", :number)
  Reading {
    stem: [heading] + block_lines(speakers.stem, question.stem),
    choices: question.choices.map(choice => ChoiceReading {
      label: choice.label,
      lines: choice_lines(speakers.choices, choice),
    }),
  }
}

pub fn Reading.lines(self) -> List<Line> { @stem + @choices.flat_map(choice => choice.lines) }

// The words at the grade's pace, rounded up to a second, and the pauses.
pub fn seconds(lines: [Line], pace: Pace) -> Int {
  spec speaking = result - lines.sum(each_line => each_line.pause)
  spec word_count = lines.sum(each_line => speech.word_count(each_line.words))
  claim speaking * pace >= word_count * 60
  claim (speaking - 1) * pace < word_count * 60

  words = lines.sum(each_line => speech.word_count(each_line.words))
  (words * 60).ceil_div(pace) + lines.sum(each_line => Int(each_line.pause))
}

fn line(speaker: Speaker, words: Str, pause: Pause) -> Line {
  Line { words, pause: speaker.voice.rules.pause_after(pause) }
}

fn number_words(number: Str) -> Text {
  (digits, part) = unicode.split_prefix_where(number, c => c.is_digit())
  whole = digits.trim_start_chars("0")
  "{Numeral { whole: if whole.is_empty() { "0" } else { whole } }.words()} {part.upper_ascii()}".trim_end()
}

fn choice_lines(speaker: Speaker, choice: Choice) -> List<Line> {
  // A choice is its label, and then every line of its body.
  spec body = block_lines(speaker, choice.body)
  claim result.size == body.size and result[0].words == "Choice {choice.label}: {body[0].words}"
  claim every at in 1..body.size { result[at].words == body[at].words }

  var lines = block_lines(speaker, choice.body)
  lines[0].words = "Choice {choice.label}: {lines[0].words}"
  lines[lines.size - 1].pause = speaker.voice.rules.pause_after(:choice)
  lines
}

pub fn block_lines(speaker: Speaker, blocks: [Block]) -> List<Line> {
  blocks.flat_map(block => match block {
    :text(text) => [line(speaker, sentence(passage_words(speaker, text)), :text)]
    :table(table) => table_lines(speaker, table)
  })
}

fn passage_words(speaker: Speaker, text: Passage) -> Text {
  piece_words(speaker, text).join("").words().list().join(" ")
}

// What's said for each of the passage's pieces.
pub fn piece_words(speaker: Speaker, text: Passage) -> List<Text> {
  // Each piece has its own words, and more only where it has to be set apart. A measure is all
  // singular just where it describes a thing.
  claim result.size == text.pieces.size
  claim every at, piece in text.pieces {
    match piece {
      :prose(prose) => result[at] == prose
      :math(math) => {
        words = if measures.describing(text)[at] {
          speaker.all_singular().say(math.expr)
        } else {
          speaker.say(math.expr)
        }

        is_due = set_apart.is_due(speaker, text, at)
        result[at] == if is_due { set_apart.marked(speaker, piece, words) } else { words }
      }
    }
  }

  is_describing = measures.describing(text)
  own_words = List.filled_by(text.pieces.size, at => match text.pieces[at] {
    :prose(prose) => prose
    :math(math) if is_describing[at] => speaker.all_singular().say(math.expr)
    :math(math) => speaker.say(math.expr)
  })

  set_apart.applied(speaker, text, own_words)
}

// The words with a full stop, unless they have their own. Their case stays as it's printed.
fn sentence(words: Str) -> Text {
  last = unicode.trim_where(words, c => c is '"' | '”' | '’' | ')').chars.last()
  if last is some('.' | '?' | '!' | ':') { words } else { "{words}." }
}

fn table_lines(speaker: Speaker, table: Table) -> List<Line> {
  kind = if table.is_sideways { "column" } else { "row" }
  headings = table.lines[0].map(cell => passage_words(speaker, cell))
  body = table.lines[1..]

  title = passage_words(speaker, table.title)
  opening = if title.is_empty() {
    "There is a table."
  } else {
    sentence("The table's title is: {title}")
  }

  size = "It has {count_words(body.size)} {kind}{if body.size == 1 { "" } else { "s" }}"
  names = sentence("with these headings: {headings.map(heading => cell_words(heading)).join("; ")}")
  var lines: List<Line> = [line(speaker, "{opening} {size}, {names}", :row)]

  for at, cells in body {
    name = "{if table.is_sideways { "Column" } else { "Row" }} {count_words(at + 1)}"
    var entries = cells.map(cell => cell_words(passage_words(speaker, cell)))
    if speaker.voice.rules.tables is :labeled {
      for position, heading in headings {
        if not heading.is_empty() { entries[position] = "{heading}, {entries[position]}" }
      }
    }

    words = sentence("{name} reads: {entries.join("; ")}")
    lines.push(line(speaker, words, if at == body.size - 1 { :text } else { :row }))
  }

  lines
}

fn cell_words(words: Str) -> Text {
  if words.is_empty() { "empty" } else { words }
}

fn count_words(count: Size) -> Text { numbers.cardinal(count) }
