// Finds what a person should check in a question before its script is used.
import ./concerns/echoes
import ./concerns/heard_as_one
import ./concerns/labels
import ./concerns/place_value_giveaways
import ./concerns/prose_math
import ./concerns/sounds
import ./notation { Expr }
import ./passage { Math, Passage }
import ./questions { Block, Question }
import ./reading { Speakers }
import ./set_apart
import ./units { Units }
import ./voice { Voice }
import ./wording { Speaker }

pub table Kind     | advice: Str {
  neutral          | "Neutral wording is used. Check that the rest of the question doesn't give it away."
  neutral_unused   | "The skill tests reading something that isn't in braces here. Check the skill."
  stand_out        | "These choices may stand out, since only they have a neutral phrase."
  echoed_choice    | "A choice sounds like a part of the question, which may give the answer away."
  place_value_pair | "A decimal has the very words of a fraction, which may give the answer away."
  alike_choices    | "Some choices sound the same, so the pupil has to follow them on the page."
  odd_choices      | "There is only one choice, a line may hold two, or the labels skip or go back. They are read as printed."
  grouping         | "A grouping phrase that isn't printed is added."
  set_apart        | "Words are added, so that two numbers don't sound like one mixed number."
  heard_as_one     | "Two numbers may be heard as one. Put a word between them."
  style            | "A longer style is used, so that the whole question is read the same way."
  letter_or_unit   | "A letter may be a variable or a unit. Check that it is read as the right one."
  spelled          | "Letters that may be a word are read one at a time."
  time             | "This is read as a time of day. A ratio needs spaces around its colon."
  digits           | "A number with a leading zero, or too long to name, is read digit by digit."
  prose_math       | "Proctors may read this in different ways. Write it in words."
  inches           | "The word \"in\" follows an expression. If it means inches, put it in the braces."
  table            | "A table is read. Check that its headings are the ones that the script names."
  picture          | "The text may mention a picture, which the script doesn't describe."
}

pub data Concern { kind: Kind, details: List<Text> }

const picture_words: List<Text> = [
  "picture", "figure", "diagram", "graph", "plot", "chart", "grid", "number line", "shaded",
]

// An expression, and the speaker for its part of the question.
data Spoken { math: Math, speaker: read Speaker }

fn Spoken.words(self) -> Text { @speaker.say(@math.expr) }

fn spoken_in(blocks: [Block], speaker: Speaker) -> List<Spoken> {
  from speaker
  claim every math: Math {
    if questions.is_printed_in(blocks, math) {
      any spoken in result {
        spoken.math == math and spoken.speaker.voice.tested == speaker.voice.tested
      }
    }
  }

  questions.maths(blocks).map(math => Spoken { math, speaker })
}

spec fn raises(found: [Concern], kind: Kind) -> Bool {
  any concern in found { concern.kind == kind }
}

spec fn has_tested_math(question: Question) -> Bool {
  any math: Math {
    question.has(math) and question.voice.tests_a_part_of(math.expr)
  }
}

// Whether some text, title or cell of the question has prose that may be math.
spec fn has_prose_math(question: Question) -> Bool {
  any text: Passage {
    (questions.has_passage(question.stem, text) or question.has_passage_in_choices(text))
      and not prose_math.found_in(text).is_empty()
  }
}

// Whether one has two such numbers, in the words of its own part of the question.
spec fn has_numbers_heard_as_one(question: Question, speakers: Speakers) -> Bool {
  any text: Passage {
    (questions.has_passage(question.stem, text)
        and not heard_as_one.found_in(speakers.stem, text).is_empty())
      or (question.has_passage_in_choices(text)
        and not heard_as_one.found_in(speakers.choices, text).is_empty())
  }
}

pub fn of(question: Question) -> List<Concern> {
  // No text, table or choice is passed over for these two, and neither is raised without cause.
  claim raises(result, :prose_math) == has_prose_math(question)
  claim raises(result, :heard_as_one)
    == has_numbers_heard_as_one(question, reading.speakers_for(question))

  // Place value gives no decimal a fraction's words unless this says so, wherever the two are.
  claim if place_value_giveaways.has_pair(question, reading.speakers_for(question)) {
    raises(result, :place_value_pair)
  }

  // No choice is passed over in the search for another's label.
  claim if any choice in question.choices { labels.may_hide_another(choice) } {
    raises(result, :odd_choices)
  }

  // It only says that what's tested isn't in braces if that's true, wherever in the question.
  claim if raises(result, :neutral_unused) { not has_tested_math(question) }

  // A skill that tests reading gets that concern or the one for neutral wording, and never both.
  claim if not question.voice.tested.is_empty() {
    raises(result, :neutral) != raises(result, :neutral_unused)
  }

  speakers = reading.speakers_for(question)
  all = spoken_in(question.stem, speakers.stem)
    + spoken_in(question.choice_blocks(), speakers.choices)
  Kind.all.filter_map(kind => Concern { kind, details: try find(kind, question, speakers, all) })
}

// Returns none if the question doesn't raise this concern, and otherwise the details, if any.
fn find(kind: Kind, question: Question, speakers: Speakers, all: [Spoken]) -> List<Text>? {
  claim if kind is :neutral_unused and result is not none {
    every spoken in all { not spoken.speaker.voice.tests_a_part_of(spoken.math.expr) }
  }

  claim if kind is :neutral {
    (result is none) == neutrally_worded(all, question).is_empty()
  }

  claim if kind is :neutral_unused and not question.voice.tested.is_empty() {
    (result is not none) == neutrally_worded(all, question).is_empty()
  }

  claim if kind is :prose_math { (result is not none) == has_prose_math(question) }
  claim if kind is :heard_as_one {
    (result is not none) == has_numbers_heard_as_one(question, speakers)
  }

  claim if kind is :place_value_pair and place_value_giveaways.has_pair(question, speakers) {
    result is not none
  }

  claim if kind is :odd_choices
      and any choice in question.choices { labels.may_hide_another(choice) } {
    result is not none
  }

  blocks = question.blocks()
  units = question.voice.rules.units
  match kind {
    :neutral => readings(neutrally_worded(all, question))
    :neutral_unused =>
      only_if(not question.voice.tested.is_empty() and neutrally_worded(all, question).is_empty())
    :stand_out => unless_empty(choices_that_stand_out(question, speakers.choices))
    :echoed_choice => unless_empty(echoes.of_question(question, speakers))
    :place_value_pair =>
      unless_empty(Set.of(place_value_giveaways.pairs(question, speakers)).keys())
    :alike_choices => unless_empty(echoes.of_each_other(question, speakers.choices))
    :odd_choices => only_if(labels.are_odd(question.choices))
    :grouping => readings(all.filter(spoken => spoken.speaker.adds_grouping(spoken.math.expr)))
    :set_apart => {
      pairs = pairs_set_apart(speakers.stem, question.stem)
        + pairs_set_apart(speakers.choices, question.choice_blocks())
      unless_empty(Set.of(pairs).keys())
    }
    :heard_as_one => {
      pairs = pairs_heard_as_one(speakers.stem, question.stem)
        + pairs_heard_as_one(speakers.choices, question.choice_blocks())
      unless_empty(Set.of(pairs).keys())
    }
    :style => readings(all.filter(spoken => has_longer_style(spoken)))
    :letter_or_unit => {
      in_braces = readings(having(all, part => may_be_unit_or_letter(part, units))) else []
      unless_empty(in_braces + unit_letters_in_prose(blocks, units))
    }
    :spelled => readings(having(all, part => trailing_letters(part) >= 3))
    :time => readings(having(all, part => part is :time(_, _)))
    :digits => readings(having(all, part => part is :number(numeral) and not numeral.has_name()))
    :prose_math => {
      typed = questions.passages(blocks).flat_map(text => prose_math.found_in(text))
      unless_empty(Set.of(typed).keys())
    }
    :inches => only_if(has_bare_inches(blocks))
    :table => only_if(blocks.any(block => block is :table(_)))
    :picture => {
      prose = sounds.of_prose(blocks)
      only_if(
        picture_words.any(
          word => prose.contains(sounds.of(word)) or prose.contains(sounds.of("{word}s"))
        )
      )
    }
  }
}

fn only_if(is_raised: Bool) -> List<Text>? {
  if is_raised { [] } else { none }
}

fn unless_empty(take details: List<Text>) -> List<Text>? {
  if details.is_empty() { none } else { details }
}

fn readings(all: [Spoken]) -> List<Text>? {
  unless_empty(Set.of(all.map(spoken => "\{{spoken.math.source}} is \"{spoken.words()}\"")).keys())
}

fn having(all: [Spoken], passes: fn(Expr) -> Bool) -> List<Spoken> {
  all.filter(spoken => spoken.math.expr.any_part(passes))
}

// Those that hold what's tested, and any others whose words the skill changes.
fn neutrally_worded(all: [Spoken], question: Question) -> List<Spoken> {
  claim if any spoken in all { spoken.speaker.voice.tests_a_part_of(spoken.math.expr) } {
    not result.is_empty()
  }

  ordinary = Speaker(Voice.ordinary(question.voice.rules), all.map(spoken => spoken.math.expr))
  all.filter(spoken => {
    expr = spoken.math.expr
    spoken.speaker.holds_tested(expr) or spoken.words() != ordinary.say(expr)
  })
}

fn has_longer_style(spoken: Spoken) -> Bool {
  expr = spoken.math.expr
  Speaker(spoken.speaker.voice, [expr]).say(expr) != spoken.words()
}

fn pairs_set_apart(speaker: Speaker, blocks: [Block]) -> List<Text> {
  questions.passages(blocks).flat_map(text => set_apart.found_in(speaker, text))
}

fn pairs_heard_as_one(speaker: Speaker, blocks: [Block]) -> List<Text> {
  questions.passages(blocks).flat_map(text => heard_as_one.found_in(speaker, text))
}

fn choices_that_stand_out(question: Question, speaker: Speaker) -> List<Text> {
  with_phrase = question.choices.filter(
    choice => questions.maths(choice.body).any(math => speaker.says_neutral_phrase(math.expr))
  )

  if with_phrase.size == question.choices.size { return [] }
  with_phrase.map(choice => "choice {choice.label}")
}

// Such as 5m, which is read as a product, and (1/2) h, which is read as hours.
fn may_be_unit_or_letter(expr: Expr, units: Units) -> Bool {
  match expr {
    :implied(amount, :letter(letter) | :power(:letter(letter), _)) =>
      amount.is_unsigned_number() and units.has("{letter}")
    :measure(amount, unit) => notation.is_one_letter(unit) and not amount.is_unsigned_number()
    else => false
  }
}

// Such as that of "Length (m)", which a proctor may or may not call meters.
fn unit_letters_in_prose(blocks: [Block], units: Units) -> List<Text> {
  words = questions.prose(blocks).flat_map(prose => passage.parenthesized(prose))
  letters = Set.of(words.filter(word => notation.is_one_letter(word) and units.has(word)))
  letters.map(letter => "({letter}) is left as a letter")
}

fn trailing_letters(expr: Expr) -> Int {
  match expr {
    :letter(_) => 1
    :implied(left, :letter(_)) => trailing_letters(left) + 1
    else => 0
  }
}

fn has_bare_inches(blocks: [Block]) -> Bool {
  for text in questions.passages(blocks) {
    for at, piece in text.pieces {
      if at > 0 and piece is :prose(prose) and passage.leading_word(prose) == "in" { return true }
    }
  }

  false
}
