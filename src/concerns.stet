// Finds what a person should check in a question before its script is used. Each concern that takes
// more than a line to find has its search in concerns/, apart from that of set_apart.stet.
import ./concerns/echoes
import ./concerns/heard_as_one
import ./concerns/labels
import ./concerns/neutral_wording
import ./concerns/pictures
import ./concerns/place_value_giveaways
import ./concerns/prose_math
import ./concerns/spoken { Spoken, having }
import ./concerns/unclear_letters
import ./passage { Math, Passage }
import ./questions { Question }
import ./reading { Speakers }
import ./set_apart
import ./wording { Speaker }

pub table Kind     | advice: Str {
  neutral          | "Neutral wording is used. Check that the rest of the question doesn't give it away."
  neutral_unused   | "The skill tests reading something that isn't in braces here. Check the skill."
  stand_out        | "These choices may stand out, since only they have a neutral phrase."
  echoed_choice    | "A choice sounds like a part of the question, which may give the answer away."
  place_value_pair | "A decimal has the very words of a fraction, which may give the answer away."
  alike_choices    | "Some choices sound the same, so the pupil has to follow them on the page."
  odd_choices      | "There is only one choice, a line may hold two, or the labels skip or go back. They are read as printed."
  grouping         | "A grouping phrase that isn't printed is added."
  set_apart        | "Words are added, so that two numbers don't sound like one mixed number."
  heard_as_one     | "Two numbers may be heard as one. Put a word between them."
  style            | "A longer style is used, so that the whole question is read the same way."
  letter_or_unit   | "A letter may be a variable or a unit. Check that it is read as the right one."
  spelled          | "Letters that may be a word are read one at a time."
  time             | "This is read as a time of day. A ratio needs spaces around its colon."
  digits           | "A number with a leading zero, or too long to name, is read digit by digit."
  prose_math       | "Proctors may read this in different ways. Write it in words."
  inches           | "The word \"in\" follows an expression. If it means inches, put it in the braces."
  table            | "A table is read. Check that its headings are the ones that the script names."
  picture          | "The text may mention a picture, which the script doesn't describe."
}

pub data Concern { kind: Kind, details: List<Text> }

spec fn raises(found: [Concern], kind: Kind) -> Bool {
  any concern in found { concern.kind == kind }
}

spec fn has_tested_math(question: Question) -> Bool {
  any math: Math {
    question.has(math) and question.voice.tests_a_part_of(math.expr)
  }
}

// Whether some text, title or cell of the question has prose that may be math.
spec fn has_prose_math(question: Question) -> Bool {
  any text: Passage {
    (questions.has_passage(question.stem, text) or question.has_passage_in_choices(text))
      and not prose_math.found_in(text).is_empty()
  }
}

// Whether one has two such numbers, in the words of its own part of the question.
spec fn has_numbers_heard_as_one(question: Question, speakers: Speakers) -> Bool {
  any text: Passage {
    (questions.has_passage(question.stem, text)
        and not heard_as_one.found_in(speakers.stem, text).is_empty())
      or (question.has_passage_in_choices(text)
        and not heard_as_one.found_in(speakers.choices, text).is_empty())
  }
}

pub fn of(question: Question) -> List<Concern> {
  // No text, table or choice is passed over for these two, and neither is raised without cause.
  claim raises(result, :prose_math) == has_prose_math(question)
  claim raises(result, :heard_as_one)
    == has_numbers_heard_as_one(question, reading.speakers_for(question))

  // Place value gives no decimal a fraction's words unless this says so, wherever the two are.
  claim if place_value_giveaways.has_pair(question, reading.speakers_for(question)) {
    raises(result, :place_value_pair)
  }

  // No choice is passed over in the search for another's label.
  claim if any choice in question.choices { labels.may_hide_another(choice) } {
    raises(result, :odd_choices)
  }

  // It only says that what's tested isn't in braces if that's true, wherever in the question.
  claim if raises(result, :neutral_unused) { not has_tested_math(question) }

  // A skill that tests reading gets that concern or the one for neutral wording, and never both.
  claim if not question.voice.tested.is_empty() {
    raises(result, :neutral) != raises(result, :neutral_unused)
  }

  speakers = reading.speakers_for(question)
  all = spoken.found_in(question, speakers)
  Kind.all.filter_map(kind => Concern { kind, details: try find(kind, question, speakers, all) })
}

// Returns none if the question doesn't raise this concern, and otherwise the details, if any.
fn find(kind: Kind, question: Question, speakers: Speakers, all: [Spoken]) -> List<Text>? {
  claim if kind is :neutral_unused and result is not none {
    every spoken in all { not spoken.speaker.voice.tests_a_part_of(spoken.math.expr) }
  }

  claim if kind is :neutral {
    (result is none) == neutral_wording.used_in(all, question).is_empty()
  }

  claim if kind is :neutral_unused and not question.voice.tested.is_empty() {
    (result is not none) == neutral_wording.used_in(all, question).is_empty()
  }

  claim if kind is :prose_math { (result is not none) == has_prose_math(question) }
  claim if kind is :heard_as_one {
    (result is not none) == has_numbers_heard_as_one(question, speakers)
  }

  claim if kind is :place_value_pair and place_value_giveaways.has_pair(question, speakers) {
    result is not none
  }

  claim if kind is :odd_choices
      and any choice in question.choices { labels.may_hide_another(choice) } {
    result is not none
  }

  match kind {
    :neutral => readings(neutral_wording.used_in(all, question))
    :neutral_unused => only_if(
      not question.voice.tested.is_empty() and neutral_wording.used_in(all, question).is_empty()
    )
    :stand_out => unless_empty(neutral_wording.choices_that_stand_out(question, speakers.choices))
    :echoed_choice => unless_empty(echoes.of_question(question, speakers))
    :place_value_pair => unless_empty(place_value_giveaways.pairs(question, speakers))
    :alike_choices => unless_empty(echoes.of_each_other(question, speakers.choices))
    :odd_choices => only_if(labels.are_odd(question.choices))
    :grouping => readings(all.filter(math => math.adds_grouping()))
    :set_apart => in_each_passage(question, speakers, set_apart.found_in)
    :heard_as_one => in_each_passage(question, speakers, heard_as_one.found_in)
    :style => readings(all.filter(math => math.has_longer_style()))
    :letter_or_unit => unless_empty(unclear_letters.variables_or_units(all, question))
    :spelled => readings(having(all, unclear_letters.may_spell_a_word))
    :time => readings(having(all, part => part is :time(_, _)))
    :digits => readings(having(all, part => part is :number(numeral) and not numeral.has_name()))
    :prose_math => in_each_passage(question, speakers, (_, text) => prose_math.found_in(text))
    :inches => only_if(unclear_letters.may_have_inches(question.blocks()))
    :table => only_if(question.blocks().any(block => block is :table(_)))
    :picture => only_if(pictures.may_be_mentioned(question.blocks()))
  }
}

fn only_if(is_raised: Bool) -> List<Text>? {
  if is_raised { [] } else { none }
}

// The sheet lists each detail once, where it first comes.
fn unless_empty(details: [Text]) -> List<Text>? {
  if details.is_empty() { none } else { Set.of(details).keys() }
}

fn readings(all: [Spoken]) -> List<Text>? { unless_empty(all.map(math => math.quoted())) }

// What a search finds in the question's texts, titles and cells.
fn in_each_passage(
  question: Question,
  speakers: Speakers,
  search: fn(Speaker, Passage) -> List<Text>,
) -> List<Text>? {
  unless_empty(speakers.search(question, (speaker, blocks) => {
    questions.passages(blocks).flat_map(text => search(speaker, text))
  }))
}
