// Finds the choices that sound like a part of the question, or like each other.
import ../questions { Question }
import ../reading { Speakers }
import ../wording { Speaker }
import ./place_value_giveaways
import ./sounds

// Reading such a choice aloud does the matching for the pupil. It's in symbols where the question
// has words, or the other way around, or only place value gives two expressions the same words.
pub fn of_question(question: Question, speakers: Speakers) -> List<Text> {
  stem_prose = sounds.of_prose(question.stem)
  stem_maths = sounds.of_maths(speakers.stem, question.stem)
  question.choices.filter_map(choice => {
    heard = sounds.of_blocks(speakers.choices, choice.body)
    is_echo = if questions.maths(choice.body).is_empty() {
      stem_maths.has(heard)
    } else {
      stem_prose.contains(heard)
        or (stem_maths.has(heard) and place_value_giveaways.causes_echo(question, speakers, choice))
    }

    if is_echo { "choice {choice.label}" } else { none }
  })
}

pub fn of_each_other(question: Question, speaker: Speaker) -> List<Text> {
  var by_sound = Map<Text, List<Text>>()
  for choice in question.choices {
    by_sound.get_or_insert(sounds.of_blocks(speaker, choice.body), []).push("{choice.label}")
  }

  by_sound.values().filter(alike => alike.size > 1).map(alike => "choices {alike.join(", ")}")
}
