// Finds where a question has neutral wording.
import ../questions { Question }
import ../voice { Voice }
import ../wording { Speaker }
import ./spoken { Spoken }

// The expressions that hold what's tested, and any others whose words the skill changes.
pub fn used_in(all: [Spoken], question: Question) -> List<Spoken> {
  claim if any spoken in all { spoken.speaker.voice.tests_a_part_of(spoken.math.expr) } {
    not result.is_empty()
  }

  ordinary = Speaker(Voice.ordinary(question.voice.rules), all.map(spoken => spoken.math.expr))
  all.filter(spoken => {
    expr = spoken.math.expr
    spoken.speaker.holds_tested(expr) or spoken.words() != ordinary.say(expr)
  })
}

// The choices that have a neutral phrase, unless all of them do.
pub fn choices_that_stand_out(question: Question, speaker: Speaker) -> List<Text> {
  with_phrase = question.choices.filter(
    choice => questions.maths(choice.body).any(math => speaker.says_neutral_phrase(math.expr))
  )

  if with_phrase.size == question.choices.size { return [] }
  with_phrase.map(choice => "choice {choice.label}")
}
