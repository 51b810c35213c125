// A question's expressions, each with the speaker for its part of the question.
import ../notation { Expr }
import ../passage { Math }
import ../questions { Block, Question }
import ../reading { Speakers }
import ../wording { Speaker }

pub data Spoken { math: Math, speaker: read Speaker }

pub fn Spoken.words(self) -> Text { @speaker.say(@math.expr) }

pub fn Spoken.adds_grouping(self) -> Bool { @speaker.adds_grouping(@math.expr) }

// How the sheet shows it.
pub fn Spoken.quoted(self) -> Text { "\{{@math.source}} is \"{@words()}\"" }

// Whether it would have other words if it were the question's only expression.
pub fn Spoken.has_longer_style(self) -> Bool {
  Speaker(@speaker.voice, [@math.expr]).say(@math.expr) != @words()
}

// Those of the stem, and then those of the choices.
pub fn found_in(question: Question, speakers: Speakers) -> List<Spoken> {
  from speakers
  proved require speakers.stem.voice.tested == question.voice.tested
    and speakers.choices.voice.tested == question.voice.tested
  claim every math: Math {
    if question.has(math) {
      any spoken in result {
        spoken.math == math and spoken.speaker.voice.tested == question.voice.tested
      }
    }
  }

  in_blocks(speakers.stem, question.stem) + in_blocks(speakers.choices, question.choice_blocks())
}

fn in_blocks(speaker: Speaker, blocks: [Block]) -> List<Spoken> {
  from speaker
  claim every math: Math {
    if questions.is_printed_in(blocks, math) {
      any spoken in result {
        spoken.math == math and spoken.speaker.voice.tested == speaker.voice.tested
      }
    }
  }

  questions.maths(blocks).map(math => Spoken { math, speaker })
}

pub fn having(all: [Spoken], passes: fn(Expr) -> Bool) -> List<Spoken> {
  all.filter(spoken => spoken.math.expr.any_part(passes))
}
