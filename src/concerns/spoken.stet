// A question's expressions, each with the speaker for its part of the question.
import ../notation { Expr }
import ../passage { Math }
import ../questions { Block }
import ../wording { Speaker }

pub data Spoken { math: Math, speaker: read Speaker }

pub fn Spoken.words(self) -> Text { @speaker.say(@math.expr) }

// How the sheet shows it.
pub fn Spoken.quoted(self) -> Text { "\{{@math.source}} is \"{@words()}\"" }

// Whether it would have other words if it were the question's only expression.
pub fn Spoken.has_longer_style(self) -> Bool {
  Speaker(@speaker.voice, [@math.expr]).say(@math.expr) != @words()
}

pub fn found_in(speaker: Speaker, blocks: [Block]) -> List<Spoken> {
  from speaker
  claim every math: Math {
    if questions.is_printed_in(blocks, math) {
      any spoken in result {
        spoken.math == math and spoken.speaker.voice.tested == speaker.voice.tested
      }
    }
  }

  questions.maths(blocks).map(math => Spoken { math, speaker })
}

pub fn having(all: [Spoken], passes: fn(Expr) -> Bool) -> List<Spoken> {
  all.filter(spoken => spoken.math.expr.any_part(passes))
}
