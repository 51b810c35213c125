// Rules for the tests that try every way in which a skill, named s, can test numbers.
import ./rules { NumberKind }

pub type Testing = untested | digits | phrase

// A district may have neutral wording that the skill doesn't use.
pub fn skill_lines(kind: NumberKind, testing: Testing) -> Text {
  match testing {
    :untested => "neutral {kind} \"unused\"\n"
    :digits => "skill s tests {kind}\nneutral {kind} digit-by-digit\n"
    :phrase => "skill s tests {kind}\nneutral {kind} \"hidden {kind}\"\n"
  }
}

// The test that calls this runs once for each of the 81 skills.
pub fn each_skill() -> Text {
  skill_lines(:numbers, each(Testing.all))
    + skill_lines(:decimals, each(Testing.all))
    + skill_lines(:fractions, each(Testing.all))
    + skill_lines(:times, each(Testing.all))
}
