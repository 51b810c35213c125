// The words that one grade uses for one skill: neutral ones for what the skill tests, and ordinary
// ones for the rest.
part proofs/voice

import ./grouping { Level }
import ./mistakes { Invalid }
import ./notation { Expr }
import ./numbers { Numeral }
import ./rules { Neutral, NumberKind, Rules, Topic }
import ./speech
import ./style { Style }
import ./symbols { Symbol }

pub type Voice {
  pub readonly rules: read Rules,
  pub readonly tested: List<Topic>,
  pub readonly is_all_digits: Bool = false,  // numbers with no neutral wording go digit by digit
}
  // Nothing that's tested lacks its neutral wording.
  claim every topic in @tested { @rules.neutral.has(topic) }

// For a question that tests the reading of nothing.
pub fn Voice.ordinary(rules: Rules) -> Voice { Voice { rules, tested: [] } }

// An unknown skill is refused, since it may be a misspelling of one that needs neutral wording.
pub fn Voice.for_skill(rules: Rules, skill: Str) -> Voice {
  claim succeeds
    == (rules.skills.get(skill) is some(topics) and topics.all(topic => rules.neutral.has(topic)))
  claim if succeeds {
    rules.skills.get(skill) == result.tested
      and identical(result.rules, rules)
      and not result.is_all_digits
  }

  tested = rules.skills.get(skill)
    else fail Invalid { message: "the rules have no skill '{skill}'" }
  if tested.first_where(topic => not rules.neutral.has(topic)) is some(topic) {
    fail Invalid {
      message: "the rules have no neutral wording for '{topic.key()}', which {skill} tests",
    }
  }

  Voice { rules, tested }
}

// Reads numbers as if the skill also tested them all digit by digit, whatever neutral wording the
// district has for that. What the skill does test keeps its wording.
pub fn Voice.all_digits(self) -> Voice { Voice { ..self, is_all_digits: true } }

pub fn Voice.neutral(self, topic: Topic) -> Neutral? {
  claim (result is not none) == @tested.has(topic)
  claim if result is some(neutral) { @rules.neutral.get(topic) == neutral }

  if @tested.has(topic) { @rules.neutral.get(topic) } else { none }
}

// A skill that tests numbers tests every kind of them.
pub fn Voice.neutral_for_kind(self, kind: NumberKind) -> Neutral? {
  neutral = @neutral(:number(kind)) else @neutral(:number(:numbers))
  if neutral is none and @is_all_digits { :digit_by_digit } else { neutral }
}

pub fn Voice.neutral_for_numeral(self, numeral: Numeral) -> Neutral? {
  @neutral_for_kind(if numeral.is_whole() { :numbers } else { :decimals })
}

fn Voice.neutral_words(self, topic: Topic) -> Text? {
  match try @neutral(topic) {
    :words(words) => words
    :digit_by_digit => panic("the rules only let numbers be read digit by digit")
  }
}

pub fn Voice.is_neutral_phrase(self, words: Str) -> Bool {
  @tested.any(topic => @neutral(topic) is some(:words(phrase)) and phrase == words)
}

pub fn Voice.symbol_words(self, symbol: Symbol) -> Text {
  claim if @tested.has(:symbol(symbol)) {
    @rules.neutral.get(:symbol(symbol)) is some(:words(words)) and result == words
  }

  @neutral_words(:symbol(symbol)) else @rules.ordinary_words(symbol)
}

pub fn Voice.numeral_words(self, numeral: Numeral) -> Text {
  spec is_tested_decimal = not numeral.is_whole() and @tested.has(:number(:decimals))
  spec topic = Topic.number(if is_tested_decimal { :decimals } else { :numbers })
  claim if @tested.has(topic) {
    match @rules.neutral[topic] {
      :words(words) => result == words
      :digit_by_digit => result == numeral.digit_by_digit()
    }
  } else {
    result == if @is_all_digits { numeral.digit_by_digit() } else { numeral.words() }
  }

  match @neutral_for_numeral(numeral) {
    some(:words(words)) => words
    some(:digit_by_digit) => numeral.digit_by_digit()
    none => numeral.words()
  }
}

pub fn Voice.unit_words(self, unit: Str, is_singular: Bool) -> Text {
  claim if @tested.has(:units) {
    @rules.neutral.get(:units) is some(:words(words)) and result == words
  }

  if @neutral_words(:units) is some(words) { return words }
  name = @rules.units.get(unit) else panic("the parser only accepts known units")
  if is_singular { name.singular } else { name.plural }
}

// A listener can't tell apart signs that share their neutral words, so they all count as the
// loosest of them. Grouping phrases then say what their precedence would have.
pub fn Voice.level(self, symbol: Symbol) -> Level {
  var level = symbol.level else panic("{symbol} isn't an operator")
  if not symbol.is_sign() or not @tested.has(:symbol(symbol)) { return level }

  sound = speech.heard_words(@symbol_words(symbol))
  for topic in @tested {
    if topic is :symbol(other) and other.level is some(looser) and Int(looser) < Int(level) {
      if speech.heard_words(@symbol_words(other)) == sound { level = looser }
    }
  }

  level
}

// Whether a sign's neutral wording depends on the rest of its expression: for the grouping phrases,
// or to tell a negative sign from a minus.
pub fn Voice.needs_signs_in_context(self) -> Bool {
  @tested.has(:symbol(:negative))
    or @tested.any(
      topic => topic is :symbol(sign) and sign.is_sign() and sign.level != @level(sign)
    )
}

// Whether "three fourths" and "the fraction" are out, since they'd name a number or a bar that's
// tested, or a number that goes digit by digit to match another.
pub fn Voice.avoids_naming_fractions(self) -> Bool {
  @neutral_for_kind(:fractions) is not none or @tested.has(:symbol(:over))
}

// "Three fourths" and "squared" each read a number and a symbol, so they're out if either is
// tested.
pub fn Voice.preferred_style(self) -> Style {
  var preferred = @rules.style
  if @avoids_naming_fractions() { preferred.fractions = :over }
  if @neutral_for_kind(:numbers) is not none or @tested.has(:symbol(:power)) {
    preferred.powers = :long
  }

  preferred
}
