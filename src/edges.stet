// What a listener hears at the start and at the end of an expression. The rules about two
// expressions side by side go by these: set_apart.stet, and heard_as_one.stet for the review sheet.
//
// Each question below finds its term with `first_term` or `last_term`, so the cases that it lists
// are just those in which it's meant to differ from the others.
import ./notation { Expr }
import ./speech
import ./wording { Speaker }

// The term that's said first. This looks inside parentheses, as some of them aren't said.
fn first_term(expr: Expr) -> read Expr {
  match expr {
    // A fraction, a mixed number and a price each have their own way to read their numbers.
    :fraction(_, _) | :mixed(_, _) => expr
    :measure(_, _) if expr.is_price() => expr
    :number(_) | :letter(_) | :symbol(_) | :unit(_) | :time(_, _) | :prefix(_, _) => expr
    :binary(first, _, _)
      | :implied(first, _)
      | :power(first, _)
      | :enclosed(_, first, _)
      | :percent(first)
      | :measure(first, _)
      | :measures(first, _) => first_term(first)
  }
}

// The term that's said last. This looks inside parentheses too, and past a negative sign or the
// bars of an absolute value, but not into a denominator, an exponent or a root's argument.
fn last_term(expr: Expr) -> read Expr {
  match expr {
    :binary(_, _, last)
      | :implied(_, last)
      | :enclosed(_, last, _)
      | :prefix(:negative | :absolute, last) => last_term(last)
    :fraction(_, _) | :mixed(_, _) | :power(_, _) | :prefix(_, _) => expr
    :percent(_) | :measure(_, _) | :measures(_, _) => expr
    :number(_) | :letter(_) | :symbol(_) | :unit(_) | :time(_, _) => expr
  }
}

// Whether nothing, such as a parenthesis or a grouping phrase, is said before the first term.
pub fn starts_with_value(speaker: Speaker, expr: Expr) -> Bool {
  speaker.cues(expr).first() is some(:value(_))
}

// Whether nothing is said after the last term.
pub fn ends_with_value(speaker: Speaker, expr: Expr) -> Bool {
  speaker.cues(expr).last() is some(:value(_))
}

// Whether its last term could begin a mixed number. A decimal or a time could, if a neutral phrase
// stands for it, and so could a time that's read digit by digit.
pub fn ends_with_whole_number(speaker: Speaker, expr: Expr) -> Bool {
  term = last_term(expr)
  match term {
    :number(numeral) => numeral.is_whole() or speaker.hides(term)
    :time(_, _) => speaker.voice.neutral_for_kind(:times) is not none
    :symbol(_) => sounds_whole(speaker, term)
    else => false
  }
}

// Whether it could end with the whole part of a decimal. Unlike a mixed number, a decimal needs no
// grouping phrase as a denominator, an exponent or a root's argument, so this looks into those.
pub fn ends_with_whole_part(speaker: Speaker, expr: Expr) -> Bool {
  term = last_term(expr)
  match term {
    // The denominator isn't heard as a number in "three fourths", or in a neutral phrase.
    :fraction(_, bottom) =>
      ends_with_whole_part(speaker, bottom) and speaker.words_as_one_value(term) is none
    :mixed(_, last) | :power(_, last) | :prefix(_, last) => ends_with_whole_part(speaker, last)
    else => ends_with_whole_number(speaker, term)
  }
}

// Whether its first term could end a mixed number. Both parts of the fraction have to sound whole,
// and no neutral phrase may stand for it.
pub fn starts_with_fraction(speaker: Speaker, expr: Expr) -> Bool {
  term = first_term(expr)
  term is :fraction(top, bottom)
    and sounds_whole(speaker, top)
    and sounds_whole(speaker, bottom)
    and not speaker.hides(term)
}

// Whether its words begin with a number of tenths, hundredths or thousandths. A numerator may have
// those words, as in "five tenths over three", but a price never does.
pub fn starts_with_places(speaker: Speaker, expr: Expr) -> Bool {
  term = first_term(expr)
  match term {
    :number(numeral) => numeral.is_below_one() and speaker.place_value_name(numeral) is not none
    :fraction(_, _) if speaker.hides(term) => false
    :fraction(_, bottom) if speaker.style.fractions is :ordinal =>
      bottom.whole_value() is some(10 | 100 | 1000)
    :fraction(top, _) => speaker.part_digits(top) is none and starts_with_places(speaker, top)
    else => false
  }
}

// Whether neutral wording hides its first value, or has it read digit by digit. That value may be a
// numerator, the whole part of a mixed number or the amount of a price.
pub fn starts_neutrally(speaker: Speaker, expr: Expr) -> Bool {
  term = first_term(expr)
  match term {
    :number(numeral) | :measure(:number(numeral), _) =>
      speaker.voice.neutral_for_numeral(numeral) is not none
    :time(_, _) => speaker.voice.neutral_for_kind(:times) is not none
    :symbol(symbol) => speaker.voice.tested.has(:symbol(symbol))
    :fraction(top, _) =>
      speaker.hides(term) or speaker.part_digits(top) is not none or starts_neutrally(speaker, top)
    :mixed(whole, fraction) =>
      starts_neutrally(speaker, fraction) or starts_neutrally(speaker, :number(whole))
    else => false
  }
}

// Whether a neutral phrase stands for its last value. The words alone tell that, since digit by
// digit needn't be asked about: no number's name goes on after a single digit.
pub fn ends_neutrally(speaker: Speaker, expr: Expr) -> Bool {
  speaker.cues(expr).last() is some(:value(words)) and speaker.voice.is_neutral_phrase(words)
}

// Whether it's a whole number, or neutral wording gives it the very words of one.
fn sounds_whole(speaker: Speaker, expr: Expr) -> Bool {
  if expr is :number(numeral) and numeral.is_whole() { return true }
  if expr is :time(_, _) and speaker.says_digits(expr) { return true }
  speaker.voice.neutral_for_kind(:numbers) is some(:words(for_numbers))
    and speaker.words_as_one_value(expr) is some(words)
    and speech.heard_words(words) == speech.heard_words(for_numbers)
}
