// Puts an expression into words.
part proofs/wording

import ./grouping { Cue, Level, Operator, Phrase }
import ./notation { Expr, Hour, Minute }
import ./numbers { Nameable, Numeral }
import ./rules { Neutral, Topic }
import ./style { Style }
import ./symbols { Symbol }
import ./voice { Voice }

// Reads expressions in one style, which suits all of those in a question.
pub type Speaker {
  pub readonly voice: Voice,
  pub readonly style: Style,
  pub readonly is_all_singular: Bool = false,  // a unit is singular whatever its amount
}
  // "Three fourths" and "squared" each name a number and a symbol.
  claim if @voice.may_not_name(:fractions) or @voice.tested.has(:symbol(:over)) {
    @style.fractions is :over
  }
  claim if @voice.may_not_name(:numbers) or @voice.tested.has(:symbol(:power)) {
    @style.powers is :long
  }

  // Only a grade that asks for place value gets it.
  claim if @style.decimals is :place_value { @voice.rules.style.decimals is :place_value }

pub fn Speaker.new(take voice: Voice, exprs: [Expr]) -> Speaker {
  from voice
  claim identical(result.voice, voice) and not result.is_all_singular
  claim every expr in exprs { result.style.suits(expr) }
  claim if voice.rules.style.decimals is :place_value
      and every expr in exprs { style.suits_place_value(expr) } {
    result.style.decimals is :place_value
  }

  Speaker { voice, style: style.shared_by(exprs, voice.preferred_style()) }
}

// For a measure that describes a thing, as in "a twelve ounce can".
pub fn Speaker.all_singular(self) -> Speaker { Speaker { ..self, is_all_singular: true } }

pub fn Speaker.without_place_value(self) -> Speaker {
  Speaker { ..self, style: Style { ..@style, decimals: :point } }
}

pub fn Speaker.say(self, expr: Expr) -> Text {
  // The text is the cues of a rightly worded phrase, in order. Only pauses are added.
  spec phrase = @phrase(expr)
  claim @may_say(expr, words_in(phrase))
  claim as_heard(result) == @read_out(grouping.cues(phrase))

  var text = "", pause_is_due = false

  // The level of an "over" or a "to the power of" whose operand is being said. A comma marks where
  // that ends. It only helps the ear, as the words are unambiguous without it.
  var trailing: Level? = none
  cues = @cues(expr)
  for at, cue in cues {
    invariant as_heard(text) == @read_out(cues[..at])

    if cue is :close(_) | :end_group { pause_is_due = true }
    if cue is :infix(operator) | :prefix(operator) | :postfix(operator) {
      if trailing is some(level) and Int(operator.level) < Int(level) {
        pause_is_due = true
        trailing = none
      }

      if cue is not :postfix(_) and operator.level is :over | :power { trailing = operator.level }
    }

    words = @words_of(cue)
    if words.is_empty() {
      if cues.get(at + 1) is some(:open(_)) { pause_is_due = true }
      continue
    }

    if not text.is_empty() {
      text.add(if pause_is_due { ", " } else { " " })
    }

    text.add(words)
    pause_is_due = cue is :open(_) | :close(_) | :end_group
    if cue is :infix(Operator { level: :sum | :product, .. }) {
      pause_is_due = starts_with_numerator(cues[at + 1..])
    }

    if cue is :open(_) | :start_group { trailing = none }
  }

  text
}

// A pause sets off such a fraction, as in "X plus, six over two".
fn starts_with_numerator(cues: [Cue]) -> Bool {
  next = cues.first_where(cue => match cue {
    :value(_) => false
    :infix(operator) | :prefix(operator) | :postfix(operator) =>
      Int(operator.level) <= Int(Level.over)
    :open(_) | :close(_) | :start_group | :end_group => true
  })

  next is some(:infix(Operator { level: :over, .. }))
}

pub fn Speaker.cues(self, expr: Expr) -> List<Cue> { grouping.cues(@phrase(expr)) }

// Returns none unless all of it is said as one value, as "three fourths" is.
pub fn Speaker.words_as_one_value(self, expr: Expr) -> Text? {
  if @phrase(expr) is :value(words) { words } else { none }
}

pub fn Speaker.adds_grouping(self, expr: Expr) -> Bool { @cues(expr).has(:start_group) }

pub fn Speaker.says_neutral_phrase(self, expr: Expr) -> Bool {
  @cues(expr).any(cue => @voice.is_neutral_phrase(@words_of(cue)))
}

// Whether it holds something that the skill tests, whatever the words for that are. A product with
// no sign holds `*` if that's said for it.
pub fn Speaker.holds_tested(self, expr: Expr) -> Bool {
  claim if @voice.tests_a_part_of(expr) { result }

  tested = @voice.tested
  expr.any_part(part => topics_of(part).any(topic => tested.has(topic)))
    or (tested.has(:symbol(:times)) and @cues(expr).has(:infix(@operator(:times))))
}

// What a skill may test in the expression itself, leaving out those inside it.
fn topics_of(expr: Expr) -> List<Topic> {
  match expr {
    :number(numeral) if numeral.is_whole() => [:number(:numbers)]
    :number(_) => [:number(:numbers), :number(:decimals)]
    :time(_, _) => [:number(:numbers), :number(:times)]
    :fraction(_, _) => [:number(:fractions), :symbol(:over)]
    :symbol(symbol) | :binary(_, symbol, _) | :prefix(symbol, _) => [:symbol(symbol)]
    :enclosed(opening, _, closing) => [:symbol(opening), :symbol(closing)]
    :power(_, _) => [:symbol(:power)]
    :percent(_) => [:symbol(:percent)]
    :measure(_, _) | :unit(_) => [:units]
    :letter(_) | :mixed(_, _) | :implied(_, _) | :measures(_, _) => []
  }
}

// Whether neutral wording has a number in it read digit by digit.
pub fn Speaker.says_digits(self, expr: Expr) -> Bool {
  claim result == @voice.reads_a_number(expr, :digit_by_digit)

  if @hidden_fraction(expr) is not none { return false }
  match expr {
    :number(numeral) => @voice.neutral_for_numeral(numeral) is some(:digit_by_digit)
    :time(_, _) => @voice.neutral_for_kind(:times) is some(:digit_by_digit)
    :letter(_) | :symbol(_) | :unit(_) => false
    :fraction(top, bottom) => @part_says_digits(top) or @part_says_digits(bottom)
    :mixed(whole, fraction) => @hidden_fraction(fraction) is none
      and (@part_says_digits(:number(whole)) or @says_digits(fraction))
    :prefix(_, inside) | :enclosed(_, inside, _) | :percent(inside) | :measure(inside, _) =>
      @says_digits(inside)
    :binary(left, _, right)
      | :implied(left, right)
      | :power(left, right)
      | :measures(left, right) => @says_digits(left) or @says_digits(right)
  }
}

fn Speaker.part_says_digits(self, expr: Expr) -> Bool {
  claim result == @voice.reads_in_fraction(expr, :digit_by_digit)

  @part_digits(expr) is not none or @says_digits(expr)
}

fn Speaker.words_of(self, cue: Cue) -> Text {
  match cue {
    :value(words) | :open(words) | :close(words) => words
    :infix(operator) | :prefix(operator) | :postfix(operator) => operator.words
    :start_group => @voice.symbol_words(:start_group)
    :end_group => @voice.symbol_words(:end_group)
  }
}

fn Speaker.operator(self, symbol: Symbol) -> Operator {
  Operator { words: @voice.symbol_words(symbol), level: @voice.level(symbol) }
}

fn Speaker.phrase(self, expr: Expr) -> Phrase {
  claim @may_say(expr, words_in(result))

  if @hidden_fraction(expr) is some(words) { return :value(words) }
  match expr {
    :number(numeral) => :value(@place_value_name(numeral) else @voice.numeral_words(numeral))
    :letter(letter) => :value(letter_name(letter))
    :symbol(symbol) => :value(@voice.symbol_words(symbol))
    :mixed(whole, fraction) => @mixed(whole, fraction)
    :binary(left, sign, right) => :infix(@operand(left), @operator(sign), @operand(right))
    :implied(left, right) => @implied(left, right)
    :fraction(top, bottom) => @fraction(top, bottom)
    :power(base, exponent) => @power(base, exponent)
    :prefix(:negative, operand) if operand is :implied(_, _) => @negated(@phrase(operand))
    :prefix(:negative, operand) => :prefix(@operator(:negative), @phrase(operand))
    :prefix(symbol, operand) => :prefix(@operator(symbol), as_signed_value(@phrase(operand)))
    :enclosed(opening, inside, closing) =>
      :enclosed(@voice.symbol_words(opening), @phrase(inside), @voice.symbol_words(closing))
    :percent(amount) => :postfix(@phrase(amount), @operator(:percent))
    :measure(amount, unit) => @measure(amount, unit)
    :measures(first, second) => {
      :infix(@phrase(first), Operator { words: "", level: :measures }, @phrase(second))
    }
    :unit(unit) => :value(@voice.unit_words(unit, is_singular: false))
    :time(hour, minute) => :value(@time_words(hour, minute))
  }
}

// Returns none unless the style reads it by place value, and it has no neutral wording.
pub fn Speaker.place_value_name(self, numeral: Numeral) -> Text? {
  claim result == if @names_by_place_value(numeral) { numeral.place_value_name() } else { none }

  if @style.decimals is :point or @voice.neutral_for_numeral(numeral) is not none { return none }
  numeral.place_value_name()
}

fn Speaker.measure(self, amount: Expr, unit: Str) -> Phrase {
  claim @may_say_measure(amount, unit, words_in(result))

  // The singular would give away a number that's otherwise unspoken.
  is_one = is_singular(amount) and not amount.any_part(part => @hides(part))
  price = notation.price_of(amount, unit) else return with_unit(
    @phrase(amount),
    @unit_words(unit, is_one or @is_named_part_of_one(amount)),
  )

  if unit == "$" and @style.prices is :cents and @dollars_and_cents(price) is some(phrase) {
    return phrase
  }

  // A price is never read by place value.
  with_unit(:value(@voice.numeral_words(price)), @unit_words(unit, is_one))
}

// Such as "five tenths", after which a unit is singular as it is after the fraction.
fn Speaker.is_named_part_of_one(self, amount: Expr) -> Bool {
  amount is :number(numeral)
    and numeral.is_below_one()
    and numeral.decimals.to_int() != 0
    and @place_value_name(numeral) is not none
}

fn Speaker.unit_words(self, unit: Str, is_after_one: Bool) -> Text {
  @voice.unit_words(unit, @is_all_singular or is_after_one)
}

// Whether it's a numeral or a fraction that a neutral phrase stands for.
pub fn Speaker.hides(self, expr: Expr) -> Bool {
  match expr {
    :number(numeral) => @voice.neutral_for_numeral(numeral) is some(:words(_))
    else => @hidden_fraction(expr) is not none
  }
}

// A unit is singular after one, and after a fraction of one.
fn is_singular(amount: Expr) -> Bool {
  if amount is :fraction(top, bottom) {
    return top.whole_value() is some(parts)
      and bottom.whole_value() is some(whole)
      and 0 < parts < whole
  }

  amount.whole_value() == 1
}

// Returns none unless the price is printed with two decimals, and no part of it is tested.
fn Speaker.dollars_and_cents(self, numeral: Numeral) -> Phrase? {
  if @voice.neutral_for_numeral(numeral) is not none or @voice.tested.has(:units) { return none }
  (dollars, cents) = try numeral.dollars_and_cents()
  dollar_name = @unit_words("$", dollars == 1)
  cent_name = @unit_words("¢", cents == 1)

  // With one unit it's grouped like any measure, or x/($0.05) would sound like x/5¢.
  if cents == 0 {
    return with_unit(:value(numbers.cardinal(dollars)), dollar_name)
  }

  if dollars == 0 { return with_unit(:value(numbers.cardinal(cents)), cent_name) }
  :value(price_words(dollars, dollar_name, cents, cent_name))
}

fn price_words(dollars: Nameable, dollar_name: Str, cents: Nameable, cent_name: Str) -> Text {
  "{numbers.cardinal(dollars)} {dollar_name} and {numbers.cardinal(cents)} {cent_name}"
}

fn with_unit(take amount: Phrase, words: Str) -> Phrase {
  :postfix(amount, Operator { words, level: :unit })
}

fn Speaker.time_words(self, hour: Hour, minute: Minute) -> Text {
  match @voice.neutral_for_kind(:times) {
    some(:words(words)) => words
    some(:digit_by_digit) => time_digits(hour, minute)
    none if minute == 0 => "{numbers.cardinal(hour)} o'clock"
    none if minute < 10 => "{numbers.cardinal(hour)} oh {numbers.cardinal(minute)}"
    none => "{numbers.cardinal(hour)} {numbers.cardinal(minute)}"
  }
}

fn time_digits(hour: Hour, minute: Minute) -> Text {
  Numeral { whole: "{hour}{minute.zero_pad(2)}" }.digit_by_digit()
}

// A script has each letter as a capital, so that nobody reads "a" as the article.
fn letter_name(letter: Char) -> Text {
  if letter is 'A'..='Z' { "capital {letter}" } else { "{letter}".upper_ascii() }
}

// Parentheses around a single value, as in 5 - (-3), group nothing, so they aren't said,
// unless they're what is tested.
fn Speaker.operand(self, expr: Expr) -> Phrase {
  claim @may_say(expr, words_in(result))

  are_tested = @voice.tested.any(topic => topic is :symbol(:open_round | :close_round))
  if expr is :enclosed(:open_round, inside, _) and @is_single_value(inside) and not are_tested {
    return @phrase(inside)
  }

  @phrase(expr)
}

fn Speaker.is_single_value(self, expr: Expr) -> Bool {
  claim if result { groups_nothing(expr) }

  match expr {
    :number(_) | :letter(_) | :mixed(_, _) | :fraction(:number(_), :number(_)) => true
    :prefix(:negative, operand) => @is_single_value(operand)
    else => @hidden_fraction(expr) is not none
  }
}

// Straight after "over", a power or a root, "negative" is heard as part of the one value or group
// after it.
fn as_signed_value(take phrase: Phrase) -> Phrase {
  claim words_in(result) == words_in(phrase)

  if phrase is :prefix(sign, operand) and sign.level is :negative {
    value = as_signed_value(copy operand)
    if value is :value(_) | :enclosed(_, _, _) | :prefix(Operator { level: :power, .. }, _)
        or value.is_looser_than(:negative) {
      return :prefix(Operator { ..sign, level: :power }, value)
    }
  }

  phrase
}

// Straight before "over", a unit is heard as part of the one value or group before it.
fn as_numerator(take phrase: Phrase) -> Phrase {
  if phrase is :postfix(amount, unit) and unit.level is :unit {
    if ends_clearly(amount) or amount.is_looser_than(:unit) {
      return :postfix(amount, Operator { ..unit, level: :adjacent })
    }
  }

  phrase
}

// The sign of -2sqrt(3) belongs to its first factor, so that the product needs no grouping phrase.
fn Speaker.negated(self, take phrase: Phrase) -> Phrase {
  claim split_sign(words_in(result)) is some((sign, rest))
    and @voice.calls(:negative, sign)
    and rest == words_in(phrase)

  if phrase is :infix(left, times, right) and times == @operator(:times) {
    return :infix(@negated(left), times, right)
  }

  :prefix(@operator(:negative), phrase)
}

fn Speaker.mixed(self, whole: Numeral, fraction: Expr) -> Phrase {
  claim @may_say(:mixed(whole, fraction), words_in(result))

  if @hidden_fraction(fraction) is some(words) { return :value(words) }
  :infix(
    @fraction_part(:number(whole)),
    Operator { words: "and", level: :mixed },
    @phrase(fraction),
  )
}

fn Speaker.fraction(self, top: Expr, bottom: Expr) -> Phrase {
  claim @may_say_fraction(top, bottom, words_in(result))

  if @style.fractions is :ordinal and style.fraction_name(top, bottom) is some(name) {
    return :value(name)
  }

  :infix(
    as_numerator(@fraction_part(top)),
    @operator(:over),
    as_signed_value(@fraction_part(bottom)),
  )
}

// The neutral phrase that stands for the whole of a fraction, if it has no grouping to lose.
fn Speaker.hidden_fraction(self, expr: Expr) -> Text? {
  :words(words) = try @voice.neutral(:number(:fractions)) else return none
  if expr is :fraction(top, bottom) and is_term(top) and is_term(bottom) { words } else { none }
}

fn is_term(expr: Expr) -> Bool { expr.without_sign() is :number(_) | :letter(_) | :symbol(_) }

fn Speaker.fraction_part(self, expr: Expr) -> Phrase {
  claim @may_say_in_fraction(expr, words_in(result))

  words = @part_digits(expr) else return @phrase(expr)
  if expr is :number(_) { :value(words) } else { :prefix(@operator(:negative), :value(words)) }
}

// Returns none unless this part of a fraction is read digit by digit just for being one.
pub fn Speaker.part_digits(self, expr: Expr) -> Text? {
  if expr is :number(numeral) | :prefix(:negative, :number(numeral))
      and @voice.neutral(:number(:fractions)) is some(:digit_by_digit) {
    if @voice.neutral_for_numeral(numeral) is none { return numeral.digit_by_digit() }
  }

  none
}

fn Speaker.power(self, base: Expr, exponent: Expr) -> Phrase {
  claim @may_say_power(base, exponent, words_in(result))

  if style.power_name(@style.powers, exponent) is some(words) {
    return :postfix(@phrase(base), Operator { words, level: :power })
  }

  :infix(@phrase(base), @operator(:power), as_signed_value(@phrase(exponent)))
}

// A product with no sign is read as it's printed, which also suits f(x). "Times" is only added
// where the factors would run together.
fn Speaker.implied(self, left: Expr, right: Expr) -> Phrase {
  claim @may_say(:implied(left, right), words_in(result))

  // The parentheses of (1/2)x are only there because 1/2x is refused.
  first = if left is :enclosed(_, :fraction(_, _), _) { @operand(left) } else { @phrase(left) }
  is_silent = ends_clearly(first) and starts_clearly(right)
  joint = if is_silent { Operator { words: "", level: :adjacent } } else { @operator(:times) }
  :infix(first, joint, @phrase(right))
}

fn ends_clearly(phrase: Phrase) -> Bool {
  match phrase {
    :value(_) | :postfix(_, _) | :enclosed(_, _, _) => true
    :infix(_, operator, right) => operator.level is :adjacent and ends_clearly(right)
    :prefix(_, _) => false
  }
}

fn starts_clearly(expr: Expr) -> Bool {
  match expr {
    :letter(_) | :symbol(:pi) | :enclosed(_, _, _) => true
    :power(base, _) => starts_clearly(base)
    else => false
  }
}
