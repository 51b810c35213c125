// Puts an expression into words.
import ./grouping { Cue, Level, Operator, Phrase }
import ./notation { Expr, Hour, Minute }
import ./numbers
import ./rules { Rules }
import ./style { Style }
import ./symbols { Symbol }

// Reads all the expressions of one question.
pub type Speaker { rules: read Rules, pub readonly style: Style }

pub fn Speaker.new(rules: Rules, exprs: [Expr]) -> Speaker {
  Speaker { rules, style: style.shared_by(exprs, rules.style) }
}

pub fn Speaker.say(self, expr: Expr) -> Text {
  var text = "", pause_is_due = false

  // The level of an "over" or a "to the power of" whose operand is being said. A comma marks where
  // that ends. It only helps the ear, as the words are unambiguous without it.
  var trailing: Level? = none
  for cue in grouping.cues(@phrase(expr)) {
    if cue is :close(_) | :end_group { pause_is_due = true }
    if cue is :infix(operator) | :prefix(operator) | :postfix(operator) {
      if trailing is some(level) and Int(operator.level) < Int(level) {
        pause_is_due = true
        trailing = none
      }

      if cue is not :postfix(_) and operator.level is :over | :power { trailing = operator.level }
    }

    words = @words_of(cue)
    if words.is_empty() { continue }
    if not text.is_empty() {
      text.add(if pause_is_due { ", " } else { " " })
    }

    text.add(words)
    pause_is_due = cue is :open(_) | :close(_) | :end_group
    if cue is :open(_) | :start_group { trailing = none }
  }

  text
}

fn Speaker.words_of(self, cue: Cue) -> Text {
  match cue {
    :value(words) | :open(words) | :close(words) => words
    :infix(operator) | :prefix(operator) | :postfix(operator) => operator.words
    :start_group => @words(:start_group)
    :end_group => @words(:end_group)
  }
}

fn Speaker.words(self, symbol: Symbol) -> Text { @rules.ordinary_words(symbol) }

fn Speaker.operator(self, symbol: Symbol) -> Operator {
  Operator { words: @words(symbol), level: symbol.level else panic("{symbol} isn't an operator") }
}

fn Speaker.phrase(self, expr: Expr) -> Phrase {
  match expr {
    :number(numeral) => :value(numeral.words())
    :letter(letter) => :value(letter_name(letter))
    :symbol(symbol) => :value(@words(symbol))
    :mixed(whole, fraction) => {
      :infix(@phrase(:number(whole)), Operator { words: "and", level: :mixed }, @phrase(fraction))
    }
    :binary(left, sign, right) => :infix(@operand(left), @operator(sign), @operand(right))
    :implied(left, right) => @implied(left, right)
    :fraction(top, bottom) => @fraction(top, bottom)
    :power(base, exponent) => @power(base, exponent)
    :prefix(:negative, operand) => @negated(@phrase(operand))
    :prefix(symbol, operand) => :prefix(@operator(symbol), @signed_value(operand))
    :enclosed(opening, inside, closing) =>
      :enclosed(@words(opening), @phrase(inside), @words(closing))
    :percent(amount) => :postfix(@phrase(amount), @operator(:percent))
    :measure(amount, unit) => @measure(amount, unit)
    :measures(first, second) => {
      :infix(@phrase(first), Operator { words: "", level: :measures }, @phrase(second))
    }
    :unit(unit) => :value(@unit_name(unit, is_singular: false))
    :time(hour, minute) => :value(time_words(hour, minute))
  }
}

fn Speaker.measure(self, amount: Expr, unit: Str) -> Phrase {
  if unit == "$" and @dollars_and_cents(amount) is some(words) { return :value(words) }
  :postfix(@phrase(amount), Operator { words: @unit_name(unit, is_singular(amount)), level: :unit })
}

fn Speaker.unit_name(self, unit: Str, is_singular: Bool) -> Text {
  name = @rules.units.get(unit) else panic("the parser only accepts known units")
  if is_singular { name.singular } else { name.plural }
}

// A unit is singular after one, and after a fraction of one.
fn is_singular(amount: Expr) -> Bool {
  if amount is :fraction(top, bottom) {
    return top.whole_value() is some(parts)
      and bottom.whole_value() is some(whole)
      and 0 < parts < whole
  }

  amount.whole_value() == 1
}

// Returns none unless the amount is printed with two decimals.
fn Speaker.dollars_and_cents(self, amount: Expr) -> Text? {
  :number(numeral) = amount else return none
  (dollars, cents) = try numeral.dollars_and_cents()
  dollar_words = "{numbers.cardinal(dollars)} {@unit_name("$", dollars == 1)}"
  cent_words = "{numbers.cardinal(cents)} {@unit_name("¢", cents == 1)}"
  if cents == 0 {
    dollar_words
  } else if dollars == 0 {
    cent_words
  } else {
    "{dollar_words} and {cent_words}"
  }
}

fn time_words(hour: Hour, minute: Minute) -> Text {
  if minute == 0 { return "{numbers.cardinal(hour)} o'clock" }
  "{numbers.cardinal(hour)} {if minute < 10 { "oh " } else { "" }}{numbers.cardinal(minute)}"
}

// A script has each letter as a capital, so that nobody reads "a" as the article.
fn letter_name(letter: Char) -> Text {
  if letter is 'A'..='Z' { "capital {letter}" } else { "{letter}".upper_ascii() }
}

// Parentheses around a single value, as in 5 - (-3), group nothing, so they aren't said.
fn Speaker.operand(self, expr: Expr) -> Phrase {
  if expr is :enclosed(:open_round, inside, _) and is_single_value(inside) {
    return @phrase(inside)
  }

  @phrase(expr)
}

fn is_single_value(expr: Expr) -> Bool {
  match expr {
    :number(_) | :letter(_) | :mixed(_, _) | :fraction(:number(_), :number(_)) => true
    :prefix(:negative, operand) => is_single_value(operand)
    else => false
  }
}

// After "over", a power or a root, "negative three" is heard as one value.
fn Speaker.signed_value(self, expr: Expr) -> Phrase {
  phrase = @phrase(expr)
  if phrase is :prefix(sign, :value(words)) and sign.level is :negative {
    return :value("{sign.words} {words}")
  }

  phrase
}

// The sign of -2sqrt(3) belongs to its first factor, so that the product needs no grouping phrase.
fn Speaker.negated(self, phrase: Phrase) -> Phrase {
  if phrase is :infix(left, times, right) and times.level is :product {
    return :infix(@negated(left), times, right)
  }

  :prefix(@operator(:negative), phrase)
}

fn Speaker.fraction(self, top: Expr, bottom: Expr) -> Phrase {
  if @style.fractions is :ordinal and style.fraction_name(top, bottom) is some(name) {
    return :value(name)
  }

  :infix(@phrase(top), @operator(:over), @signed_value(bottom))
}

fn Speaker.power(self, base: Expr, exponent: Expr) -> Phrase {
  if style.power_name(@style.powers, exponent) is some(words) {
    return :postfix(@phrase(base), Operator { words, level: :power })
  }

  :infix(@phrase(base), @operator(:power), @signed_value(exponent))
}

// A product with no sign is read as it's printed, which also suits f(x). "Times" is only added
// where the factors would run together.
fn Speaker.implied(self, left: Expr, right: Expr) -> Phrase {
  // The parentheses of (1/2)x are only there because 1/2x is refused.
  first = if left is :enclosed(_, :fraction(_, _), _) { @operand(left) } else { @phrase(left) }
  is_silent = ends_clearly(first) and starts_clearly(right)
  joint = if is_silent { Operator { words: "", level: :adjacent } } else { @operator(:times) }
  :infix(first, joint, @phrase(right))
}

fn ends_clearly(phrase: Phrase) -> Bool {
  match phrase {
    :value(_) | :postfix(_, _) | :enclosed(_, _, _) => true
    :infix(_, operator, right) => operator.level is :adjacent and ends_clearly(right)
    :prefix(_, _) => false
  }
}

fn starts_clearly(expr: Expr) -> Bool {
  match expr {
    :letter(_) | :symbol(:pi) | :enclosed(_, _, _) => true
    :power(base, _) => starts_clearly(base)
    else => false
  }
}
