// What the district's rules say that a pupil hears for each thing, for claims to use.
part of voice

pub spec fn Voice.calls(self, symbol: Symbol, said: Str) -> Bool {
  if @tested.has(:symbol(symbol)) { return @has_neutral(:symbol(symbol), said) }
  if @rules.words.get(symbol) is some(own) { said == own } else { said == symbol.words }
}

pub spec fn Voice.calls_unit(self, unit: Str, is_singular: Bool, said: Str) -> Bool {
  if @tested.has(:units) { return @has_neutral(:units, said) }
  @rules.units.get(unit) is some(name)
    and said == if is_singular { name.singular } else { name.plural }
}

pub spec fn Voice.has_neutral(self, topic: Topic, said: Str) -> Bool {
  @rules.neutral.get(topic) is some(:words(neutral)) and said == neutral
}

// Whether numbers of this kind get neutral wording, or go digit by digit to match others that do.
pub spec fn Voice.may_not_name(self, kind: NumberKind) -> Bool {
  @tested.has(:number(kind)) or @tested.has(:number(:numbers)) or @is_all_digits
}

// How numbers of this kind are read, which is none if it's by name.
pub spec fn Voice.reading_of_kind(self, kind: NumberKind) -> Neutral? {
  if @tested.has(:number(kind)) { return @rules.neutral.get(:number(kind)) }
  if @tested.has(:number(:numbers)) { return @rules.neutral.get(:number(:numbers)) }
  if @is_all_digits { :digit_by_digit } else { none }
}

pub spec fn Voice.reading_of(self, numeral: Numeral) -> Neutral? {
  @reading_of_kind(if numeral.decimals.is_empty() { :numbers } else { :decimals })
}

// The same for a numerator, a denominator or the whole part of a mixed number.
pub spec fn Voice.reading_in_fraction(self, numeral: Numeral) -> Neutral? {
  if @reading_of(numeral) is none and @reading_of_kind(:fractions) is some(:digit_by_digit) {
    :digit_by_digit
  } else {
    @reading_of(numeral)
  }
}

// The neutral phrase that stands for all of a fraction, which must have no grouping to lose.
pub spec fn Voice.phrase_for(self, expr: Expr) -> Text? {
  :fraction(top, bottom) = expr else return none
  if not is_one_value(top) or not is_one_value(bottom) { return none }
  if @tested.has(:number(:fractions)) and @reading_of_kind(:fractions) is some(:words(neutral)) {
    neutral
  } else {
    none
  }
}

pub spec fn is_one_value(expr: Expr) -> Bool {
  expr is :number(_) | :letter(_) | :symbol(_)
    or expr is :prefix(:negative, :number(_) | :letter(_) | :symbol(_))
}

// Whether some number in the expression is read in this way, where none is by name.
pub spec fn Voice.reads_a_number(self, expr: Expr, reading: Neutral?) -> Bool {
  decreases (expr.parts().size, 0)

  match expr {
    :number(numeral) => @reading_of(numeral) == reading
    :time(_, _) => @reading_of_kind(:times) == reading
    :letter(_) | :symbol(_) | :unit(_) => false
    :mixed(whole, fraction) => @phrase_for(fraction) is none
      and (@reading_in_fraction(whole) == reading or @reads_a_number(fraction, reading))
    :fraction(top, bottom) => @phrase_for(expr) is none
      and (@reads_in_fraction(top, reading) or @reads_in_fraction(bottom, reading))
    :prefix(_, inside) | :enclosed(_, inside, _) | :percent(inside) | :measure(inside, _) =>
      @reads_a_number(inside, reading)
    :binary(left, _, right)
      | :implied(left, right)
      | :power(left, right)
      | :measures(left, right) => @reads_a_number(left, reading) or @reads_a_number(right, reading)
  }
}

pub spec fn Voice.reads_in_fraction(self, expr: Expr, reading: Neutral?) -> Bool {
  decreases (expr.parts().size, 1)

  if expr is :number(numeral) | :prefix(:negative, :number(numeral)) {
    return @reading_in_fraction(numeral) == reading
  }

  @reads_a_number(expr, reading)
}

pub proof fn all_digits_names_no_number(voice: Voice, expr: Expr) {
  require voice.is_all_digits
  claim not voice.reads_a_number(expr, none)
}

// Whether the expression, as it's printed, holds something whose reading the skill tests.
pub spec fn Voice.tests_a_part_of(self, expr: Expr) -> Bool {
  any part in expr.parts() {
    any topic in @tested { is_an_example(part, topic) }
  }
}

spec fn is_an_example(part: Expr, topic: Topic) -> Bool {
  match topic {
    :number(:numbers) => part is :number(_) | :time(_, _)
    :number(:decimals) => part is :number(numeral) and not numeral.decimals.is_empty()
    :number(:fractions) => part is :fraction(_, _)
    :number(:times) => part is :time(_, _)
    :units => part is :measure(_, _) | :unit(_)
    :symbol(symbol) => match part {
      :symbol(printed) | :binary(_, printed, _) | :prefix(printed, _) => symbol == printed
      :enclosed(opening, _, closing) => symbol == opening or symbol == closing
      :fraction(_, _) => symbol is :over
      :power(_, _) => symbol is :power
      :percent(_) => symbol is :percent
      else => false
    }
  }
}
