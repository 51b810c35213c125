// What may be said for an expression, part by part. These are rules 1, 3 and 5 of NOTES.md.
// They go by the district's rules themselves, and not by the code that looks words up.
part of wording

// A phrase without its levels, which only decide where a grouping phrase goes.
spec type Words =
  | value(Text)
  | infix(Words, Text, Words)
  | prefix(Text, Words)
  | postfix(Words, Text)
  | enclosed(Text, Words, Text)

spec fn words_in(phrase: Phrase) -> Words {
  match phrase {
    :value(said) => :value(said)
    :infix(left, operator, right) => :infix(words_in(left), operator.words, words_in(right))
    :prefix(operator, operand) => :prefix(operator.words, words_in(operand))
    :postfix(operand, operator) => :postfix(words_in(operand), operator.words)
    :enclosed(opening, inside, closing) => :enclosed(opening, words_in(inside), closing)
  }
}

// Whether the words are nested as the expression is, with each part's own wording in its place.
spec fn Speaker.may_say(self, expr: Expr, words: Words) -> Bool {
  decreases (expr.parts().size, 0)

  match expr {
    :number(numeral) => @is_numeral(numeral, @voice.reading_of(numeral), words)
    :letter(_) => words is :value(_)
    :symbol(symbol) => words is :value(said) and @voice.calls(symbol, said)
    :unit(unit) => words is :value(said) and @voice.calls_unit(unit, false, said)
    :time(hour, minute) => words is :value(said) and match @voice.reading_of_kind(:times) {
      some(:words(neutral)) => said == neutral
      some(:digit_by_digit) => said == time_digits(hour, minute)
      none => true
    }
    :mixed(whole, fraction) => if @voice.phrase_for(fraction) is some(neutral) {
      words == :value(neutral)
    } else {
      words is :infix(first, _, second)
        and @is_numeral(whole, @voice.reading_in_fraction(whole), first)
        and @may_say(fraction, second)
    }
    :fraction(top, bottom) => if @voice.phrase_for(expr) is some(neutral) {
      words == :value(neutral)
    } else {
      @may_say_fraction(top, bottom, words)
    }
    :binary(left, sign, right) => words is :infix(first, said, second)
      and @voice.calls(sign, said)
      and @may_say(left, first)
      and @may_say(right, second)
    :implied(left, right) | :measures(left, right) => words is :infix(first, said, second)
      and (said.is_empty() or (expr is :implied(_, _) and @voice.calls(:times, said)))
      and @may_say(left, first)
      and @may_say(right, second)
    :power(base, exponent) => @may_say_power(base, exponent, words)
    :prefix(symbol, operand) => split_sign(words) is some((said, rest))
      and (words is :prefix(_, _) or (symbol is :negative and operand is :implied(_, _)))
      and @voice.calls(symbol, said)
      and @may_say(operand, rest)
    :enclosed(opening, inside, closing) => {
      is_read = words is :enclosed(before, between, after)
        and @voice.calls(opening, before)
        and @voice.calls(closing, after)
        and @may_say(inside, between)
      may_be_silent = opening is :open_round and not @tests_parentheses() and groups_nothing(inside)
      is_read or (may_be_silent and @may_say(inside, words))
    }
    :percent(amount) =>
      words is :postfix(first, said) and @voice.calls(:percent, said) and @may_say(amount, first)
    :measure(amount, unit) => @may_say_measure(amount, unit, words)
  }
}

spec fn Speaker.is_numeral(self, numeral: Numeral, reading: Neutral?, words: Words) -> Bool {
  if reading is none and @names_by_place_value(numeral) {
    return words is :value(said) and numeral.place_value_name() == said
  }

  is_without_place_value(numeral, reading, words)
}

pub spec fn Speaker.names_by_place_value(self, numeral: Numeral) -> Bool {
  @style.decimals is :place_value
    and @voice.reading_of(numeral) is none
    and numeral.place_value_name() is not none
}

spec fn is_without_place_value(numeral: Numeral, reading: Neutral?, words: Words) -> Bool {
  words is :value(said) and match reading {
    some(:words(neutral)) => said == neutral
    some(:digit_by_digit) => said == numeral.digit_by_digit()
    none => said == numeral.words()
  }
}

// A value, or a fraction of two, with any negative signs.
spec fn groups_nothing(expr: Expr) -> Bool {
  match expr {
    :number(_) | :letter(_) | :mixed(_, _) => true
    :fraction(top, bottom) => voice.is_one_value(top) and voice.is_one_value(bottom)
    :prefix(:negative, operand) => groups_nothing(operand)
    else => false
  }
}

spec fn Speaker.tests_parentheses(self) -> Bool {
  @voice.tested.has(:symbol(:open_round)) or @voice.tested.has(:symbol(:close_round))
}

// The sign of -2sqrt(3) may go with its first factor.
spec fn split_sign(words: Words) -> (Text, Words)? {
  match words {
    :prefix(sign, operand) => (sign, operand)
    :infix(left, joint, right) => {
      (sign, first) = try split_sign(left)
      (sign, :infix(first, joint, right))
    }
    else => none
  }
}

// A fraction is named, as in "three fourths", just if the style and the fraction allow it.
spec fn Speaker.may_say_fraction(self, top: Expr, bottom: Expr, words: Words) -> Bool {
  decreases (top.parts().size + bottom.parts().size, 2)

  if @style.fractions is :ordinal and style.has_ordinal_name(top, bottom) {
    return words is :value(_)
      and not @voice.may_not_name(:fractions)
      and not @voice.tested.has(:symbol(:over))
  }

  words is :infix(first, said, second)
    and @voice.calls(:over, said)
    and @may_say_in_fraction(top, first)
    and @may_say_in_fraction(bottom, second)
}

spec fn Speaker.may_say_in_fraction(self, expr: Expr, words: Words) -> Bool {
  decreases (expr.parts().size, 1)

  match expr {
    :number(numeral) => @is_numeral(numeral, @voice.reading_in_fraction(numeral), words)
    :prefix(:negative, :number(numeral)) => words is :prefix(sign, rest)
      and @voice.calls(:negative, sign)
      and @is_numeral(numeral, @voice.reading_in_fraction(numeral), rest)
    else => @may_say(expr, words)
  }
}

// The same goes for a power, as in "squared".
spec fn Speaker.may_say_power(self, base: Expr, exponent: Expr, words: Words) -> Bool {
  decreases (base.parts().size + exponent.parts().size, 1)

  if style.names_exponent(@style.powers, exponent) {
    return words is :postfix(first, _)
      and @may_say(base, first)
      and not @voice.may_not_name(:numbers)
      and not @voice.tested.has(:symbol(:power))
  }

  words is :infix(first, said, second)
    and @voice.calls(:power, said)
    and @may_say(base, first)
    and @may_say(exponent, second)
}

spec fn Speaker.may_say_measure(self, amount: Expr, unit: Str, words: Words) -> Bool {
  decreases (amount.parts().size, 1)

  if unit == "$" and @style.prices is :cents and @cents_in(amount) is some((dollars, cents)) {
    if dollars > 0 and cents > 0 {
      return words is :value(said)
        and @voice.rules.units.get("$") is some(dollar)
        and @voice.rules.units.get("¢") is some(cent)
        and said == price_words(
          dollars,
          if @is_all_singular or dollars == 1 { dollar.singular } else { dollar.plural },
          cents,
          if @is_all_singular or cents == 1 { cent.singular } else { cent.plural },
        )
    }

    return words is :postfix(:value(_), said)
      and if cents == 0 {
        @voice.calls_unit("$", @is_all_singular or dollars == 1, said)
      } else {
        @voice.calls_unit("¢", @is_all_singular or cents == 1, said)
      }
  }

  :postfix(first, said) = words else return false
  is_one = @is_all_singular or @is_heard_as_one(amount)
  if amount is :number(numeral) and (unit == "$" or unit == "¢") {
    return @voice.calls_unit(unit, is_one, said)
      and is_without_place_value(numeral, @voice.reading_of(numeral), first)
  }

  @voice.calls_unit(unit, is_one or @is_heard_as_part_of_one(amount), said)
    and @may_say(amount, first)
}

// Whether the pupil hears the place-value name of a decimal between zero and one.
spec fn Speaker.is_heard_as_part_of_one(self, amount: Expr) -> Bool {
  amount is :number(numeral)
    and @names_by_place_value(numeral)
    and numeral.whole is "" | "0"
    and numeral.decimals.to_int() is some(1..=999)
}

// "Four dollars and fifty cents" names a decimal and its unit, so neither may be tested.
spec fn Speaker.cents_in(self, amount: Expr) -> (Nameable, Nameable)? {
  :number(numeral) = amount else return none
  if @voice.may_not_name(:decimals) or @voice.tested.has(:units) { return none }
  numeral.dollars_and_cents()
}

// Whether the pupil hears a one, or a fraction below one.
spec fn Speaker.is_heard_as_one(self, amount: Expr) -> Bool {
  if @voice.reading_of_kind(:numbers) is some(:words(_)) { return false }
  if amount is :fraction(top, bottom) {
    return @voice.phrase_for(amount) is none
      and top.whole_value() is some(parts)
      and bottom.whole_value() is some(whole)
      and 0 < parts < whole
  }

  amount.whole_value() == 1
}

// Two numbers that one phrase hides have the same words with their unit, singular or not.
pub proof fn a_unit_tells_nothing_hidden(speaker: Speaker, a: Numeral, b: Numeral, unit: Text) {
  require speaker.voice.reading_of(a) is some(:words(_))
  require speaker.voice.reading_of(a) == speaker.voice.reading_of(b)
  claim every for_a: Words, for_b: Words {
    if speaker.may_say(:measure(:number(a), unit), for_a)
        and speaker.may_say(:measure(:number(b), unit), for_b) {
      for_a == for_b
    }
  }
}

// The words of each cue in turn.
spec fn Speaker.read_out(self, cues: [Cue]) -> [u8] {
  last = cues.last() else return []
  @read_out(cues[..cues.size - 1]) + as_heard(match last {
    :value(said) | :open(said) | :close(said) => said
    :infix(operator) | :prefix(operator) | :postfix(operator) => operator.words
    :start_group => @voice.symbol_words(:start_group)
    :end_group => @voice.symbol_words(:end_group)
  })
}

// The text without its commas, and after a space that parts it from any words before it.
spec fn as_heard(text: [u8]) -> [u8] {
  if text.size == 0 { [] } else { [' '] + text.filter(byte => byte != ',') }
}
