// Finds where a place-value name gives an answer away. By place value 0.7 has the very words of
// 7/10, so reading them aloud tells the pupil that they're equal.
//
// There are two searches, each for its own box, since each finds what the other can't. `pairs`
// compares single numbers anywhere, as in {0.7 = 7/10}. `causes_echo` compares a whole choice with
// a whole expression, so it finds "{7} tenths" under {0.7}. A question may get both boxes.
import ../notation { Expr }
import ../numbers { Numeral }
import ../passage { Math }
import ../questions { Block, Choice, Question }
import ../reading { Speakers }
import ../style
import ../wording { Speaker }
import ./sounds

// For a choice that sounds like one of the question's expressions: whether it wouldn't with
// "point".
pub fn causes_echo(question: Question, speakers: Speakers, choice: Choice) -> Bool {
  speakers.stem.style.decimals is :place_value
    and not sounds.of_maths(speakers.stem.without_place_value(), question.stem)
      .has(sounds.of_blocks(speakers.choices.without_place_value(), choice.body))
}

data Named { value: Expr, words: Text }

spec fn is_fraction(expr: Expr) -> Bool { expr is :fraction(:number(_), :number(_)) | :mixed(_, _) }

spec fn has_decimal(speaker: Speaker, blocks: [Block], words: Text) -> Bool {
  opaque

  claim if result { speaker.style.decimals is :place_value }

  any math: Math {
    questions.is_printed_in(blocks, math)
      and any numeral in style.numerals_outside_prices(math.expr) {
        speaker.names_by_place_value(numeral) and numeral.place_value_name() == words
      }
  }
}

spec fn has_fraction(speaker: Speaker, blocks: [Block], words: Text) -> Bool {
  opaque

  any math: Math {
    questions.is_printed_in(blocks, math)
      and any part in math.expr.parts() { is_fraction(part) and speaker.say(part) == words }
  }
}

// Whether a decimal and a fraction have the same words, each in its own part of the question.
pub spec fn has_pair(question: Question, speakers: Speakers) -> Bool {
  any words: Text {
    (has_decimal(speakers.stem, question.stem, words)
        or has_decimal(speakers.choices, question.choice_blocks(), words))
      and (has_fraction(speakers.stem, question.stem, words)
        or has_fraction(speakers.choices, question.choice_blocks(), words))
  }
}

// Each such pair, with its words.
pub fn pairs(question: Question, speakers: Speakers) -> List<Text> {
  claim if has_pair(question, speakers) { not result.is_empty() }

  if speakers.stem.style.decimals is :point and speakers.choices.style.decimals is :point {
    return []
  }

  all = speakers.search(question, named_in)
  decimals = all.filter(named => named.value is :number(_))
  fractions =
    Map.of(all.filter(named => named.value is not :number(_)), named => (named.words, named.value))
  prove if has_pair(question, speakers) {
    any decimal in decimals {
      any named in all {
        named.value is not :number(_) and named.words == decimal.words
      }
    }
  }

  decimals.filter_map(decimal => {
    fraction = try fractions.get(decimal.words)
    "\{{typed(decimal.value)}} and \{{typed(fraction)}} are both \"{decimal.words}\""
  })
}

// The decimals that are read by place value, and the fractions and mixed numbers.
fn named_in(speaker: Speaker, blocks: [Block]) -> List<Named> {
  claim every words: Text {
    if has_decimal(speaker, blocks, words) {
      any named in result { named.value is :number(_) and named.words == words }
    }
  }

  claim every words: Text {
    if has_fraction(speaker, blocks, words) {
      any named in result { named.value is not :number(_) and named.words == words }
    }
  }

  values = questions.maths(blocks).flat_map(math => values_in(math.expr))
  prove every value: Expr {
    values.has(value) == any math: Math {
      questions.is_printed_in(blocks, math) and values_in(math.expr).has(value)
    }
  }

  prove every words: Text {
    if has_decimal(speaker, blocks, words) {
      any value in values {
        value is :number(numeral) and speaker.place_value_name(numeral) == words
      }
    }
  }

  prove every words: Text {
    if has_fraction(speaker, blocks, words) {
      any value in values { value is not :number(_) and speaker.say(value) == words }
    }
  }

  values.filter_map(value => match value {
    :number(numeral) => Named { value, words: try speaker.place_value_name(numeral) }
    else => Named { value, words: speaker.say(value) }
  })
}

// The numbers outside prices, the fractions of two numbers and the mixed numbers.
fn values_in(expr: Expr) -> List<Expr> {
  claim every numeral: Numeral {
    result.has(:number(numeral)) == style.numerals_outside_prices(expr).has(numeral)
  }

  claim every part: Expr {
    if part is not :number(_) {
      result.has(part) == (is_fraction(part) and expr.parts().has(part))
    }
  }

  match expr {
    :number(_) => [expr]
    :fraction(top, bottom) if top is :number(_) and bottom is :number(_) => [expr, top, bottom]
    :mixed(whole, fraction) => [expr, :number(whole)] + values_in(fraction)
    :measure(_, _) if expr.is_price() => []
    :letter(_) | :symbol(_) | :unit(_) | :time(_, _) => []
    :prefix(_, inside) | :enclosed(_, inside, _) | :percent(inside) | :measure(inside, _) =>
      values_in(inside)
    :binary(left, _, right)
      | :implied(left, right)
      | :fraction(left, right)
      | :power(left, right)
      | :measures(left, right) => values_in(left) + values_in(right)
  }
}

fn typed(value: Expr) -> Text {
  match value {
    :number(numeral) if numeral.is_whole() => numeral.whole
    :number(numeral) => "{numeral.whole}.{numeral.decimals}"
    :fraction(top, bottom) => "{typed(top)}/{typed(bottom)}"
    :mixed(whole, fraction) => "{whole.whole} {typed(fraction)}"
    else => panic("only numbers, and fractions of them, are named")
  }
}
