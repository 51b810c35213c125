// Finds a decimal that place value gives the very words of a fraction or a mixed number in the same
// question, as 0.7 has those of 7/10. Reading them aloud tells the pupil that they're equal.
import ./notation { Expr }
import ./questions { Block, Question }
import ./reading { Speakers }
import ./wording { Speaker }

data Named { value: Expr, words: Text }

// Each such pair, with its words.
pub fn found_in(question: Question, speakers: Speakers) -> List<Text> {
  if question.voice.rules.style.decimals is :point { return [] }

  all = named_in(speakers.stem, question.stem)
    + named_in(speakers.choices, question.choice_blocks())
  decimals = all.filter(named => named.value is :number(_))
  fractions =
    Map.of(all.filter(named => named.value is not :number(_)), named => (named.words, named.value))
  decimals.filter_map(decimal => {
    fraction = try fractions.get(decimal.words)
    "\{{typed(decimal.value)}} and \{{typed(fraction)}} are both \"{decimal.words}\""
  })
}

// The decimals that are read by place value, and the fractions and mixed numbers.
fn named_in(speaker: Speaker, blocks: [Block]) -> List<Named> {
  values = questions.maths(blocks).flat_map(math => values_in(math.expr))
  values.filter_map(value => match value {
    :number(numeral) => Named { value, words: try speaker.place_value_name(numeral) }
    else => Named { value, words: speaker.say(value) }
  })
}

// The numbers outside prices, the fractions of two numbers and the mixed numbers.
fn values_in(expr: Expr) -> List<Expr> {
  match expr {
    :number(_) => [expr]
    :fraction(top, bottom) if top is :number(_) and bottom is :number(_) => [expr, top, bottom]
    :mixed(whole, fraction) => [expr, :number(whole)] + values_in(fraction)
    :measure(:number(_), unit) if notation.is_money(unit) => []
    :letter(_) | :symbol(_) | :unit(_) | :time(_, _) => []
    :prefix(_, inside) | :enclosed(_, inside, _) | :percent(inside) | :measure(inside, _) =>
      values_in(inside)
    :binary(left, _, right)
      | :implied(left, right)
      | :fraction(left, right)
      | :power(left, right)
      | :measures(left, right) => values_in(left) + values_in(right)
  }
}

fn typed(value: Expr) -> Text {
  match value {
    :number(numeral) if numeral.is_whole() => numeral.whole
    :number(numeral) => "{numeral.whole}.{numeral.decimals}"
    :fraction(top, bottom) => "{typed(top)}/{typed(bottom)}"
    :mixed(whole, fraction) => "{whole.whole} {typed(fraction)}"
    else => panic("only numbers, and fractions of them, are named")
  }
}
