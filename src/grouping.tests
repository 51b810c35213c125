const x = Phrase.value("x")

fn joined(left: Phrase, level: Level, right: Phrase) -> Phrase {
  :infix(left, Operator { words: level.name, level }, right)
}

fn sketch(phrase: Phrase) -> Text {
  cues(phrase)
    .map(cue => match cue {
      :value(words) | :open(words) | :close(words) => words
      :infix(operator) | :prefix(operator) | :postfix(operator) => operator.words
      :start_group => "<"
      :end_group => ">"
    })
    .join(" ")
}

test "only an operand that's looser than its operator is grouped" {
  expect sketch(joined(x, :sum, joined(x, :product, x))) == "x sum x product x"
  expect sketch(joined(joined(x, :sum, x), :product, x)) == "< x sum x > product x"
}

test "a chain goes from left to right" {
  expect sketch(joined(joined(x, :sum, x), :sum, x)) == "x sum x sum x"
  expect sketch(joined(x, :sum, joined(x, :sum, x))) == "x sum < x sum x >"
}

test "fractions and powers never chain" {
  level = each(Level.over, Level.power)
  expect sketch(joined(joined(x, level, x), level, x)) == "< x {level} x > {level} x"
  expect sketch(joined(x, level, joined(x, level, x))) == "x {level} < x {level} x >"
}

test "printed parentheses need no phrase as well" {
  expect sketch(joined(:enclosed("(", joined(x, :sum, x), ")"), :product, x))
    == "( x sum x ) product x"
}
