import ./helpers

fn objection(lines: Str) -> Text? {
  book = helpers.rulebook(lines)
  check(Voice.for_skill(book[4], "s")) catch invalid { return invalid.message }
  none
}

test "the standard words, and the usual changes to them, can be told apart" {
  expect objection(
    each(
      "",
      `say negative "minus"`,
      `say * "multiplied by"`,
      "say ( \"the quantity\"\nsay ) \"end quantity\"",
      "skill s tests + * < negative\nneutral + * < negative \"the symbol shown\"",
      "skill s tests numbers decimals\nneutral numbers decimals \"the number shown\"",
    )
  ) is none
}

test "one phrase can't have two roles" {
  expect objection(`say / "Divided-by"`) == `the rules give "divided by" two meanings`
  expect objection(`say + "and"`) == `the rules give "and" two meanings`
  expect objection(`say * "x"`) == `the rules give "x" two meanings`
  expect objection(`say end-group "the quantity"`) == `the rules give "the quantity" two meanings`
  topics = each("( )", "numbers fractions", "% +", "^ *", "numbers <", "sqrt negative")
  expect objection("skill s tests {topics}\nneutral {topics} \"it\"")
    == `the rules give "it" two meanings`
}

test "a symbol can't have a word that would join the value beside it" {
  word = each("hundred", "one", "thirds", "capital")
  expect objection("say {each("pi", "?")} \"{word}\"") == "the rules give \"{word}\" two meanings"
  expect objection(`say ? "x"`) is none
}

test "a phrase can't be made of others" {
  expect objection(`say - "plus negative"`)
    == `with the rules' phrases, "plus negative" can be heard in two ways`
  expect objection("say * \"plus the\"\nsay ( \"quantity\"")
    == `with the rules' phrases, "plus the quantity" can be heard in two ways`
}

test "a unit's singular has to be told apart just where it can be said" {
  lines = "unit u \"thing\" \"things\"\nneutral numbers decimals \"thing\"\nskill s tests"
  expect objection("{lines} decimals") == `the rules give "thing" two meanings`
  expect objection("{lines} numbers") is none
}

type Letter = a | b
type ShortPhrase = List<Letter> where 1 <= it.size <= 3
type FewPhrases = List<ShortPhrase> where it.size <= 4

fn split_count(run: [Text], phrases: [List<Text>]) -> Int {
  if run.is_empty() { return 1 }
  phrases.sum(phrase => {
    if run.first_items(phrase.size) == phrase {
      split_count(run[phrase.size..], phrases)
    } else {
      0
    }
  })
}

test "the search agrees with counting the splits of every short run" (drawn: FewPhrases) {
  phrases = Set.of(drawn.map(phrase => phrase.map(letter => "{letter}"))).keys()
  if run_with_two_splits(phrases) is some(run) {
    expect split_count(run, phrases) > 1
    return
  }

  for bits in 1..256 {
    run = bits.to_radix(2, 1)
      .char_list()[1..]
      .map(bit => if bit == '0' { "{Letter.a}" } else { "{Letter.b}" })
    expect split_count(run, phrases) <= 1
  }
}
