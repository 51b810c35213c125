import ./units

fn sketch(text: Str) -> Text {
  passage = parse(text, units.standard) catch invalid { return invalid.message }
  passage.pieces
    .map(piece => match piece {
      :prose(prose) => prose
      :math(math) => "<{math.source}>"
    })
    .join("")
}

test sketch {
  ` José’s {12}-inch ruler is { 1 ft } long. ` => "José’s <12>-inch ruler is <1 ft> long."
  `{3/4} ___ {1/2}`                            => "<3/4> <_> <1/2>"
  `{2}, {4}, {6}`                              => "<2>, <4>, <6>"
  `Length ({cm}) on the x-axis`                => "Length (<cm>) on the x-axis"
  `Put {5} in each box.`                       => "Put <5> in each box."
  "a\u{a0}b\tc"                                => "a b c"
  `Add {1/2x}.`                                => `in {1/2x}, at character 4: a/bc is unclear: write (a/b)c or a/(bc)`
  `Add {1`                                     => "a '}' is missing"
}

test "prose can't have a digit or a symbol" {
  symbol = each("3", "+", "-", "½", "²", "$", "%", "π", "–", "}", "/", "\u{1b}")
  expect sketch("Find {symbol} here")
    == "put '{symbol}' in braces with the rest of its expression, or write it in words"
  expect sketch("-x").starts_with("put '-' in braces")
}

test "prose can't have a unit's abbreviation" {
  expect sketch("Length in cm") == "put the unit 'cm' in braces, or write it in words"
  expect sketch(`It is {5} m long.`) == "put the unit 'm' in braces, or write it in words"
}

test "an expression can't be split, or joined to a word" {
  expect sketch(
    each(
      `{2}nd`,
      `x{2}`,
      `.{2}`,
      `{2}{3}`,
      `{2} {3}`,
      `{2}:{3}`,
      `{2} : {3}`,
      `{2},{300}`,
      `({2}, {3})`,
    )
  ) == `put all of the expression at {2} in one pair of braces, or set it off with words`
}

test "a space doesn't let parentheses stay outside the braces" {
  expect sketch(`( {2 + 3} ) times {4}`).starts_with(`put all of the expression at {2 + 3}`)
}

test "only a unit may begin a parenthesis in prose, however it's spaced" {
  gap = each("", " ", "  ", "\t", "\u{a0}")
  place = each("@", "Find @ now", `{4} times @`)
  inside = each(`{2 + 3}`, `{2}, {3}`, `{2} plus {3}`, `{cm}`)
  refusal = sketch(place.replace("@", "({gap}{inside}{gap})"))
  expect refusal.starts_with("put all of the expression") == (inside != `{cm}`)
}

test "prose can't have a symbol that Unicode calls a letter" {
  expect sketch(`It is {90} ºF.`).starts_with("put 'º' in braces")
  expect sketch("Find xⁿ.").starts_with("put 'ⁿ' in braces")
}

test "prose can have an accented letter or a ligature, but none that's raised or lowered" {
  raised = [
    (0xaa, 0xaa),
    (0xba, 0xba),
    (0x2b0, 0x2ff),
    (0x1d2c, 0x1d6a),
    (0x1d9b, 0x1dbf),
    (0x2070, 0x209c),
  ]
  for (first, last) in raised {
    for code in first..=last {
      c = Char.of(u32(code)) else panic("these are all characters")
      expect sketch("Find x{c}.").starts_with("put '")
    }
  }

  expect sketch("Zoë, Łukasz and Nguyễn ﬁnd it.") == "Zoë, Łukasz and Nguyễn ﬁnd it."
}

test "punctuation can't stand for a blank or a unit" {
  expect sketch(`{2}, {4}, ?, {8}`)
    == "put '?' in braces if it's to be read, or else straight after a word"
  expect sketch(`It is {6}" wide.`) == `write what " means in words, such as inches or prime`
}

test "a mark that ends no word is refused" {
  mark = each("?", "??", ":")
  place = each(
    "@",
    `@, {4}`,
    `{2}, @, {6}`,
    `{3 + 4} {=} @`,
    `{2} @ {3}`,
    `{2} @ b`,
    "a @ b",
    "Find the @.",
    `Replace "@" here`,
    "Length (@)",
  )
  expect parse(place.replace("@", mark), units.standard) fails Invalid { .. }
}

test "a text, a cell or a choice can't be just punctuation" {
  mark = each(".,;:?!'\"()‘’“”—".char_list())
  expect parse("{mark}".repeat(each(1, 3)), units.standard) fails Invalid { .. }
}

test "a quotation mark after an expression has to end a quotation" {
  place = each(`{5}@`, `It is {5}@ tall.`, `Find {A}@.`, `Mia's "big" box is {6}@, or more.`)
  expect parse(place.replace("@", each("'", "’", "''", "\"", "”")), units.standard) fails Invalid {
    ..,
  }
}

test "ordinary punctuation is accepted" {
  text = each(
    `What is {3 + 4}?`,
    `What is {3 + 4} ?`,
    `What is {3 + 4} ? Explain.`,
    `Is it {9:00} a.m.?`,
    `What is a "sum"?`,
    `Which is it (in {cm})?`,
    `Solve: {x = 1}`,
    `Which is true of {<}?`,
    `Mia said, "The boys' total is {5}".`,
    `Is it “{5}” or ‘{6}’ or '{7}'?`,
    `Count the {5}'s.`,
    `{2}, {4}, {6}, ...`,
    `___`,
    "",
  )
  expect parse(text, units.standard).pieces.is_empty() == text.is_empty()
}

test "a hyphen or a plural doesn't let an abbreviation through" {
  expect sketch(`a {2}-L bottle`) == "put the unit 'L' in braces, or write it in words"
  expect sketch(`It weighs {5} lbs.`) == "put the unit 'lbs' in braces, or write it in words"
}

fn first_refusal(text: Str) -> Text { sketch(text).words().list()[..3].join(" ") }

// Each of these has two mistakes beside its first expression.
test first_refusal {
  `a{3} x {4}`      => "put all of"
  `{3}x{4}`         => "in place of"
  `{1}square {ft}`  => "put the number"
  `{$2}million`     => "write a large"
  `{5}lbs`          => "put all of"
  `{5}-m{6}`        => "put the unit"
  `{$2}-million{6}` => "write a large"
}
