fn problems(text: Str) -> List<Text> {
  _ = parse(text) catch mistakes {
    return mistakes.all.map(each_one => "{each_one.line}: {each_one.message}")
  }

  []
}

test "a rule covers its section's grades, and a later one wins" {
  book = parse(`
    # A comment
    grades K-5
      say * "multiplied  by"
      fractions over
    grade 5
      say × "times"
      powers long
      unit sq ft "square foot" "square feet"
    `)
  expect book.keys() == [0, 1, 2, 3, 4, 5]
  expect book[4].ordinary_words(:times) == "multiplied by"
  expect book[5].ordinary_words(:times) == "times"
  expect book[5].ordinary_words(:plus) == "plus"
  expect book[4].style == Style { fractions: :over, powers: :named }
  expect book[5].style == Style { fractions: :over, powers: :long }
  expect book[5].units["sq ft"].plural == "square feet" and not book[4].units.has("sq ft")
}

test "every wrong line is reported" {
  expect problems(`
    fractions over
    grades 5-3
    grade 13
    grade 4
    fractions fancy
    say & "and"
    say * "x 2"
    say * ""
    say * "times
    say "times" *
    unit 2 "pair" "pairs"
    unit pi "pie" "pies"
    unit c "cup"
    `)
    == [
      "1: expected a line such as: grades 3-5",
      "2: expected a grade from K to 12, or a range such as 3-5",
      "3: expected a grade from K to 12, or a range such as 3-5",
      "5: fractions are ordinal or over",
      "6: '&' isn't a symbol",
      `7: write "x 2" in words, with no digits or symbols`,
      `8: write "" in words, with no digits or symbols`,
      "9: a quotation mark is missing",
      "10: the words in quotes have to come last",
      "11: '2' can't be a unit",
      "12: 'pi' can't be a unit",
      `13: expected a line such as: unit c "cup" "cups"`,
    ]
}

test "a phrase can't leave a symbol for the proctor to read" {
  line = each(`say pi "@"`, `neutral pi "@"`, `unit u "@" "units"`)
  phrase = each("π", "µ meter", "kΩ", "½", "x²")
  expect problems("grade 4\n{line.replace("@", phrase)}")
    == ["2: write \"{phrase}\" in words, with no digits or symbols"]
  expect problems("grade 4\n{line.replace("@", "ångström")}") == []
}

test "skills and their neutral wording" {
  rules = parse(`
    grade 4
    skill adding
    skill comparing tests < >
    skill comparing tests < decimals
    neutral < > "the symbol shown"
    neutral numbers decimals digit-by-digit
    `)[4]
  expect rules.skills["adding"].is_empty()
  expect rules.skills["comparing"] == [:symbol(:less), :symbol(:greater), :number(:decimals)]
  expect rules.neutral[:symbol(:greater)] == :words("the symbol shown")
  expect rules.neutral[:number(:decimals)] == :digit_by_digit
  expect problems("grade 4\nneutral < digit-by-digit\nskill a tests end-group\nskill a tests") == [
    "2: '<' can't be read digit by digit",
    "3: 'end-group' isn't numbers, decimals, fractions, times, units or a symbol",
    "4: expected a line such as: skill place-value tests numbers",
  ]
}

test "the pace and the pauses" {
  rules = parse("grade 4\npace 90\npause row 0")[4]
  expect rules.pace == 90 and rules.pause_after(:row) == 0 and rules.pause_after(:text) == 2
  expect problems("grade 4\npace 0\npause row 1.5\npause page 1\ntables fancy") == [
    "2: a pace is from 1 to 1000 words a minute",
    "3: a pause is from 0 to 3600 whole seconds",
    "4: a pause comes after a number, text, row or choice",
    "5: tables are labeled or plain",
  ]
}

test "decimals are read with \"point\" unless a grade's rules say place-value" {
  book = parse("grades 3-6\ngrades 4-6\ndecimals place-value\ngrade 6\ndecimals point")
  expect book.values().map(rules => rules.style.decimals)
    == [:point, :place_value, :place_value, :point]
  expect problems("grade 4\ndecimals {each("words", "place_value", "Point", "digit-by-digit")}")
    == ["2: decimals are place-value or point"]
  expect problems("grade 4\ndecimals {each("", "place value")}")
    == ["2: expected a line such as: decimals place-value"]
}
