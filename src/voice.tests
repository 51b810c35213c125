import ./rules

test "a skill that's unknown, or has no neutral wording in this grade, is refused" {
  book = rules.parse(`
    grades 3-4
    skill comparing tests <
    grade 4
    neutral < "the symbol shown"
    `)
  expect Voice.for_skill(book[4], "comparing").symbol_words(:less) == "the symbol shown"
  expect Voice.for_skill(book[4], "compare") fails Invalid {
    message: "the rules have no skill 'compare'",
  }

  expect Voice.for_skill(book[3], "comparing") fails Invalid {
    message: "the rules have no neutral wording for '<', which comparing tests",
  }
}
