// Lays choices out as a booklet might, and reads the sheet for any that were lost.
import ../concerns
import ../helpers { question_of, rulebook }
import ../question_parts
import ../questions { Question }

fn is_listed(question: Question) -> Bool {
  concerns.of(question).any(concern => concern.kind is :odd_choices)
}

test "however choices are laid out, each is found or the question is listed" {
  book = rulebook()
  labels = each("ABCDEF", "FGHJK").char_list()
  (mark, body) = each((". ", `{5}`), (") ", `{5}`), (".\t", "red"), (".", "red"), (")", "point P."))
  gap = each(" ", "    ", "\t", "\u{a0}")
  for count in 2..=labels.size {
    for row_count in 1..=count {
      for is_across in [false, true] {
        var rows: List<Text> = List.filled(row_count, "")
        for at in 0..count {
          row = if is_across { at * row_count / count } else { at % row_count }
          rows[row].add("{labels[at]}{mark}{body}{gap}")
        }

        question = question_of("text: Pick.\n{rows.join("\n")}", book)
        expect is_listed(question) == (question.choices.size != count)
      }
    }
  }
}

const like_labels: List<Text> = [
  `{5} C. {7}`,
  `C. {7}`,
  `{5} (C) {7}`,
  `{5},C) ___`,
  "red C.dog",
  "red.C. dog",
  "Go to A. Stop.",
  "red Z) I.",
  "red É. dog",
]

const unlike_labels: List<Text> = [
  "At point C.",
  "At (point C)",
  "red c. dog",
  "red C, dog",
  "red C . dog",
  `At {C}. Stop.`,
  "Side BC. Stop.",
  "Side A’B. Stop.",
  `It is {3}-D. Stop.`,
  `{9:00} A.M. or {9:00} P.M. today`,
  "U.S. coins",
]

test "what looks like a label is listed in any part of a choice, and nowhere else" {
  book = rulebook()
  place = each(question_parts.all)
  is_in_choice = place.cut_text("\nA.").1 is some(choices) and choices.has('@')
  for text in like_labels + unlike_labels {
    expect is_listed(question_of(place.replace("@", text), book))
      == (is_in_choice and like_labels.has(text))
  }
}

test "a table's row is one line, and the next row or text is another" {
  book = rulebook()
  start = "text: Pick.\nA. no\nB. At C.\n{each("table", "sideways table")}: At C.\n"
  expect is_listed(question_of(start + "| C. | b |\n| c | d |", book))
  expect not is_listed(question_of(start + "| a | C. |\n| c | d |\n| C. | |\ntext: Stop.", book))
}

fn is_listed_with(last_choice: Str) -> Bool {
  is_listed(question_of("text: Pick.\nA. Plan C: save\nB. {last_choice}", rulebook()))
}

test is_listed_with {
  "red C: dog"                           => true
  "red\ntable:\n| a |\n| red C: b |"     => true
  "red D: dog"                           => false
  "C: dog"                               => false
  "red C:dog"                            => false
  "red\ntable:\n| a | C: b |\n| c | d |" => false
}
