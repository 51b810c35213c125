// Puts a decimal and a fraction in one question, and reads the sheet for those that sound the same.
import ../helpers { heard, rulebook_by_place }
import ../number_skills
import ../question_parts
import ../rules { Rulebook }

const advice = "A decimal has the very words of a fraction, which may give the answer away."
const both = `{0.7} and {7/10} are both "seven tenths"`

fn listed(lines: Str, book: Rulebook) -> List<Text> { helpers.listed(advice, lines, book) }

// A decimal is typed as the fraction or the mixed number with the same digits.
test "a decimal is listed with just the fraction or mixed number that has its digits" {
  book = rulebook_by_place()
  pairs = [
    ("0.7", "7/10"),
    ("0.1", "1/10"),
    ("0.0", "0/10"),
    ("0.70", "70/100"),
    (".07", "7/100"),
    ("0.021", "21/1000"),
    ("2.5", "2 5/10"),
    ("2.05", "2 5/100"),
    ("1200.001", "1200 1/1000"),
  ]
  for (decimal, own) in pairs {
    for fraction in pairs.map(pair => pair.1) + ["1/2", "2 1/2", "3 5/10"] {
      found = listed("text: Is \{{decimal} = {fraction}}?", book)
      expect found.size == Int(fraction == own)
      expect found.all(line => line.starts_with("\{{decimal}} and \{{own}} are both \""))
    }
  }
}

const settings: List<Text> = [
  "@", "-@", "@ m", "-@°C", "@%", "1 ft @ in", "@ = ?", "x + @", "2 * (1 - @)", "(@)x", "(@)^2",
  "sqrt(@)", "|@|", "(1, @)", "(@ + 1) $",
]

test "they're found anywhere in an expression, whatever their signs and units" {
  book = rulebook_by_place()
  first = each(settings).replace("@", "0.7")
  for setting in settings {
    second = setting.replace("@", "7/10")
    expect listed("text: Is \{{first}} or \{{second}} more?", book) == [both]
    expect listed("text: Is \{{second} = {first}}?", book) == [both]
  }
}

test "they're found in any two parts of a question, and listed once" {
  book = rulebook_by_place()
  place = each(question_parts.all)
  (first, second) = each((`{0.7}`, `{7/10}`), (`{7/10}`, `{0.7}`))
  lines = place.replace("@", "{first} of a mile")
  expect listed(lines, book) == []
  expect listed("text: Use {second}.\n{lines}", book) == [both]
  expect listed("{lines}\nZ. {second}", book) == [both]
}

test "a mixed number's own fraction counts, but not the end of a decimal" {
  expect listed(`text: {2 + 0.7 = 2 7/10}`, rulebook_by_place()) == [both]
  expect listed(`text: {2 + 7/10 = 2.7}`, rulebook_by_place()) == []
}

test "a price is never read by place value, though a fraction of a cent is a fraction" {
  expect listed("text: \{{each("$0.7", "0.7¢", "0.7 $")} = 7/10}", rulebook_by_place()) == []
  expect listed(`text: {0.7 = 7/10¢}`, rulebook_by_place()) == [both]
}

// This goes by ear alone: the script has "seven tenths" twice just if they both have those words.
fn check_by_ear(book: Rulebook) {
  for other in ["1", "1/32", "3.1416", "3:05", "1.5"] {
    for lines in [
      "text: \{0.7 = 7/10}\nA. \{{other}}\nB. no",
      "text: \{0.7 = ?}\nA. \{{other}}\nB. \{7/10}",
      "text: \{7/10 = ?}\nA. \{{other}}\nB. \{0.7}",
      "text: Pick.\nA. \{{other}}\nB. \{0.7 = 7/10}",
    ] {
      is_heard_twice = heard([lines], book)[0].count("seven tenths") == 2
      expect listed(lines, book) == if is_heard_twice { [both] } else { [] }
    }
  }
}

test "they're listed just where the script has the words twice, in any style" {
  check_by_ear(rulebook_by_place(each("", "fractions over", "decimals point")))
}

test "and under any skill that tests numbers" {
  set_time_limit(120s)
  check_by_ear(rulebook_by_place(number_skills.each_skill()))
}
