test cardinal {
  0                       => "zero"
  13                      => "thirteen"
  40                      => "forty"
  99                      => "ninety-nine"
  100                     => "one hundred"
  305                     => "three hundred five"
  4052                    => "four thousand fifty-two"
  1_000_001               => "one million one"
  20_300_000_000          => "twenty billion three hundred million"
  999_000_000_000_000_000 => "nine hundred ninety-nine quadrillion"
}

test fraction {
  1, 2    => "one half"
  3, 2    => "three halves"
  0, 4    => "zero fourths"
  5, 12   => "five twelfths"
  21, 100 => "twenty-one hundredths"
  1, 1000 => "one thousandth"
  120, 3  => none
  100, 23 => none
  5, 1    => none
  5, 0    => none
}

test "a numeral is read as it's printed" {
  expect Numeral { whole: "12", decimals: "50" }.words() == "twelve point five zero"
  expect Numeral { whole: "0", decimals: "5" }.words() == "zero point five"
  expect Numeral { whole: "", decimals: "5" }.words() == "point five"
  expect Numeral { whole: "405", decimals: "2" }.digit_by_digit() == "four zero five point two"
}

test "a numeral that has no name is read digit by digit" {
  expect Numeral { whole: "007" }.words() == "zero zero seven"
  expect Numeral { whole: "1" + "0".repeat(18) }.words() == "one" + " zero".repeat(18)
  expect not Numeral { whole: "007" }.has_name() and Numeral { whole: "0" }.has_name()
}

// Adds up a number's words as a listener would, with its own spelling of each.
fn heard_value(words: Str) -> Int {
  ones = "zero one two three four five six seven eight nine ten eleven twelve thirteen fourteen"
    + " fifteen sixteen seventeen eighteen nineteen"
  tens = "- - twenty thirty forty fifty sixty seventy eighty ninety"
  scales = "- thousand million billion trillion quadrillion"
  var total = 0, group = 0
  for word in words.replace("-", " ").words() {
    if ones.words().list().find(word) is some(n) { group += n }
    if tens.words().list().find(word) is some(n) { group += 10 * n }
    if word == "hundred" { group *= 100 }
    if scales.words().list().find(word) is some(n) {
      total += group * Int(1000).pow(n)
      group = 0
    }
  }

  total + group
}

test "a number's words add up to it" (n: Nameable) { expect heard_value(cardinal(n)) == n }

test "a number's name is found whole, at either end of other words" (n: Nameable) {
  for number in [n, 999_999_999_999_999_999] {
    name = heard_name(number)
    expect named_at_start(name + ["feet", "two"]) == number
    expect named_at_end(["two", "plus"] + name) == number
  }
}

test "words that only add up to a number don't name it" {
  words = each("", "ten twenty", "hundred", "twenty zero", "eleven hundred", "one thousand million")
  expect named_by(speech.heard_words(words)) is none
  expect named_by(List.filled(29, each("hundred", "ninety", "quadrillion"))) is none
}

test "every number up to 1,100 adds up" {
  for n in 0..=1100 { expect heard_value(cardinal(n)) == n }
}
