test cardinal {
  0                       => "zero"
  13                      => "thirteen"
  40                      => "forty"
  99                      => "ninety-nine"
  100                     => "one hundred"
  305                     => "three hundred five"
  4052                    => "four thousand fifty-two"
  1_000_001               => "one million one"
  20_300_000_000          => "twenty billion three hundred million"
  999_000_000_000_000_000 => "nine hundred ninety-nine quadrillion"
}

test fraction {
  1, 2    => "one half"
  3, 2    => "three halves"
  0, 4    => "zero fourths"
  5, 12   => "five twelfths"
  21, 100 => "twenty-one hundredths"
  1, 1000 => "one thousandth"
  120, 3  => none
  100, 23 => none
  5, 1    => none
  5, 0    => none
}

test "a numeral is read as it's printed" {
  expect Numeral { whole: "12", decimals: "50" }.words() == "twelve point five zero"
  expect Numeral { whole: "0", decimals: "5" }.words() == "zero point five"
  expect Numeral { whole: "", decimals: "5" }.words() == "point five"
  expect Numeral { whole: "405", decimals: "2" }.digit_by_digit() == "four zero five point two"
}

test "a numeral that has no name is read digit by digit" {
  expect Numeral { whole: "007" }.words() == "zero zero seven"
  expect Numeral { whole: "1" + "0".repeat(18) }.words() == "one" + " zero".repeat(18)
  expect not Numeral { whole: "007" }.has_name() and Numeral { whole: "0" }.has_name()
}

// Adds up a number's words as a listener would, with its own spelling of each.
fn heard_value(words: Str) -> Int {
  ones = "zero one two three four five six seven eight nine ten eleven twelve thirteen fourteen"
    + " fifteen sixteen seventeen eighteen nineteen"
  tens = "- - twenty thirty forty fifty sixty seventy eighty ninety"
  scales = "- thousand million billion trillion quadrillion"
  var total = 0, group = 0
  for word in words.replace("-", " ").words() {
    if ones.words().list().find(word) is some(n) { group += n }
    if tens.words().list().find(word) is some(n) { group += 10 * n }
    if word == "hundred" { group *= 100 }
    if scales.words().list().find(word) is some(n) {
      total += group * Int(1000).pow(n)
      group = 0
    }
  }

  total + group
}

test "a number's words add up to it" (n: Nameable) { expect heard_value(cardinal(n)) == n }

test "a number's name is found whole, at either end of other words" (n: Nameable) {
  for number in [n, 999_999_999_999_999_999] {
    name = heard_name(number)
    expect named_at_start(name + ["feet", "two"]) == number
    expect named_at_end(["two", "plus"] + name) == number
  }
}

test "words that only add up to a number don't name it" {
  words = each("", "ten twenty", "hundred", "twenty zero", "eleven hundred", "one thousand million")
  expect named_by(speech.heard_words(words)) is none
  expect named_by(List.filled(29, each("hundred", "ninety", "quadrillion"))) is none
}

test "every number up to 1,100 adds up" {
  for n in 0..=1100 { expect heard_value(cardinal(n)) == n }
}

fn place_value(typed: Str) -> Text? {
  (whole, decimals) = typed.cut('.')
  Numeral { whole, decimals: decimals else "" }.place_value_name()
}

test place_value {
  "3.25"                  => "three and twenty-five hundredths"
  "0.5"                   => "five tenths"
  ".5"                    => "five tenths"
  "2.50"                  => "two and fifty hundredths"
  "3.0"                   => "three and zero tenths"
  "0.0"                   => "zero tenths"
  "12.001"                => "twelve and one thousandth"
  "0.125"                 => "one hundred twenty-five thousandths"
  "100.025"               => "one hundred and twenty-five thousandths"
  "3"                     => none
  "3.1416"                => none
  "007.5"                 => none
  "00.5"                  => none
  "1000000000000000000.5" => none
}

// What a listener writes down for a place-value name.
fn heard_decimal(name: Str) -> Text {
  (before, after) = name.cut_text(" and ")
  (count, some(part)) = (after else before).cut_last(' ') else panic("{name} has no parts")
  places = match part.trim_suffix("s") {
    "tenth" => 1
    "hundredth" => 2
    "thousandth" => 3
    else => panic("{part} isn't a place")
  }

  expect part.ends_with("s") == (count != "one")
  "{if after is none { 0 } else { heard_value(before) }}.{heard_value(count).zero_pad(places)}"
}

fn expect_every_ending_to_be_heard(whole: Nameable) {
  for places in 1..=3 {
    for count in 0..Int(10).pow(places) {
      typed = "{whole}.{count.zero_pad(places)}"
      expect heard_decimal(place_value(typed) else panic("{typed} has no name")) == typed
    }
  }
}

test "a place-value name tells the value and how many places are printed" {
  expect_every_ending_to_be_heard(each(0, 1, 2, 20, 100, 1000, 999_999_999_999_999_999))
}

test "it does so after any whole part" (whole: Nameable) { expect_every_ending_to_be_heard(whole) }
