// Numbers in English words.
import ./speech

// A number as it's printed, without its commas. It stays as digits, since 0.50 and .5 are read
// differently, and a number may be of any length.
pub data Numeral { whole: Text, decimals: Text = "" }

const small_words: List<Text> = [
  "zero", "one", "two", "three", "four", "five", "six", "seven", "eight", "nine", "ten", "eleven",
  "twelve", "thirteen", "fourteen", "fifteen", "sixteen", "seventeen", "eighteen", "nineteen",
]

const tens_words: List<Text> = [
  "twenty", "thirty", "forty", "fifty", "sixty", "seventy", "eighty", "ninety",
]

const scale_words: List<Text> = ["thousand", "million", "billion", "trillion", "quadrillion"]

pub const ordinal_words: List<Text> = [
  "zeroth", "first", "second", "third", "fourth", "fifth", "sixth", "seventh", "eighth", "ninth",
  "tenth", "eleventh", "twelfth", "thirteenth", "fourteenth", "fifteenth", "sixteenth",
  "seventeenth", "eighteenth", "nineteenth", "twentieth",
]

// The numbers that `scale_words` can name.
pub type Nameable = Int where 0 <= it < 1_000_000_000_000_000_000

pub fn cardinal(n: Nameable) -> Text {
  if n < 20 { return small_words[n] }
  if n < 100 { return with_rest(tens_words[n / 10 - 2], "-", n % 10) }
  if n < 1000 {
    return with_rest("{small_words[n / 100]} hundred", " ", n % 100)
  }

  var scale = 1000, index = 0
  while n / scale >= 1000 {
    scale *= 1000
    index += 1
  }

  with_rest("{cardinal(n / scale)} {scale_words[index]}", " ", n % scale)
}

fn with_rest(words: Str, separator: Str, rest: Nameable) -> Text {
  if rest == 0 { words } else { "{words}{separator}{cardinal(rest)}" }
}

// No name is longer than that of 999,999,999,999,999,999.
const max_name_words = 29

// The number with the longest name that the heard words begin with.
pub fn named_at_start(words: [Text]) -> Nameable? {
  for size in reverse 1..=min(words.size, max_name_words) {
    if named_by(words[..size]) is some(n) { return n }
  }

  none
}

// The number with the longest name that the heard words end with.
pub fn named_at_end(words: [Text]) -> Nameable? {
  for size in reverse 1..=min(words.size, max_name_words) {
    if named_by(words.last_items(size)) is some(n) { return n }
  }

  none
}

// Whether one name after the other is a third number's, as "twenty" and "one thousand" are.
pub fn names_join(first: Nameable, second: Nameable) -> Bool {
  named_by(heard_name(first) + heard_name(second)) is not none
}

fn heard_name(n: Nameable) -> List<Text> { speech.heard_words(cardinal(n)) }

// Returns none unless the words are exactly a number's name.
fn named_by(words: [Text]) -> Nameable? {
  var total: Nameable = 0, group = 0
  for word in words {
    if small_words.find(word) is some(n) {
      group += n
    } else if tens_words.find(word) is some(index) {
      group += 10 * (index + 2)
    } else if word == "hundred" {
      group *= 100
    } else {
      index = try scale_words.find(word)
      total = try Nameable.of(total + group * Int(1000).pow(index + 1))
      group = 0
    }

    if group >= 1000 { return none }
  }

  // Words such as "ten twenty" add up to a number too, but they aren't its name.
  n = try Nameable.of(total + group)
  if heard_name(n) == words { n } else { none }
}

// Returns none unless the ordinal is one word.
pub fn ordinal(n: Int) -> Text? { ordinal_words.get(n) }

// Larger parts have no name, since "one hundred twenty-thirds" could be 100/23 or 120/3.
pub fn has_fraction_name(numerator: Int, denominator: Int) -> Bool {
  0 <= numerator < 100 and part_names(denominator) is not none
}

// Words such as "three fourths".
pub fn fraction(numerator: Int, denominator: Int) -> Text? {
  if not has_fraction_name(numerator, denominator) { return none }
  (singular, plural) = try part_names(denominator)
  "{cardinal(numerator)} {if numerator == 1 { singular } else { plural }}"
}

fn part_names(denominator: Int) -> (Text, Text)? {
  match denominator {
    2 => ("half", "halves")
    3..=20 => (ordinal_words[denominator], "{ordinal_words[denominator]}s")
    100 => ("hundredth", "hundredths")
    1000 => ("thousandth", "thousandths")
    else => none
  }
}

// Every word that a number or a fraction may have in it.
pub fn all_words() -> List<Text> {
  var words = small_words + tens_words + scale_words + ["hundred", "point"]
  for denominator in 2..=1000 {
    if part_names(denominator) is some((singular, plural)) { words.extend([singular, plural]) }
  }

  words
}

// Returns none for digits that have no name as a number: too many of them, or a leading zero.
fn value_of(digits: Str) -> Nameable? {
  if digits.size > 1 and digits.starts_with("0") { return none }
  Nameable.of(try digits.to_int())
}

fn each_digit(digits: Str) -> Text {
  digits.bytes.map(digit => small_words[digit - '0']).join(" ")
}

pub fn Numeral.is_whole(self) -> Bool { @decimals.is_empty() }

// Whether it's a decimal with no whole part to name, as 0.5 and .5 are.
pub fn Numeral.is_below_one(self) -> Bool { not @is_whole() and @whole is "" | "0" }

pub fn Numeral.whole_value(self) -> Nameable? {
  if @is_whole() { value_of(@whole) } else { none }
}

// Returns none unless there are two decimals.
pub fn Numeral.dollars_and_cents(self) -> (Nameable, Nameable)? {
  if @decimals.size != 2 { return none }
  (
    if @whole.is_empty() { 0 } else { try value_of(@whole) },
    try Nameable.of(try @decimals.to_int()),
  )
}

// Whether `words` names the whole part, and doesn't have to give it digit by digit.
pub fn Numeral.has_name(self) -> Bool { @whole.is_empty() or value_of(@whole) is not none }

pub fn Numeral.words(self) -> Text {
  @with_decimals(if value_of(@whole) is some(n) { cardinal(n) } else { each_digit(@whole) })
}

// Words such as "three and twenty-five hundredths". Returns none unless it has one to three
// decimals, and its whole part has a name.
pub fn Numeral.place_value_name(self) -> Text? {
  claim (result is not none)
    == (1 <= @decimals.size <= 3 and @has_name() and @decimals.to_int() is some(0..=999))

  (singular, plural) = try part_names(match @decimals.size {
    1 => 10
    2 => 100
    3 => 1000
    else => return none
  })

  count = try Nameable.of(try @decimals.to_int())
  parts = "{cardinal(count)} {if count == 1 { singular } else { plural }}"
  if @is_below_one() { parts } else { "{cardinal(try value_of(@whole))} and {parts}" }
}

pub fn Numeral.digit_by_digit(self) -> Text { @with_decimals(each_digit(@whole)) }

fn Numeral.with_decimals(self, whole_words: Str) -> Text {
  if @is_whole() { return whole_words }
  "{whole_words} point {each_digit(@decimals)}".trim_start()
}
