import ./notation
import ./rules

fn said(text: Str, lines: Str = "") -> Text {
  book = rules.parse("grade 4\n{lines}")
  expr = notation.parse(text, book[4].units)
  voice = if book[4].skills.has("s") {
    Voice.for_skill(book[4], "s")
  } else {
    Voice.ordinary(book[4])
  }

  Speaker(voice, [expr]).say(expr)
}

test "most expressions need no grouping phrase" {
  expect said("2 + 3 * 4 = 14") == "two plus three times four equals fourteen"
  expect said("3a^2b - 2A") == "three A squared B minus two capital A"
  expect said("5 - (-3) < ?") == "five minus negative three is less than blank"
  expect said("-2sqrt(3)") == "negative two times the square root of three"
  expect said("|-7|") == "the absolute value of negative seven"
  expect said(">=") == "is greater than or equal to"
}

test "fractions" {
  expect said("2 1/2 div 3/4") == "two and one half divided by three fourths"
  expect said("1 5/32") == "one and five over thirty-two"
  expect said("(1/2)bh") == "one half B H"
  expect said("x + 1/y") == "X plus, one over Y"
  expect said("(x + 1)/y") == "the quantity X plus one, end quantity, over Y"
  expect said("1/x + 2") == "one over X, plus two"
  expect said("1/(x + 2)") == "one over the quantity X plus two, end quantity"
  expect said("1/(2x)") == "one over the quantity two X, end quantity"
  expect said("(1/32)x") == "one over thirty-two, times X"
  expect said("(1/2)/3") == "the quantity one over two, end quantity, over three"
}

test "powers and roots" {
  expect said("-3^2") == "negative three squared"
  expect said("(-3)^2") == "open parenthesis, negative three, close parenthesis, squared"
  expect said("(3/4)^2") == "open parenthesis, three fourths, close parenthesis, squared"
  expect said("10^5") == "ten to the fifth power"
  expect said("10^-5") == "ten to the power of negative five"
  expect said("2^n + 1") == "two to the power of N, plus one"
  expect said("2^(n + 1)") == "two to the power of the quantity N plus one, end quantity"
  expect said("2^-(n + 1)") == "two to the power of negative the quantity N plus one, end quantity"
  expect said("x^ny") == "X to the power of N, times Y"
  expect said("sqrt(sqrt(16))") == "the square root of the square root of sixteen"
  expect said("1/-sqrt(2)") == "one over negative the square root of two"
  expect said("sqrt(x^2)") == "the square root of the quantity X squared, end quantity"
  expect said("sqrt(x)^2") == "the quantity the square root of X, end quantity, squared"
}

test "a negative sign only joins the first factor of a product that has no sign" {
  expect said("2^-(a * b)") != said("2^(-a * b)")
  expect said("-2sqrt(3)") == said("-2 * sqrt(3)")
  expect said_testing("+ *", `"sign"`, "-2sqrt(3)") == "negative two sign the square root of three"
}

test "units agree with their amounts" {
  expect said("1 ft = 12 in") == "one foot equals twelve inches"
  expect said("3/4 mi") == "three fourths mile" and said("5/4 mi") == "five fourths miles"
  expect said("1.0 L") == "one point zero liters"
  expect said("1 hr 5 min") == "one hour five minutes"
  expect said("5 cm^2") == "five square centimeters"
  expect said("(5 cm)^2") == "open parenthesis, five centimeters, close parenthesis, squared"
  expect said("33 1/3%") == "thirty-three and one third percent"
  expect said("(6 mi)/(2 hr)") == "six miles over the quantity two hours, end quantity"
  expect said("(2sqrt(3) ft)/5")
    == "the quantity two times the square root of three, end quantity, feet over five"
  expect said("km/h") == "kilometers per hour"
}

test "money and times" {
  expect said("$4.50") == "four dollars and fifty cents"
  expect said("$1.01") == "one dollar and one cent"
  expect said("$0.05") == "five cents" and said("$.05") == "five cents"
  expect said("$1,200.00") == "one thousand two hundred dollars"
  expect said("$3.459") == "three point four five nine dollars"
  expect said("3:00, 3:05, 12:45") == "three o'clock comma three oh five comma twelve forty-five"
}

test "a price in just dollars or just cents is grouped like any other measure" {
  expect said("x/($0.05)") == "X over the quantity five cents, end quantity"
  expect said("x/5¢") == "X over five, cents"
  expect said("sqrt($4.00)") == said("sqrt($4)")
  expect said("($12.00)/3") == "twelve dollars over three"
  expect said("x/($4.50)") == "X over four dollars and fifty cents"
}

test "printed parentheses around an operation are always read" {
  expect said("(2 + 3) + 4") == "open parenthesis, two plus three, close parenthesis, plus four"
  expect said("f(x)") == "F, open parenthesis, X, close parenthesis"
  expect said("(3, -4)") == "open parenthesis, three comma negative four, close parenthesis"
}

test "the grade's rules choose the words and the style" {
  expect said("2 * 3/4", `say * "multiplied by"`) == "two multiplied by three fourths"
  expect said("3/4", "fractions over") == "three over four"
  expect said("x^2", "powers ordinal") == "X to the second power"
  expect said("x^2", "powers long") == "X to the power of two"
  expect said("2 c", `unit c "cup" "cups"`) == "two cups"
  expect said("2^(n - 1)", `say end-group "end of group"`)
    == "two to the power of the quantity N minus one, end of group"
}

// The words for a question that tests the topics, which all have the same neutral wording.
fn said_testing(topics: Str, neutral: Str, text: Str) -> Text {
  said(text, "skill s tests {topics}\nneutral {topics} {neutral}")
}

test "neutral wording is only used where the skill tests it" {
  expect said("4,052", "neutral numbers digit-by-digit") == "four thousand fifty-two"
  expect said_testing("decimals", `"it"`, "12 + 1.5") == "twelve plus it"
  expect said_testing("<", `"sign"`, "1 < 2 > 0") == "one sign two is greater than zero"
}

test "a tested number isn't named in a fraction, a power, a price, a time or by its unit" {
  expect said_testing("numbers", "digit-by-digit", "4,052.5") == "four zero five two point five"
  expect said_testing("numbers", "digit-by-digit", "$14.50") == "one four point five zero dollars"
  expect said_testing("numbers", `"it"`, "2 3/4 + 5^2")
    == "it and it over it, plus it to the power of it"
  expect said_testing("numbers", `"it"`, "1 ft") == "it feet"
  expect said_testing("numbers", `"it"`, "3:15") == "it"
  expect said_testing("times", "digit-by-digit", "12:05") == "one two zero five"
  expect said_testing("fractions", "digit-by-digit", "10 3/12 + 10")
    == "one zero and three over one two, plus ten"
  expect said_testing("fractions", `"it"`, "2 1/2 + ?/4 + 5") == "it plus it plus five"
}

test "a tested symbol isn't named in any of its forms" {
  expect said_testing("^", `"raised"`, "5^2") == "five raised two"
  expect said_testing("/", `"above"`, "3/4") == "three above four"
  expect said_testing("*", `"sign"`, "2sqrt(3)") == "two sign the square root of three"
  expect said_testing("<", `"sign"`, "<") == "sign"
  expect said_testing("%", `"sign"`, "5%") == "five sign"
  expect said_testing("negative", `"dash"`, "2^-3") == "two to the power of dash three"
  expect said_testing("units", `"unit"`, "$4.50, 2 cm^2")
    == "four point five zero unit comma two unit"
  expect said_testing("(", `"mark"`, "1 - (2)") == "one minus mark, two, close parenthesis"
}

test "neutral wording doesn't lose the grouping" {
  expect said_testing("+ *", `"sign"`, "2 * 3 + 4") == "two sign three sign four"
  expect said_testing("+ *", `"sign"`, "2 + 3 * 4")
    == "two sign the quantity three sign four, end quantity"
  expect said_testing("*", `"sign"`, "2 + 3 * 4") == "two plus three sign four"
  expect said_testing("fractions", `"it"`, "(1/2)/3") == "it over three"
}

test "the deepest expressions are worded" {
  expect said("-".repeat(999) + "1").count("negative") == 999
  expect said("1+".repeat(499) + "1").count("plus") == 499
  expect said("x".repeat(1000)).count("X") == 1000
}

test "a negative sign doesn't uncover a fraction that's tested" {
  expect said_testing("fractions", `"it"`, each("(-3)/4", "3/-4")) == "it"
  expect said_testing("fractions", `"it"`, "-3/4") == "negative it"
  expect said_testing("fractions", "digit-by-digit", "12/-25") == "one two over negative two five"
}

// These are written out by hand, since the claims take their words from the program's own tables.
test "each sign has its words and its place in the order of operations, however it's typed" {
  ranks: List<List<(Text, Text)>> = [
    [(",", "comma")],
    [
      ("=", "equals"),
      ("!= ≠", "is not equal to"),
      ("~ ≈", "is approximately"),
      ("<", "is less than"),
      ("<= ≤", "is less than or equal to"),
      (">", "is greater than"),
      (">= ≥", "is greater than or equal to"),
    ],
    [(":", "to")],
    [("+", "plus"), ("- −", "minus")],
    [("* ×", "times"), ("div ÷", "divided by")],
  ]
  for rank, signs in ranks {
    for (spellings, words) in signs {
      for sign in spellings.words() {
        expect said("x {sign} y") == "X {words} Y" and said(sign) == words
        expect Symbol.typed_as(sign)?.level == Level.all[rank]
      }
    }
  }
}

test "each other symbol has its words, however it's typed" {
  expect said(each("sqrt(x)", "√(x)")) == "the square root of X"
  expect said(each("cbrt(x)", "∛(x)")) == "the cube root of X"
  expect said(each("-pi", "−π")) == "negative pi"
  expect said(each("?", "□", "_", "___")) == "blank"
  expect said("[x]") == "open bracket, X, close bracket"
}

test "each standard unit has its name" {
  regular = "mm millimeter, cm centimeter, m meter, km kilometer, yd yard, mi mile, mg milligram, "
    + "g gram, kg kilogram, oz ounce, lb pound, mL milliliter, L liter, pt pint, qt quart, "
    + "gal gallon, tsp teaspoon, tbsp tablespoon, s second, sec second, min minute, h hour, "
    + "hr hour, ° degree, $ dollar, ¢ cent, yd^2 square yard, m^3 cubic meter"
  for entry in regular.split_text(", ") {
    (unit, some(name)) = entry.cut(' ') else panic("each entry has a name")
    expect said("1 {unit} < 2 {unit}") == "one {name} is less than two {name}s"
  }

  for (unit, singular, plural) in [
    ("in", "inch", "inches"),
    ("ft", "foot", "feet"),
    ("fl oz", "fluid ounce", "fluid ounces"),
    ("mph", "mile per hour", "miles per hour"),
    ("km/h", "kilometer per hour", "kilometers per hour"),
    ("m/s", "meter per second", "meters per second"),
    ("ft/s", "foot per second", "feet per second"),
    ("°C", "degree Celsius", "degrees Celsius"),
    ("°F", "degree Fahrenheit", "degrees Fahrenheit"),
  ] {
    expect said("1 {unit} < 2 {unit}") == "one {singular} is less than two {plural}"
  }
}

test "each named denominator and power is the ordinal of its number" {
  n = each(3..=20)
  ordinal = match n {
    3 => "third"
    5 => "fifth"
    8 => "eighth"
    9 => "ninth"
    12 => "twelfth"
    20 => "twentieth"
    else => "{numbers.cardinal(n)}th"
  }

  expect said("1/{n} + 2/{n}") == "one {ordinal} plus two {ordinal}s"
  expect said("x^{n}", "powers ordinal") == "X to the {ordinal} power"
}

test "a price has each number of cents" {
  for cents in 2..100 {
    expect said("$12.{cents.zero_pad(2)}") == "twelve dollars and {numbers.cardinal(cents)} cents"
  }
}

fn by_place(text: Str, lines: Str = "") -> Text { said(text, "decimals place-value\n{lines}") }

test "decimals by place value, whatever the style of fractions" {
  lines = each("", "fractions over")
  expect by_place("0.5 + 2.50 = 3.0", lines)
    == "five tenths plus two and fifty hundredths equals three and zero tenths"
  expect by_place("12.001 > -0.07", lines)
    == "twelve and one thousandth is greater than negative seven hundredths"
  expect by_place("1,200.5%", lines) == "one thousand two hundred and five tenths percent"
  expect by_place("2.5x^2", lines) == "two and five tenths X squared"
  expect by_place("0.5/2.5", lines) == "five tenths over two and five tenths"
}

test "a decimal with no place-value name keeps \"point\", and so do the others beside it" {
  expect by_place("3.1416") == "three point one four one six"
  expect by_place("007.5") == "zero zero seven point five"
  expect by_place("3.14 < 3.1416")
    == "three point one four is less than three point one four one six"
}

test "a unit is singular after a place-value name between zero and one" {
  expect by_place(".5 lb < 1.5 lb") == "five tenths pound is less than one and five tenths pounds"
  expect by_place("-0.01 m") == "negative one hundredth meter"
  expect by_place("0.0 m, 1.0 m") == "zero tenths meters comma one and zero tenths meters"
  expect by_place("0.5 m, 0.5000 m")
    == "zero point five meters comma zero point five zero zero zero meters"
}

test "place value leaves a price its words" {
  expect by_place("0.125 * $1.50")
    == "one hundred twenty-five thousandths times one dollar and fifty cents"
  price = each("$4.50", "$0.05", "$0.5", "-$3.459", "$3.4599", "$007.50", "0.5¢", "2.5 $", "1¢")
  lines = each("", "skill s tests units\nneutral units \"unit\"")
  expect by_place("0.5 * {price}", lines) == "five tenths times {said(price, lines)}"
}

test "neutral wording comes before place value" {
  topic = each("decimals", "numbers")
  lines = "skill s tests {topic}\nneutral {topic} {each("digit-by-digit", `"it"`)}"
  text = each("0.5 lb", "12.25 + x", "0.5/2", "$0.5")
  expect by_place(text, lines) == said(text, lines)
}

test "a skill that tests fractions only takes place value from a decimal that's in one" {
  lines = "skill s tests fractions\nneutral fractions"
  expect by_place("0.5/2 < 0.5", "{lines} digit-by-digit")
    == "zero point five over two, is less than five tenths"
  expect by_place("0.5/2 < 0.5", "{lines} \"it\"") == "it is less than five tenths"
}
