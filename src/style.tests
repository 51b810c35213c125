import ./notation
import ./units

fn style_of(texts: [Str], preferred: Style = Style {}) -> Style {
  shared_by(texts.map(text => notation.parse(text, units.standard)), preferred)
}

test "the preferred style is kept if it suits every expression" {
  expect style_of(["1/2", "2 3/4", "x^2 + y^3"]) == Style { fractions: :ordinal, powers: :named }
  plain = Style { fractions: :over, powers: :long }
  expect style_of(["1/2", "x^2"], plain) == plain
}

test "one fraction with no name changes them all" {
  expect style_of(["1/2", each("7/64", "x/2", "3 + 1 5/32", "sqrt(0.5/2)")]).fractions == :over
}

test "one power with no name changes them all" {
  expect style_of(["x^2", "x^4"]).powers == :ordinal
  expect style_of(["x^2", each("x^21", "x^n", "x^-2", "1/x^0.5")]).powers == :long
}

test "one price that isn't in dollars and cents changes them all" {
  expect style_of(["$0.50", "$5"]).prices == :cents
  expect style_of(["$0.50", each("$0.005", "$0.5")]).prices == :decimal
}

test "one decimal with no place-value name changes them all, unless it's a price" {
  by_place = Style { decimals: :place_value }
  unnamed = each("3.1416", "007.5")
  place = each("@", "1 - @x", "x/@", "2^@", "sqrt(@)", "(@%)", "1 ft @ in", "$1 * @")
  expect style_of(["0.5", place.replace("@", unnamed)], by_place).decimals == :point
  expect style_of(["0.5", place.replace("@", "3.142")], by_place).decimals == :place_value
  expect style_of(["0.5", "007", "${unnamed}", "{unnamed}¢"], by_place).decimals == :place_value
}
