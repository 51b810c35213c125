// Chooses one way of reading fractions, decimals, powers and prices for a whole question, so that
// no answer choice stands out by how it's read.
import ./notation { Expr }
import ./numbers { Numeral }

pub type FractionStyle =
  | ordinal  // three fourths
  | over     // three over four

pub type DecimalStyle =
  | place_value  // three and twenty-five hundredths
  | point        // three point two five

// Each of these can read more powers than the one before it.
pub type PowerStyle =
  | named    // squared, cubed
  | ordinal  // to the fourth power
  | long     // to the power of four

pub type PriceStyle =
  | cents    // four dollars and fifty cents
  | decimal  // four point five zero dollars

pub data Style {
  fractions: FractionStyle = :ordinal,
  decimals: DecimalStyle = :point,
  powers: PowerStyle = :named,
  prices: PriceStyle = :cents,
}

// Whether every fraction, decimal, power and price in the expression can be read in this style.
pub spec fn Style.suits(self, expr: Expr) -> Bool {
  (every part in expr.parts() { @can_read(part) })
    and (@decimals is :point or suits_place_value(expr))
}

pub spec fn suits_place_value(expr: Expr) -> Bool {
  every numeral in numerals_outside_prices(expr) {
    numeral.decimals.is_empty() or numeral.place_value_name() is not none
  }
}

pub spec fn numerals_outside_prices(expr: Expr) -> [Numeral] {
  match expr {
    :number(numeral) => [numeral]
    :measure(:number(_), unit) if unit == "$" or unit == "¢" => []
    :letter(_) | :symbol(_) | :unit(_) | :time(_, _) => []
    :mixed(whole, fraction) => [whole] + numerals_outside_prices(fraction)
    :prefix(_, inside) | :enclosed(_, inside, _) | :percent(inside) | :measure(inside, _) =>
      numerals_outside_prices(inside)
    :binary(left, _, right)
      | :implied(left, right)
      | :fraction(left, right)
      | :power(left, right)
      | :measures(left, right) => numerals_outside_prices(left) + numerals_outside_prices(right)
  }
}

pub spec fn Style.can_read(self, part: Expr) -> Bool {
  match part {
    :fraction(top, bottom) => @fractions is :over or has_ordinal_name(top, bottom)
    :power(_, exponent) => @powers is :long or names_exponent(@powers, exponent)
    :measure(:number(amount), unit) if unit == "$" =>
      @prices is :decimal or amount.is_whole() or amount.dollars_and_cents() is not none
    else => true
  }
}

pub spec fn has_ordinal_name(top: Expr, bottom: Expr) -> Bool {
  top.whole_value() is some(0..=99) and bottom.whole_value() is some(2..=20 | 100 | 1000)
}

pub spec fn names_exponent(style: PowerStyle, exponent: Expr) -> Bool {
  (style, exponent.whole_value()) is (:named, some(2 | 3)) | (:ordinal, some(0..=20))
}

// The preferred style, or the nearest one that can read all of the expressions.
pub fn shared_by(exprs: [Expr], preferred: Style) -> Style {
  claim every expr in exprs { result.suits(expr) }
  claim if every expr in exprs { preferred.suits(expr) } { result == preferred }

  // It never goes back to a shorter style, which may name what's tested.
  claim if preferred.fractions is :over { result.fractions is :over }
  claim if preferred.powers is :long { result.powers is :long }

  // Place value is used just where the grade asks for it and it has a name for every decimal.
  claim (result.decimals is :place_value)
    == (preferred.decimals is :place_value and every expr in exprs { suits_place_value(expr) })

  var style = preferred
  if not exprs.all(expr => has_ordinal_fractions(expr)) { style.fractions = :over }
  if style.decimals is :place_value and not exprs.all(expr => has_named_decimals(expr)) {
    style.decimals = :point
  }

  if style.powers is :named and not exprs.all(expr => has_powers_in(:named, expr)) {
    style.powers = :ordinal
  }

  if not exprs.all(expr => has_powers_in(style.powers, expr)) { style.powers = :long }
  if exprs.any(expr => expr.any_part(is_odd_price)) { style.prices = :decimal }
  style
}

fn has_ordinal_fractions(expr: Expr) -> Bool {
  not expr.any_part(part => part is :fraction(top, bottom) and not has_fraction_name(top, bottom))
}

fn has_fraction_name(top: Expr, bottom: Expr) -> Bool {
  top.whole_value() is some(numerator)
    and bottom.whole_value() is some(denominator)
    and numbers.has_fraction_name(numerator, denominator)
}

// A price's don't count, since it's never read by place value.
fn has_named_decimals(expr: Expr) -> Bool {
  claim result == suits_place_value(expr)

  match expr {
    :number(numeral) => is_whole_or_named(numeral)
    :measure(_, _) if expr.is_price() => true
    :letter(_) | :symbol(_) | :unit(_) | :time(_, _) => true
    :mixed(whole, fraction) => is_whole_or_named(whole) and has_named_decimals(fraction)
    :prefix(_, inside) | :enclosed(_, inside, _) | :percent(inside) | :measure(inside, _) =>
      has_named_decimals(inside)
    :binary(left, _, right)
      | :implied(left, right)
      | :fraction(left, right)
      | :power(left, right)
      | :measures(left, right) => has_named_decimals(left) and has_named_decimals(right)
  }
}

fn is_whole_or_named(numeral: Numeral) -> Bool {
  numeral.is_whole() or numeral.place_value_name() is not none
}

fn has_powers_in(style: PowerStyle, expr: Expr) -> Bool {
  style is :long
    or not expr.any_part(
      part => part is :power(_, exponent) and power_name(style, exponent) is none
    )
}

// Such as $3.459, which has decimals that aren't a number of cents.
fn is_odd_price(expr: Expr) -> Bool {
  expr is :measure(:number(amount), "$")
    and not amount.is_whole()
    and amount.dollars_and_cents() is none
}

pub fn fraction_name(top: Expr, bottom: Expr) -> Text? {
  claim (result is not none) == has_ordinal_name(top, bottom)

  numbers.fraction(try top.whole_value(), try bottom.whole_value())
}

// Returns none if the power has to be read the long way.
pub fn power_name(style: PowerStyle, exponent: Expr) -> Text? {
  match (style, try exponent.whole_value()) {
    (:named, 2) => "squared"
    (:named, 3) => "cubed"
    (:ordinal, n) => "to the {try numbers.ordinal(n)} power"
    else => none
  }
}
