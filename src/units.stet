// The units that every district starts with.
import unicode

pub data UnitName { singular: Text, plural: Text }

// Units by the symbols that they're typed as.
pub type Units = Map<Text, UnitName>

// A unit that began like a number or a sign would change what other expressions mean.
pub fn may_begin(text: Str) -> Bool {
  text.chars.first() is some(c) and (unicode.is_letter(c) or c is '°' | '$' | '¢')
}

const lengths: List<(Text, Text, Text)> = [
  ("mm", "millimeter", "millimeters"),
  ("cm", "centimeter", "centimeters"),
  ("m", "meter", "meters"),
  ("km", "kilometer", "kilometers"),
  ("in", "inch", "inches"),
  ("ft", "foot", "feet"),
  ("yd", "yard", "yards"),
  ("mi", "mile", "miles"),
]

const others: List<(Text, Text, Text)> = [
  ("mg", "milligram", "milligrams"),
  ("g", "gram", "grams"),
  ("kg", "kilogram", "kilograms"),
  ("oz", "ounce", "ounces"),
  ("lb", "pound", "pounds"),
  ("mL", "milliliter", "milliliters"),
  ("L", "liter", "liters"),
  ("fl oz", "fluid ounce", "fluid ounces"),
  ("pt", "pint", "pints"),
  ("qt", "quart", "quarts"),
  ("gal", "gallon", "gallons"),
  ("tsp", "teaspoon", "teaspoons"),
  ("tbsp", "tablespoon", "tablespoons"),
  ("s", "second", "seconds"),
  ("sec", "second", "seconds"),
  ("min", "minute", "minutes"),
  ("h", "hour", "hours"),
  ("hr", "hour", "hours"),
  ("mph", "mile per hour", "miles per hour"),
  ("km/h", "kilometer per hour", "kilometers per hour"),
  ("m/s", "meter per second", "meters per second"),
  ("ft/s", "foot per second", "feet per second"),
  ("°", "degree", "degrees"),
  ("°C", "degree Celsius", "degrees Celsius"),
  ("°F", "degree Fahrenheit", "degrees Fahrenheit"),
  ("$", "dollar", "dollars"),
  ("¢", "cent", "cents"),
]

pub const standard: Units = standard_units()

fn standard_units() -> Units {
  var units = Units()
  for (symbol, singular, plural) in lengths {
    for (exponent, kind) in [("", ""), ("^2", "square "), ("^3", "cubic ")] {
      units[symbol + exponent] = UnitName { singular: kind + singular, plural: kind + plural }
    }
  }

  for (symbol, singular, plural) in others { units[symbol] = UnitName { singular, plural } }
  units
}
