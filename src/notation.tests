import ./units

fn parsed(text: Str) -> Expr { parse(text, units.standard) }

// Writes the tree with < > around each operation.
fn sketch(expr: Expr) -> Text {
  match expr {
    :number(numeral) => numeral.whole + if numeral.is_whole() { "" } else { ".{numeral.decimals}" }
    :letter(letter) => "{letter}"
    :symbol(symbol) => symbol.key
    :mixed(whole, fraction) => "<{whole.whole} and {sketch(fraction)}>"
    :binary(left, sign, right) => "<{sketch(left)} {sign.key} {sketch(right)}>"
    :implied(left, right) => "<{sketch(left)} {sketch(right)}>"
    :fraction(top, bottom) => "<{sketch(top)} / {sketch(bottom)}>"
    :power(base, exponent) => "<{sketch(base)} ^ {sketch(exponent)}>"
    :prefix(symbol, operand) => "<{symbol.name} {sketch(operand)}>"
    :enclosed(opening, inside, closing) => "{opening.key}{sketch(inside)}{closing.key}"
    :percent(amount) => "<{sketch(amount)} %>"
    :measure(amount, unit) => "<{sketch(amount)} unit {unit}>"
    :measures(first, second) => "<{sketch(first)} {sketch(second)}>"
    :unit(unit) => "unit {unit}"
    :time(hour, minute) => "time {hour} {minute}"
  }
}

fn tree(text: Str) -> Text {
  sketch(parsed(text) catch e { return "{e.column}: {e.message}" })
}

test tree {
  "2 + 3 * 4"         => "<2 + <3 * 4>>"
  "8 - 3 - 1 <= x"    => "<<<8 - 3> - 1> <= x>"
  "[(2 + 3) × 4] ÷ 5" => "<[<(<2 + 3>) * 4>] div 5>"
  "1/2 div 3/4"       => "<<1 / 2> div <3 / 4>>"
  "6 div 2(1 + 2)"    => "<6 div <2 (<1 + 2>)>>"
  "(x + 1)/(2y)"      => "<<x + 1> / <2 y>>"
  "2x/3"              => "<<2 x> / 3>"
  "-3^2"              => "<negative <3 ^ 2>>"
  "(-3)^2"            => "<(<negative 3>) ^ 2>"
  "2^-(n + 1)"        => "<2 ^ <negative <n + 1>>>"
  "pi r^2h"           => "<<pi <r ^ 2>> h>"
  "2sqrt(x + 1)"      => "<2 <square_root <x + 1>>>"
  "|x - |y||"         => "<absolute <x - <absolute y>>>"
  "2|x|"              => "<2 <absolute x>>"
  "-2 1/2 + ?"        => "<<negative <2 and <1 / 2>>> + ?>"
  "1,204,000.50 + .5" => "<1204000.50 + .5>"
  "(3, 400)"          => "(<3 , 400>)"
  " ≥ "               => ">="
}

test "a unit has a space before it, and a variable doesn't" {
  expect tree("5 m") == "<5 unit m>" and tree("5m") == "<5 m>"
  expect tree("m") == "m" and tree("unit m") == "unit m" and tree("cm^2") == "unit cm^2"
  expect tree("$") == "unit $"
  expect tree("π r") == "<pi r>"
  expect tree("9pi m^2") == "<<9 pi> unit m^2>"
  expect tree("3/4 m/s div 2") == "<<<3 / 4> unit m/s> div 2>"
  expect tree("3 ft 4 1/2 in") == "<<3 unit ft> <<4 and <1 / 2>> unit in>>"
  expect tree("-5°C") == "<negative <5 unit °C>>"
  expect tree("$4.50 * 20%") == "<<4.50 unit $> * <20 %>>"
  expect tree("5 cups")
    == "3: 'cups' isn't a known unit. To multiply, write * or leave out the space"
  expect parsed(
    each("5cm", "5cm^2", "(x + 1)cm", "1/2cm", "3 + cm", "3 ft 4", "5 m/day", "5 m^4", "$x")
  ) fails scan.ParseError { .. }
}

test "a time has no spaces, and a ratio does" {
  expect tree("2:10") == "time 2 10" and tree("2 : 10") == "<2 : 10>"
  expect tree(each("2:5", "2:75", "30:10", "2: 10", "1:30:00"))
    == "1: write a time as 3:05, and a ratio with spaces, as 3 : 5"
}

test "a colon between any two values is a time's, has a space on each side, or is refused" {
  place = each("@", "(@)", "1 = @", "|@|", "2 : @", "@ : 2")
  firsts = ["3", "1.5", "1,000", "$3", "x", "2x", "1/2", "2^3", "(3)", "3 ft", "3%", "?", "3:05"]
  for first in firsts {
    for second in ["30", "5", ".5", "y", "-30", "$30", "(30)", "pi"] {
      for colon in [" : ", "  :\t", ":", " :", ": "] {
        text = place.replace("@", "{first}{colon}{second}")
        if colon.size > 2 {
          expect tree(text).count(" : ") == 1 + place.count(":")
        } else if first == "3" and colon == ":" and second == "30" {
          expect parsed(text).any_part(part => part == :time(3, 30))
        } else {
          expect tree(text).ends_with(": write a time as 3:05, and a ratio with spaces, as 3 : 5")
        }
      }
    }
  }
}

test "a colon by itself is the sign of a ratio" {
  expect parsed(each(":", " : ")) == :symbol(:ratio)
}

test "notation that could be meant two ways is refused" {
  expect tree("1/2x") == "4: a/bc is unclear: write (a/b)c or a/(bc)"
  expect tree("1/2/3") == "4: a/b/c is unclear: write (a/b)/c or a/(b/c)"
  expect tree("2^3^2") == "4: a^b^c is unclear: write (a^b)^c or a^(b^c)"
  expect tree("(3,400)") == "2: write a pair as (1, 200), or this number without its comma"
  expect parsed(
    each("3 x 4", "3x4", "3 4", "1,23", "1234,567", "0,123", "2.5 1/2", "2 1/2x")
  ) fails scan.ParseError { .. }
}

test "a mistake is reported where it is" {
  expect tree("(2 + 3") == "7: expected ')', but found the end"
  expect tree("2 + * 3") == "5: expected a number, a letter or '(', but found '*'"
  expect tree("2 € 3") == "3: expected a sign such as + or =, but found '€'"
  expect parsed(each("", "3.", "[2)", "sqrt 4", "|x", "div 2")) fails scan.ParseError { .. }
}

test "the deepest expressions are read, and a longer one is refused" {
  expect parsed("(".repeat(499) + "1" + ")".repeat(499)) is :enclosed(_, _, _)
  expect tree("(".repeat(1000)) == "1001: expected a number, a letter or '(', but found the end"
  expect tree("1".repeat(1001)) == "1: an expression can have at most 1000 characters"
}

test "no text makes the parser panic" (text: Text) { expect not tree(text).is_empty() }

test "a unit may have two words, or begin like pi" {
  expect tree("5fl oz")
    == "2: put a number and a space before the unit 'fl oz', or * between its letters"
  expect sketch(parse("2 pints", with_units(["pints"]))) == "<2 unit pints>"
}

fn with_units(symbols: [Str]) -> Units {
  var all = copy units.standard
  for symbol in symbols {
    all[symbol] = units.UnitName { singular: "unit", plural: "units" }
  }

  all
}

test "every unit is read after any amount and a space, and no word of one is spelled out" {
  all = with_units(["pints", "pieces", "divisions", "sq ft", "cu in", "µm", "c"])
  unit = each(all.keys())
  for amount in ["5", "0.5", "1/2", "2 1/2", "9pi", "2^3", "(x + 1)", "sqrt(2)", "?"] {
    expected = Expr.measure(parsed(amount), unit)
    spaced = parse("{amount} {unit}", all) catch e { panic("{amount} {unit}: {e.message}") }
    expect spaced == expected

    // One letter that touches an amount is a variable, which the review sheet asks about.
    joined = parse("{amount}{unit}", all) catch _ { continue }
    expect joined == expected or first_word(unit).size == 1
  }

  expect parse("unit{each(" ", "  ")}{unit}", all) == :unit(unit)
}

test "m^2 by itself could be a power or a unit" {
  expect tree("m^2") == "1: m^2 is unclear: write unit m^2, or m ^ 2 for a variable"
  expect tree("unit m^2") == "unit m^2" and tree("m ^ 2") == "<m ^ 2>"
}

test "nothing is a unit by itself and something else in an equation" {
  all = with_units(["c", "h^2", "m/s^2", "g/L", "sq ft"])
  unit = each(all.keys())
  alone = parse(unit, all) catch _ { return }
  equation = parse("{unit} = x", all) catch _ { return }
  expect equation == :binary(alone, :equal, :letter('x'))
}

test "a pair with a negative number isn't taken for one number" {
  expect tree("(-3,400)") == "2: write a pair as (1, 200), or this number without its comma"
}

test "a pair with no space after its comma is read as a pair, or refused" {
  place = each("(@)", "[@]", "P(@)", "(x, y) = (@)", "(0, 1), (@), (2, 3)")
  first = each("3", "-3", "−30", "0", "0.5", "1/2", "-1/2", "1/-2", "2 1/2", "x", "3x", "pi")
  for second in ["4", "400", "400.5", "-400", "400/3", "400 1/2", "y"] {
    tight = parsed(place.replace("@", "{first},{second}")) catch _ { continue }
    expect sketch(tight) == tree(place.replace("@", "{first}, {second}"))
  }
}

test "a negative number keeps its comma where it's a part of a calculation" {
  place = each("5 + (@)", "5 × (@)", "(@) div 2", "(@)^2", "1/(@)", "3(@)", "(@)(@)", "cbrt(@)")
  expect parsed(place.replace("@", "-3,400")) == parsed(place.replace("@", "-3400"))
}

fn is_refused_as_ordinal(text: Str) -> Bool { tree(text).contains("write an ordinal in words") }

// An ordinal is typed with the last two letters of its name.
fn ending_by_name(n: numbers.Nameable) -> Text {
  last_word = numbers.cardinal(n).replace("-", " ").words().last() else panic("a name has words")
  small = numbers.named_at_end([last_word]) else 0
  (numbers.ordinal(small) else "th").last_bytes(2)
}

fn check_endings(n: numbers.Nameable) {
  for number in ["{n}", "0{n}", n.with_commas()] {
    for ending in ["st", "nd", "rd", "th"] {
      is_own = ending == ending_by_name(n)
      for typed in [ending, ending.upper_ascii(), "{ending}s", "{ending.upper_ascii()}S"] {
        expect is_refused_as_ordinal(number + typed) == is_own
        expect is_own or parsed(number + typed) is :implied(_, _)
        for raised in ["{number}^{typed}", "{number} ^ {typed}"] {
          expect is_refused_as_ordinal(raised) == is_own
          expect is_own or parsed(raised) is :implied(_, _)
        }
      }
    }
  }
}

test "a whole number is refused before its own ordinal ending, and multiplies any other" {
  for n in 0..=1100 { check_endings(n) }
}

test "so is a large one" (n: numbers.Nameable) { check_endings(n) }

test "an ordinal is refused wherever a number may stand" {
  place = each(
    "@",
    "-@",
    "x + @",
    "@ = x",
    "(@)",
    "|@|",
    "sqrt(@)",
    "(1, @)",
    "1/@",
    "@/2",
    "2 1/@",
    "x^@",
    "@^2",
    "@(x)",
    "@ ft",
    "3 ft @",
    "$@",
    "@%",
  )
  for ordinal in ["1st", "22nd", "3RD", "3Rd", "11th", "10ths", "4THs", "{"9".repeat(40)}13th"] {
    expect is_refused_as_ordinal(place.replace("@", ordinal))
  }

  for raised in ["1^st", "22^nd", "3^ RD", "11 ^th", "10^ths"] {
    expect is_refused_as_ordinal(place.replace("@", raised))
  }
}

test "letters that only look like an ordinal's ending are a product" {
  text = each("3r*d", "3r(d)", "3rdx", "4thss", "4thsx", "4t", "4xth", "0.4th", "1.1st", "(4)th")
  expect parsed(text) is :implied(_, _) | :binary(_, :times, _)
}

test "so are raised ones" {
  text = each("3^r*d", "3^(rd)", "3^-rd", "3^rdx", "4^t", "0.4^th", "x^th", "(4)^th")
  expect parsed(text).any_part(part => part is :power(_, _))
}

test "a district's unit may be spelled like an ordinal's ending" {
  expect parse("1 st", with_units(["st"])) == :measure(parsed("1"), "st")
}

// Each kind of value that a unit, a factor or a sign may follow.
const values: List<Text> = [
  "5", "0.5", "1/2", "2 1/2", "2 1 / 2", "x", "9pi", "π", "2^3", "(x + 1)", "[x]", "sqrt(2)", "|x|",
  "?", "5%", "$5", "5¢", "90°", "3:05",
]

const surroundings: List<Text> = ["@", "-@ = 6", "x + @", "(@)", "sqrt(@)", "2^(@)", "1/(@)"]

test "a letter that touches any value is a variable, or is refused" {
  letter = each("abcdghmstxyzALX".char_list())
  all = with_units(["{letter}"])
  for place in surroundings {
    for value in values {
      expr = parse(place.replace("@", "{value}{letter}"), all) catch _ { continue }
      expect expr.any_part(part => part is :implied(_, :letter(last)) and last == letter)
    }
  }
}

test "a mixed number may touch a sign or a unit's symbol, but no unit's or variable's letters" {
  all = with_units(["pints", "divisions", "sq ft", "µm"])
  place = each(surroundings + ["3 ft @ in"])
  for after in all.keys() + ["x", "X", "xy", "x^2", "pi"] {
    if after.chars.first() is some('°' | '$' | '¢') { continue }
    expect refusal(place.replace("@", "2 1/2{after}"), all)
      == "after a mixed number, put a space before a unit, or * before a variable"
  }

  for after in ["°", "°C", "¢", "%", "*m", "div 3"] {
    expect parsed("2 1/2{after}") == parsed("2 1/2 {after}")
  }
}

// Returns none if the text is accepted.
fn refusal(text: Str, known: Units = units.standard) -> Text? {
  _ = parse(text, known) catch e { return e.message }
  none
}

test "after any value and a space, a word that only begins with a symbol's name is refused" {
  place = each(surroundings + ["|@|", "@ + 1"])
  names = Symbol.all.map(symbol => symbol.key).filter(key => key[0].is_letter())
  for value in values + ["3 ft", "3 ft 4 in"] {
    for name in names {
      for ending in ["r", "X", "es", "pi", "sqrt(2)"] {
        word = first_word(name + ending)
        for gap in [" ", "  ", "\t"] {
          found = refusal(place.replace("@", "{value}{gap}{name}{ending}"))
          if name is "pi" | "div" {
            expect found
              == "'{word}' isn't a known unit. To multiply, write * or leave out the space"
          } else if not value.ends_with("pi") and value != "π" {  // Letters may follow pi.
            expect found is not none
          }
        }
      }
    }
  }
}

test "pi and div may still touch what follows, unless that's a letter and they follow a value" {
  (text, same) = each(
    ("2pir", "2 pi r"),
    ("2 πr", "2 pi r"),
    ("2 pi(r)", "2pi(r)"),
    ("2 pi^2", "2pi^2"),
    ("x + pir", "x + pi r"),
    ("6 div pir", "6 div pi r"),
    ("| pir|", "|pi r|"),
    ("6divx", "6 div x"),
    ("6 div2", "6 div 2"),
    ("6 div(x)", "6 div (x)"),
  )
  expect parsed(text) == parsed(same)
}

test "a district's own unit isn't read as math where no unit can stand" {
  text = "{each("$5", "5%", "3 ft", "3:05")} {each("pints", "divisions")}"
  expect refusal(text, with_units(["pints", "divisions"])) is some(message)
    and message.starts_with("expected a sign")
}

// The start of the refusal for letters after a value, in a district that has the unit "pints".
fn letters_refusal(text: Str) -> Text? {
  (try refusal(text, with_units(["pints"]))).cut('.').0.cut(',').0
}

test letters_refusal {
  "5 cups"       => "'cups' isn't a known unit"
  "5 dives"      => "'dives' isn't a known unit"
  "5 pints"      => none
  "5pints"       => "put a number and a space before the unit 'pints'"
  "5 x"          => "'x' isn't a known unit"
  "1 1/2 pi"     => "'pi' isn't a known unit"
  "1 1/2 π"      => "expected a sign such as + or ="
  "3 ft 4 pies"  => "'pies' isn't a known unit"
  "3 ft 4 dives" => "expected a unit"
  "$5 pies"      => "'pies' isn't a known unit"
  "($5 cups)"    => "expected ')'"
  "($5 pints)"   => "expected a sign such as + or ="
}

// What's meant is typed with parentheses in the inner bars and a * before them, which is clear.
test "an absolute value that multiplies inside another is read as it's meant, or refused" {
  place = each("|@|", "|@ - 3|", "|@ + 3|", "|1 - @ - y|", "|@y|", "|@(y)|", "|@|y||", "|(@ - 3)|")
  for factor in ["2", "a", "2a", "pi", "(a + 1)", "a^2", "sqrt(a)", "|a|", "2^|a|"] {
    for inside in [
      "x", "m", "xy", "x^2", "x + 1", "x - 1", "x/2", "(x)", " (x) ", "pi", "sqrt(x)", "2x", "|x|",
      "|x| - 1",
    ] {
      found = parsed(place.replace("@", "{factor}|{inside}|")) catch _ { continue }
      meant = parsed(place.replace("@", "{factor} * |({inside})|"))
      expect bars_of(found) == bars_of(meant)
    }
  }
}

// The order in which its absolute values open and close.
fn bars_of(expr: Expr) -> Text {
  var bars = "", is_bar = List<Bool>()
  for word in sketch(expr).replace("<", " < ").replace(">", " > ").words() {
    if word == "<" { is_bar.push(false) }
    if word == "absolute" {
      is_bar[is_bar.size - 1] = true
      bars.push('(')
    }

    if word == ">" and is_bar.pop() == true { bars.push(')') }
  }

  bars
}

test "a factor after a closing bar is refused just if another bar comes after it" {
  before = each("|x|", "2|x|", "y^|x|", "|1 - |x||", "|z| + |x|")
  for factor in ["y", "y^2", "pi", " pi", "(y)", " [y]", "sqrt(y)", "|y|", "(|y| + 1)", "y^|z|"] {
    expect parsed("{before}{factor} + 1") is :binary(_, :plus, _)
    for after in ["|z|", "(z)|z|", "|-3|", " + 1|z|", " + |z|", " = (|z|)"] {
      expect refusal("{before}{factor}{after}") == unclear_bars
    }
  }
}

test "bars with a sign or nothing after them are paired as before" {
  expect tree("|2 * |x| - 3|") == "<absolute <<2 * <absolute x>> - 3>>"
  expect tree("2|x| - 3|y|") == "<<2 <absolute x>> - <3 <absolute y>>>"
  expect tree("|x||y|") == "<<absolute x> <absolute y>>"
  expect tree("|x|y") == "<<absolute x> y>"

  // README.md gives this as a limit: it may have been meant as |2 * |-x| - 3|.
  expect parsed("|2|-x| - 3|") == parsed("|2| - x|-3|")
}
