// The symbols of the notation, and the words for each where the district gives none.
import ./grouping { Level }

// `key` is how a symbol is typed, in a question and in the rules. `printed` may be typed instead.
pub table Symbol | key: Str      | printed: Str? | words: Str                    | level: Level? {
  comma          | ","           | none          | "comma"                       | :list
  at_most        | "<="          | "≤"           | "is less than or equal to"    | :comparison
  at_least       | ">="          | "≥"           | "is greater than or equal to" | :comparison
  less           | "<"           | none          | "is less than"                | :comparison
  greater        | ">"           | none          | "is greater than"             | :comparison
  equal          | "="           | none          | "equals"                      | :comparison
  unequal        | "!="          | "≠"           | "is not equal to"             | :comparison
  about          | "~"           | "≈"           | "is approximately"            | :comparison
  ratio          | ":"           | none          | "to"                          | :ratio
  plus           | "+"           | none          | "plus"                        | :sum
  minus          | "-"           | "−"           | "minus"                       | :sum
  times          | "*"           | "×"           | "times"                       | :product
  divide         | "div"         | "÷"           | "divided by"                  | :product
  negative       | "negative"    | none          | "negative"                    | :negative
  percent        | "%"           | none          | "percent"                     | :unit
  over           | "/"           | none          | "over"                        | :over
  power          | "^"           | none          | "to the power of"             | :power
  square_root    | "sqrt"        | "√"           | "the square root of"          | :power
  cube_root      | "cbrt"        | "∛"           | "the cube root of"            | :power
  absolute       | "|"           | none          | "the absolute value of"       | :power
  pi             | "pi"          | "π"           | "pi"                          | none
  blank          | "?"           | "□"           | "blank"                       | none
  open_round     | "("           | none          | "open parenthesis"            | none
  close_round    | ")"           | none          | "close parenthesis"           | none
  open_square    | "["           | none          | "open bracket"                | none
  close_square   | "]"           | none          | "close bracket"               | none
  start_group    | "start-group" | none          | "the quantity"                | none
  end_group      | "end-group"   | none          | "end quantity"                | none
}

pub fn Symbol.typed_as(text: Str) -> Symbol? {
  Symbol.all.first_where(symbol => symbol.key == text or symbol.printed == text)
}

// Whether it's one of the signs that stand between two values on a line, such as + or <.
pub fn Symbol.is_sign(self) -> Bool { @level is some(level) and Int(level) <= Int(Level.product) }
