// Reads an expression in the district's notation, and refuses one that could be meant two ways.
part notation/letters

import scan
import unicode
import ./grouping { Level }
import ./numbers { Numeral }
import ./symbols { Symbol }
import ./units { Units }

// An expression as the pupil sees it. Parentheses that only mark out a numerator, a denominator,
// an exponent or a root's argument aren't printed, so they aren't here.
pub type Expr =
  | number(Numeral)
  | letter(Char)
  | symbol(Symbol)  // pi, a blank, or a symbol that stands by itself
  | mixed(whole: Numeral, fraction: Expr)
  | binary(Expr, Symbol, Expr)
  | implied(Expr, Expr)  // a product with no sign
  | fraction(Expr, Expr)
  | power(Expr, Expr)
  | prefix(Symbol, Expr)
  | enclosed(opening: Symbol, Expr, closing: Symbol)
  | percent(Expr)
  | measure(Expr, unit: Text)
  | measures(Expr, Expr)  // 3 ft 4 in
  | unit(Text)            // by itself, as in a table's heading
  | time(hour: Hour, minute: Minute)

pub type Hour = Int where 0 <= it <= 24
pub type Minute = Int where 0 <= it < 60

// The expression, and every expression inside it.
pub spec fn Expr.parts(self) -> [Expr] {
  [self] + match self {
    :number(_) | :letter(_) | :symbol(_) | :unit(_) | :time(_, _) => []
    :mixed(whole, fraction) => [Expr.number(whole)] + fraction.parts()
    :prefix(_, inside) | :enclosed(_, inside, _) | :percent(inside) | :measure(inside, _) =>
      inside.parts()
    :binary(left, _, right)
      | :implied(left, right)
      | :fraction(left, right)
      | :power(left, right)
      | :measures(left, right) => left.parts() + right.parts()
  }
}

pub fn Expr.any_part(self, passes: fn(Expr) -> Bool) -> Bool {
  claim result == any part in @parts() { passes(part) }

  passes(self) or match self {
    :number(_) | :letter(_) | :symbol(_) | :unit(_) | :time(_, _) => false
    :mixed(whole, fraction) => passes(:number(whole)) or fraction.any_part(passes)
    :prefix(_, inside) | :enclosed(_, inside, _) | :percent(inside) | :measure(inside, _) =>
      inside.any_part(passes)
    :binary(left, _, right)
        | :implied(left, right)
        | :fraction(left, right)
        | :power(left, right)
        | :measures(left, right) => {
      left.any_part(passes) or right.any_part(passes)
    }
  }
}

pub fn Expr.whole_value(self) -> Int? {
  if self is :number(numeral) { numeral.whole_value() } else { none }
}

// Such as 3, 0.5, 3/4 and 2 1/2, with no sign anywhere.
pub fn Expr.is_unsigned_number(self) -> Bool {
  self is :number(_) | :mixed(_, _) | :fraction(:number(_), :number(_))
}

// Such as 3/4, 3/-4 and (-3)/4.
pub fn Expr.is_fraction_of_signed_numbers(self) -> Bool {
  self is :fraction(top, bottom)
    and top.without_sign() is :number(_)
    and bottom.without_sign() is :number(_)
}

// This takes in both of those, and any nesting of fractions and negative signs, as in -(1/2)/3.
pub fn Expr.is_only_numbers_and_fractions(self) -> Bool {
  not @any_part(
    part => part is not :number(_) | :prefix(:negative, _) | :fraction(_, _) | :mixed(_, _)
  )
}

pub fn Expr.without_sign(self) -> read Expr {
  if self is :prefix(:negative, operand) { operand } else { self }
}

// Returns none unless the measure is a price, which is one number with $ or ¢.
pub fn price_of(amount: Expr, unit: Str) -> read Numeral? {
  from amount

  if unit is "$" | "¢" and amount is :number(numeral) { numeral } else { none }
}

pub fn Expr.is_price(self) -> Bool {
  self is :measure(amount, unit) and price_of(amount, unit) is not none
}

// Each stage recurses on the tree, so this keeps a runaway line from overflowing the stack.
const max_characters = 1000

const digits = ascii_set("0123456789")
const letters = ascii_set_where(c => c is 'a'..='z' | 'A'..='Z')
const spaces = ascii_set(" \t")

const a_sign = "a sign such as + or ="
const unclear_colon = "write a time as 3:05, and a ratio with spaces, as 3 : 5"

const unclear_bars =
  "the bars may be paired in two ways: write * for each product, as in |2 * |x| - 3|"

type Parser { input: scan.Scanner, units: read Units, is_in_bars: Bool = false }

pub fn parse(text: Str, units: Units) -> Expr {
  var parser = Parser { input: scan.new(text), units }
  if text.char_count() > max_characters {
    fail parser.input.error("an expression can have at most {max_characters} characters")
  }

  if Symbol.typed_as(text.trim()) is some(symbol) and (symbol.is_sign() or symbol is :percent) {
    return :symbol(symbol)
  }

  unit = lone_unit(text.trim(), units) else return parser.whole()
  if unit != text.trim() { return :unit(unit) }

  // Without the word "unit", it's only a unit if it can't be anything else.
  _ = parser.whole() catch _ { return :unit(unit) }
  spaced = unit.replace("^", " ^ ").replace("/", " / ")
  fail parser.input.error_at(0, "{unit} is unclear: write unit {unit}, or {spaced} for a variable")
}

fn Parser.whole(edit self) -> Expr {
  expr = @chain(:list)
  if not @ahead().is_empty() { fail @unexpected(a_sign) }
  expr
}

// One letter by itself is a variable, so meters are written "unit m".
fn lone_unit(text: Str, units: Units) -> Text? {
  unit = text.trim_prefix("unit ").trim_start()
  if units.has(unit) and not is_one_letter(text) { unit } else { none }
}

pub fn is_one_letter(text: Str) -> Bool { text.size == 1 and text[0].is_letter() }

// What's left, after any spaces. They aren't consumed, since a space can change what follows it.
fn Parser.ahead(self) -> Str { @input.rest.trim_start_chars(spaces) }

fn Parser.error(self, message: Str) -> scan.ParseError {
  @input.error_at(@input.text.size - @ahead().size, message)
}

fn Parser.unexpected(self, wanted: Str) -> scan.ParseError {
  found = @ahead().first_chars(1)
  @error("expected {wanted}, but found {if found.is_empty() { "the end" } else { "'{found}'" }}")
}

fn Parser.is_at(self, symbol: Symbol) -> Bool {
  @ahead().starts_with(symbol.key) or (symbol.printed is some(sign) and @ahead().starts_with(sign))
}

fn Parser.eat(edit self, symbol: Symbol) -> Bool {
  if not @is_at(symbol) { return false }
  @input.skip_while(spaces)
  @input.eat(symbol.key) or (symbol.printed is some(sign) and @input.eat(sign))
}

// Reads operands that are joined by signs as tight as `loosest`, from left to right.
fn Parser.chain(edit self, loosest: Level) -> Expr {
  var left = @signed()
  while @next_sign() is some((sign, level)) and Int(level) >= Int(loosest) {
    if sign is :ratio and not @is_at_spaced_colon() { fail @error(unclear_colon) }
    _ = @eat(sign)
    left = :binary(left, sign, @chain(Level.all[Int(level) + 1]))
  }

  left
}

// One that touches a value may be a slip for a decimal point, as in $3:50.
fn Parser.is_at_spaced_colon(self) -> Bool {
  at = @input.text.size - @ahead().size
  [at - 1, at + 1].all(side => @input.text.get(side) is some(byte) and spaces.has(byte))
}

fn Parser.next_sign(self) -> (Symbol, Level)? {
  sign = try Symbol.all.first_where(symbol => symbol.is_sign() and @is_at(symbol))
  (sign, try sign.level)
}

fn Parser.signed(edit self) -> Expr {
  if @eat(:minus) { return :prefix(:negative, @signed()) }
  value = @measures()
  @refuse_letters(:after_value)
  value
}

fn Parser.measures(edit self) -> Expr {
  if @is_at_digit() and @time() is some(time) { return time }
  @input.skip_while(spaces)
  if @input.eat("$") { return :measure(:number(@numeral()), "$") }

  var left = @measure()
  while left is :measure(_, _) | :measures(_, _) and @is_at_digit() {
    next = @measure()
    if next is not :measure(_, _) { fail @unexpected("a unit") }
    left = :measures(left, next)
  }

  left
}

fn Parser.measure(edit self) -> Expr {
  amount = @quotient()
  if @eat(:percent) { return :percent(amount) }
  if @meaning_of_letters() is some(:unit(unit)) {
    @input.skip_while(spaces)
    _ = @input.eat(unit)
    return :measure(amount, unit)
  }

  @refuse_letters(:after_amount)
  amount
}

// A colon that touches a number makes a time of day. Returns none if there's no such colon.
fn Parser.time(edit self) -> Expr? {
  var after = copy @input
  hour_digits = after.eat_word(digits)
  if not after.eat(":") { return none }

  minute_digits = after.eat_while(digits)
  refusal = @error(unclear_colon)
  if hour_digits.size > 2 or minute_digits.size != 2 or after.rest.starts_with(":") { fail refusal }
  hour = Hour.of(hour_digits.to_int() else fail refusal) else fail refusal
  minute = Minute.of(minute_digits.to_int() else fail refusal) else fail refusal
  @input = after
  :time(hour, minute)
}

fn Parser.quotient(edit self) -> Expr {
  top = @run()
  if top is :number(whole) and @is_at_digit() { return @mixed(whole) }
  if not @eat(:over) { return top }

  bottom = if @eat(:minus) { Expr.prefix(:negative, @power()) } else { @power() }
  if @is_at(:over) { fail @error("a/b/c is unclear: write (a/b)/c or a/(b/c)") }
  if @is_at_factor() { fail @error("a/bc is unclear: write (a/b)c or a/(bc)") }
  :fraction(unwrapped(top), unwrapped(bottom))
}

fn Parser.mixed(edit self, whole: Numeral) -> Expr {
  refusal = @error("two numbers need a sign between them, unless they're a mixed number, as 2 1/2")
  numerator = @numeral()
  if not @eat(:over) or not @is_at_digit() { fail refusal }
  denominator = @numeral()
  if not (whole.is_whole() and numerator.is_whole() and denominator.is_whole()) { fail refusal }
  @refuse_letters(:after_mixed_number)
  :mixed(whole, :fraction(:number(numerator), :number(denominator)))
}

// Reads factors that stand side by side, as in 2xy.
fn Parser.run(edit self) -> Expr {
  @refuse_letters(:before_factor)
  var left = @power()
  while @is_at_factor() {
    if left is not :letter(_) | :implied(_, :letter(_)) { @refuse_letters(:before_factor) }
    left = :implied(left, @next_factor())
  }

  left
}

// A bar that seems to close before a factor may have been meant to open, as in |2|x| - 3|, if a
// later one could close it.
fn Parser.next_factor(edit self) -> Expr {
  start = @input.offset()
  is_after_bar = @input.text_since(0).ends_with("|")
  factor = @power()
  if is_after_bar and @input.rest.has('|') { fail @input.error_at(start, unclear_bars) }
  factor
}

fn Parser.is_at_digit(self) -> Bool { @ahead().get(0) is some('0'..='9') }

fn Parser.is_at_space(self) -> Bool { @ahead().size < @input.rest.size }

fn Parser.is_at_factor(self) -> Bool {
  if @is_at(:absolute) { return not @is_in_bars }
  @is_at(:open_round) or @is_at(:open_square) or @are_letters_a_factor()
}

fn Parser.power(edit self) -> Expr {
  base = @atom()
  if not @eat(:power) { return base }

  exponent = if @eat(:minus) { Expr.prefix(:negative, unwrapped(@atom())) } else { @atom() }
  if @is_at(:power) { fail @error("a^b^c is unclear: write (a^b)^c or a^(b^c)") }
  :power(base, unwrapped(exponent))
}

fn Parser.atom(edit self) -> Expr {
  @input.skip_while(spaces)
  if @eat(:open_round) {
    return :enclosed(:open_round, @inside(:close_round), :close_round)
  }

  if @eat(:open_square) {
    return :enclosed(:open_square, @inside(:close_square), :close_square)
  }

  if @eat(:absolute) { return :prefix(:absolute, @inside(:absolute)) }
  for root in [Symbol.square_root, :cube_root] {
    if @eat(root) {
      if not @eat(:open_round) { fail @unexpected("'(' after {root.key}") }
      return :prefix(root, @inside(:close_round))
    }
  }

  if @eat(:pi) { return :symbol(:pi) }
  if @eat(:blank) or not @input.eat_while("_").is_empty() { return :symbol(:blank) }
  match @input.peek_byte() {
    some('0'..='9' | '.') => :number(@numeral())
    some(byte) if byte.is_letter() and not @is_at(:divide) => {
      _ = @input.next()
      :letter(Char(byte))
    }
    else => fail @unexpected("a number, a letter or '('")
  }
}

fn Parser.inside(edit self, closing: Symbol) -> Expr {
  was_in_bars = replace(edit @is_in_bars, closing is :absolute)
  start = @input.offset()
  expr = @chain(:list)
  has_comma = @input.text_since(start).has(',')
  if not @eat(closing) { fail @unexpected("'{closing.key}'") }
  @is_in_bars = was_in_bars

  // A calculation is a reason for the parentheses around a negative number or a fraction.
  if has_comma and closing is not :absolute and expr.is_only_numbers_and_fractions() {
    if expr is :number(_) or not @is_in_calculation(opening_at: start - 1) {
      fail @input.error_at(start, "write a pair as (1, 200), or this number without its comma")
    }
  }

  expr
}

// Whether an operation or a factor is beside the parentheses that were just read. A capital letter
// before them names a point.
fn Parser.is_in_calculation(self, opening_at: Int) -> Bool {
  before = @input.text[..opening_at].trim_end()
  if before.bytes.last() is some('0'..='9' | 'a'..='z' | ')' | ']') or @is_at_factor() {
    return true
  }

  Symbol.all.any(symbol => {
    is_before =
      before.ends_with(symbol.key) or (symbol.printed is some(sign) and before.ends_with(sign))
    symbol.level is some(level) and Int(level) >= Int(Level.ratio) and (is_before or @is_at(symbol))
  })
}

fn Parser.numeral(edit self) -> Numeral {
  @input.skip_while(spaces)
  var whole: Text = @input.eat_while(digits)
  can_have_commas = 1 <= whole.size <= 3 and not whole.starts_with("0")
  while @input.rest.starts_with(",") and @input.rest.get(1) is some('0'..='9') {
    refusal =
      @error("a comma in a number marks thousands, and one in a list needs a space after it")
    _ = @input.next()
    group = @input.eat_while(digits)
    if group.size != 3 or not can_have_commas { fail refusal }
    whole.add(group)
  }

  if not @input.eat(".") {
    if whole.is_empty() { fail @unexpected("a number") }
    @refuse_ordinal(whole)
    return Numeral { whole }
  }

  decimals = @input.eat_while(digits)
  if decimals.is_empty() { fail @error("expected digits after the decimal point") }
  Numeral { whole, decimals }
}

// Without this, 3rd would be read as the product "three R D", and 3^rd as a power.
fn Parser.refuse_ordinal(self, whole: Str) {
  after = @ahead().strip_prefix("^")?.trim_start_chars(spaces) else @input.rest
  if first_word(after).lower_ascii().strip_prefix(ordinal_ending(whole)) is some("" | "s") {
    fail @error(
      `write an ordinal in words, such as "third", or put * between the letters of a product`
    )
  }
}

fn ordinal_ending(whole: Str) -> Str {
  match whole.bytes {
    [.., '1', _] => "th"
    [.., '1'] => "st"
    [.., '2'] => "nd"
    [.., '3'] => "rd"
    else => "th"
  }
}

fn unwrapped(take expr: Expr) -> Expr {
  if expr is :enclosed(:open_round, inside, _) { inside } else { expr }
}
