// Reads an expression in the district's notation, and refuses one that could be meant two ways.
import scan
import ./grouping { Level }
import ./numbers { Numeral }
import ./symbols { Symbol }

// An expression as the pupil sees it. Parentheses that only mark out a numerator, a denominator,
// an exponent or a root's argument aren't printed, so they aren't here.
pub type Expr =
  | number(Numeral)
  | letter(Char)
  | symbol(Symbol)  // pi, a blank, or a symbol that stands by itself
  | mixed(whole: Numeral, fraction: Expr)
  | binary(Expr, Symbol, Expr)
  | implied(Expr, Expr)  // a product with no sign
  | fraction(Expr, Expr)
  | power(Expr, Expr)
  | prefix(Symbol, Expr)
  | enclosed(opening: Symbol, Expr, closing: Symbol)

// Whether the expression, or any expression inside it, passes the test.
pub fn Expr.any_part(self, passes: fn(Expr) -> Bool) -> Bool {
  passes(self) or match self {
    :number(_) | :letter(_) | :symbol(_) => false
    :mixed(whole, fraction) => passes(:number(whole)) or fraction.any_part(passes)
    :prefix(_, inside) | :enclosed(_, inside, _) => inside.any_part(passes)
    :binary(left, _, right)
        | :implied(left, right)
        | :fraction(left, right)
        | :power(left, right) => {
      left.any_part(passes) or right.any_part(passes)
    }
  }
}

// Each stage recurses on the tree, so this keeps a runaway line from overflowing the stack.
const max_characters = 1000

const digits = ascii_set("0123456789")
const spaces = ascii_set(" \t")

type Parser { input: scan.Scanner, is_in_bars: Bool = false }

pub fn parse(text: Str) -> Expr {
  var parser = Parser { input: scan.new(text) }
  if text.char_count() > max_characters {
    fail parser.input.error("an expression can have at most {max_characters} characters")
  }

  if Symbol.typed_as(text.trim()) is some(symbol) and (symbol.is_sign() or symbol is :percent) {
    return :symbol(symbol)
  }

  expr = parser.chain(:list)
  if parser.ahead().first_chars(1) is not "" { fail parser.unexpected("a sign such as + or =") }
  expr
}

// What's left, after any spaces. They aren't consumed, since a space can change what follows it.
fn Parser.ahead(self) -> Str { @input.rest.trim_start_chars(spaces) }

fn Parser.error(self, message: Str) -> scan.ParseError {
  @input.error_at(@input.text.size - @ahead().size, message)
}

fn Parser.unexpected(self, wanted: Str) -> scan.ParseError {
  found = @ahead().first_chars(1)
  @error("expected {wanted}, but found {if found.is_empty() { "the end" } else { "'{found}'" }}")
}

fn Parser.is_at(self, symbol: Symbol) -> Bool {
  @ahead().starts_with(symbol.key) or (symbol.printed is some(sign) and @ahead().starts_with(sign))
}

fn Parser.eat(edit self, symbol: Symbol) -> Bool {
  if not @is_at(symbol) { return false }
  @input.skip_while(spaces)
  @input.eat(symbol.key) or (symbol.printed is some(sign) and @input.eat(sign))
}

// Reads operands that are joined by signs as tight as `loosest`, from left to right.
fn Parser.chain(edit self, loosest: Level) -> Expr {
  var left = @signed()
  while @next_sign() is some((sign, level)) and Int(level) >= Int(loosest) {
    _ = @eat(sign)
    left = :binary(left, sign, @chain(Level.all[Int(level) + 1]))
  }

  left
}

fn Parser.next_sign(self) -> (Symbol, Level)? {
  sign = try Symbol.all.first_where(symbol => symbol.is_sign() and @is_at(symbol))
  (sign, try sign.level)
}

fn Parser.signed(edit self) -> Expr {
  if @eat(:minus) { :prefix(:negative, @signed()) } else { @quotient() }
}

fn Parser.quotient(edit self) -> Expr {
  top = @run()
  if top is :number(whole) and @is_at_digit() { return @mixed(whole) }
  if not @eat(:over) { return top }

  bottom = if @eat(:minus) { Expr.prefix(:negative, @power()) } else { @power() }
  if @is_at(:over) { fail @error("a/b/c is unclear: write (a/b)/c or a/(b/c)") }
  if @is_at_factor() { fail @error("a/bc is unclear: write (a/b)c or a/(bc)") }
  :fraction(unwrapped(top), unwrapped(bottom))
}

fn Parser.mixed(edit self, whole: Numeral) -> Expr {
  refusal = @error("two numbers need a sign between them, unless they're a mixed number, as 2 1/2")
  numerator = @numeral()
  if not @eat(:over) or not @is_at_digit() { fail refusal }
  denominator = @numeral()
  if not (whole.is_whole() and numerator.is_whole() and denominator.is_whole()) { fail refusal }
  :mixed(whole, :fraction(:number(numerator), :number(denominator)))
}

// Reads factors that stand side by side, as in 2xy.
fn Parser.run(edit self) -> Expr {
  var left = @power()
  while @is_at_factor() { left = :implied(left, @power()) }
  left
}

fn Parser.is_at_digit(self) -> Bool { @ahead().get(0) is some('0'..='9') }

fn Parser.is_at_factor(self) -> Bool {
  if @is_at(:divide) { return false }
  if @is_at(:absolute) { return not @is_in_bars }
  starts = [Symbol.open_round, :open_square, :square_root, :cube_root, :pi]
  if starts.any(symbol => @is_at(symbol)) { return true }

  // A letter has to touch the factor before it, so that 3 x y isn't taken for 3xy. Only pi, being
  // a word, may have a space after it.
  is_after_pi = @input.text_since(0).ends_with(Symbol.pi.key)
  (if is_after_pi { @ahead() } else { @input.rest }).get(0) is some(byte) and byte.is_letter()
}

fn Parser.power(edit self) -> Expr {
  base = @atom()
  if not @eat(:power) { return base }

  exponent = if @eat(:minus) { Expr.prefix(:negative, unwrapped(@atom())) } else { @atom() }
  if @is_at(:power) { fail @error("a^b^c is unclear: write (a^b)^c or a^(b^c)") }
  :power(base, unwrapped(exponent))
}

fn Parser.atom(edit self) -> Expr {
  @input.skip_while(spaces)
  if @eat(:open_round) {
    return :enclosed(:open_round, @inside(:close_round), :close_round)
  }

  if @eat(:open_square) {
    return :enclosed(:open_square, @inside(:close_square), :close_square)
  }

  if @eat(:absolute) { return :prefix(:absolute, @inside(:absolute)) }
  for root in [Symbol.square_root, :cube_root] {
    if @eat(root) {
      if not @eat(:open_round) { fail @unexpected("'(' after {root.key}") }
      return :prefix(root, @inside(:close_round))
    }
  }

  if @eat(:pi) { return :symbol(:pi) }
  if @eat(:blank) or not @input.eat_while("_").is_empty() { return :symbol(:blank) }
  match @input.peek_byte() {
    some('0'..='9' | '.') => :number(@numeral())
    some(byte) if byte.is_letter() and not @is_at(:divide) => {
      _ = @input.next()
      :letter(Char(byte))
    }
    else => fail @unexpected("a number, a letter or '('")
  }
}

fn Parser.inside(edit self, closing: Symbol) -> Expr {
  was_in_bars = replace(edit @is_in_bars, closing is :absolute)
  start = @input.offset()
  expr = @chain(:list)
  if expr is :number(_) and closing is not :absolute and @input.text_since(start).has(',') {
    fail @input.error_at(start, "write a pair as (1, 200), or this number without its comma")
  }

  if not @eat(closing) { fail @unexpected("'{closing.key}'") }
  @is_in_bars = was_in_bars
  expr
}

fn Parser.numeral(edit self) -> Numeral {
  @input.skip_while(spaces)
  var whole: Text = @input.eat_while(digits)
  can_have_commas = whole.size <= 3 and not whole.starts_with("0")
  while @input.rest.starts_with(",") and @input.rest.get(1) is some('0'..='9') {
    refusal =
      @error("a comma in a number marks thousands, and one in a list needs a space after it")
    _ = @input.next()
    group = @input.eat_while(digits)
    if group.size != 3 or not can_have_commas { fail refusal }
    whole.add(group)
  }

  if not @input.eat(".") { return Numeral { whole } }
  decimals = @input.eat_while(digits)
  if decimals.is_empty() { fail @error("expected digits after the decimal point") }
  Numeral { whole, decimals }
}

fn unwrapped(take expr: Expr) -> Expr {
  if expr is :enclosed(:open_round, inside, _) { inside } else { expr }
}
