// Refuses an expression that would be misread with the prose beside it.
part of passage

// The prose is empty on a side that has none. `next` is the expression that follows `after`.
type Surroundings { before: Str, math: read Math, after: Str, next: read Math? }

fn surroundings_of(math: Math, earlier: [Piece], later: [Piece]) -> Surroundings {
  before = if earlier.last() is some(:prose(prose)) { prose[..] } else { "" }
  match later {
    [:math(next), ..] => Surroundings { before, math, after: "", next }
    [:prose(after), :math(next), ..] => Surroundings { before, math, after, next }
    [:prose(after), ..] => Surroundings { before, math, after, next: none }
    [] => Surroundings { before, math, after: "", next: none }
  }
}

// Only the first mistake is reported, so these go from left to right: what's before the expression,
// what touches its end, the next word, and the gap before the next expression.
fn Surroundings.check(self, units: Units) {
  if @is_split_at_start() { fail @split_refusal() }

  // These three come early, since {3}x{4}, {1}square {ft} and {$2}million are split at their
  // ends too, and their own messages say better what to write.
  @refuse_x_for_times()
  @refuse_split_measure()
  @refuse_large_price()

  if @is_split_at_end() { fail @split_refusal() }
  refuse_any_spelling(leading_word(@after), units)
  if @runs_into_next() { fail @split_refusal() }
}

// An expression has to be whole: ({2 + 3}), {2}nd and {3}:{4} each leave a part of it unread.
fn Surroundings.split_refusal(self) -> Invalid {
  Invalid {
    message: "put all of the expression at \{{unicode.truncate(@math.source, 60)}} in one pair of braces, or set it off with words",
  }
}

// Only a unit may begin a parenthesis in prose, as in "Length ({cm})".
fn Surroundings.is_split_at_start(self) -> Bool {
  (@before.trim_end().ends_with("(") and @math.expr is not :unit(_))
    or (@before.chars.last() is some(c) and (unicode.is_letter(c) or c == '.'))
}

fn Surroundings.is_split_at_end(self) -> Bool {
  @after.chars.first() is some(c) and unicode.is_letter(c)
}

// Two expressions need a word or a pause between them, or {20} {1} would sound like {21}. A space
// is enough beside a lone symbol.
fn Surroundings.runs_into_next(self) -> Bool {
  next = @next else return false
  if not @after.has(' ') { return true }
  if @after.is_blank() {
    return @math.expr is not :symbol(_) and next.expr is not :symbol(_)
  }

  not @after.chars.any(c => unicode.is_letter(c) or c is ',' | ';' | '.' | '?')
}

// Without this, a proctor could read the x of {3} x {4} as a letter or as "times".
fn Surroundings.refuse_x_for_times(self) {
  if @next is not none and @after.trim() is "x" | "X" {
    fail Invalid {
      message: "in place of '{@after.trim()}', write * in the braces, as in \{3 * 4}, or a word such as \"by\"",
    }
  }
}

// Without this, {1} square {ft} would be read as "one square feet".
fn Surroundings.refuse_split_measure(self) {
  if @next is some(next)
      and next.expr is :unit(_)
      and @after.trim_prefix("-").trim().lower_ascii() is "square" | "cubic"
      and ends_with_number(@math.expr) {
    fail Invalid {
      message: `put the number and its unit in one pair of braces, as in {1 ft^2} or {1 ft^3}`,
    }
  }
}

fn ends_with_number(expr: Expr) -> Bool {
  if expr is :binary(_, _, last) { return ends_with_number(last) }
  expr.is_only_numbers_and_fractions()
}

// Without this, {$2.5} million would be read as "two point five dollars million".
fn Surroundings.refuse_large_price(self) {
  if ends_with_dollars(@math.expr)
      and leading_word(@after).lower_ascii() is "hundred" | "thousand" | "million" | "billion"
        | "trillion" {
    fail Invalid { message: `write a large price as in {2.5} million dollars` }
  }
}

fn ends_with_dollars(expr: Expr) -> Bool {
  match expr {
    :measure(_, unit) => unit == "$"
    :binary(_, _, last) | :prefix(:negative, last) | :measures(_, last) => ends_with_dollars(last)
    else => false
  }
}
