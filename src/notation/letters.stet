// Decides what the letters after a value mean, and which of them are refused.
part of notation

type Meaning =
  | factor      // 2x, 2 pi and 2 sqrt(3)
  | divide      // 6 div 2
  | unit(Text)  // 5 m and 90°

// Returns none if no letters come next, or they mean none of those. The first case that fits wins.
fn Parser.meaning_of_letters(self) -> Meaning? {
  if @are_letters_a_factor() { return :factor }
  if @next_unit() is some(unit) { return :unit(unit) }
  if @is_at(:divide) and not @is_at_spaced_lookalike() { :divide } else { none }
}

fn Parser.are_letters_a_factor(self) -> Bool {
  // Pi and the roots are factors with a space or without. A variable has to touch the factor before
  // it, so that 3 x y isn't taken for 3xy. Only pi, being a word, may have a space after it.
  is_spaced = @is_at_space()
  is_variable = @ahead().get(0) is some(byte)
    and byte.is_letter()
    and (not is_spaced or ["pi", "π"].any(pi => @input.text_since(0).ends_with(pi)))
    and not @is_at(:divide)
  if not is_variable and not [Symbol.pi, :square_root, :cube_root].any(symbol => @is_at(symbol)) {
    return false
  }

  // After a space, letters are a unit if they can be, and "pint" isn't pi times n times t.
  not is_spaced or (@next_unit() is none and not @is_at_spaced_lookalike())
}

// Where the parser has got to in a value.
type Place =
  | before_factor  // unless the factor before it is a letter
  | after_mixed_number
  | after_amount  // that has no unit
  | after_value   // with any units, so that only a sign may follow

// Refuses the letters that come next, if they'd be misread there or can't be read at all.
fn Parser.refuse_letters(self, place: Place) {
  word = first_word(@ahead())
  match place {
    // 5cm would be read as the product "five C M".
    :before_factor => if word.size > 1 and @next_unit() is some(unit) {
      fail @error("put a number and a space before the unit '{unit}', or * between its letters")
    }

    // A mixed number has no factors, so the m of 1 1/2m would be read as meters.
    :after_mixed_number => {
      is_touching = @input.peek() is some(c) and unicode.is_letter(c)
      if is_touching and @meaning_of_letters() is not some(:divide) {
        fail @error("after a mixed number, put a space before a unit, or * before a variable")
      }
    }

    // A word after an amount was meant as its unit, as in 5 cups. One that only begins with pi or
    // div is refused after any value, or $3 dives would be read as a division.
    :after_amount | :after_value => {
      is_stray = if place is :after_amount {
        not word.is_empty() and not @is_at(:divide)
      } else {
        @is_at_spaced_lookalike()
      }

      if not is_stray { return }

      // A district may know "pints", and then all that's wrong with $3 pints is where it stands.
      if @next_unit() is not none { fail @unexpected(a_sign) }
      fail @error("'{word}' isn't a known unit. To multiply, write * or leave out the space")
    }
  }
}

// Whether a space comes next, and then letters that only begin with pi or div, as "pint" does.
fn Parser.is_at_spaced_lookalike(self) -> Bool {
  @is_at_space() and [Symbol.pi, :divide].any(symbol => {
    @ahead().strip_prefix(symbol.key) is some(rest) and not first_word(rest).is_empty()
  })
}

// The longest unit that comes next, so that "m/s" isn't taken for "m".
fn Parser.next_unit(self) -> Text? {
  ahead = @ahead()
  if not units.may_begin(ahead) { return none }

  initial = ahead.get(0)
  var longest = ""
  for unit, _ in @units {
    if unit.get(0) != initial { continue }
    if unit.size > longest.size and ahead.strip_prefix(unit) is some(rest) {
      if first_word(rest).is_empty() { longest = unit }
    }
  }

  if longest.is_empty() { none } else { longest }
}

fn first_word(text: Str) -> Str { text[..text.bytes.skip(0, letters)] }
