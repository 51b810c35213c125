// Finds the measures that describe a thing, as that of "a {12 oz} can" does. Their units are said
// in the singular.
import unicode
import ./notation { Expr }
import ./passage { Passage, Piece }

// Whether each of the passage's pieces is such a measure.
pub fn describing(text: Passage) -> List<Bool> {
  var found = List<Bool>()
  for at, piece in text.pieces {
    found.push(
      piece is :math(math)
        and units_of(math.expr) is not none
        and (follows_article(text, at)
          or precedes_noun(text, at)
          or (at >= 2 and found[at - 2] and is_by(text.pieces[at - 1])))
    )
  }

  found
}

pub fn found_in(text: Passage) -> List<Expr> {
  var found = List<Expr>()
  for at, is_describing in describing(text) {
    if is_describing and text.pieces[at] is :math(math) { found.push(math.expr) }
  }

  found
}

pub fn singular_units(text: Passage) -> List<Text> {
  found_in(text).flat_map(expr => units_of(expr) else panic("only measures are found"))
}

// Returns none unless it's a measure: a price, or only numbers with their units. It may be
// negative.
fn units_of(expr: Expr) -> List<Text>? { units_after_numbers(expr.without_sign()) }

fn units_after_numbers(expr: Expr) -> List<Text>? {
  match expr {
    :measure(amount, unit)
      if amount.is_unsigned_number() or amount.is_fraction_of_signed_numbers() => [unit]
    :measures(first, second) => (try units_after_numbers(first)) + (try units_after_numbers(second))
    else => none
  }
}

// A capital A in the middle of a sentence is a label, as in "Turn Figure A {90°} left".
fn follows_article(text: Passage, at: Int) -> Bool {
  some(:prose(prose)) = text.pieces.get(at - 1) else return false
  (rest, word) = unicode.split_suffix_where(prose.trim_end(), unicode.is_letter)
  begins_sentence =
    (at == 1 and rest.is_empty()) or rest.trim_end().chars.last() is some('.' | '?' | '!')
  word is "a" | "an" or (begins_sentence and word.lower_ascii() is "a" | "an")
}

fn precedes_noun(text: Passage, at: Int) -> Bool {
  some(:prose(prose)) = text.pieces.get(at + 1) else return false
  (word, _) = unicode.split_prefix_where(prose.trim_start(), unicode.is_letter)
  word.lower_ascii().trim_suffix("s") is "angle" | "rotation" | "bill" | "coin"
}

fn is_by(piece: Piece) -> Bool {
  piece is :prose(prose) and prose.trim().equals_no_case_ascii("by")
}
