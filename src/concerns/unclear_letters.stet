// Finds letters that may not be read as they were meant: as a unit, a variable or a word.
import ../notation { Expr }
import ../passage
import ../questions { Block, Question }
import ../units { Units }
import ./spoken { Spoken }

// Each letter that may be a variable or a unit, in braces and then in prose.
pub fn variables_or_units(all: [Spoken], question: Question) -> List<Text> {
  units = question.voice.rules.units
  spoken.having(all, part => may_be_variable_or_unit(part, units)).map(found => found.quoted())
    + unit_letters_in_prose(question.blocks(), units)
}

// Such as 5m, which is read as a product, and (1/2) h, which is read as hours.
fn may_be_variable_or_unit(expr: Expr, units: Units) -> Bool {
  match expr {
    :implied(amount, :letter(letter) | :power(:letter(letter), _)) =>
      amount.is_unsigned_number() and units.has("{letter}")
    :measure(amount, unit) => notation.is_one_letter(unit) and not amount.is_unsigned_number()
    else => false
  }
}

// Such as that of "Length (m)", which a proctor may or may not call meters.
fn unit_letters_in_prose(blocks: [Block], units: Units) -> List<Text> {
  questions.prose(blocks)
    .flat_map(prose => passage.parenthesized(prose))
    .filter(word => notation.is_one_letter(word) and units.has(word))
    .map(letter => "({letter}) is left as a letter")
}

// Such as 2tan, which is read as a product.
pub fn may_spell_a_word(expr: Expr) -> Bool { trailing_letters(expr) >= 3 }

fn trailing_letters(expr: Expr) -> Int {
  match expr {
    :letter(_) => 1
    :implied(left, :letter(_)) => trailing_letters(left) + 1
    else => 0
  }
}

// Whether the word "in" follows an expression.
pub fn may_have_inches(blocks: [Block]) -> Bool {
  for text in questions.passages(blocks) {
    for at, piece in text.pieces {
      if at > 0 and piece is :prose(prose) and passage.leading_word(prose) == "in" { return true }
    }
  }

  false
}
