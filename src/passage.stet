// A run of prose with expressions in braces, such as a question's text or a cell of a table.
part passage/surroundings

import unicode
import ./mistakes { Invalid }
import ./notation { Expr }
import ./speech
import ./units { Units }

pub data Math { source: Text, expr: Expr }
pub type Piece = prose(Text) | math(Math)
pub data Passage { pieces: List<Piece> }

pub fn Passage.maths(self) -> List<Math> {
  claim every math: Math { result.has(math) == @pieces.has(:math(math)) }

  @pieces.filter_map(piece => if piece is :math(math) { math } else { none })
}

// The prose, with = for each sign that has braces of its own, and 0 for each other expression.
// Prose can't have either of those characters itself.
pub fn Passage.outline(self) -> Text {
  @pieces
    .map(piece => match piece {
      :prose(prose) => prose
      :math(math) => if math.is_sign() { "=" } else { "0" }
    })
    .join("")
}

fn Math.is_sign(self) -> Bool { @expr is :symbol(symbol) and symbol.is_sign() }

// The first sign that has braces of its own and a value beside it, as in {2} {+} {3}.
pub fn Passage.split_off_sign(self) -> Math? {
  for at in 2..@pieces.size {
    [:math(first), :prose(gap), :math(second)] = @pieces[at - 2..=at] else continue
    if gap.is_blank() and first.is_sign() != second.is_sign() {
      return if first.is_sign() { first } else { second }
    }
  }

  none
}

// Refuses prose that two proctors might read differently, such as "3/4" or "cm" outside braces.
pub fn parse(text: Str, units: Units) -> Passage {
  var pieces = List<Piece>(), rest = unicode.trim(text)
  if rest.starts_with("-") { fail stray('-') }
  while not rest.is_empty() {
    if rest.strip_prefix("\{") is some(opened) {
      (source, some(after)) = opened.cut('}') else fail Invalid { message: "a '}' is missing" }
      pieces.push(:math(parse_math(source, units)))
      rest = after
    } else if rest.starts_with("_") {
      pieces.push(:math(Math { source: "_", expr: :symbol(:blank) }))
      rest = rest.trim_start_chars("_")
    } else {
      (prose, after) = unicode.split_prefix_where(rest, c => c is not '{' | '_')
      pieces.push(:prose(checked_prose(prose, units)))
      rest = after
    }
  }

  for at, piece in pieces {
    if piece is :math(math) {
      surroundings_of(math, pieces[..at], pieces[at + 1..]).check(units)
    }
  }

  parsed = Passage { pieces }
  check_marks(parsed.outline())
  parsed
}

pub fn parse_math(source: Str, units: Units) -> Math {
  expr = notation.parse(source, units) catch e {
    fail Invalid {
      message: "in \{{unicode.truncate(source, 60)}}, at character {e.column}: {e.message}",
    }
  }

  Math { source: source.trim(), expr }
}

// Returns the prose with each kind of space as a plain one.
fn checked_prose(prose: Str, units: Units) -> Text {
  chars = unicode.nfc(prose).char_list().map(c => if c.is_space() { ' ' } else { c })
  for at, c in chars {
    // A hyphen that doesn't join a word to something may be a minus sign.
    is_hyphen = c == '-'
      and (at == 0 or unicode.is_letter(chars[at - 1]))
      and chars.get(at + 1) is some(next)
      and unicode.is_letter(next)
    if not (speech.is_word_letter(c) or is_punctuation(c) or is_hyphen) { fail stray(c) }
  }

  for word in unicode.split_where(prose, c => not unicode.is_letter(c)) {
    if word.size > 1 { refuse_abbreviation(word, units) }
  }

  // One letter there may be a variable, so the review sheet asks about it instead.
  spaced = Text.from_chars(chars)
  for word in parenthesized(spaced) {
    if word == "in" { fail abbreviated(word) }
    if word.size > 1 { refuse_any_spelling(word, units) }
  }

  spaced
}

// What's in each pair of parentheses that isn't a part of a word, without any full stop.
pub fn parenthesized(prose: Str) -> List<Text> {
  " {prose}".split_text(" (")[1..].filter_map(rest => {
    (inside, some(_)) = rest.cut(')') else return none
    "{inside.trim().trim_suffix(".")}"
  })
}

fn stray(c: Char) -> Invalid {
  Invalid { message: "put '{c}' in braces with the rest of its expression, or write it in words" }
}

fn is_punctuation(c: Char) -> Bool {
  c is ' ' | '.' | ',' | ';' | ':' | '?' | '!' | '\'' | '"' | '(' | ')' | '‘' | '’' | '“' | '”'
    | '—'
}

// Refuses punctuation that stands for something to say, as in "{2}, ?, {6}" or {6}" of ribbon.
fn check_marks(outline: Str) {
  if outline.chars.all(is_punctuation) and outline.chars.first() is some(mark) { fail stray(mark) }
  refuse_bare_marks(outline.words().list())
  refuse_primes(outline.char_list())
}

// A sentence may still end with a space and its mark, after a value.
fn refuse_bare_marks(words: [Str]) {
  for at, word in words {
    bare = unicode.trim_where(word, c => c is '(' | '"' | '“' | '\'' | '‘')
    mark = bare.chars.first() else continue
    if mark is not '?' | ':' { continue }

    is_last = at + 1 == words.size or words[at + 1][0] is 'A'..='Z'
    if not (word.size == 1 and is_last and at > 0 and words[at - 1].ends_with("0")) {
      fail Invalid {
        message: "put '{mark}' in braces if it's to be read, or else straight after a word",
      }
    }
  }
}

// A quotation mark after a value means feet, inches or prime, unless a quotation has begun.
fn refuse_primes(outline: [Char]) {
  var is_in_double = false, has_single_begun = false
  for at, c in outline {
    before = outline.get(at - 1) else ' '
    is_double = c is '"' | '“' | '”'
    if not is_double and c is not '\'' | '‘' | '’' { continue }

    is_apostrophe = not is_double and outline.get(at + 1) is some('s')
    may_close = if is_double { is_in_double } else { has_single_begun }
    if before == '0' and not may_close and not is_apostrophe {
      fail Invalid { message: "write what {c} means in words, such as inches or prime" }
    }

    if is_double {
      is_in_double = not is_in_double
    } else if before is ' ' | '(' | '"' | '“' | '—' {
      has_single_begun = true
    }
  }
}

// "In" is also a word, so the review sheet asks about it instead.
fn refuse_abbreviation(word: Str, units: Units) {
  if units.get(word) is some(name)
      and word != "in"
      and word != name.singular
      and word != name.plural {
    fail abbreviated(word)
  }
}

// Where a unit would stand, lbs, ml and CM are abbreviations too. Min may still be a name.
fn refuse_any_spelling(word: Str, units: Units) {
  refuse_abbreviation(word, units)
  lower = word.lower_ascii()
  if word.size < 2 or (word != lower and word != word.upper_ascii()) { return }
  for unit, name in units {
    is_unit = unit.equals_no_case_ascii(lower) or unit.equals_no_case_ascii(lower.trim_suffix("s"))
    is_word = unit == "in" or lower == name.singular or lower == name.plural
    if is_unit and unit.size > 1 and not is_word { fail abbreviated(word) }
  }
}

fn abbreviated(word: Str) -> Invalid {
  Invalid { message: "put the unit '{word}' in braces, or write it in words" }
}

// The word that prose begins with, after any spaces or a hyphen.
pub fn leading_word(prose: Str) -> Str {
  unicode.split_prefix_where(prose.trim_prefix("-").trim_start(), c => unicode.is_letter(c)).0
}
