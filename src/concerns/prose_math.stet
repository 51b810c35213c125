// Finds what's outside braces but may be math, which proctors would read in different ways.
// Refusing it would also refuse ordinary sentences, so the review sheet asks about it instead.
import unicode
import ../passage { Passage }

// Tests print these in capitals for emphasis.
const stressed_words: List<Text> = ["NOT", "ALL", "BEST", "MOST", "LEAST", "EXCEPT", "TWO", "THREE"]

// Each such thing, as it's typed.
pub fn found_in(text: Passage) -> List<Text> {
  var found = List<Text>()
  for at, piece in text.pieces {
    :prose(prose) = piece else continue
    if text.pieces.get(at - 1) is some(:math(math)) and prose.trim_start().starts_with("!") {
      found.push("\{{math.source}}{prose.cut('!').0}!")
    }

    found += words_in_capitals(prose) + hyphenated_letters(prose) + rows_of_dots(prose)
  }

  found
}

// Such as IV and A'B'.
fn words_in_capitals(prose: Str) -> List<Text> {
  words = unicode.split_where(prose, c => not unicode.is_letter(c) and not is_apostrophe(c))
  words.filter_map(word => {
    is_in_capitals = word.chars.any(unicode.is_upper) and not word.chars.any(unicode.is_lower)
    if is_in_capitals and word.char_count() > 1 and not stressed_words.has(word) {
      "{word}"
    } else {
      none
    }
  })
}

fn is_apostrophe(c: Char) -> Bool { c is '\'' | '‘' | '’' }

// Such as x-y, and the x-y of "x-y-plane".
fn hyphenated_letters(prose: Str) -> List<Text> {
  var found = List<Text>()
  for word in unicode.split_where(prose, c => not unicode.is_letter(c) and c != '-') {
    if not word.has('-') { continue }

    parts = word.split('-').list()
    for letters in parts.split_where(part => part.char_count() != 1) {
      if letters.size > 1 { found.push(letters.join("-")) }
    }
  }

  found
}

// They may have spaces between them, as they do in many textbooks.
fn rows_of_dots(prose: Str) -> List<Text> {
  runs = unicode.split_where(prose, c => c is not '.' | ' ')
  runs.filter(run => run.count(".") >= 3).map(run => "{run.trim()}")
}
