// Keeps two expressions that "and" joins from sounding like one number. With nothing added,
// "{4} and {2/3}" would be heard as 4 2/3, and by place value "{4} and {0.5}" as 4.5.
import unicode
import ./edges
import ./notation { Expr }
import ./passage { Passage, Piece }
import ./wording { Speaker }

pub fn is_and(joint: Str) -> Bool {
  unicode.trim_where(joint, may_go_unheard).equals_no_case_ascii("and")
}

fn may_go_unheard(c: Char) -> Bool {
  c is ' ' | ',' | '(' | ')' | '"' | '“' | '”' | '\'' | '‘' | '’'
}

spec fn is_whole_number(expr: Expr) -> Bool {
  expr is :number(numeral) and numeral.decimals.is_empty()
}

// Whether the two would sound like a mixed number with "and" between them, or like a decimal where
// that's read as one. A parenthesis or a grouping phrase that's said in between keeps them apart.
fn sound_like_one_number(speaker: Speaker, first: Expr, second: Expr) -> Bool {
  // Whatever the style and the skill, that's so of a whole number and a fraction that's spoken.
  claim if second is :fraction(top, bottom)
      and is_whole_number(first)
      and is_whole_number(top)
      and is_whole_number(bottom) {
    result == (speaker.voice.phrase_for(second) is none)
  }

  // So it is of a whole number and a decimal below one that's read by place value.
  claim if is_whole_number(first) and second is :number(numeral) {
    result == (speaker.names_by_place_value(numeral) and numeral.whole is "" | "0")
  }

  // It's the grade's style that pupils are used to, even if this question can't be read in it.
  is_decimal = speaker.voice.rules.style.decimals is :place_value
    and edges.starts_with_places(speaker, second)
    and edges.ends_with_whole_part(speaker, first)
  is_mixed =
    edges.ends_with_whole_number(speaker, first) and edges.starts_with_fraction(speaker, second)
  (is_decimal or is_mixed)
    and edges.ends_with_value(speaker, first)
    and edges.starts_with_value(speaker, second)
}

// Whether the piece would end such a number, unless a group that's added just before it is closed.
pub spec fn is_due(speaker: Speaker, text: Passage, at: Int) -> Bool {
  decreases max(at, 0)

  2 <= at < text.pieces.size
    and text.pieces[at - 2] is :math(first)
    and text.pieces[at - 1] is :prose(joint)
    and text.pieces[at] is :math(second)
    and is_and(joint)
    and not (speaker.voice.avoids_naming_fractions() and is_due(speaker, text, at - 2))
    and sound_like_one_number(speaker, first.expr, second.expr)
}

// The positions of the pieces that have to be set apart.
fn positions(speaker: Speaker, text: Passage) -> List<Int> {
  claim every at: Int { result.has(at) == is_due(speaker, text, at) }
  claim every i in 0..result.size {
    every j in 0..i { result[j] < result[i] }
  }

  var found = List<Int>()
  for at in 2..text.pieces.size {
    invariant every i: Int { found.has(i) == (i < at and is_due(speaker, text, i)) }
    invariant every i in 0..found.size {
      every j in 0..i { found[j] < found[i] }
    }

    [:math(first), :prose(joint), :math(second)] = text.pieces[at - 2..=at] else continue

    // An expression that has been put in a group no longer ends with a number.
    is_grouped = speaker.voice.avoids_naming_fractions() and found.last() == at - 2
    prove (found.last() == at - 2) == is_due(speaker, text, at - 2)
    if is_and(joint)
        and not is_grouped
        and sound_like_one_number(speaker, first.expr, second.expr) {
      found.push(at)
    }
  }

  found
}

// A piece's words, with those that set it apart. "The fraction" would give away what the bar means,
// where that's tested.
pub fn marked(speaker: Speaker, piece: Piece, words: Str) -> Text {
  voice = speaker.voice
  if voice.avoids_naming_fractions() {
    "{voice.symbol_words(:start_group)} {words}, {voice.symbol_words(:end_group)}"
  } else if piece is :math(math) and edges.starts_with_fraction(speaker, math.expr) {
    "the fraction {words}"
  } else {
    "the decimal {words}"
  }
}

// Takes the words for each of the passage's pieces, and marks those that have to be set apart.
pub fn applied(speaker: Speaker, text: Passage, take words: List<Text>) -> List<Text> {
  require words.size == text.pieces.size
  claim result.size == text.pieces.size
  claim every at, piece in text.pieces {
    result[at]
      == if is_due(speaker, text, at) { marked(speaker, piece, words[at]) } else { words[at] }
  }

  spec plain = words
  var said = words
  due = positions(speaker, text)
  for done, at in due {
    invariant every i in 0..said.size {
      if due[..done].has(i) {
        said[i] == marked(speaker, text.pieces[i], plain[i])
      } else {
        said[i] == plain[i]
      }
    }

    said[at] = marked(speaker, text.pieces[at], said[at])
  }

  said
}

// The words for each piece as the review sheet quotes them. It leaves out the sentence, so there no
// measure describes a thing.
pub fn quoted(speaker: Speaker, text: Passage) -> List<Text> {
  claim result.size == text.pieces.size
  claim every at, piece in text.pieces {
    match piece {
      :prose(prose) => result[at] == prose
      :math(math) => {
        words = speaker.say(math.expr)
        result[at] == if is_due(speaker, text, at) { marked(speaker, piece, words) } else { words }
      }
    }
  }

  applied(speaker, text, text.pieces.map(piece => match piece {
    :prose(prose) => prose
    :math(math) => speaker.say(math.expr)
  }))
}

// Each pair that's set apart, with its words, for the review sheet.
pub fn found_in(speaker: Speaker, text: Passage) -> List<Text> {
  due = positions(speaker, text)
  if due.is_empty() { return [] }

  said = quoted(speaker, text)
  due.map(at => {
    [:math(first), _, :math(second)] =
      text.pieces[at - 2..=at] else panic("only the second of two expressions is set apart")
    "\{{first.source}} and \{{second.source}} is \"{said[at - 2]} and {said[at]}\""
  })
}
