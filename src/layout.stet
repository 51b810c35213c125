// The page layout that scripts and review sheets share.
part proofs/layout

import ./rules { Grade }

const page_width = 80

pub fn heading(kind: Str, title: Str, grade: Grade, edition: Str) -> Text {
  "{kind}: grade {rules.grade_label(grade)}, edition {edition}\n"
    + if title.is_empty() { "" } else { "{title}\n" }
}

pub fn duration(seconds: Int) -> Text {
  if seconds < 60 { return "{seconds} s" }
  if seconds % 60 == 0 { "{seconds / 60} min" } else { "{seconds / 60} min {seconds % 60} s" }
}

pub fn words(text: Str) -> List<Text> {
  claim words_in(result) == text.bytes.word_list()

  text.words().map(word => "{word}")
}

pub spec fn words_in(pieces: [Text]) -> [List<u8>] {
  pieces.flat_map(piece => piece.bytes.word_list())
}

// Fills lines with the pieces, none of which is broken. Each line after the first has the indent.
pub fn wrapped(pieces: [Text], indent: Str = "    ") -> Text {
  proved require indent.bytes.word_start(0) == indent.size
  claim result.bytes.word_list() == words_in(pieces)
  claim result.ends_with("\n")

  var text = "", column = 0
  for at, piece in pieces {
    invariant text.bytes.word_list() == words_in(pieces[..at]) and (at > 0 or text.is_empty())

    proof space_parts_words(text.bytes, " ".bytes + piece.bytes)
    proof spaces_are_skipped("\n".bytes + indent.bytes, piece.bytes)
    if at > 0 and column + 1 + piece.char_count() > page_width {
      text.add("\n{indent}")
      column = indent.size
    } else if at > 0 {
      text.add(" ")
      column += 1
    }

    text.add(piece)
    column += piece.char_count()
  }

  "{text}\n"
}

test duration {
  59   => "59 s"
  60   => "1 min"
  3725 => "62 min 5 s"
}

test "wrapping keeps every piece, in order and within the page" (sizes: List<u8>) {
  pieces = sizes.map(size => "é".repeat(1 + size % 70))
  text = wrapped(pieces)
  expect words(text) == pieces
  expect text.lines().all(line => line.char_count() <= 80)
}
