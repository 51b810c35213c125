// Facts about the words of a text, for the proof that a page loses none.
part of layout

pub proof fn space_parts_words(before: [u8], after: [u8]) {
  require after.size > 0 and after[0] is ' ' | '\n'
  decreases before.size
  claim (before + after).word_list() == before.word_list() + after.word_list()

  spec start = before.word_start(0)
  if start == before.size { return }

  spec end = before.word_end(start + 1)
  space_parts_words(before[end..], after)
}

pub proof fn spaces_are_skipped(spaces: [u8], after: [u8]) {
  require spaces.word_start(0) == spaces.size
  claim (spaces + after).word_list() == after.word_list()
}
