// Facts about the words of a text, for the proof that a page loses none.
part of layout

pub proof fn space_parts_words(before: [u8], after: [u8]) {
  require after.size > 0 and after[0] is ' ' | '\n'
  decreases before.size
  claim (before + after).word_list() == before.word_list() + after.word_list()

  spec both = before + after
  spec start = before.word_start(0)
  if start == before.size {
    spaces_are_skipped(before, after)
    return
  }

  spec end = before.word_end(start + 1)
  prove both.word_start(0) == start
  prove both.word_end(start + 1) == end
  prove both[start..end] == before[start..end] and both[end..] == before[end..] + after
  space_parts_words(before[end..], after)
}

pub proof fn spaces_are_skipped(spaces: [u8], after: [u8]) {
  require spaces.word_start(0) == spaces.size
  claim (spaces + after).word_list() == after.word_list()

  spec both = spaces + after
  spec start = after.word_start(0)
  prove every i in 0..after.size { both[spaces.size + i] == after[i] }
  prove both.word_start(0) == spaces.size + start
  if start < after.size {
    spec end = after.word_end(start + 1)
    prove both.word_end(spaces.size + start + 1) == spaces.size + end
    prove both[spaces.size + start..spaces.size + end] == after[start..end]
    prove both[spaces.size + end..] == after[end..]
  }
}

// Splitting each of a text's words again changes nothing.
pub proof fn words_stay_whole(text: [u8]) {
  decreases text.size
  claim text.word_list().flat_map(word => word.word_list()) == text.word_list()

  spec start = text.word_start(0)
  if start == text.size { return }
  spec end = text.word_end(start + 1)
  spec word = text[start..end]
  prove word.word_start(0) == 0
  prove word.word_end(1) == word.size
  prove word.word_list() == [word]
  words_stay_whole(text[end..])
}
