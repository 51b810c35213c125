// Finds two expressions whose numbers may be heard as one, as those of "{300} and {40}" may.
import ../edges
import ../numbers
import ../passage { Passage }
import ../reading
import ../set_apart
import ../speech
import ../wording { Speaker }

// Each such pair, with its words.
pub fn found_in(speaker: Speaker, text: Passage) -> List<Text> {
  var found = List<Text>(), said = List<Text>(), quoted = List<Text>()
  for at in 2..text.pieces.size {
    [:math(first), :prose(gap), :math(second)] = text.pieces[at - 2..=at] else continue
    is_and = set_apart.is_and(gap)
    if not is_and and gap.trim() != "," { continue }

    // These include any words that set a fraction apart. Most passages never need them.
    if said.is_empty() { said = reading.piece_words(speaker, text) }
    before = numbers.named_at_end(speech.heard_words(said[at - 2])) else continue
    after = numbers.named_at_start(speech.heard_words(said[at])) else continue
    if (is_and and before % 100 != 0) or not numbers.names_join(before, after) { continue }
    if edges.ends_neutrally(speaker, first.expr) or edges.starts_neutrally(speaker, second.expr) {
      continue
    }

    if quoted.is_empty() { quoted = set_apart.quoted(speaker, text) }
    joint = if is_and { " and " } else { ", " }
    words = quoted[at - 2] + joint + quoted[at]
    found.push("\{{first.source}}{joint}\{{second.source}} is \"{words}\"")
  }

  found
}
