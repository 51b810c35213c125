// The parts of a question as a pupil hears them, in a form that can be compared.
import ../measures
import ../questions { Block }
import ../reading
import ../speech
import ../wording { Speaker }

// The words as they're heard, with a space around each, so that `contains` finds whole words.
pub fn of(text: Str) -> Text { " {speech.heard_words(text).join(" ")} " }

pub fn of_blocks(speaker: Speaker, blocks: [Block]) -> Text {
  of(reading.block_lines(speaker, blocks).map(line => line.words).join(" "))
}

// A bar parts the runs of prose, so that no phrase is found across an expression.
pub fn of_prose(blocks: [Block]) -> Text {
  questions.prose(blocks).map(prose => of(prose)).join("|")
}

// The sound of each expression in the blocks, and of each measure as it describes a thing.
pub fn of_maths(speaker: Speaker, blocks: [Block]) -> List<Text> {
  describing = questions.passages(blocks).flat_map(measures.found_in)
  questions.maths(blocks).map(math => of(speaker.say(math.expr)))
    + describing.map(expr => of(speaker.all_singular().say(expr)))
}
