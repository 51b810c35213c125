// Finds prose that may be about a picture, which a script can't describe.
import ../questions { Block }
import ./sounds

const words: List<Text> = [
  "picture", "figure", "diagram", "graph", "plot", "chart", "grid", "number line", "shaded",
]

pub fn may_be_mentioned(blocks: [Block]) -> Bool {
  prose = sounds.of_prose(blocks)
  words.any(word => prose.contains(sounds.of(word)) or prose.contains(sounds.of("{word}s")))
}
