// For the tests of what has to be noticed wherever in a question it stands.

// A question's lines, with @ for a passage. The last has it in several places at once.
pub const all: List<Text> = [
  "text: @",
  "text: Read.\ntext: @\nA. yes\nB. no",
  "table: @\n| a |\n| b |",
  "table:\n| a | @ |\n| b | c |",
  "table:\n| a | b |\n| c | d |\n| e | @ |",
  "sideways table:\n| a | b |\n| c | @ |",
  "text: Pick.\nA. @\nB. no",
  "text: Pick.\nA. yes\nB. no\ntext: @",
  "text: Pick.\nA. yes\nB.\ntable: @\n| a |\n| b |",
  "text: Pick.\nA. yes\nB.\ntable:\n| a |\n| @ |",
  "text: @\ntable:\n| @ |\n| b |\nA. @\nB. no",
]
