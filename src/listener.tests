// Checks the words themselves, from the notation to what's heard. The proofs don't show that
// different cues have different words.
import ./helpers { heard_alone, rulebook, rulebook_by_place }
import ./notation { Expr }
import ./vocabulary
import ./voice { Voice }

// The ways to join two operands, and to wrap one. Each operand gets parentheses if it has parts.
const joints: List<Text> = [" + ", " - ", " * ", " div ", " = ", "/", "^"]
const wrappers: List<(Text, Text)> = [("-", ""), ("sqrt(", ")"), ("", "%"), ("", " cm"), ("", "x")]

fn operand(text: Str) -> Text {
  if text.size == 1 or text.chars.all(c => c is '0'..='9' | '.') { text } else { "({text})" }
}

// Every expression over the leaves, in their order, that has `wraps` wrappers.
fn groupings(leaves: [Str], wraps: Int) -> List<Text> {
  var found = List<Text>()
  if leaves.size == 1 and wraps == 0 { found.push(leaves[0]) }
  for split in 1..leaves.size {
    for left_wraps in 0..=wraps {
      rights = groupings(leaves[split..], wraps - left_wraps)
      for left in groupings(leaves[..split], left_wraps) {
        for right in rights {
          for joint in joints { found.push("{operand(left)}{joint}{operand(right)}") }
        }
      }
    }
  }

  if wraps > 0 {
    for inside in groupings(leaves, wraps - 1) {
      for (before, after) in wrappers {
        found.push(before + (if before == "sqrt(" { inside } else { operand(inside) }) + after)
      }
    }
  }

  found
}

fn small_expressions() -> List<Text> {
  groupings(["1", "2", "3"], 0) + groupings(["1", "2", "3"], 1) + groupings(["n", "2"], 2)
}

test "no two small expressions sound alike, whatever the style" {
  set_time_limit(120s)
  book = rulebook(each("", "fractions over\npowers long", "powers ordinal"))
  voice = Voice.ordinary(book[4])
  var sources = Map<List<Text>, Text>()
  for text in small_expressions() {
    expect sources.get_or_insert(heard_alone(voice, text), text) == text
  }

  expect sources.size == 3598
}

// The grouping alone, with no word of which values or signs are in it.
fn shape(expr: Expr) -> Text {
  match expr {
    :binary(left, _, right) | :fraction(left, right) | :power(left, right) =>
      "({shape(left)} {shape(right)})"
    :prefix(_, inside) => "(-{shape(inside)})"
    :percent(inside) | :measure(inside, _) | :implied(inside, _) => "({shape(inside)}-)"
    :enclosed(_, inside, _) => shape(inside)
    else => "."
  }
}

test "with every sign and number hidden, what sounds alike is grouped alike" {
  set_time_limit(120s)
  book = rulebook(`
    skill s tests + - * div = negative numbers % units
    neutral + - * div = negative "the sign shown"
    neutral numbers "the number shown"
    neutral % units "of what is shown"
    `)
  voice = Voice.for_skill(book[4], "s")
  vocabulary.check(voice)
  bare = [
    "1 + 2 * 3", "1 * 2 + 3", "1 = 2 - 3", "1 - 2 = 3", "1 + 2 * 3 = 4", "1 * 2 = 3 + 4",
    "1 = 2 + 3 * 4", "-1 * 2", "1 + -2 * 3",
  ]
  var shapes = Map<List<Text>, Text>()
  for text in small_expressions() + bare.map(text => "{text}") {
    words = heard_alone(voice, text)
    grouping = shape(notation.parse(text, voice.rules.units))
    expect shapes.get_or_insert(words, grouping) == grouping
    expect not words.any(
      word => "one two three plus minus times divided equals negative percent centimeters".words()
        .has(word)
    )
  }
}

// What a listener would get if nothing were said about grouping. A product's "times" goes too, as
// people hear 2x with it or without.
fn ungrouped(words: [Text]) -> Text {
  var text = " {words.join(" ")}"
  for phrase in ["the quantity", "end quantity", "open parenthesis", "close parenthesis", "times"] {
    text = text.replace(" {phrase}", "")
  }

  text
}

test "a grouping phrase is only added where another expression has the same words without it" {
  set_time_limit(120s)
  book = rulebook("fractions over\npowers long")
  voice = Voice.ordinary(book[4])
  var counts = Map<Text, Int>(), grouped = List<Text>()
  for text in small_expressions() + groupings(["2"], 2) {
    words = heard_alone(voice, text)
    counts.increment(ungrouped(words))
    if words.has("quantity") { grouped.push(ungrouped(words)) }
  }

  expect grouped.size > 500
  expect grouped.filter(words => counts[words] == 1) == []
}

test "nor do any with decimals that are read by place value" {
  set_time_limit(120s)
  book = rulebook_by_place(each("", "fractions over\npowers long"))
  voice = Voice.ordinary(book[4])
  var sources = Map<List<Text>, Text>()
  for values in ["2 0.5", "2.5 3", "3 2.5", "2 0.5 3", "2.5", "2.50"] {
    leaves = values.words().list()
    for text in groupings(leaves, 0) + groupings(leaves, 1) {
      expect sources.get_or_insert(heard_alone(voice, text), text) == text
    }
  }

  expect sources.size > 2000
}
