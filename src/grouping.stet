// Turns a tree of words into the order in which they're said, and adds a grouping phrase wherever
// a listener could otherwise build a different tree.
part proofs/grouping, proofs/fewest_groups

// How tightly an operator holds its operands, from the loosest to the tightest. A chain of
// operators at one level is heard from left to right. Where `chains` is false, a chain such as
// "one over two over three" has no usual meaning, so it's never said.
pub table Level | chains: Bool {
  list          | true  // 1, 2
  comparison    | true
  ratio         | true
  sum           | true
  product       | true
  negative      | false
  measures      | true  // 3 ft 4 in
  unit          | false
  mixed         | false  // 2 1/2
  over          | false
  adjacent      | true   // 2x
  power         | false  // and roots
}

pub data Operator { words: Text, level: Level }

pub type Phrase =
  | value(Text)
  | infix(Phrase, Operator, Phrase)
  | prefix(Operator, Phrase)
  | postfix(Phrase, Operator)
  | enclosed(opening: Text, Phrase, closing: Text)  // by parentheses that are printed

// One thing that the proctor says.
pub type Cue =
  | value(Text)
  | infix(Operator)
  | prefix(Operator)
  | postfix(Operator)
  | open(Text)
  | close(Text)
  | start_group
  | end_group

const tightest = Int(Level.power) + 1

fn tightness(phrase: Phrase) -> Int {
  match phrase {
    :infix(_, operator, _) | :prefix(operator, _) | :postfix(_, operator) => Int(operator.level)
    :value(_) | :enclosed(_, _, _) => tightest
  }
}

// Such a phrase always gets a grouping phrase, as an operand at that level.
pub fn Phrase.is_looser_than(self, level: Level) -> Bool { tightness(self) < Int(level) }

// The tightness that an operand needs, to be said before the operator with no grouping phrase.
fn needed_before(level: Level) -> Int {
  if level.chains { Int(level) } else { Int(level) + 1 }
}

// The same, after the operator.
fn needed_after(level: Level, operand: Phrase) -> Int {
  // An operand that starts with its operator can't be taken for a part of what came before it.
  if operand is :prefix(_, _) { return Int(level) }

  // People hear "one over two X" both ways.
  if level is :over { Int(Level.power) } else { Int(level) + 1 }
}

pub fn cues(phrase: Phrase) -> List<Cue> {
  claim result == said(phrase)

  // A listener who goes by the levels hears exactly this phrase, with nothing left over.
  claim is_heard_as(result, phrase) by { is_heard_back(phrase) }

  match phrase {
    :value(words) => [:value(words)]
    :infix(left, operator, right) => {
      before = operand_cues(left, needed_before(operator.level))
      before + [:infix(operator)] + operand_cues(right, needed_after(operator.level, right))
    }
    :prefix(operator, operand) => {
      [Cue.prefix(operator)] + operand_cues(operand, needed_after(operator.level, operand))
    }
    :postfix(operand, operator) => {
      operand_cues(operand, needed_before(operator.level)) + [:postfix(operator)]
    }
    :enclosed(opening, inside, closing) => [Cue.open(opening)] + cues(inside) + [:close(closing)]
  }
}

fn operand_cues(operand: Phrase, needed: Int) -> List<Cue> {
  claim result == grouped_if(tightness(operand) < needed, said(operand))

  inside = cues(operand)
  if tightness(operand) < needed { [Cue.start_group] + inside + [:end_group] } else { inside }
}

// Two phrases that differ in any way, and so any two that are grouped differently, get different
// cues.
pub proof fn different_phrases_sound_different(a: Phrase, b: Phrase) {
  require a != b
  claim cues(a) != cues(b)
}

// No way of saying a phrase that's heard right has fewer grouping phrases, unless it leaves one off
// an operand that people take in two ways.
pub proof fn no_grouping_phrase_is_needless(phrase: Phrase, other: [Cue]) {
  require is_heard_as(other, phrase)
  claim group_count(cues(phrase)) <= group_count(other) + doubtful_count(phrase)

  is_said_with_few_groups(phrase)
  hearing_takes_groups(other, 0)
}

spec fn group_count(spoken: [Cue]) -> Int { spoken.count(cue => cue is :start_group) }

spec fn doubtful_count(phrase: Phrase) -> Int {
  match phrase {
    :value(_) => 0
    :infix(left, operator, right) => doubtful_count(left)
      + doubtful_count(right)
      + Int(is_doubtful_before(left, operator.level))
      + Int(is_doubtful_after(operator.level, right))
    :prefix(operator, operand) =>
      doubtful_count(operand) + Int(is_doubtful_after(operator.level, operand))
    :postfix(operand, operator) =>
      doubtful_count(operand) + Int(is_doubtful_before(operand, operator.level))
    :enclosed(_, inside, _) => doubtful_count(inside)
  }
}

// A chain with no usual meaning: "one over two over three", or "one over two feet over three".
spec fn is_doubtful_before(operand: Phrase, level: Level) -> Bool {
  if operand is :postfix(_, _) and tightness(operand) < Int(level) { return true }
  tightness(operand) == Int(level) and level is :negative | :unit | :mixed | :over | :power
}

// "Two to the power of negative X Y", or "one over two X".
spec fn is_doubtful_after(level: Level, operand: Phrase) -> Bool {
  if operand is :prefix(_, _) { return tightness(operand) < Int(level) }
  level is :over and tightness(operand) == Int(Level.adjacent)
}
