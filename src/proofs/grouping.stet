// A listener, and the proof that it hears each phrase as it was meant.
part of grouping

spec fn grouped_if(is_loose: Bool, inside: [Cue]) -> [Cue] {
  if is_loose { [Cue.start_group] + inside + [Cue.end_group] } else { inside }
}

spec fn said(phrase: Phrase) -> [Cue] {
  match phrase {
    :value(words) => [Cue.value(words)]
    :infix(left, operator, right) => {
      grouped_if(tightness(left) < needed_before(operator.level), said(left))
        + [Cue.infix(operator)]
        + grouped_if(tightness(right) < needed_after(operator.level, right), said(right))
    }
    :prefix(operator, operand) => {
      [Cue.prefix(operator)]
        + grouped_if(tightness(operand) < needed_after(operator.level, operand), said(operand))
    }
    :postfix(operand, operator) => {
      grouped_if(tightness(operand) < needed_before(operator.level), said(operand))
        + [Cue.postfix(operator)]
    }
    :enclosed(opening, inside, closing) => [Cue.open(opening)] + said(inside) + [Cue.close(closing)]
  }
}

// What the listener has understood, and the cues that are still to come.
spec data Heard { phrase: Phrase, rest: [Cue] }

// Hears one phrase, up to the first operator that's looser than `level`.
spec fn hear(spoken: [Cue], level: Int) -> Heard? {
  decreases spoken.size
  claim if result is some(heard) { heard.rest.size < spoken.size }

  match try spoken.first() {
    :value(words) => hear_more(:value(words), spoken[1..], level)
    :prefix(operator) => {
      operand = try hear(spoken[1..], Int(operator.level) + 1)
      hear_more(:prefix(operator, operand.phrase), operand.rest, level)
    }
    :open(opening) => {
      inside = try hear(spoken[1..], 0)
      :close(closing) = try inside.rest.first() else return none
      hear_more(:enclosed(opening, inside.phrase, closing), inside.rest[1..], level)
    }
    :start_group => {
      inside = try hear(spoken[1..], 0)
      if inside.rest.first() is not some(:end_group) { return none }
      hear_more(inside.phrase, inside.rest[1..], level)
    }
    else => none
  }
}

// Goes on after an operand, for as long as the operators are as tight as `level`.
spec fn hear_more(left: Phrase, spoken: [Cue], level: Int) -> Heard? {
  decreases spoken.size
  claim if result is some(heard) { heard.rest.size <= spoken.size }

  if next_level(spoken) < level { return Heard { phrase: left, rest: spoken } }
  match spoken.first() {
    some(:infix(operator)) => {
      right = try hear(spoken[1..], Int(operator.level) + 1)
      hear_more(:infix(left, operator, right.phrase), right.rest, level)
    }
    some(:postfix(operator)) => hear_more(:postfix(left, operator), spoken[1..], level)
    else => Heard { phrase: left, rest: spoken }
  }
}

spec fn next_level(spoken: [Cue]) -> Int {
  match spoken.first() {
    some(:infix(operator)) | some(:postfix(operator)) => Int(operator.level)
    else => -1
  }
}

spec fn is_heard_as(spoken: [Cue], phrase: Phrase) -> Bool {
  hear(spoken, 0) is some(heard) and heard.phrase == phrase and heard.rest.size == 0
}

proof fn is_heard_back(phrase: Phrase) {
  claim is_heard_as(said(phrase), phrase)

  is_heard_whole(phrase, [], 0)
}

// The listener takes a phrase as one operand, unless what follows is tighter than it is.
proof fn is_heard_whole(phrase: Phrase, rest: [Cue], level: Int) {
  require level <= tightness(phrase) or phrase is :prefix(_, _)
  require next_level(rest) <= tightness(phrase)
  claim hear(said(phrase) + rest, level) == hear_more(phrase, rest, level)

  match phrase {
    :value(_) => {}
    :infix(left, operator, right) => {
      spec after =
        grouped_if(tightness(right) < needed_after(operator.level, right), said(right)) + rest
      is_heard_as_operand(left, needed_before(operator.level), [Cue.infix(operator)] + after, level)
      is_heard_as_operand(right, needed_after(operator.level, right), rest, Int(operator.level) + 1)
    }
    :prefix(operator, operand) => {
      is_heard_as_operand(
        operand,
        needed_after(operator.level, operand),
        rest,
        Int(operator.level) + 1,
      )
    }
    :postfix(operand, operator) => {
      is_heard_as_operand(
        operand,
        needed_before(operator.level),
        [Cue.postfix(operator)] + rest,
        level,
      )
    }
    :enclosed(_, inside, closing) => is_heard_whole(inside, [Cue.close(closing)] + rest, 0)
  }
}

proof fn is_heard_as_operand(operand: Phrase, needed: Int, rest: [Cue], level: Int) {
  require level <= needed or operand is :prefix(_, _)
  require next_level(rest) <= needed
  claim hear(grouped_if(tightness(operand) < needed, said(operand)) + rest, level)
    == hear_more(operand, rest, level)

  if tightness(operand) < needed {
    is_heard_whole(operand, [Cue.end_group] + rest, 0)
  } else {
    // An operand that isn't grouped is tight enough to be heard whole as it is.
    is_heard_whole(operand, rest, level)
  }
}
