// The proof that the listener in proofs/grouping.stet needs each grouping phrase that's added.
part of grouping

// How many operands the listener can only hear whole if they're in a group.
spec fn needed_count(phrase: Phrase) -> Int {
  match phrase {
    :value(_) => 0
    :infix(left, operator, right) => needed_count(left)
      + needed_count(right)
      + Int(is_split_by(left, Int(operator.level)))
      + Int(is_cut_short(right, Int(operator.level) + 1))
    :prefix(operator, operand) =>
      needed_count(operand) + Int(is_cut_short(operand, Int(operator.level) + 1))
    :postfix(operand, operator) =>
      needed_count(operand) + Int(is_split_by(operand, Int(operator.level)))
    :enclosed(_, inside, _) => needed_count(inside)
  }
}

// Whether an operator of that level, said after the phrase, would take just the end of it.
spec fn is_split_by(phrase: Phrase, level: Int) -> Bool {
  tightness(phrase) < level and phrase is not :postfix(_, _)
}

// Whether a listener who stops at operators looser than `level` would stop inside the phrase.
spec fn is_cut_short(phrase: Phrase, level: Int) -> Bool {
  tightness(phrase) < level and phrase is not :prefix(_, _)
}

proof fn is_said_with_few_groups(phrase: Phrase) {
  claim group_count(said(phrase)) <= needed_count(phrase) + doubtful_count(phrase)

  match phrase {
    :value(_) => {}
    :infix(left, _, right) => {
      is_said_with_few_groups(left)
      is_said_with_few_groups(right)
    }
    :prefix(_, inside) | :postfix(inside, _) | :enclosed(_, inside, _) =>
      is_said_with_few_groups(inside)
  }
}

// The groups that it takes to hear the phrase whole at this level, with `rest` said after it.
spec fn needed_in_place(phrase: Phrase, rest: [Cue], level: Int) -> Int {
  needed_count(phrase) + Int(is_cut_short(phrase, level) or is_split_by(phrase, next_level(rest)))
}

proof fn hearing_takes_groups(spoken: [Cue], level: Int) {
  require 0 <= level <= tightest
  decreases spoken.size
  claim if hear(spoken, level) is some(heard) {
    next_level(heard.rest) < level
      and group_count(spoken) - group_count(heard.rest)
        >= needed_in_place(heard.phrase, heard.rest, level)
  }

  if spoken.size == 0 { return }
  match spoken[0] {
    :value(words) => hearing_more_takes_groups(:value(words), spoken[1..], level)
    :prefix(operator) => {
      hearing_takes_groups(spoken[1..], Int(operator.level) + 1)
      if hear(spoken[1..], Int(operator.level) + 1) is some(operand) {
        hearing_more_takes_groups(:prefix(operator, operand.phrase), operand.rest, level)
      }
    }
    :open(opening) => {
      hearing_takes_groups(spoken[1..], 0)
      if hear(spoken[1..], 0) is some(inside) and inside.rest.first() is some(:close(closing)) {
        hearing_more_takes_groups(
          :enclosed(opening, inside.phrase, closing),
          inside.rest[1..],
          level,
        )
      }
    }
    :start_group => {
      hearing_takes_groups(spoken[1..], 0)
      if hear(spoken[1..], 0) is some(inside) and inside.rest.first() is some(:end_group) {
        hearing_more_takes_groups(inside.phrase, inside.rest[1..], level)
      }
    }
    else => {}
  }
}

proof fn hearing_more_takes_groups(left: Phrase, spoken: [Cue], level: Int) {
  require 0 <= level <= tightest
  decreases spoken.size
  claim if hear_more(left, spoken, level) is some(heard) {
    next_level(heard.rest) < level
      and group_count(spoken) - group_count(heard.rest) + needed_in_place(left, spoken, level)
        >= needed_in_place(heard.phrase, heard.rest, level)
  }

  if next_level(spoken) < level { return }
  match spoken[0] {
    :infix(operator) => {
      hearing_takes_groups(spoken[1..], Int(operator.level) + 1)
      if hear(spoken[1..], Int(operator.level) + 1) is some(right) {
        hearing_more_takes_groups(:infix(left, operator, right.phrase), right.rest, level)
      }
    }
    :postfix(operator) => hearing_more_takes_groups(:postfix(left, operator), spoken[1..], level)
    else => {}
  }
}
