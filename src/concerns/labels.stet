// Finds choices that may have been lost: their labels skip or go back, or one of them holds what
// looks like another's label, as when choices were pasted in two columns.
import unicode
import ../questions { Block, Choice }

pub fn are_odd(choices: [Choice]) -> Bool {
  last = choices.last() else return false
  unused = labels_after(choices) else return true
  choices.size == 1
    or choices.any(may_hide_another)
    or (unused.chars.first() is some(next) and has_label_with_colon(last, next))
}

// Returns none unless the choices' labels are the first ones, in order. Some tests label every
// other question's choices F, G, H and J, so skipping I isn't odd.
fn labels_after(choices: [Choice]) -> Text? {
  used = Text.from_chars(choices.map(choice => choice.label))
  "ABCDEFGHIJKLMNOPQRSTUVWXYZ".strip_prefix(used) else "FGHJK".strip_prefix(used)
}

// A colon is common in prose, as in "Plan C: save". So it only marks the label that would come
// next, in the last choice, and between two spaces of one text or cell.
fn has_label_with_colon(last: Choice, next: Char) -> Bool {
  questions.passages(last.body).any(text => text.outline().contains(" {next}: "))
}

// Any capital may be a label before a full stop or a parenthesis, in any choice.
pub fn may_hide_another(choice: Choice) -> Bool {
  choice.body.flat_map(typed_lines).any(line => has_label(line.trim_end().char_list()))
}

// The block's lines as they're laid out in the questions file.
fn typed_lines(block: Block) -> List<Text> {
  match block {
    :text(text) => [text.outline()]
    :table(table) => {
      rows = if table.is_sideways {
        List.filled_by(table.lines[0].size, at => table.lines.map(column => column[at].outline()))
      } else {
        table.lines.map(row => row.map(cell => cell.outline()))
      }

      [table.title.outline()] + rows.map(cells => cells.join(" "))
    }
  }
}

// A label needs more after it on its line, but no space. The letters of "A.M." aren't labels.
fn has_label(line: [Char]) -> Bool {
  for at in 0..line.size - 2 {
    if is_marked_capital(line, at, ')') { return true }
    if is_marked_capital(line, at, '.')
        and not is_marked_capital(line, at - 2, '.')
        and not is_marked_capital(line, at + 2, '.') {
      return true
    }
  }

  false
}

// Whether a capital that isn't the end of a word is there, with the mark next.
fn is_marked_capital(line: [Char], at: Int, mark: Char) -> Bool {
  line.get(at + 1) == mark
    and line.get(at) is some(letter)
    and unicode.is_upper(letter)
    and not (line.get(at - 1) is some(c) and (unicode.is_letter(c) or c is '-' | '\'' | '’'))
}
