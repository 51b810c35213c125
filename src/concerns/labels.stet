// Finds what looks like a label inside a choice, as when choices were pasted in two columns.
import unicode
import ../questions { Block, Choice }

pub fn may_hide_another(choice: Choice) -> Bool {
  choice.body.flat_map(typed_lines).any(line => has_label(line.trim_end().char_list()))
}

// The block's lines as they're laid out in the questions file.
fn typed_lines(block: Block) -> List<Text> {
  match block {
    :text(text) => [text.outline()]
    :table(table) => {
      rows = if table.is_sideways {
        List.filled_by(table.lines[0].size, at => table.lines.map(column => column[at].outline()))
      } else {
        table.lines.map(row => row.map(cell => cell.outline()))
      }

      [table.title.outline()] + rows.map(cells => cells.join(" "))
    }
  }
}

// A label needs more after it on its line, but no space. The letters of "A.M." aren't labels.
fn has_label(line: [Char]) -> Bool {
  for at in 0..line.size - 2 {
    if is_marked_capital(line, at, ')') { return true }
    if is_marked_capital(line, at, '.')
        and not is_marked_capital(line, at - 2, '.')
        and not is_marked_capital(line, at + 2, '.') {
      return true
    }
  }

  false
}

// Whether a capital that isn't the end of a word is there, with the mark next.
fn is_marked_capital(line: [Char], at: Int, mark: Char) -> Bool {
  line.get(at + 1) == mark
    and line.get(at) is some(letter)
    and unicode.is_upper(letter)
    and not (line.get(at - 1) is some(c) and (unicode.is_letter(c) or c is '-' | '\'' | '’'))
}
