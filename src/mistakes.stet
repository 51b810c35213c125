// What's wrong with an input file.

// Something that's wrong with the line that is being read.
pub data Invalid { message: Text }

pub data Mistake { line: Int, message: Text }

// A file's mistakes are reported together, so that they can all be mended in one pass.
pub data Mistakes { all: List<Mistake> = [] }

pub fn Mistakes.add(edit self, line: Int, message: Str) { @all.push(Mistake { line, message }) }

pub fn Mistakes.fail_if_any(self) {
  claim fails == not @all.is_empty()

  if not @all.is_empty() {
    fail Mistakes { all: @all.sorted_by(mistake => mistake.line) }
  }
}
