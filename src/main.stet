import cli
import io
import system
import ./notation
import ./rules { Rules }
import ./voice { Voice }
import ./wording { Speaker }

// Writes the exact words that a proctor says for each math question.
data Options { command: Command }

type Command =
  | say(expression: cli.AnyText)  // print the words for one expression

Options is cli.Cli { command as "COMMAND" }

fn say(text: Str) -> u8 {
  standard = Rules {}
  expr = notation.parse(text, standard.units) catch e {
    return io.report(1, "readaloud: column {e.column}: {system.unquoted_line(e.message)}")
  }

  Console.print(Speaker(Voice.ordinary(standard), [expr]).say(expr))
  0
}

fn main() -> u8 {
  options = cli.read<Options>("readaloud") catch e { return cli.report(e) }
  match options.command {
    :say(expression) => say(expression.text())
  }
}
