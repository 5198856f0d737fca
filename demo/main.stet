// A small calculator. Each argument is a text to parse, or NAME=TEXT to name it for the later ones.
// With no arguments, it runs some examples.

import matrixlit { Matrix }

const examples: List<Text> = ["A = [1 -2; 3 4]", "[1 - 2]", "[A A'; 0:0.1:0.3]", "[A; 1:3]"]

fn main() -> u8 {
  arguments = Env.args().map(argument => "{argument}")
  var names = Map<Text, Matrix>()
  for entry in if arguments.is_empty() { examples } else { arguments } {
    (before, after) = entry.cut('=')
    name = if after is none { "ans" } else { before.trim() }
    if not is_name(name) {
      Console.print("only a name can be given a value")
      return 1
    }

    text = (after else before).trim()
    matrix = matrixlit.parse(text, names) catch error {
      Console.print("{error}\n{error.underline(text)}")
      return 1
    }

    Console.print("{name} is {matrix.shape()}")
    for row in matrix.rows {
      Console.print(row.map(number => " {number}".pad_start(6)).join(""))
    }

    names[name] = matrix
  }

  0
}

// Asks the package, which refuses any name as unknown when it's given no matrices.
fn is_name(text: Str) -> Bool {
  _ = matrixlit.parse(text) catch error { return error.problem == :unknown_name(text) }
  false
}
