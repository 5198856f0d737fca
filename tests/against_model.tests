// Compares `parse` with the plain model: the same elements, or the same reason and the same blocks.

import matrixlit { Block, Limits, Matrix, Problem, Span, parse }
import sim { one_of }
import ./helpers { sample_names, sample_rows }
import ./models/fraction { whole }
import ./models/reader { model_outcome }
import ./models/values { Grid, Rules }

const roomy = Rules { max_elements: 40, max_bits: 200 }
const tight = Rules { max_elements: 4, max_bits: 6 }

// No two elements are equal, and the last is too long for the tight rules.
const elements: List<Int> = [2, 1, -3, 4, 5, 6, 7, 8, 99]

// Each of `others` is a name, and the height and width of its matrix.
fn compare(texts: [Text], rules: Rules, others: List<(Text, Int, Int)> = []) {
  var names = sample_names
  var grids = Map.of(sample_rows, ((name, rows)) => {
    cells = rows.flat_map(row => row.map(cell => whole(cell)))
    (name, Grid { height: rows.size, width: rows[0].size, cells })
  })

  for (name, height, width) in others {
    cells = elements[..height * width]
    rows = List.filled_by(height, row => "{cells[row * width..(row + 1) * width]}")
    names[name] =
      parse(if cells.is_empty() { "ones({height}, {width})" } else { "[{rows.join(";")}]" })
    grids[name] = Grid { height, width, cells: cells.map(cell => whole(cell)) }
  }

  for text in texts {
    expect (text, outcome(text, names, rules)) == (text, model_outcome(text, grids, rules))
  }
}

fn outcome(text: Str, names: Map<Text, Matrix>, rules: Rules) -> Text {
  limits = Limits { max_elements: rules.max_elements, max_number_bits: rules.max_bits }
  matrix = parse(text, names, limits) catch error {
    expect (error.spans() + [error.span]).all(span => has_its_place(span, text))
    return reason(error.problem, error.span)
  }

  "{matrix.shape()} {matrix.rows}"
}

fn has_its_place(span: Span, text: Str) -> Bool {
  lines = text[..span.start].split('\n').list()
  span.line == lines.size and span.column == lines[lines.size - 1].size + 1
}

// Words a problem as the model does.
fn reason(problem: Problem, span: Span) -> Text {
  at = "{span.start}..{span.end}"
  match problem {
    :blocks_disagree(direction, first, second) =>
      "blocks_disagree {direction.name} {place(first)} {place(second)}"
    :operands_disagree(left, right) => "operands_disagree {place(left)} {place(right)}"
    :not_a_scalar(block) => "not_a_scalar {place(block)}"
    :too_many_elements(shape, _) => "too_many_elements {shape}"
    :filler_too_large(rows, columns, _) => "too_many_elements {rows}x{columns}"
    :unknown_name(_) => "unknown_name"
    :no_such_position(position, shape) => "no_such_position {at} {position} {shape}"
    :not_an_index(shape) => "not_an_index {at} {shape}"
    :bad_argument(_) => "bad_argument {at}"
    :too_many_arguments => "too_many_arguments {at}"
    :division_by_zero => "division_by_zero"
    :fractional_exponent => "fractional_exponent"
    :zero_step => "zero_step"
    :range_too_long(_, _) => "range_too_long"
    :number_too_long(_) => "number_too_long"
    :too_many_colons
      | :unexpected_character
      | :text_after_continuation
      | :rows_left_out
      | :rows_need_brackets
      | :expected(_)
      | :unclosed => "malformed"
    :nested_too_deeply(_) | :too_much_work(_) => "{problem}"
  }
}

fn place(block: Block) -> Text { "{block.span.start}..{block.span.end} {block.shape}" }

const operators: List<Text> = ["+", "-", "*", "/", "^", ".*", "./", ".^", ":"]

// One of every shape up to 2x2, and some longer ones.
const operands: List<Text> = [
  "0", "3", "(-2)", "0.5", "[]", "(1:0)", "(1:0)'", "[2 -3]", "[2; -3]", "[0 1/2]", "S", "S'",
  "v_1", "v_1'", "[v_1; 1:3]", "[v_1; 1:3]'", "([1; 2]*(1:0))", "([1; 2]*(1:0))'",
]

test "every operator and join agrees with the model, on every pair of shapes" {
  between = each(operators + [" ", ";"])
  texts = operands.flat_map(left => operands.map(right => "[{left}{between}{right}]"))
  compare(texts, each(roomy, tight))
}

test "every pair of operators has the model's precedence, with every spacing" {
  first = each(operators)
  for second in operators {
    for (before, after) in [("", ""), (" ", ""), ("", " "), (" ", " ")] {
      rest = ["3", "-3", "[1 3]'"].map(last => "{first}2{before}{second}{after}{last}")
      compare(rest.flat_map(tail => ["[7{tail}]", "-7{tail}"]), roomy)
    }
  }
}

test "powers agree with repeated multiplication" (top: i8, bottom: u8, exponent: i8) {
  compare(["({top}/{bottom})^{exponent}", "[{top} {bottom}].^({exponent}/2)"], Rules {
    ..roomy,
    max_bits: 600,
  })
}

const arguments: List<Text> = [
  ":", "0", "1", "2", "3", "-1", "3/2", "1e30", "end", "end+1", "[]", "1:0", "(1:0)'", "[2 1]",
  "[1; 1; 2]", "end:-1:1", "[1 4 0.5]", "ones(2)", "ones(0, 2)", "1/0",
]

// Calls `name` with each argument, and with each pair.
fn calls_of(name: Str) -> List<Text> {
  lists = arguments + arguments.flat_map(first => arguments.map(second => "{first}, {second}"))
  lists.map(list => "{name}({list})")
}

test "parts agree with the model, for every small shape and pair of indexes" {
  compare(calls_of("M"), each(roomy, tight), [("M", each(0..=3), each(0..=3))])
}

test "so do filler and size, whether or not the caller has those names" {
  name = each("zeros", "ones", "eye", "size", "end")
  compare(calls_of(name), each(roomy, tight), if each(true, false) { [(name, 2, 3)] } else { [] })
}

const fragments: List<Text> = [
  "1", "0", "2.", ".5", "e", "S", "[1;2]", "[]", " ", "\t", "+", "-", "*", "/", "^", ".", "'", ":",
  ",", ";", "\n", "\r\n", "...\n", "...", "[", "]", "(", ")",
]

test "any three fragments agree with the model" {
  first = each(fragments)
  runs = fragments.flat_map(second => fragments.map(third => "{first}{second}{third}"))
  compare(runs.map(run => "[3{run}]"), roomy)
}

const line_endings: List<Text> = [
  "\n", "\r\n", " \n\n\t", "...\n", " ... \r\n ", " ...\n\n", "\n...\n", "\r\n \t...\t \r\n",
  "...\n...\n", "\n ...",
]

test "lines agree with the model, whatever ends one and starts the next, in any enclosure" {
  around = each("~", "[~]", "(~)", "S(~)", "[(~)]", "([~])", "[1]*~", "(1):~", "\n~\n")
  ending = each(line_endings)
  aboves = ["", "3", "3.", "S", "S'", "[3]", "(3)", "S(3)", "3*", "3-", "3:", "3^", "3,", "3;"]
  belows = ["", "2", "-2", "+2", "- 2", "--2", "-", "*2", ":2", "'", "(1)", "-[2]", "2-1"]
  texts = aboves.flat_map(above => belows.map(below => "{above}{ending}{below}"))
  compare(texts.map(text => around.replace("~", text)), roomy)
}

const call_fragments: List<Text> = [
  "1", "end", "S", "eye", "(1)", " ", "-", "'", ":", ",", ";", "\n", "...\n", "[", "]", "(", ")",
]

test "so do any three fragments in and around a name's arguments" {
  first = each(call_fragments)
  runs = call_fragments.flat_map(second => call_fragments.map(third => "{first}{second}{third}"))
  compare(runs.flat_map(run => ["S{run}", "[S{run}]", "[S({run})]"]), roomy)
}

test "generated calls agree with the model, whole or damaged" (is_tight: Bool) {
  var texts = List<Text>()
  for _ in 0..10 {
    text = "[{call(2)}{one_of(["", " {call(1)}", "; {call(1)}", "{one_of(operators)}{call(1)}"])}]"
    at = Sim.below(text.size)
    texts.extend([text, "{text[..at]}{one_of(call_fragments)}{text[at + Sim.below(2)..]}"])
  }

  other = (one_of(["M", "M", "end", "ones", "size"]), Sim.below(4), Sim.below(4))
  compare(texts, if is_tight { tight } else { roomy }, [("M", 3, 2), other])
}

fn call(depth: Int) -> Text {
  name = one_of(["S", "S", "M", "M", "v_1", "zeros", "ones", "eye", "size", "end"])
  count = if Sim.below(20) == 0 { 3 } else { 1 + Sim.below(2) }
  "{name}({List.filled_by(count, _ => "{space()}{argument(depth)}{space()}").join(",")})"
}

fn argument(depth: Int) -> Text {
  match if depth == 0 { 0 } else { Sim.below(10) } {
    0..=4 => one_of(["1", "2", "end", ":", "[2 1]", "[1; 1]", "1:end"])
    5 => one_of(arguments)
    6 => expression(depth - 1)
    7 => "[{argument(depth - 1)}{one_of([" ", ";"])}{argument(depth - 1)}]"
    else => call(depth - 1)
  }
}

test "generated texts agree with the model, whole or damaged" (is_tight: Bool) {
  var texts = List<Text>()
  for _ in 0..20 {
    text = if Sim.below(4) == 0 { expression(2) } else { brackets(2) }
    at = Sim.below(text.size)
    texts.extend([text, "{text[..at]}{one_of(fragments)}{text[at + Sim.below(2)..]}"])
  }

  compare(texts, if is_tight { tight } else { roomy })
}

fn brackets(depth: Int) -> Text {
  width = 1 + Sim.below(3)
  rows = List.filled_by(1 + Sim.below(2), _ => {
    List.filled_by(width, _ => expression(depth)).join(one_of([" ", " ", ",", " , ", "...\r\n"]))
  })

  "[{space()}{rows.join(one_of([";", " ; ", "\n", "\r\n", ",;\n"]))}{space()}]"
}

fn expression(depth: Int) -> Text {
  if depth == 0 {
    return one_of(["1", "2", "3", "7", "0.5", "2.", "15e-1", "1E+1"])
  }

  match Sim.below(12) {
    0 | 1 | 2 => expression(0)
    3 => "{one_of(["-", "+", "--"])}{space()}{expression(depth - 1)}"
    4 => "({space()}{expression(depth - 1)}{one_of(["", " ", "\n"])})"
    5 => "{expression(depth - 1)}{space()}{one_of(["'", ".'"])}"
    6 => brackets(depth - 1)
    7 => one_of(operands)
    else => "{expression(depth - 1)}{space()}{one_of(operators)}{space()}{expression(depth - 1)}"
  }
}

fn space() -> Text { one_of(["", "", "", "", " ", " ", "\t", " ... \n"]) }
