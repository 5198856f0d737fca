import matrixlit { Limits, Matrix, Number, ParseError, Shape, parse }
import tasks
import ./helpers { refusal_of, value_of }

expect refusal_of("1:11", Limits { max_work: 10 })
  == "<1:11> this takes too much work (max_work is 10)"

// 1e19 has 64 bits and counts as 1, while 1e20 counts as 2.
test "a text is accepted with just the work that it takes, and refused with less" {
  (text, work) = each(
    ("1e19", 1),
    ("1e20", 2),
    // After the numbers that were typed come the new rows, and then the new numbers.
    ("[1 2]'", 2 + 2 + 2),
    ("-[1 2]", 2 + 1 + 2),
    ("[1; 2]+1", 3 + 2 + 2),
    // A matrix with no rows counts its columns.
    ("-(1:0)'", 2 + 1 + 1),
    ("-zeros(0,5)", 2 + 5 + 5),
    // But not if it's the answer of an operator between two values.
    ("zeros(0,5)+1", 2 + 5 + 1),
    ("zeros(0,2)*ones(2,5)", 2 + 2 + 2 + 2 + 10),
    // A calculation counts as the longest of its operands and its answer.
    ("1e20-1e20", 4 + 1 + 2),
    ("1e19*1e19", 2 + 1 + 2),
    // Each element of a product takes a zero, a multiplication and an addition.
    ("[1; 2]*[3 4]", 4 + 2 + 4 * 3),
    // A power also takes a step for each bit of its exponent.
    ("2^5", 2 + 1 + 1 + 3),
    // Each of a range's numbers counts as the longer of its start and its step.
    ("0:1e20:2e20", 5 + 3 * 2),
    ("1e20:1e20", 4 + 2),
    // A part counts its indexes, its rows and its numbers, and not the rest of the matrix.
    ("C(1)", 1 + 1 + 1),
    ("C(:, [3 3])", 2 + 2 + 2 * 1 + 2 * 2),
    ("C(:, [])", 2),
    ("C(end, 1)", 2 + 1 + 1 + 1),
    // So does filler, after its sizes.
    ("eye(2, 3)", 2 + 2 + 6),
    ("ones(5, 0)", 2 + 5),
    ("ones(0, 5)", 2 + 5),
    ("size(7)", 1 + 1 + 2),
    ("size(7, 1)", 2 + 1 + 1),
    ("C([], :)", 3),
  )

  names: Map<Text, Matrix> = Map.of_pairs([("C", parse("[1 2 3; 4 5 1e20]"))])
  expect parse(text, names, Limits { max_work: work }) succeeds
  expect parse(text, names, Limits { max_work: work - 1 }) fails ParseError {
    problem: :too_much_work(_),
    ..,
  }
}

expect value_of("zeros(0,2)*ones(2,5)", Limits { max_work: 18 }) == "0x5 []"

// 1e30 has 100 bits, and each unit of work pays for 64.
test "a typed number that's over both limits is refused for the tighter" {
  too_long = "<1e30> a number here is too long to keep exact"
  expect refusal_of("1e30", Limits { max_work: 1, max_number_bits: 65 })
    == "<1e30> this takes too much work (max_work is 1)"
  expect refusal_of("1e30", Limits { max_work: 1, max_number_bits: 64 })
    == "{too_long} (max_number_bits is 64)"
  expect refusal_of("1e30", Limits { max_work: 2, max_number_bits: 99 })
    == "{too_long} (max_number_bits is 99)"
  expect parse("1e30", limits: Limits { max_work: 2, max_number_bits: 100 }).literal() == "[1e30]"
}

expect Limits {} == Limits { max_elements: 100_000, max_number_bits: 4_096, max_work: 1_000_000 }

test "steps that are each within the size limit can't add up without bound" {
  names: Map<Text, Matrix> = Map.of_pairs([("R", parse("1:100"))])
  text = each(
    "[{"1:100 ".repeat(11)}]",
    "[{"R ".repeat(11)}]",
    "[{"1e999 ".repeat(20)}]",
    "R{"'".repeat(10)}",
    "R{"+1".repeat(10)}",
    "{"-(".repeat(10)}R{")".repeat(10)}",
    "R'*R",
    "R+1e999",
    "1e999:1e999+99",
    "1^1e999",
    // These have rows to make or zeros to fill in, but nothing to calculate.
    "R'*(1:0){"+1".repeat(10)}",
    "R'*(1:0)*((1:0)'*R)",
  )

  _ = parse(text, names)
  expect parse(text, names, Limits { max_work: 1_000 }) fails ParseError {
    problem: :too_much_work(1_000),
    ..,
  }
}

test "the default limits leave room to work on the largest matrix" {
  expect parse("[-(1:1e5)/3 + 1]'").shape() == Shape { rows: 100_000, columns: 1 }
}

const no_limit: Size = Size.largest()

// Names a matrix E that has no rows, and 2^doublings columns.
fn wide_and_empty(doublings: Int) -> Map<Text, Matrix> {
  var names: Map<Text, Matrix> = Map.of_pairs([("E", parse("(1:0)'"))])
  for _ in 0..doublings {
    names["E"] = parse("[E E]", names, Limits { max_elements: no_limit, max_work: no_limit })
  }

  names
}

// These are made with no limits, so they're constants, whose text `--thorough` doesn't damage.
const wide: Map<Text, Matrix> = wide_and_empty(45)
const widest: Map<Text, Matrix> = wide_and_empty(56)

test "a matrix with no rows can't get wider than any width can be" {
  limits = Limits { max_elements: no_limit, max_work: each(1_000, no_limit) }
  expect parse("[E E]", widest, limits) fails ParseError { problem: :too_much_work(_), .. }
}

test "nor can its transpose use up the memory" {
  expect parse("E'", wide, Limits { max_elements: no_limit }) fails ParseError {
    problem: :too_much_work(_),
    ..,
  }
}

test "a typed number isn't worked out if there's too little work left to pay for it" {
  limits = Limits { max_number_bits: no_limit, max_work: 1_000 }
  expect parse(each("1e999999999", "1e-999999999"), limits: limits) fails ParseError {
    problem: :too_much_work(_),
    ..,
  }
}

// L is a long row, and E is wide and empty.
const costly_operands: List<Text> = [
  "L", "E", "9", "1e99", "1e999999999", "0.3e-999999999", "(1:1e12)", "(1:300)", "(1:300)'",
]

test "max_work alone keeps parts and filler small" {
  var names = wide
  names["L"] = Matrix.from_row(List.filled(200_000, Number.from_int(1)))
  names["N"] = parse("1e99999", limits: Limits { max_number_bits: no_limit })
  limits = Limits { max_elements: no_limit, max_number_bits: no_limit, max_work: 2_000 }

  text = each(
    "L(:)",
    "L(:, :)",
    "L([], :)",
    "E(:, :)'",
    "N(1)",
    "N(ones(1, 30), ones(1, 30))",
    "zeros(1e6)",
    "ones(1, 1e15)",
    "eye(1e15, 0)",
    "eye(0, 1e15)'",
  )
  expect tasks.isolated(limits: tasks.Limits { memory: 2 << 20 }, () => {
    expect parse(text, names, limits) fails ParseError { problem: :too_much_work(_), .. }
  }) succeeds
}

test "the widest matrix can be indexed within the default limits" {
  expect parse(each("E(:)", "E(:, end)"), widest).shape() == Shape { rows: 0, columns: 1 }
}

test "max_work alone keeps the memory of a call small, whatever is asked for" {
  var names = wide
  names["L"] = Matrix.from_row(List.filled(200_000, Number.from_int(1)))
  limits = Limits { max_elements: no_limit, max_number_bits: no_limit, max_work: 1_000 }

  operator = each(" ", ";", ":", "+", "*", "/", "^", ".*", "./", ".^", "'*-")
  for left in costly_operands {
    for right in costly_operands {
      text = "[{left}{operator}{right}]"
      expect tasks.isolated(limits: tasks.Limits { memory: 2 << 20 }, () => {
        _ = parse(text, names, limits) catch ParseError(_) {}
      }) succeeds
    }
  }
}
