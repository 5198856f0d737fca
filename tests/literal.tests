import matrixlit { Limits, Matrix, ParseError, parse }
import ./helpers { literal_of, sample_names }

expect literal_of("[1, -2; 3, 4]") == "[1 -2; 3 4]"
expect literal_of("[1 - 2]") == "[-1]"
expect literal_of("7") == "[7]"
expect literal_of("(1:3)'") == "[1; 2; 3]"

expect literal_of("[2.2e-6 0.1]") == "[2.2e-6 0.1]"
expect literal_of("0:0.25:1") == "[0 0.25 0.5 0.75 1]"
expect literal_of("[.5 2. 1.50 +3 -0 1e3 6/4 -1/8 007]") == "[0.5 2 1.5 3 0 1000 1.5 -0.125 7]"

expect literal_of("[0.0001 0.00009 -0.000012345 1E-300]") == "[0.0001 9e-5 -1.2345e-5 1e-300]"

expect literal_of("[999999999 1000000000; 47e+8 -1234567890.5]")
  == "[999999999 1e9; 4.7e9 -1.2345678905e9]"

// These would cross a bound if they were rounded.
expect literal_of("[1e-4-1e-25 1e9-1e-12]") == "[9.99999999999999999999e-5 999999999.999999999999]"

expect literal_of("[]") == "[]"
expect literal_of("zeros(0)") == "[]"
expect literal_of("1:0") == "zeros(1,0)"
expect literal_of("ones(0,3)") == "zeros(0,3)"

test "a number still prints by itself as a fraction" {
  matrix = parse("[A/10; zeros(1,2) -1]", sample_names)
  expect matrix.literal() == "[0.1 0.2 0.3; 0.4 0.5 0.6; 0 0 -1]"
  expect "{matrix.at(0, 0)}" == "1/10"
}

// A decimal that never ends isn't rounded, and one that ends is written in full.
expect literal_of("[1/3 -4/6; 0.1/7 3/3]") == "[1/3 -2/3; 1/70 1]"
expect literal_of("[1e-12/3 -1e12/7]") == "[1/3e12 -1e12/7]"
expect literal_of("2^-40") == "[9.094947017729282379150390625e-13]"

test "equal matrices have the same literal, however they were typed" {
  text = each("[0,.5,1]", "0:1/2:1", "[-0 50e-2 1.00]", "[0; 3; 6]'/6", "(A(1,:) - 1)*2^-1")
  expect literal_of(text) == "[0 0.5 1]"
}

// This is made with no limits, so it's a constant, whose text `--thorough` doesn't damage.
const wide: Matrix = parse("ones(0,1000000000)", limits: Limits {
  max_elements: Size.largest(),
  max_work: Size.largest(),
})

// The sizes of filler are written as other numbers are.
expect wide.literal() == "zeros(0,1e9)"

test "a caller's own zeros can't turn an empty matrix into another" {
  names: Map<Text, Matrix> = Map.of_pairs([("zeros", parse("ones(3)"))])
  expect parse(literal_of(each("ones(0,3)", "ones(3,0)")), names) fails ParseError {
    problem: :no_such_position(_, _),
    ..,
  }
}

test "the default limits read back the largest matrix of short numbers" {
  matrix = parse("-(1:1e5)'/3")
  expect parse(matrix.literal()) == matrix
}

test "a literal's signs cost work as any others do, so it can take more than its matrix did" {
  limits = Limits { max_work: 1_000 }
  literal = parse("ones(100,1)*-1e100", limits: limits).literal()
  expect parse(literal, limits: limits) fails ParseError { problem: :too_much_work(_), .. }
}
