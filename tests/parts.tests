import matrixlit { Limits, Matrix, Number, ParseError, Shape, parse }
import tasks
import ./helpers { named_refusal, named_value, refusal_of, sample_names, value_of }

test "two indexes give a row and a column for each position, in order, with repeats" {
  expect named_value("A(p, [end 1 1])") == "2x3 [[6, 4, 4], [3, 1, 1]]"
  expect named_value("A(:, end:-1:2)'") == "2x2 [[3, 6], [2, 5]]"
  expect named_value("[A(2,:); v(1:3)]") == "2x3 [[4, 5, 6], [10, 20, 30]]"
  expect named_value("A(:, :)") == named_value("A")
}

test "an empty index keeps the other dimension" {
  empty = each("[]", "1:0", "(1:0)'")
  expect named_value("A(:, {empty})") == "2x0 [[], []]"
  expect named_value("A({empty}, :)") == "0x3 []"
}

test "one index counts down each column in turn" {
  expect named_value("A(:)'") == "1x6 [[1, 4, 2, 5, 3, 6]]"
  expect named_value("A([2 3])") == "1x2 [[4, 2]]"
  expect named_value("A([2; 3])") == "2x1 [[4], [2]]"
  expect named_value("v(4/2)") == "1x1 [[20]]"
}

test "a row or a column gives one like itself, except for : and []" {
  expect named_value("v(p)") == "1x2 [[20, 10]]"
  expect named_value("p([1 1 2])") == "3x1 [[2], [2], [1]]"
  expect named_value("p(1:0)") == "0x1 []"
  expect named_value("v(:)") == "4x1 [[10], [20], [30], [40]]"
  expect named_value(each("v([])", "p([])", "A([])")) == "0x0 []"
}

test "end is the last position for the innermost index" {
  expect named_value("[A(end, 1) A(1, end) A(end)]") == "1x3 [[4, 3, 6]]"
  expect named_value("A(end, v(end)/20)") == "1x1 [[5]]"
  expect named_value("v([p(end) end -(1 - end)])") == "1x3 [[10, 40, 30]]"
  expect named_value("v(end(1))") == "1x1 [[40]]"
}

test "outside an index, end is an ordinary name" {
  expect named_refusal(each("end", "[v(end) end]", "end(1)")) == "<end> there's no matrix named end"

  var names = sample_names
  names["end"] = parse("1")
  expect value_of("[end v(end)]", names: names) == "1x2 [[1, 40]]"
  names["end"] = parse("[7 8]")
  expect value_of("[end(end) v(end(1)) end]", names: names) == "1x4 [[8, 40, 7, 8]]"
}

test "a part is one value, tighter than any operator" {
  expect named_value("[v(2) -v(1)]") == "1x2 [[20, -10]]"
  expect named_value("[v(2 -1)]") == "1x1 [[10]]"
  expect named_value("-p(1)^2") == "1x1 [[-4]]"
  expect named_value("2^p(1)") == "1x1 [[4]]"
}

test "the ( has to touch the name only directly inside brackets" {
  space = each(" ", "\t", "...\n")
  expect named_value("[v{space}(2)]") == "1x5 [[10, 20, 30, 40, 2]]"
  expect named_value(each("v{space}(2)", "[(v{space}(2))]", "[v(p{space}(1))]")) == "1x1 [[20]]"
}

test "the first position that's fractional or outside the matrix is refused" {
  expect named_refusal(each("A(3, 1)", "A(3, [])", "v(A(3, 1))"))
    == "<3> this index has position 3, which a 2x3 matrix doesn't have"
  expect named_refusal("A([], 4)")
    == "<4> this index has position 4, which a 2x3 matrix doesn't have"
  expect named_refusal("v(0)") == "<0> this index has position 0, which a 1x4 matrix doesn't have"
  expect named_refusal("v([1 1.5 9])")
    == "<[1 1.5 9]> this index has position 3/2, which a 1x4 matrix doesn't have"
  expect named_refusal("v(2^64 + 1)")
    == "<2^64 + 1> this index has position 18446744073709551617, which a 1x4 matrix doesn't have"
}

test "an index of another shape is refused for that, whatever its positions" {
  (index, shape) = each(("[1 2; 3 4]", "2x2"), ("[0 9; 9 9]", "2x2"), ("A(:, [])", "2x0"))
  expect named_refusal("v({index})") == "<{index}> an index is a row, a column or [], not {shape}"
}

test "the number of arguments is checked first, and then each in turn" {
  expect named_refusal(each("A(1,1,1)", "(A(1,1,1))"))
    == "<A(1,1,1)> a name takes only one or two arguments"
  expect named_refusal("A(9,1/0,1)") == "<A(9,1/0,1)> a name takes only one or two arguments"
  expect named_refusal("A(9, 1/0)").starts_with("<9> ")
  expect named_refusal("A(1/0, 9)").starts_with("<1/0> ")
}

test "the part is held to the size limit, and the matrix isn't" {
  limits = Limits { max_elements: 2 }
  expect named_value("v(2:3)", limits) == "1x2 [[20, 30]]"
  expect named_refusal("v", limits) == "<v> a 1x4 matrix is too large (max_elements is 2)"
  expect named_refusal("v(:)", limits) == "<v(:)> a 4x1 matrix is too large (max_elements is 2)"
  expect named_refusal("v([], :)", limits)
    == "<v([], :)> a 0x4 matrix is too large (max_elements is 2)"
}

test "the part is held to the limit on numbers, and the matrix isn't" {
  limits = Limits { max_number_bits: 5 }
  expect named_value("v(3)", limits) == "1x1 [[30]]"
  expect named_refusal("v(4)", limits)
    == "<v(4)> a number here is too long to keep exact (max_number_bits is 5)"
}

test "end isn't held to the limit on numbers, though the same position is if it's typed" {
  names: Map<Text, Matrix> = Map.of_pairs([("w", parse("[3 1 4 2]"))])
  limits = Limits { max_number_bits: 2 }
  expect value_of("w(end)", limits, names) == "1x1 [[2]]"
  expect refusal_of("w(4)", limits, names)
    == "<4> a number here is too long to keep exact (max_number_bits is 2)"
}

test "a huge matrix isn't copied to be indexed, nor to be refused" {
  row = Matrix.from_row(List.filled(200_000, Number.from_int(1)))
  names: Map<Text, Matrix> = Map.of_pairs([("L", row)])
  expect tasks.isolated(limits: tasks.Limits { memory: 1 << 20 }, () => {
    expect parse("L(L(end), L(end, 7))", names, Limits { max_work: 20 }).to_number()
      == Number.from_int(1)
    expect parse(each("L(:)", "L(:, :)"), names) fails ParseError {
      problem: :too_many_elements(_, _),
      ..,
    }
  }) succeeds
}
