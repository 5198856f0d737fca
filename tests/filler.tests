import matrixlit { Limits, Matrix, ParseError, parse }
import tasks
import ./helpers { named_refusal, named_value, text_at, refusal_of, sample_names, value_of }

test "filler joins and calculates as any block does" {
  expect named_value("[A p; zeros(1,3) 1]") == "3x4 [[1, 2, 3, 2], [4, 5, 6, 1], [0, 0, 0, 1]]"
  expect value_of("[zeros(2) eye(2); -eye(2) ones(2)/2]")
    == "4x4 [[0, 0, 1, 0], [0, 0, 0, 1], [-1, 0, 1/2, 1/2], [0, -1, 1/2, 1/2]]"
}

expect value_of(each("eye(2, 3)", "eye([2 3])", "eye(2:3)")) == "2x3 [[1, 0, 0], [0, 1, 0]]"
expect value_of("eye(3, 4/2)") == "3x2 [[1, 0], [0, 1], [0, 0]]"
expect value_of("{each("zeros", "ones", "eye")}(0)") == "0x0 []"
expect value_of("ones(2, 0) * ones(0, 1)") == "2x1 [[0], [0]]"

test "filler that doesn't fit is shown, even if it's empty" {
  (text, blocks) =
    each(("[A; zeros(1,2)]", "A 2x3, zeros(1,2) 1x2"), ("[zeros(0,2); A]", "zeros(0,2) 0x2, A 2x3"))
  expect parse(text, sample_names) fails ParseError {
    problem: :blocks_disagree(:below, first, second),
    ..,
  }
    and "{text_at(text, first.span)} {first.shape}, {text_at(text, second.span)} {second.shape}"
      == blocks
}

expect named_value("[zeros(0,3); A]") == named_value("A")

const not_a_size = "a size has to be a single whole number, 0 or more"

test "an argument that isn't a size is pointed to" {
  size = each("-1", "1/2", ":", "[]", "[1 2]", "[1; 2]", "-1e30")
  expect refusal_of(each("zeros(2, {size})", "eye({size}, 1/0)", "ones(1e30, {size})"))
    == "<{size}> {not_a_size}"
}

test "a lone argument is a size, or a row of two" {
  sizes = each("-1", "1/2", ":", "[]", "1:0", "[1; 2]", "[1 2 3]", "[2 -1]", "[0.5 1]")
  expect refusal_of("ones({sizes})")
    == "<{sizes}> this has to be one size or a row of two, each a whole number, 0 or more"
}

expect refusal_of("eye(-1,1,1)") == "<eye(-1,1,1)> a name takes only one or two arguments"

test "without arguments these are ordinary names, and a caller's matrix wins" {
  expect refusal_of(each("eye", "[eye (2)]")) == "<eye> there's no matrix named eye"
  expect value_of("eye(2)", names: Map.of_pairs([("eye", parse("[7 8]"))])) == "1x1 [[8]]"
}

test "the arguments of filler aren't indexes, so end belongs to the index around them" {
  expect named_value("p(ones(1, end))") == "2x1 [[2], [2]]"
  expect refusal_of("ones(end)") == "<end> there's no matrix named end"
}

test "a part or filler over the size limit is refused before any of it is built" {
  (text, shape) = each(
    ("eye(317)", "317x317"),
    ("ones(0, 100001)", "0x100001"),
    ("zeros(1e30, 0)", "{"1".pad_end(31, '0')}x0"),
    ("zeros(2^32)", "4294967296x4294967296"),
    ("zeros(1, 2^56 + 1)", "1x72057594037927937"),
    ("A(ones(1,400), ones(1,400))", "400x400"),
  )

  expect tasks.isolated(limits: tasks.Limits { memory: 1 << 20 }, () => named_refusal(text))
    == "<{text}> a {shape} matrix is too large (max_elements is 100000)"
}

expect parse("eye(316)").shape().rows == 316
