import matrixlit { Limits }
import ./helpers { refusal_of, value_of }

expect value_of("[0.1 + 0.2 1/3*3 1e30 + 1 - 1e30]") == "1x3 [[3/10, 1, 1]]"
expect value_of("[1+2*3 (1+2)*3 8-4-2 8/4/2]") == "1x4 [[7, 9, 2, 1]]"

expect value_of("[1 2; 3 4] - [4 3; 2 1]") == "2x2 [[-3, -1], [1, 3]]"
expect value_of("[10 - [1 2]; [1 2] - 10; 2*[1 2]/3]") == "3x2 [[9, 8], [-9, -8], [2/3, 4/3]]"
expect value_of("[[1 2] .* [3 4]; 1./[2 4]]") == "2x2 [[3, 8], [1/2, 1/4]]"
expect value_of("[1 2; 3 4] * [5 6 7; 8 9 10]") == "2x3 [[21, 24, 27], [47, 54, 61]]"
expect value_of(each("[1 2]*3", "3*[1 2]", "[1 2].*3", "3.*[1 2]")) == "1x2 [[3, 6]]"
expect value_of(each("[1; 2]*3", "3*[1; 2]")) == "2x1 [[3], [6]]"
expect value_of("[] + 1") == "0x0 []"

expect refusal_of("[1 + 2/(3-3)*4]") == "<2/(3-3)> this divides by zero"

test "/ and ^ take only a single number on their right" {
  (right, shape) = each(("[2 4]", "1x2"), ("[2; 4]", "2x1"), ("[]", "0x0"), ("(1:0)", "1x0"))
  text = "1{each("/", "^")}{right}"
  expect refusal_of(text)
    == "<{text}> the {shape} block at line 1, column 3 has to be a single number"
}

test "operands aren't stretched to fit" {
  expect refusal_of("[1 2] + 1 + [3; 4] + 5")
    == "<[1 2] + 1 + [3; 4]> this operator can't combine "
      + "the 1x2 block at line 1, column 1 with the 2x1 block at line 1, column 13"

  expect refusal_of("[1 2] * [3 4]")
    == "<[1 2] * [3 4]> this operator can't combine "
      + "the 1x2 block at line 1, column 1 with the 1x2 block at line 1, column 9"
}

expect refusal_of("[1 1e9999]")
  == "<1e9999> a number here is too long to keep exact (max_number_bits is 4096)"

test "a result that outgrows a limit is refused, and not rounded" {
  expect refusal_of("1/16/16", Limits { max_number_bits: 8 })
    == "<1/16/16> a number here is too long to keep exact (max_number_bits is 8)"

  expect refusal_of("[1; 2] * [3 4]", Limits { max_elements: 3 })
    == "<[1; 2] * [3 4]> a 2x2 matrix is too large (max_elements is 3)"
}

test "every operator keeps to the limit on numbers" {
  limits = Limits { max_number_bits: 8 }
  expect value_of("[128+127 -128-127 15*17]", limits) == "1x3 [[255, -255, 255]]"

  text = each("128+128", "1/16+1/17", "-128-128", "16*16", "16.*16", "1/16./16", "[128 128]*[1; 1]")
  expect refusal_of(text, limits)
    == "<{text}> a number here is too long to keep exact (max_number_bits is 8)"
}

test "a product is checked against the size limit before it's built" {
  // The final result would fit, and with so little work allowed, building the first would fail.
  limits = Limits { max_elements: 3, max_work: each(4, 1_000) }
  expect refusal_of("[1; 2]*[3 4]*[5; 6]", limits)
    == "<[1; 2]*[3 4]> a 2x2 matrix is too large (max_elements is 3)"
}

test "long runs of operators don't use up the stack" {
  expect value_of("0{"+1".repeat(50_000)}") == "1x1 [[50000]]"
  expect value_of("{"-".repeat(50_001)}1") == "1x1 [[-1]]"
}
