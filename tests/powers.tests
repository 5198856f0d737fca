import matrixlit { Limits }
import ./helpers { refusal_of, value_of }

expect value_of("[2^10 2^-2 (-2/3)^3 (-2)^-3 0^0 5^2.0]") == "1x6 [[1024, 1/4, -8/27, -1/8, 1, 25]]"
expect value_of("[(1:3).^2; 2.^(1:3)]") == "2x3 [[1, 4, 9], [2, 4, 8]]"

test "powers and transposes go from left to right, before signs" {
  expect value_of("[-2^2 2^3^2 2^-1^2 2^-1*4 2 ^ -1 -1]") == "1x6 [[-4, 64, 1/4, 2, 1/2, -1]]"
  expect value_of(each("[2 3].^2'", "[2 3]'.^2")) == "2x1 [[4], [9]]"
}

expect refusal_of("2^0.5") == "<2^0.5> an exponent has to be a whole number"
expect refusal_of("0^-1") == "<0^-1> this divides by zero"

expect refusal_of("[1 2; 3 4]^2")
  == "<[1 2; 3 4]^2> the 2x2 block at line 1, column 1 has to be a single number"

expect refusal_of("[1; 2]^2")
  == "<[1; 2]^2> the 2x1 block at line 1, column 1 has to be a single number"

expect refusal_of("2^[1 2]")
  == "<2^[1 2]> the 1x2 block at line 1, column 3 has to be a single number"

test "a power is refused only if its value is too long" {
  expect value_of("[2^7 3^-5]", Limits { max_number_bits: 8 }) == "1x2 [[128, 1/243]]"
  expect value_of("[0^1e99 1^-1e99 (-1)^(1e99+1)]") == "1x3 [[0, 1, -1]]"
  expect refusal_of("9^1e99")
    == "<9^1e99> a number here is too long to keep exact (max_number_bits is 4096)"
}
