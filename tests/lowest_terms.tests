// Lowest terms are only proved if the library's gcd is right, so this checks it against Euclid's.

import big { Integer, Nat }
import matrixlit { Number }
import ./models/fraction { fraction }

type Limbs = List<u64> where it.size <= 12

fn check(top: Integer, bottom: Integer) {
  number = Number.fraction(top, bottom) else {
    expect bottom.is_zero()
    return
  }

  expected = fraction(top, bottom)
  expect number.numerator == expected.top and number.denominator == expected.bottom
}

test "long fractions are reduced" (top: Limbs, bottom: Limbs, factor: Limbs, signs: [Bool; 2]) {
  common = Nat.from_limbs(factor)
  check(
    Integer.from_sign_and_magnitude(signs[0], Nat.from_limbs(top).mul(common)),
    Integer.from_sign_and_magnitude(signs[1], Nat.from_limbs(bottom).mul(common)),
  )
}

test "so are those at the default limit of 4,096 bits" {
  common = Integer.from_int(each(1, 6, 7)).pow(700)
  check(
    Integer.from_int(3).pow(1300).add_int(2).mul(common),
    Integer.from_int(10).pow(600).mul(common),
  )
}
