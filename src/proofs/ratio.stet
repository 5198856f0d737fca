// Why equal fractions reduce to the same Ratio.

part of ratio

pub proof fn gcd_divides(first: Int, second: Int) {
  decreases second.abs()
  require first != 0 or second != 0

  spec common = gcd(first, second)
  claim first / common * common == first and second / common * common == second

  if second != 0 {
    rest = first.abs() % second.abs()
    gcd_divides(second.abs(), rest)
    times = first.abs() / second.abs() * (second.abs() / common) + rest / common
    prove first.abs() == times * common
    divides_exactly(first, common, if first < 0 { -times } else { times })
    divides_exactly(
      second,
      common,
      if second < 0 { -(second.abs() / common) } else { second.abs() / common },
    )
  }
}

pub proof fn divides_exactly(value: Int, divisor: Int, quotient: Int) {
  require divisor != 0, value == quotient * divisor
  claim value / divisor == quotient
}

proof fn gcd_scales(first: Int, second: Int, factor: Int) {
  decreases second
  require first >= 0, second >= 0, factor > 0
  claim gcd(first * factor, second * factor) == gcd(first, second) * factor

  if second > 0 {
    division_is_unique(first * factor, second * factor, first / second, first % second * factor)
    gcd_scales(second, first % second, factor)
  }
}

// Reducing a fraction divides both of its parts by the factor that this returns.
pub spec fn common_factor(top: Int, bottom: Int) -> Int {
  require bottom != 0
  claim result != 0 and (result > 0) == (bottom > 0)
  claim reduced(top, bottom).top * result == top and reduced(top, bottom).bottom * result == bottom

  proof gcd_divides(top, bottom)
  proof unfold reduced(top, bottom)

  if bottom < 0 { -gcd(top, bottom) } else { gcd(top, bottom) }
}

proof fn scaling_changes_nothing(top: Int, bottom: Int, factor: Int) {
  require bottom != 0, factor != 0
  claim reduced(top * factor, bottom * factor) == reduced(top, bottom)

  gcd_scales(top.abs(), bottom.abs(), factor.abs())
  prove (top * factor).abs() == top.abs() * factor.abs()
  prove (bottom * factor).abs() == bottom.abs() * factor.abs()
  prove gcd(top * factor, bottom * factor) == gcd(top, bottom) * factor.abs()
  common = common_factor(top, bottom)
  prove common_factor(top * factor, bottom * factor) == common * factor
  scaled = reduced(top * factor, bottom * factor)
  prove scaled.top * (common * factor) == reduced(top, bottom).top * (common * factor)
  prove scaled.bottom * (common * factor) == reduced(top, bottom).bottom * (common * factor)
}

pub proof fn equal_fractions(top: Int, bottom: Int, other_top: Int, other_bottom: Int) {
  require bottom != 0, other_bottom != 0, top * other_bottom == other_top * bottom
  claim reduced(top, bottom) == reduced(other_top, other_bottom)

  scaling_changes_nothing(top, bottom, other_bottom)
  scaling_changes_nothing(other_top, other_bottom, bottom)
}

pub proof fn dividing_by_gcd_reduces(top: Int, bottom: Int, new_top: Int, new_bottom: Int) {
  require bottom > 0, new_top * gcd(top, bottom) == top, new_bottom * gcd(top, bottom) == bottom
  claim is_reduced(new_top, new_bottom)

  prove top.abs() == new_top.abs() * gcd(top, bottom)

  gcd_scales(new_top.abs(), new_bottom, gcd(top, bottom))
  prove gcd(new_top, new_bottom) * gcd(top, bottom) == gcd(top, bottom)
}

pub proof fn already_reduced(top: Int, bottom: Int) {
  claim if is_reduced(top, bottom) { reduced(top, bottom) == Ratio { top, bottom } }

  unfold reduced(top, bottom)
}
