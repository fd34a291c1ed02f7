// A number of weighted staff, as a quote or a school's share shows it.
import big { Nat }
import ./amounts { nat }
import ./pricing { Hundredths }

// It's rounded up, so that a weight just over a whole number doesn't look like that number. Counts
// and costs are worked out from the exact weights.
pub data Weight { rounded_up: Hundredths, is_exact: Bool }

// Rounds `numerator / denominator` up to two places. Returns none if that's too large to hold.
pub fn round_weight(numerator: Nat, denominator: Nat) -> Weight? {
  proved require denominator.value() > 0

  claim (result is not none) == (numerator.value() * 100 <= Int.max_value() * denominator.value())
  claim if result is some(weight) { is_shown(weight, numerator.value(), denominator.value()) }

  exact = numerator.mul(nat(100)).div_rem(denominator) else panic("the denominator is positive")
  is_exact = exact.remainder.is_zero()
  rounded_down = try Int.of(try exact.quotient.to_u64())
  Weight { rounded_up: Hundredths.units(try rounded_down.checked_add(Int(not is_exact))), is_exact }
}

// Whether `weight` is `pieces / whole`, rounded up to two places.
pub spec fn is_shown(weight: Weight, pieces: Int, whole: Int) -> Bool {
  (weight.rounded_up.units - 1) * whole < pieces * 100 <= weight.rounded_up.units * whole
    and weight.is_exact == (pieces * 100 == weight.rounded_up.units * whole)
}

// A weight that's at most some number of people is never too large to round.
pub proof fn weight_fits(numerator: Int, denominator: Int, people: Size) {
  require denominator > 0, numerator <= people * denominator

  claim numerator * 100 <= Int.max_value() * denominator
}

expect round_weight(nat(1), nat(4)) == Weight { rounded_up: 0.25, is_exact: true }
expect round_weight(nat(1001), nat(1000)) == Weight { rounded_up: 1.01, is_exact: false }
expect round_weight(nat(Int.max_value()), nat(99)) is none
