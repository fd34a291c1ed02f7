// Divides an amount of money in proportion to some weights, to the cent. Decimal's
// `split_by_weights` does the same for Ints, but a school's exact weight can outgrow one.
import big { Nat }
import ./amounts { Price, Usd }

// An exact share, rounded down to a cent. `lost` is the rest of it, in cents times the whole
// weight.
data Rounded { cents: Int, lost: Nat }

// Returns a share of `amount` for each weight. Each is rounded down, and the cents that are left go
// to those that lost the most, or to the earlier of two that lost the same.
pub fn split(amount: Price, weights: [Nat]) -> List<Price> {
  var whole = Nat.zero()
  for weight in weights { whole = whole.add(weight) }

  rounded = weights.map(weight => round_down(amount, weight, whole))
  var shares = rounded.map(it => it.cents)
  left = amount.units - shares.sum()
  for at in by_loss(rounded).first_items(left) { shares[at] += 1 }
  shares.map(cents => Price(Usd.units(cents)))
}

fn round_down(amount: Price, weight: Nat, whole: Nat) -> Rounded {
  exact = weight.mul(Nat.from_u64(u64(amount.units))).div_rem(whole)
    else panic("some weight is more than 0")
  cents = exact.quotient.to_u64() else panic("a share is at most the amount")
  Rounded { cents: Int(cents), lost: exact.remainder }
}

// Returns the shares' positions, with those that lost the most first.
fn by_loss(rounded: [Rounded]) -> List<Int> {
  var order = List.filled_by(rounded.size, at => at)
  order.sort_with((a, b) => rounded[a].lost.compare(rounded[b].lost) > 0)
  order
}
