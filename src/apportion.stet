// Divides an amount of money in proportion to some weights, to the cent. Decimal's
// `split_by_weights` does the same for Ints, but a school's exact weight can outgrow one.
import big { Nat }
import ./amounts { Count, Price, Usd, nat }

// An exact share, rounded down to a cent. `lost` is the rest of it, in cents times the whole
// weight.
data Rounded { cents: Count, lost: Nat }

// Returns a share of `amount` for each weight. Each is rounded down, and the cents that are left go
// to those that lost the most, or to the earlier of two that lost the same.
pub fn split(amount: Price, weights: [Nat]) -> List<Price> {
  spec all = weights.sum(weight => weight.value())
  proved require if weights.is_empty() { amount == 0 } else { all > 0 }

  claim never panics except ["deep recursion"]
  claim result.size == weights.size and result.sum(share => share.units) == amount.units
  claim every at in 0..weights.size { is_fair(result[at], amount, weights[at].value(), all) }

  if weights.is_empty() { return [] }
  var whole = Nat.zero()
  for at, weight in weights {
    invariant whole.value() == weights[..at].sum(it => it.value())

    whole = whole.add(weight)
  }

  var rounded = List<Rounded>(), left: Count = amount.units
  for at, weight in weights {
    invariant rounded.size == at and left == amount.units - rounded.sum(it => it.cents)
    invariant every n in 0..at {
      rounded[n].lost.value() < all
        and rounded[n].cents * all + rounded[n].lost.value() == amount.units * weights[n].value()
    }

    invariant left * all
      == rounded.sum(it => it.lost.value()) + amount.units * weights[at..].sum(it => it.value())

    share = round_down(amount, weight, whole)
    prove share.cents * all <= left * all
    left -= share.cents
    rounded.push(share)
  }

  order = by_loss(rounded)
  proof enough_lost(rounded, order, left, all)
  var shares: List<Price> = rounded.map(it => Usd.units(it.cents))
  for done in 0..left {
    invariant shares.size == rounded.size
    invariant shares.sum(share => share.units) == amount.units - left + done
    invariant every at in 0..shares.size {
      shares[at].units == rounded[at].cents + Int(order[..done].has(at))
    }

    shares[order[done]] += 0.01
  }

  shares
}

fn round_down(amount: Price, weight: Nat, whole: Nat) -> Rounded {
  proved require weight.value() <= whole.value(), whole.value() > 0

  claim result.lost.value() < whole.value()
  claim result.cents * whole.value() + result.lost.value() == amount.units * weight.value()

  exact = weight.mul(nat(amount.units)).div_rem(whole) else panic("some weight is more than 0")
  prove exact.quotient.value() <= amount.units
  cents = exact.quotient.to_u64() else panic("a share is at most the amount")
  Rounded { cents: Int(cents), lost: exact.remainder }
}

// Returns the shares' positions, with those that lost the most first.
fn by_loss(rounded: [Rounded]) -> List<Int> {
  claim is_by_loss(result, rounded)

  var order = List.filled_by(rounded.size, at => at)
  order.sort_with((a, b) => rounded[a].lost.compare(rounded[b].lost) > 0)
  order
}

// Whether `share` is less than a cent from `weight / whole` of `amount`.
pub spec fn is_fair(share: Price, amount: Price, weight: Int, whole: Int) -> Bool {
  -whole < share.units * whole - amount.units * weight < whole
}

spec fn is_by_loss(order: [Int], rounded: [Rounded]) -> Bool {
  is_permutation(order, range_list(0, rounded.size))
    and order.size == rounded.size
    and order.all_distinct(at => at)
    and (every at in order { 0 <= at < rounded.size })
    and every n in 0..order.size {
      every earlier in 0..n { loss(rounded, order[earlier]) >= loss(rounded, order[n]) }
    }
}

spec fn loss(rounded: [Rounded], at: Int) -> Int {
  if rounded.get(at) is some(it) { it.lost.value() } else { 0 }
}

// Each share lost less than a cent, so at least as many lost something as there are cents left.
proof fn enough_lost(rounded: [Rounded], order: [Int], left: Int, whole: Int) {
  require is_by_loss(order, rounded), whole > 0, left >= 0
  require every it in rounded { it.lost.value() < whole }
  require left * whole == rounded.sum(it => it.lost.value())

  claim left <= order.size and every at in order[..left] { loss(rounded, at) > 0 }

  permutation_sum(order, range_list(0, rounded.size), at => loss(rounded, at))
  prove range_list(0, rounded.size).sum(at => loss(rounded, at))
    == rounded.sum(it => it.lost.value())
  prove order.sum(at => loss(rounded, at)) == left * whole
  prove order.sum(at => loss(rounded, at)) <= order.size * whole
  prove left <= order.size
  prove every n in 0..left { loss(rounded, order[n]) > 0 } by {
    prove order[..n].sum(at => loss(rounded, at)) <= n * whole
    prove order[n..].sum(at => loss(rounded, at)) > 0
  }
}
