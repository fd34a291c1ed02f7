// Counts and money. The input can hold any number, so these sums and products fail if they don't
// fit.
import big { Nat }

pub type Count = Int where it >= 0
pub type Positive = Int where it >= 1

pub type Usd = Decimal(2)
pub type Price = Usd where it >= 0

pub data TooLarge {}

pub spec fn fits(number: Int) -> Bool { number <= Int.max_value() }

pub fn add(a: Count, b: Count) -> Count { a.checked_add(b) else fail TooLarge {} }

pub fn sum(counts: [Count]) -> Count {
  claim if succeeds { result == counts.sum() }
  claim succeeds == fits(counts.sum())

  var total: Count = 0
  for count in counts { total = add(total, count) }
  total
}

pub fn multiply(a: Count, b: Count) -> Count { a.checked_mul(b) else fail TooLarge {} }

// For sums and products that may outgrow an Int.
pub fn nat(count: Count) -> Nat { Nat.from_u64(u64(count)) }

pub fn add_prices(a: Price, b: Price) -> Price { Usd.units(add(a.units, b.units)) }

pub fn cost(count: Count, price: Price) -> Price { Usd.units(multiply(count, price.units)) }

expect add(Int.max_value() - 1, 1) == Int.max_value()
expect add(Int.max_value(), 1) fails TooLarge {}
expect multiply(1 << 32, 1 << 31) fails TooLarge {}
expect cost(3, 19.99) == 59.97
