// Turns a number of licenses into an order: whole packs, less the discounts.
import json { Json }
import ./amounts { Count, Positive, Price, Usd }

pub type Hundredths = Decimal(2)
pub type Percent = Hundredths where 0 <= it <= 100

// A discount on the whole of an order that supplies at least `from_licenses`.
pub data VolumeTier { from_licenses: Positive, percent: Percent }

// How a vendor sells one kind of license.
pub data Pricing {
  pack_size: Positive = 1,
  pack_price: Price,
  volume_discounts: List<VolumeTier> = [],
  education_percent: Percent = 0,
}

pub type Order {
  pub readonly pricing: Pricing,
  pub readonly required: Count,
  pub readonly packs: Count,
  pub readonly supplied: Count,
  pub readonly list_price: Price,
  pub readonly volume_percent: Percent,
  pub readonly volume_discount: Price,
  pub readonly education_discount: Price,
  pub readonly total: Price,
}
  // The packs are whole, there are enough of them, and none could be left out.
  claim @supplied == @packs * @pricing.pack_size
  claim @required <= @supplied < @required + @pricing.pack_size

  // The amounts add up. None is negative, so the total is between zero and the list price.
  claim @list_price.units == @packs * @pricing.pack_price.units
  claim @total + @volume_discount + @education_discount == @list_price

  // The volume discount is the best that the order reaches, and comes off the list price. The
  // education discount comes off what's left.
  claim is_best_tier(@volume_percent, @pricing.volume_discounts, @supplied)
  claim is_rounded_share(@volume_discount, @list_price.units, @volume_percent)
  claim is_rounded_share(
    @education_discount,
    @list_price.units - @volume_discount.units,
    @pricing.education_percent,
  )

pub Order is Json

// Orders the fewest packs that supply `required` licenses. The volume discount comes off the list
// price, and the education discount comes off what's left.
internal fn Pricing.order(self, required: Count) -> Order {
  claim if succeeds { result.required == required and result.pricing == self }
  claim if succeeds { result.total.units == order_cents(self, required) }
  claim succeeds == order_fits(self, required)

  packs = required.ceil_div(@pack_size)
  supplied = amounts.multiply(packs, @pack_size)
  list_price = amounts.cost(packs, @pack_price)
  volume_percent = @volume_percent(supplied)
  volume_discount = discount(list_price, volume_percent)
  education_discount = discount(list_price - volume_discount, @education_percent)

  Order {
    pricing: self,
    required,
    packs,
    supplied,
    list_price,
    volume_percent,
    volume_discount,
    education_discount,
    total: list_price - volume_discount - education_discount,
  }
}

// Returns the best discount among the tiers that `supplied` licenses reach, in whatever order the
// vendor lists them.
fn Pricing.volume_percent(self, supplied: Count) -> Percent {
  claim is_best_tier(result, @volume_discounts, supplied)

  var best: Percent = 0
  for tier in @volume_discounts {
    if supplied >= tier.from_licenses { best = max(best, tier.percent) }
  }

  best
}

fn discount(price: Price, percent: Percent) -> Price {
  claim result <= price and is_rounded_share(result, price.units, percent)

  price.mul_div(percent.units, 100_00, :half_up) else never
}

// Whether the licenses that an order supplies, and its list price in cents, both fit in an Int.
pub spec fn order_fits(pricing: Pricing, required: Int) -> Bool {
  fewest_packs = required.ceil_div(pricing.pack_size)
  amounts.fits(fewest_packs * max(pricing.pack_size, pricing.pack_price.units))
}

// What an order costs after its discounts, however large it is.
pub spec fn order_cents(pricing: Pricing, required: Int) -> Int {
  claim if required >= 0 { result >= 0 }

  packs = required.ceil_div(pricing.pack_size)
  reached = pricing.volume_discounts.filter(tier => packs * pricing.pack_size >= tier.from_licenses)
  volume = reached.map(tier => tier.percent.units).max() else 0
  discounted(discounted(packs * pricing.pack_price.units, volume), pricing.education_percent.units)
}

spec fn discounted(cents: Int, hundredths_of_percent: Int) -> Int {
  cents - (cents * hundredths_of_percent + 50_00) / 100_00
}

// Whether `percent` is the largest discount among the tiers that `supplied` licenses reach, or 0 if
// they reach none.
spec fn is_best_tier(percent: Percent, tiers: [VolumeTier], supplied: Int) -> Bool {
  (every tier in tiers {
    if supplied >= tier.from_licenses { percent >= tier.percent }
  })
    and (percent == 0
      or any tier in tiers { supplied >= tier.from_licenses and percent == tier.percent })
}

// Whether `share` is `percent` of `cents`, to the nearest cent, with half a cent rounded up.
spec fn is_rounded_share(share: Usd, cents: Int, percent: Percent) -> Bool {
  -50_00 < share.units * 100_00 - cents * percent.units <= 50_00
}
