const ten_packs = Pricing {
  pack_size: 10,
  pack_price: 100,
  volume_discounts: [
    VolumeTier { from_licenses: 100, percent: 20 },
    VolumeTier { from_licenses: 50, percent: 10 },
  ],
  education_percent: 50,
}

test "licenses are rounded up to whole packs" {
  expect [0, 1, 10, 11].map(required => ten_packs.order(required).packs) == [0, 1, 1, 2]
  expect ten_packs.order(11).supplied == 20
}

test "a tier is reached by the licenses that are bought, spare ones included" {
  expect [40, 41, 90, 91].map(required => ten_packs.order(required).volume_percent)
    == [0, 10, 10, 20]
}

test "a larger order keeps an earlier tier's better discount" {
  worse = VolumeTier { from_licenses: 200, percent: 5 }
  pricing = Pricing { ..ten_packs, volume_discounts: ten_packs.volume_discounts + [worse] }
  expect pricing.order(200).volume_percent == 20
}

test "the education discount comes off the price after the volume discount" {
  order = ten_packs.order(100)
  expect (order.list_price, order.volume_discount, order.education_discount, order.total)
    == (1000, 200, 400, 400)
}

test "half a cent of discount goes to the district" {
  expect Pricing { pack_price: 0.05, education_percent: 50 }.order(1).total == 0.02
  expect Pricing { pack_price: 0.05, education_percent: 49.99 }.order(1).total == 0.03
}

test "a free license is still ordered" {
  order = Pricing { ..ten_packs, education_percent: 100 }.order(55)
  expect order.supplied == 60 and order.total == 0
}

test "an order that's too large to count is refused" {
  expect ten_packs.order(Int.max_value()) fails amounts.TooLarge {}
  expect ten_packs.order(Int.max_value() / 100) fails amounts.TooLarge {}
}

test "an order that's read back with the wrong discount is refused" {
  saved = json.encode(ten_packs.order(100))
  expect json.decode<Order>(saved).total == 400

  // Each of these still adds up to the list price.
  (volume, education, percent) = each((100, 450, 10), (100, 450, 20), (200, 300, 20))
  altered = saved
    .replace(`"volume_percent":20.00`, "\"volume_percent\":{percent}")
    .replace(`"volume_discount":200.00`, "\"volume_discount\":{volume}")
    .replace(`"education_discount":400.00`, "\"education_discount\":{education}")
    .replace(`"total":400.00`, "\"total\":{1000 - volume - education}")
  expect json.decode<Order>(altered) fails _
}
