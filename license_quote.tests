test "hours at a job with no software still count" {
  district = Inventory {
    staff: [
      Job { id: "E1", school: "Elm", weekly_hours: 20, software: ["Office"] },
      Job { id: "E1", school: "Oak", weekly_hours: 20 },
      Job { id: "E2", school: "Elm", weekly_hours: 20, software: ["Office"] },
    ],
  }

  office = Product {
    vendor: "Acme",
    measure: :staff(StaffTerms { full_time_hours: 40, part_time: :pro_rata }),
    pricing: Pricing { pack_price: 72 },
  }

  quoted = make_quote(district, Terms { products: Map.of_pairs([("Office", office)]) })
  expect quoted.lines["Office"].licensing is :staff(it) and it.count.licenses == 2
  expect quoted.total == 144
}
