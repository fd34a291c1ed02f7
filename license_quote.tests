import time { Date }

test "hours at a job with no software still count" {
  district = Inventory {
    staff: [
      Job { id: "E1", school: "Elm", weekly_hours: 20, software: ["Office"] },
      Job { id: "E1", school: "Oak", weekly_hours: 20 },
      Job { id: "E2", school: "Elm", weekly_hours: 20, software: ["Office"] },
    ],
  }

  office = Product {
    vendor: "Acme",
    measure: :staff(StaffTerms { full_time_hours: 40, part_time: :pro_rata }),
    pricing: Pricing { pack_price: 72 },
  }

  quoted = make_quote(district, Terms { products: Map.of_pairs([("Office", office)]) })
  expect quoted.lines["Office"].licensing is :staff(it) and it.count.licenses == 2
  expect quoted.total == 144
}

test "a net quote lists the entries, and then orders what's left" {
  district = Inventory { devices: ["a", "b", "c"].map(id => Device { id, software: ["App"] }) }
  app = Product { vendor: "Acme", measure: :device, pricing: Pricing { pack_price: 10 } }
  offered = Terms { products: Map.of_pairs([("App", app), ("Other", app)]) }
  holdings = Holdings {
    needed_through: Date.of(2028, 6, 30) else panic("that's a date"),
    owned: [
      Entry { id: "PO\n1", product: "App", licenses: 1 },
      Entry { id: "OEM", product: "App", licenses: 2, machine: "a" },
    ],
  }

  expected = """
    App (Acme)
      Per device: 3 devices = 3 licenses
      Already owned:
        PO\u{fffd}1: 1 license, 1 used
        OEM: 2 licenses tied to a, 1 used, since 1 isn't needed
      Order: 3 needed, 2 owned, 1 to buy, 1 pack of 1 = 1 license (0 spare)
        List price, at $10.00 a pack  $10.00
        Cost                          $10.00

    Other (Acme)
      Per device: 0 devices = 0 licenses
      Order: nothing to buy

    App    $10.00
    Other   $0.00
    Total  $10.00
    """
  expect explain_net_quote(make_net_quote(district, offered, holdings)) == "{expected}\n"
}
