import ./src/samples { year_end }

test "hours at a job with no software still count" {
  district = Inventory {
    staff: [
      Job { id: "E1", school: "Elm", weekly_hours: 20, software: ["Office"] },
      Job { id: "E1", school: "Oak", weekly_hours: 20 },
      Job { id: "E2", school: "Elm", weekly_hours: 20, software: ["Office"] },
    ],
  }

  office = Product {
    vendor: "Acme",
    measure: :staff(StaffTerms { full_time_hours: 40, part_time: :pro_rata }),
    pricing: Pricing { pack_price: 72 },
  }

  quoted = make_quote(district, Terms { products: Map.of_pairs([("Office", office)]) })
  expect quoted.lines["Office"].licensing is :staff(it) and it.count.licenses == 2
  expect quoted.total == 144
}

test "a net quote lists the entries, and then orders what's left" {
  district = Inventory { devices: ["a", "b", "c"].map(id => Device { id, software: ["App"] }) }
  app = Product { vendor: "Acme", measure: :device, pricing: Pricing { pack_price: 10 } }
  offered = Terms { products: Map.of_pairs([("App", app), ("Other", app)]) }
  holdings = Holdings {
    needed_through: year_end,
    owned: [
      Entry { id: "PO\n1", product: "App", licenses: 1 },
      Entry { id: "OEM", product: "App", licenses: 2, machine: "a" },
    ],
  }

  expected = """
    App (Acme)
      Per device: 3 devices = 3 licenses
      Already owned:
        PO\u{fffd}1: 1 license, 1 used
        OEM: 2 licenses tied to a, 1 used, since 1 isn't needed
      Order: 3 needed, 2 owned, 1 to buy, 1 pack of 1 = 1 license (0 spare)
        List price, at $10.00 a pack  $10.00
        Cost                          $10.00

    Other (Acme)
      Per device: 0 devices = 0 licenses
      Order: nothing to buy

    App    $10.00
    Other   $0.00
    Total  $10.00
    """
  expect explain_net_quote(make_net_quote(district, offered, holdings)) == "{expected}\n"
}

test "the shares come with the same quote, and a name can't add a row to them" {
  district = Inventory {
    staff: [
      Job { id: "E1", school: "Elm\n", weekly_hours: 10, software: ["Off\nice"] },
      Job { id: "E2", school: "Oak", weekly_hours: 30, software: ["Off\nice"] },
    ],
  }

  office = Product {
    vendor: "Acme",
    measure: :staff(StaffTerms { full_time_hours: 30, part_time: :pro_rata }),
    pricing: Pricing { pack_price: 1000 },
  }

  offered = Terms { products: Map.of_pairs([("Off\nice", office)]) }
  (quoted, divided) = make_quote_by_school(district, offered)
  expected = """
    By school:
      Elm\u{fffd}: $500.00
        Off\u{fffd}ice: about 0.34 of about 1.34 weighted staff, $500.00
      Oak: $1,500.00
        Off\u{fffd}ice: 1 of about 1.34 weighted staff, $1,500.00
      Devices and servers: $0.00
    """
  expect quoted == make_quote(district, offered)
  expect explain_by_school(divided) == "{expected}\n"

  holdings = Holdings {
    needed_through: year_end,
    owned: [Entry { id: "PO-1", product: "Off\nice", licenses: 1 }],
  }

  (net, net_divided) = make_net_quote_by_school(district, offered, holdings)
  expect net == make_net_quote(district, offered, holdings)
  expect net_divided.schools.map(school => school.total) == [250, 750]
}
