import ./inventory { Device }
import ./samples { host, job, per_core, per_staff, sold_per, terms_for }
import ./servers { GuestTerms, ServerTerms }
import ./terms { Measure }

fn laptop(id: Name) -> Device { Device { id, software: ["app"] } }

test "each device with the product needs one license, however often it lists it" {
  district = Inventory {
    devices: [laptop("a"), Device { id: "b" }, Device { id: "c", software: ["app", "app"] }],
  }

  quoted = make(district, terms_for(:device, pack_size: 5))
  expect quoted.lines["app"].licensing is :device(licensing)
    and licensing.count.devices == ["a", "c"]
    and (licensing.order.required, licensing.order.supplied) == (2, 5)
  expect quoted.total == 10
}

test "servers and virtual machines count as devices" {
  district = Inventory {
    devices: [laptop("a")],
    servers: [host("s", ["v"], ["app"]), host("t", ["w"])],
  }

  quoted = make(district, terms_for(:device))
  expect quoted.lines["app"].licensing is :device(licensing)
    and licensing.count
      == DeviceCount { devices: ["a"], servers: ["s"], virtual_machines: ["v", "w"] }
  expect quoted.total == 40
}

test "hosts and virtual machines share packs, unless they're priced separately" {
  district = Inventory { servers: [host("s", ["u"], ["app"]), host("t", ["v"])] }
  shared = make(district, terms_for(per_core(none), pack_size: 10))
  expect shared.lines["app"].licensing is :server(it)
    and (it.order.required, it.order.packs) == (10, 1)
    and it.guest_order is none
  expect shared.total == 10

  apart = make(district, terms_for(per_core(Pricing { pack_price: 3 }), pack_size: 10))
  expect apart.lines["app"].licensing is :server(it)
    and (it.order.required, it.guest_order?.required) == (8, 2)
  expect apart.total == 16
}

test "a host's installation is refused if only virtual machines can be licensed" {
  guests_only = Measure.server(ServerTerms { per_virtual_machine: GuestTerms { unit: :core } })
  expect make(
    Inventory { servers: [host("s", ["v"], ["app"])] },
    terms_for(guests_only),
  ) fails :wrong_measure(Installation { product: "app", place: :server, id: "s" })
}

test "a product that nobody has costs nothing" {
  quoted = make(Inventory {}, terms_for(:device))
  expect quoted.lines.keys() == ["app"] and quoted.total == 0
}

test "an installation with no terms is refused" {
  district = Inventory { devices: [Device { id: "a", software: ["app", "App"] }] }
  expect make(district, terms_for(:device)) fails :no_terms(Installation {
    product: "App",
    place: :device,
    id: "a",
  })
}

test "an installation that its terms can't count is refused" {
  expect make(
    Inventory { devices: [laptop("a")] },
    terms_for(per_staff(:pro_rata)),
  ) fails :wrong_measure(Installation { product: "app", place: :device, id: "a" })

  teacher = job("t", "Elm", 40)
  expect make(Inventory { staff: [teacher] }, terms_for(:device)) fails :wrong_measure(
    Installation { product: "app", place: :person, id: "t" }
  )
}

test "a machine that's listed twice is refused" {
  moved = Inventory { servers: [host("s", ["v"]), host("t", ["v"])] }
  expect make(moved, terms_for(:device)) fails :repeated_machine("v")

  both = Inventory { devices: [laptop("s")], servers: [host("s", [])] }
  expect make(both, terms_for(:device)) fails :repeated_machine("s")

  district = Inventory { devices: [laptop("lab-1"), laptop("LAB-1 ")] }
  expect make(district, terms_for(:device)) fails :repeated_machine("LAB-1 ")
}

test "a total of the largest amount is still quoted" {
  both = Inventory { devices: [Device { id: "a", software: ["app", "more"] }] }
  most = amounts.Usd.units(Int.max_value())
  products: Map<Name, Product> =
    Map.of_pairs([("app", sold_per(:device, most - 1)), ("more", sold_per(:device, 1))])
  expect make(both, Terms { products }).total == most
}

test "a line or a total that's too large is refused" {
  dear = sold_per(:device, pack_price: 90_000_000_000_000_000)
  expect make(
    Inventory { devices: [laptop("a"), laptop("b")] },
    terms_for(:device, dear.pricing.pack_price),
  ) fails :too_large("app")

  both = Inventory { devices: [Device { id: "a", software: ["app", "more"] }] }
  expect make(both, Terms {
    products: Map.of_pairs([("app", dear), ("more", dear)]),
  }) fails :too_large("more")
}
