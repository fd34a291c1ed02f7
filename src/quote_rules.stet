// The rules that a whole quote is proved against.
part of quote

// Whether every listed installation is in a count, and that count's licenses are supplied. This
// reads only the inventory and the quote, and not the vendors' terms.
spec fn covers_everything(quoted: Quote, district: Inventory) -> Bool {
  (every job in district.staff {
    every name in job.software { covers_person(quoted.lines.get(name), job.id) }
  })
    and (every device in district.devices {
      every name in device.software { covers_device(quoted.lines.get(name), device.id) }
    })
    and (every server in district.servers {
      every name in server.software { covers_host(quoted.lines.get(name), server, name) }
    })
    and every server in district.servers {
      every guest in server.virtual_machines {
        every name in guest.software {
          covers_guest(quoted.lines.get(name), server, guest.id, name)
        }
      }
    }
}

spec fn covers_person(line: Line?, id: Name) -> Bool {
  line?.licensing is some(:staff(it))
    and it.count.people.has(match_key(id))
    and it.order.supplied * it.count.parts_per_license >= it.count.parts
}

spec fn covers_device(line: Line?, id: Name) -> Bool {
  line?.licensing is some(:device(it)) and it.count.devices.has(id) and supplies_devices(it)
}

spec fn covers_host(line: Line?, server: Server, product: Name) -> Bool {
  match line?.licensing {
    some(:device(it)) => it.count.servers.has(server.id) and supplies_devices(it)
    some(:server(it)) => servers.is_covered(it.count, server, product) and supplies_servers(it)
    some(:staff(_)) | none => false
  }
}

spec fn covers_guest(line: Line?, server: Server, id: Name, product: Name) -> Bool {
  match line?.licensing {
    some(:device(it)) => it.count.virtual_machines.has(id) and supplies_devices(it)
    some(:server(it)) => servers.is_covered(it.count, server, product) and supplies_servers(it)
    some(:staff(_)) | none => false
  }
}

spec fn supplies_devices(it: DeviceLicensing) -> Bool { it.order.supplied >= machines(it.count) }

spec fn supplies_servers(it: ServerLicensing) -> Bool {
  match it.guest_order {
    some(separate) =>
      it.order.supplied >= it.count.host_licenses and separate.supplied >= it.count.guest_licenses
    none => it.order.supplied >= it.count.host_licenses + it.count.guest_licenses
  }
}

spec fn machines(count: DeviceCount) -> Int {
  count.devices.size + count.servers.size + count.virtual_machines.size
}

// Whether `installed` leads to just the people and the machines that have the product.
spec fn is_found(
  installed: Installed,
  district: Inventory,
  people: Map<Text, Person>,
  name: Name,
) -> Bool {
  installed.people.are_found(name, people.entry_list(), it => it.value.software.has(name))
    and installed.devices.are_found(name, district.devices, it => it.software.has(name))
    and installed.servers.are_found(name, district.servers, it => servers.has_product(it, name))
}

// Whether `line` counts the product as its terms say, and orders that count from their vendor at
// their prices.
spec fn is_priced(
  line: Line,
  district: Inventory,
  people: Map<Text, Person>,
  name: Name,
  product: Product,
) -> Bool {
  line.vendor == product.vendor and match (product.measure, line.licensing) {
    (:staff(terms), :staff(it)) => staff.is_counted(it.count, terms, people, name)
      and is_order_for(it.order, product.pricing, it.count.licenses)
      and line.total == it.order.total
    (:device, :device(it)) => devices.is_counted(it.count, district, name)
      and is_order_for(it.order, product.pricing, machines(it.count))
      and line.total == it.order.total
    (:server(terms), :server(it)) => servers.is_counted(
      it.count, terms, product.pricing, district.servers, name,
    )
      and (every server in district.servers {
        if servers.has_product(server, name) { servers.is_covered(it.count, server, name) }
      })
      and are_server_orders(it, product.pricing, terms.per_virtual_machine?.pricing)
      and line.total.units == it.order.total.units + (it.guest_order?.total.units else 0)
    else => false
  }
}

spec fn are_server_orders(it: ServerLicensing, pricing: Pricing, guest_pricing: Pricing?) -> Bool {
  match (it.guest_order, guest_pricing) {
    (some(order), some(separate)) => is_order_for(it.order, pricing, it.count.host_licenses)
      and is_order_for(order, separate, it.count.guest_licenses)
    (none, none) =>
      is_order_for(it.order, pricing, it.count.host_licenses + it.count.guest_licenses)
    else => false
  }
}

spec fn is_order_for(order: Order, pricing: Pricing, licenses: Int) -> Bool {
  order.pricing == pricing and order.required == licenses
}

// Whether each installation has terms, with a measure that can cover it where it is.
spec fn is_coverable(district: Inventory, terms: Terms) -> Bool {
  (every job in district.staff { has_terms(terms, job.software, :person) })
    and (every device in district.devices { has_terms(terms, device.software, :device) })
    and every server in district.servers {
      has_terms(terms, server.software, :server) and every guest in server.virtual_machines {
        has_terms(terms, guest.software, :virtual_machine)
      }
    }
}

spec fn has_terms(terms: Terms, software: [Name], place: Place) -> Bool {
  every name in software {
    terms.products.get(name) is some(product) and counts_place(product, place)
  }
}

// Whether the product's measure counts an installation in that place.
spec fn counts_place(product: Product, place: Place) -> Bool {
  match place {
    :person => product.measure is :staff(_)
    :device => product.measure is :device
    :server => product.measure is :device
      or (product.measure is :server(terms) and terms.per_host is not none)
    :virtual_machine => product.measure is :device | :server(_)
  }
}

// Whether all of a quote's counts and amounts would fit in an Int.
spec fn quote_fits(district: Inventory, people: Map<Text, Person>, terms: Terms) -> Bool {
  (every name, product in terms.products { line_fits(district, people, name, product) })
    and total_fits(district, people, terms)
}

spec fn total_fits(district: Inventory, people: Map<Text, Person>, terms: Terms) -> Bool {
  amounts.fits(cents_for(district, people, terms.products.entry_list()))
}

spec fn line_fits(
  district: Inventory,
  people: Map<Text, Person>,
  name: Name,
  product: Product,
) -> Bool {
  count_fits = match product.measure {
    :staff(terms) => amounts.fits(staff.parts_needed(terms, people.entry_list(), name))
    :device => true
    :server(terms) => servers.count_fits(terms, product.pricing, district.servers, name)
  }

  (licenses, guest_licenses) = licenses_to_order(district, people, name, product)
  count_fits
    and pricing.order_fits(product.pricing, licenses)
    and pricing.order_fits(pricing_for_guests(product), guest_licenses)
    and amounts.fits(line_cents(district, people, name, product))
}

spec fn cents_for(
  district: Inventory,
  people: Map<Text, Person>,
  products: [MapEntry<Name, Product>],
) -> Int {
  products.sum(entry => line_cents(district, people, entry.key, entry.value))
}

spec fn line_cents(
  district: Inventory,
  people: Map<Text, Person>,
  name: Name,
  product: Product,
) -> Int {
  claim result >= 0

  (licenses, guest_licenses) = licenses_to_order(district, people, name, product)
  pricing.order_cents(product.pricing, licenses)
    + pricing.order_cents(pricing_for_guests(product), guest_licenses)
}

// The licenses for a product's own order, and those for a separate order for virtual machines.
spec fn licenses_to_order(
  district: Inventory,
  people: Map<Text, Person>,
  name: Name,
  product: Product,
) -> (Int, Int) {
  claim result.0 >= 0 and result.1 >= 0

  match product.measure {
    :staff(terms) => (staff.licenses_needed(terms, people, name), 0)
    :device => (devices.licenses_needed(district, name), 0)
    :server(terms) => {
      hosts = servers.licenses_needed(:per_host, terms, product.pricing, district.servers, name)
      guests = servers.licenses_needed(
        :per_virtual_machine, terms, product.pricing, district.servers, name,
      )
      if terms.per_virtual_machine?.pricing is none { (hosts + guests, 0) } else { (hosts, guests) }
    }
  }
}

spec fn pricing_for_guests(product: Product) -> Pricing {
  :server(terms) = product.measure else return product.pricing
  terms.per_virtual_machine?.pricing else product.pricing
}

// Whether the district has the fault that `refusal` names.
spec fn is_true_refusal(
  refusal: Refusal,
  district: Inventory,
  people: Map<Text, Person>,
  terms: Terms,
) -> Bool {
  match refusal {
    :repeated_machine(id) => inventory.is_repeated(district, id)
    :repeated_job(id, school, hours) => roster.is_repeated(district.staff, id, school, hours)
    :too_many_hours(id, total) => roster.is_overworked(district.staff, id, total)
    :no_terms(_) | :wrong_measure(_) => names_uncoverable(refusal, district, terms)
    :too_large(name) => terms.products.get(name) is some(product)
      and not (line_fits(district, people, name, product) and total_fits(district, people, terms))
  }
}

// Whether `refusal` names one of the district's installations, and why its terms can't cover it.
spec fn names_uncoverable(refusal: Refusal, district: Inventory, terms: Terms) -> Bool {
  match refusal {
    :no_terms(it) => is_installed(it, district) and not terms.products.has(it.product)
    :wrong_measure(it) => is_installed(it, district)
      and terms.products.get(it.product) is some(product)
      and not counts_place(product, it.place)
    :repeated_machine(_) | :repeated_job(_, _, _) | :too_many_hours(_, _) | :too_large(_) => false
  }
}

spec fn is_installed(it: Installation, district: Inventory) -> Bool {
  match it.place {
    :person => any job in district.staff { job.id == it.id and job.software.has(it.product) }
    :device => any device in district.devices {
      device.id == it.id and device.software.has(it.product)
    }
    :server => any server in district.servers {
      server.id == it.id and server.software.has(it.product)
    }
    :virtual_machine => any server in district.servers {
      any guest in server.virtual_machines { guest.id == it.id and guest.software.has(it.product) }
    }
  }
}

// Taking one kind of installation at a time keeps this proof short.
proof fn priced_lines_cover(
  quoted: Quote,
  district: Inventory,
  people: Map<Text, Person>,
  terms: Terms,
) {
  require is_coverable(district, terms), roster.is_merged(people, district.staff)
  require every name, product in terms.products {
    quoted.lines.get(name) is some(line) and is_priced(line, district, people, name, product)
  }

  claim covers_everything(quoted, district)

  lines = quoted.lines
  prove every job in district.staff {
    every name in job.software { covers_person(lines.get(name), job.id) }
  }

  prove every device in district.devices {
    every name in device.software { covers_device(lines.get(name), device.id) }
  }

  prove every server in district.servers {
    every name in server.software { covers_host(lines.get(name), server, name) }
  }

  prove every server in district.servers {
    every guest in server.virtual_machines {
      every name in guest.software { covers_guest(lines.get(name), server, guest.id, name) }
    }
  } by {
    guest_is_covered(lines.get(name), district, people, terms, server, guest, name)
  }
}

proof fn guest_is_covered(
  line: Line?,
  district: Inventory,
  people: Map<Text, Person>,
  terms: Terms,
  server: Server,
  guest: VirtualMachine,
  name: Name,
) {
  require district.servers.has(server), server.virtual_machines.has(guest), guest.software.has(name)
  require terms.products.get(name) is some(product)
    and counts_place(product, :virtual_machine)
    and line is some(it)
    and is_priced(it, district, people, name, product)

  claim covers_guest(line, server, guest.id, name)
}
