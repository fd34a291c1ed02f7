// The rules that the server counts are proved against. They call none of the code that they judge.
part of servers

pub spec fn has_product(server: Server, product: Name) -> Bool {
  server.software.has(product) or server.virtual_machines.any(guest => guest.software.has(product))
}

// Whether `count` has a choice for each server with the product, in order, and adds them up.
pub spec fn is_counted(
  count: ServerCount,
  terms: ServerTerms,
  pricing: Pricing,
  servers: [Server],
  product: Name,
) -> Bool {
  running = servers.filter(server => has_product(server, product))
  count.terms == terms
    and count.servers.size == running.size
    and (every at in 0..running.size {
      is_chosen(count.servers[at], terms, pricing, running[at], product)
        and is_explained(count.servers[at], terms, pricing, running[at], product)
    })
    and count.host_licenses == licenses_by(:per_host, count.servers)
    and count.guest_licenses == licenses_by(:per_virtual_machine, count.servers)
}

// Whether `count` has licenses for the server, by a method that reaches all of its installations.
pub spec fn is_covered(count: ServerCount, server: Server, product: Name) -> Bool {
  any choice in count.servers {
    choice.id == server.id
      and choice.licenses >= 1
      and (choice.method is :per_host or not server.software.has(product))
  }
}

pub spec fn licenses_by(method: Method, choices: [ServerChoice]) -> Int {
  choices.sum(choice => if choice.method == method { choice.licenses } else { 0 })
}

// Whether `choice` takes a permitted method that covers all of the server's installations, has the
// licenses that the method needs, and is no dearer than the other at list price.
pub spec fn is_chosen(
  choice: ServerChoice,
  terms: ServerTerms,
  pricing: Pricing,
  server: Server,
  product: Name,
) -> Bool {
  is_on_host = server.software.has(product)
  guests = guests_running(server, product)
  installations = installations_on(server, product)
  choice.id == server.id and match choice.method {
    :per_host => terms.per_host is some(host)
      and choice.licenses == host_needs(host, server, installations)
      and if terms.per_virtual_machine is some(guest) and not is_on_host {
        is_no_dearer(
          choice.licenses,
          pricing,
          guests_need(guest, guests),
          guest.pricing else pricing,
        )
      }
    :per_virtual_machine => terms.per_virtual_machine is some(guest)
      and not is_on_host
      and choice.licenses == guests_need(guest, guests)
      and if terms.per_host is some(host) {
        is_no_dearer(
          choice.licenses,
          guest.pricing else pricing,
          host_needs(host, server, installations),
          pricing,
        )
      }
  }
}

// Whether the licenses that `method` takes are sold for one core each. Methods that share a pricing
// take the same licenses, so it's enough that either of them counts cores.
spec fn buys_cores(terms: ServerTerms, method: Method) -> Bool {
  is_shared = terms.per_virtual_machine?.pricing is none
  (terms.per_host?.unit == :core and (is_shared or method is :per_host))
    or (terms.per_virtual_machine?.unit == :core and (is_shared or method is :per_virtual_machine))
}

// Whether the working beside `choice` is true: the server's own figures, a count for just the
// methods that could cover it, and the reason.
pub spec fn is_explained(
  choice: ServerChoice,
  terms: ServerTerms,
  pricing: Pricing,
  server: Server,
  product: Name,
) -> Bool {
  guests = guests_running(server, product)
  is_host_shown = match (choice.per_host, terms.per_host) {
    (some(count), some(host)) =>
      is_host_working(count, host, pricing, server, installations_on(server, product))
    (none, none) => true
    else => false
  }

  are_guests_shown = match (choice.per_virtual_machine, guest_method(terms, server, product)) {
    (some(count), some(guest)) => is_guest_working(count, guest, guest.pricing else pricing, guests)
    (none, none) => true
    else => false
  }

  choice.processors == server.processors
    and choice.cores_per_processor == server.cores_per_processor
    and choice.is_installed_on_host == server.software.has(product)
    and choice.guests == guests.map(guest => Guest { id: guest.id, cores: guest.cores })
    and is_host_shown
    and are_guests_shown
    and is_reason_true(choice, terms, pricing)
}

spec fn is_host_working(
  count: HostCount,
  terms: HostTerms,
  pricing: Pricing,
  server: Server,
  installations: Int,
) -> Bool {
  count.licenses_per_set == set_needs(terms, server)
    and count.sets == sets_for(terms, installations)
    and count.licenses == host_needs(terms, server, installations)
    and is_list_price(count.list_price, count.licenses, pricing)
}

spec fn is_guest_working(
  count: GuestCount,
  terms: GuestTerms,
  pricing: Pricing,
  guests: [VirtualMachine],
) -> Bool {
  count.each_guest.size == guests.size
    and (every at in 0..guests.size { count.each_guest[at] == guest_needs(terms, guests[at]) })
    and count.licenses == guests_need(terms, guests)
    and is_list_price(count.list_price, count.licenses, pricing)
}

// Whether `price` is the licenses' share of the pack price, to the nearest cent, with half a cent
// rounded up.
spec fn is_list_price(price: Price, licenses: Int, pricing: Pricing) -> Bool {
  excess = price.units * pricing.pack_size - licenses * pricing.pack_price.units
  0 - pricing.pack_size < 2 * excess <= pricing.pack_size
}

// Whether the reason is true of the counts beside it. Just one reason is true of any server, and a
// tie goes to the whole host.
spec fn is_reason_true(choice: ServerChoice, terms: ServerTerms, pricing: Pricing) -> Bool {
  if terms.per_host is none or terms.per_virtual_machine is none {
    return choice.reason is :only_method
  }

  if choice.is_installed_on_host { return choice.reason is :installed_on_host }
  (some(host), some(guest)) = (choice.per_host, choice.per_virtual_machine) else return false
  guest_pricing = terms.per_virtual_machine?.pricing else pricing
  is_tie = is_no_dearer(host.licenses, pricing, guest.licenses, guest_pricing)
    and is_no_dearer(guest.licenses, guest_pricing, host.licenses, pricing)
  if is_tie {
    choice.reason is :same_price and choice.method is :per_host
  } else {
    choice.reason is :cheaper
  }
}

// Whether the count's numbers all fit in an Int.
pub spec fn count_fits(
  terms: ServerTerms,
  pricing: Pricing,
  servers: [Server],
  product: Name,
) -> Bool {
  (every server in servers {
    if has_product(server, product) { server_fits(terms, pricing, server, product) }
  })
    and amounts.fits(licenses_needed(:per_host, terms, pricing, servers, product))
    and amounts.fits(licenses_needed(:per_virtual_machine, terms, pricing, servers, product))
}

// Whether both methods can be priced, whichever the server takes.
spec fn server_fits(terms: ServerTerms, pricing: Pricing, server: Server, product: Name) -> Bool {
  guest_pricing = terms.per_virtual_machine?.pricing else pricing
  price_fits(method_needs(:per_host, terms, server, product), pricing)
    and price_fits(method_needs(:per_virtual_machine, terms, server, product), guest_pricing)
}

spec fn price_fits(licenses: Int, pricing: Pricing) -> Bool {
  amounts.fits(licenses) and amounts.fits(licenses * pricing.pack_price.units)
}

// The licenses for all the servers that take `method`, however many there are.
pub spec fn licenses_needed(
  method: Method,
  terms: ServerTerms,
  pricing: Pricing,
  servers: [Server],
  product: Name,
) -> Int {
  servers.sum(
    server => if has_product(server, product)
        and best_method(terms, pricing, server, product) == method {
      method_needs(method, terms, server, product)
    } else {
      0
    }
  )
}

spec fn best_method(terms: ServerTerms, pricing: Pricing, server: Server, product: Name) -> Method {
  guest = guest_method(terms, server, product) else return :per_host
  whole = method_needs(:per_host, terms, server, product)
  apart = method_needs(:per_virtual_machine, terms, server, product)
  if terms.per_host is not none
      and is_no_dearer(whole, pricing, apart, guest.pricing else pricing) {
    :per_host
  } else {
    :per_virtual_machine
  }
}

// The licenses that `method` needs for the server, or 0 if it can't be used there.
spec fn method_needs(method: Method, terms: ServerTerms, server: Server, product: Name) -> Int {
  claim result >= 0

  match method {
    :per_host => if terms.per_host is some(host) {
      host_needs(host, server, installations_on(server, product))
    } else {
      0
    }
    :per_virtual_machine => if guest_method(terms, server, product) is some(guest) {
      guests_need(guest, guests_running(server, product))
    } else {
      0
    }
  }
}

spec fn guests_running(server: Server, product: Name) -> [VirtualMachine] {
  server.virtual_machines.filter(guest => guest.software.has(product))
}

spec fn installations_on(server: Server, product: Name) -> Int {
  guests_running(server, product).size + Int(server.software.has(product))
}

// The terms for virtual machines, if licensing those would cover the whole server.
spec fn guest_method(terms: ServerTerms, server: Server, product: Name) -> GuestTerms? {
  if server.software.has(product) { none } else { terms.per_virtual_machine }
}

spec fn host_needs(terms: HostTerms, server: Server, installations: Int) -> Int {
  sets_for(terms, installations) * set_needs(terms, server)
}

spec fn sets_for(terms: HostTerms, installations: Int) -> Int {
  if terms.installations_covered is some(limit) { installations.ceil_div(limit) } else { 1 }
}

spec fn set_needs(terms: HostTerms, server: Server) -> Int {
  real_cores = server.processors * server.cores_per_processor
  match terms.unit {
    :core => max(
      real_cores,
      max(server.processors * terms.minimum_cores_per_processor, terms.minimum_cores),
    )
    :processor => server.processors
    :server => 1
  }
}

spec fn guests_need(terms: GuestTerms, guests: [VirtualMachine]) -> Int {
  guests.sum(guest => guest_needs(terms, guest))
}

spec fn guest_needs(terms: GuestTerms, guest: VirtualMachine) -> Int {
  if terms.unit is :core { max(guest.cores, terms.minimum_cores) } else { 1 }
}

spec fn is_no_dearer(licenses: Int, pricing: Pricing, other: Int, other_pricing: Pricing) -> Bool {
  licenses * pricing.pack_price.units * other_pricing.pack_size
    <= other * other_pricing.pack_price.units * pricing.pack_size
}

// Rounding two exact prices to the cent can make them equal, but can't swap them.
proof fn rounding_keeps_order(
  price: Price,
  licenses: Int,
  pricing: Pricing,
  other_price: Price,
  other: Int,
  other_pricing: Pricing,
) {
  about is_list_price(price, licenses, pricing), is_list_price(other_price, other, other_pricing)

  require is_list_price(price, licenses, pricing), is_list_price(other_price, other, other_pricing)

  claim if is_no_dearer(licenses, pricing, other, other_pricing) { price <= other_price }

  sizes = pricing.pack_size * other_pricing.pack_size

  // One price was rounded up by at most half a cent.
  prove (2 * price.units - 1) * sizes
    <= 2 * licenses * pricing.pack_price.units * other_pricing.pack_size

  // The other was rounded down by less than half a cent.
  prove (2 * other_price.units + 1) * sizes
    > 2 * other * other_pricing.pack_price.units * pricing.pack_size
}
