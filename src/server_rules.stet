// The rules that the server counts are proved against. They call none of the code that they judge.
part of servers

pub spec fn has_product(server: Server, product: Name) -> Bool {
  server.software.has(product) or server.virtual_machines.any(guest => guest.software.has(product))
}

// Whether `count` has a choice for each server with the product, in order, and adds them up.
pub spec fn is_counted(
  count: ServerCount,
  terms: ServerTerms,
  pricing: Pricing,
  servers: [Server],
  product: Name,
) -> Bool {
  running = servers.filter(server => has_product(server, product))
  count.terms == terms
    and count.servers.size == running.size
    and (every at in 0..running.size {
      is_chosen(count.servers[at], terms, pricing, running[at], product)
    })
    and count.host_licenses == licenses_by(:per_host, count.servers)
    and count.guest_licenses == licenses_by(:per_virtual_machine, count.servers)
}

// Whether `count` has licenses for the server, by a method that reaches all of its installations.
pub spec fn is_covered(count: ServerCount, server: Server, product: Name) -> Bool {
  any choice in count.servers {
    choice.id == server.id
      and choice.licenses >= 1
      and (choice.method is :per_host or not server.software.has(product))
  }
}

spec fn licenses_by(method: Method, choices: [ServerChoice]) -> Int {
  choices.sum(choice => if choice.method == method { choice.licenses } else { 0 })
}

// Whether `choice` takes a permitted method that covers all of the server's installations, has the
// licenses that the method needs, and is no dearer than the other at list price.
pub spec fn is_chosen(
  choice: ServerChoice,
  terms: ServerTerms,
  pricing: Pricing,
  server: Server,
  product: Name,
) -> Bool {
  is_on_host = server.software.has(product)
  guests = server.virtual_machines.filter(guest => guest.software.has(product))
  installations = guests.size + Int(is_on_host)
  choice.id == server.id and match choice.method {
    :per_host => terms.per_host is some(host)
      and choice.licenses == host_needs(host, server, installations)
      and if terms.per_virtual_machine is some(guest) and not is_on_host {
        is_no_dearer(
          choice.licenses,
          pricing,
          guests_need(guest, guests),
          guest.pricing else pricing,
        )
      }
    :per_virtual_machine => terms.per_virtual_machine is some(guest)
      and not is_on_host
      and choice.licenses == guests_need(guest, guests)
      and if terms.per_host is some(host) {
        is_no_dearer(
          choice.licenses,
          guest.pricing else pricing,
          host_needs(host, server, installations),
          pricing,
        )
      }
  }
}

spec fn host_needs(terms: HostTerms, server: Server, installations: Int) -> Int {
  sets = if terms.installations_covered is some(limit) { installations.ceil_div(limit) } else { 1 }
  real_cores = server.processors * server.cores_per_processor
  sets * match terms.unit {
    :core => max(
      real_cores,
      max(server.processors * terms.minimum_cores_per_processor, terms.minimum_cores),
    )
    :processor => server.processors
    :server => 1
  }
}

spec fn guests_need(terms: GuestTerms, guests: [VirtualMachine]) -> Int {
  guests.sum(guest => if terms.unit is :core { max(guest.cores, terms.minimum_cores) } else { 1 })
}

spec fn is_no_dearer(licenses: Int, pricing: Pricing, other: Int, other_pricing: Pricing) -> Bool {
  licenses * pricing.pack_price.units * other_pricing.pack_size
    <= other * other_pricing.pack_price.units * pricing.pack_size
}
