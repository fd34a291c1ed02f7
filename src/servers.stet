// Counts the licenses for a server product. Each server is licensed either as a whole host, or one
// virtual machine at a time. Throughout the project, a "host" is a physical server, and a "guest"
// is one of its virtual machines.
part server_rules

import ./amounts { Count, Positive, Price }
import ./holders { Holders, same_positions }
import ./inventory { Server, VirtualMachine }
import ./names { Name }
import ./pricing { Pricing }

// What one license is for.
pub type HostUnit = core | processor | server
pub type GuestUnit = core | virtual_machine

// A set of licenses for all of a server's units covers `installations_covered` installations on it,
// or any number if that's none.
pub data HostTerms {
  unit: HostUnit,
  minimum_cores_per_processor: Count = 0,
  minimum_cores: Count = 0,
  installations_covered: Positive? = none,
}
  where unit is :core or (minimum_cores_per_processor == 0 and minimum_cores == 0),
    "can have minimum cores only if its unit is core"

// Without its own `pricing`, a virtual machine takes the same licenses that a host does.
pub data GuestTerms { unit: GuestUnit, minimum_cores: Count = 0, pricing: Pricing? = none }
  where unit is :core or minimum_cores == 0, "can have minimum cores only if its unit is core"

// The vendor permits a method if it has terms for it.
pub data ServerTerms { per_host: HostTerms? = none, per_virtual_machine: GuestTerms? = none }
  where per_host is not none or (per_virtual_machine is some(terms) and terms.pricing is none),
    "needs per_host, or else per_virtual_machine with no pricing of its own",
    can_be_priced(per_host, per_virtual_machine),
    "needs pricing in per_virtual_machine, since just one of its methods counts cores"

// The methods can't share a pricing if just one counts cores, or a core's license would stand for a
// whole processor, server or virtual machine.
fn can_be_priced(per_host: HostTerms?, per_virtual_machine: GuestTerms?) -> Bool {
  (some(host), some(guest)) = (per_host, per_virtual_machine) else return true
  guest.pricing is not none or (host.unit is :core) == (guest.unit is :core)
}

pub type Method = per_host | per_virtual_machine

// Why a server takes its method.
pub type Reason = only_method | installed_on_host | cheaper | same_price

// Each `list_price` is rounded to the cent, to be shown. The choice is made on exact prices.
pub data HostCount { licenses_per_set: Count, sets: Count, licenses: Count, list_price: Price }
pub data GuestCount { each_guest: List<Count>, licenses: Count, list_price: Price }

pub data Guest { id: Name, cores: Positive }

// A server that has the product, with the count for each method that could cover it.
pub data ServerChoice {
  id: Name,
  processors: Positive,
  cores_per_processor: Positive,
  is_installed_on_host: Bool,
  guests: List<Guest>,  // The virtual machines that have the product.
  per_host: HostCount?,
  per_virtual_machine: GuestCount?,
  method: Method,
  reason: Reason,
  licenses: Count,
}

pub data ServerCount {
  terms: ServerTerms,
  servers: List<ServerChoice>,
  host_licenses: Count,
  guest_licenses: Count,
}

// A server has the products of its virtual machines too.
pub fn find_holders(servers: [Server]) -> Holders {
  claim every product: Name {
    result.are_found(product, servers, server => has_product(server, product))
  }

  software = servers.map(server => server.all_software())
  found = Holders(software, names => names)
  prove every product: Name {
    found.are_found(product, servers, server => has_product(server, product))
  } by {
    same_positions(software, names => names.has(product), servers, it => has_product(it, product))
  }

  found
}

// Chooses a method for each server that has the product. `pricing` is the product's.
internal fn ServerTerms.count(
  self,
  pricing: Pricing,
  servers: [Server],
  holders: Holders,
  product: Name,
) -> ServerCount {
  proved require holders.are_found(product, servers, server => has_product(server, product))
  require @per_host is not none or every server in servers { not server.software.has(product) }

  claim if succeeds { is_counted(result, self, pricing, servers, product) }
  claim if succeeds {
    every server in servers {
      if has_product(server, product) { is_covered(result, server, product) }
    }
  }

  claim if succeeds {
    result.host_licenses == licenses_needed(:per_host, self, pricing, servers, product)
      and result.guest_licenses
        == licenses_needed(:per_virtual_machine, self, pricing, servers, product)
  }

  claim succeeds == count_fits(self, pricing, servers, product)

  var choices = List<ServerChoice>(), host_licenses: Count = 0, guest_licenses: Count = 0
  spec running = servers.filter(server => has_product(server, product))
  proof filter_is(servers, server => has_product(server, product))
  prove every method: Method {
    licenses_needed(method, self, pricing, servers, product)
      == licenses_needed(method, self, pricing, running, product)
  }

  for done, at in holders.of(product) {
    invariant choices.size == done

    // Each choice so far is right for its own server.
    invariant every n in 0..done {
      is_chosen(choices[n], self, pricing, running[n], product)
        and is_explained(choices[n], self, pricing, running[n], product)
    }

    invariant every server in running[..done] { server_fits(self, pricing, server, product) }
    invariant every n in 0..done { choices[n].licenses >= 1 }

    // Each total is that of the choices so far.
    invariant (host_licenses, guest_licenses)
      == (licenses_by(:per_host, choices), licenses_by(:per_virtual_machine, choices))
    invariant host_licenses == licenses_needed(:per_host, self, pricing, running[..done], product)
    invariant guest_licenses
      == licenses_needed(:per_virtual_machine, self, pricing, running[..done], product)

    prove servers[at] == running[done] and has_product(servers[at], product)
    choice = @choose(pricing, servers[at], product)
    match choice.method {
      :per_host => host_licenses = amounts.add(host_licenses, choice.licenses)
      :per_virtual_machine => guest_licenses = amounts.add(guest_licenses, choice.licenses)
    }

    choices.push(choice)
  }

  ServerCount { terms: self, servers: choices, host_licenses, guest_licenses }
}

fn ServerTerms.choose(self, pricing: Pricing, server: Server, product: Name) -> ServerChoice {
  require @per_host is not none or not server.software.has(product)

  claim if succeeds { is_chosen(result, self, pricing, server, product) }
  claim if succeeds { is_explained(result, self, pricing, server, product) }

  claim if has_product(server, product) { succeeds == server_fits(self, pricing, server, product) }
  claim if succeeds { result.method == best_method(self, pricing, server, product) }
  claim if succeeds and has_product(server, product) { result.licenses >= 1 }

  // The prices that are shown never make the other method look cheaper than the one that's taken.
  claim if succeeds and (result.per_host, result.per_virtual_machine) is (some(host), some(guest)) {
    match result.method {
      :per_host => host.list_price <= guest.list_price
      :per_virtual_machine => guest.list_price <= host.list_price
    }
  }

  // If the licenses that are bought are for one core each, the product never runs on a core that
  // has none.
  claim if succeeds
      and result.method is :per_host
      and buys_cores(self, :per_host)
      and has_product(server, product) {
    result.licenses >= server.processors * server.cores_per_processor
  }

  claim if succeeds
      and result.method is :per_virtual_machine
      and buys_cores(self, :per_virtual_machine) {
    result.licenses >= server.virtual_machines.sum(guest => if guest.software.has(product) {
      guest.cores
    } else {
      0
    })
  }

  is_installed_on_host = server.software.has(product)
  guests = server.guests_with(product)
  guest_pricing = @per_virtual_machine?.pricing else pricing
  installations = guests.size + Int(is_installed_on_host)
  per_host = @per_host.map(terms => terms.count(pricing, server, installations))

  // Licensing the virtual machines wouldn't cover an installation on the host itself.
  per_virtual_machine = if is_installed_on_host {
    none
  } else {
    @per_virtual_machine.map(terms => terms.count(guest_pricing, guests))
  }

  (method, reason, licenses): (Method, Reason, Count) = match (per_host, per_virtual_machine) {
    (some(host), some(guest))
      if is_cheaper(guest.licenses, guest_pricing, host.licenses, pricing) =>
        (:per_virtual_machine, :cheaper, guest.licenses)
    (some(host), some(guest))
      if is_cheaper(host.licenses, pricing, guest.licenses, guest_pricing) =>
        (:per_host, :cheaper, host.licenses)
    (some(host), some(_)) => (:per_host, :same_price, host.licenses)
    (some(host), none) if @per_virtual_machine is none => (:per_host, :only_method, host.licenses)
    (some(host), none) => (:per_host, :installed_on_host, host.licenses)
    (none, some(guest)) => (:per_virtual_machine, :only_method, guest.licenses)
    (none, none) => never
  }

  ServerChoice {
    id: server.id,
    processors: server.processors,
    cores_per_processor: server.cores_per_processor,
    is_installed_on_host,
    guests: guests.map(guest => Guest { id: guest.id, cores: guest.cores }),
    per_host,
    per_virtual_machine,
    method,
    reason,
    licenses,
  }
}

fn HostTerms.count(self, pricing: Pricing, server: Server, installations: Count) -> HostCount {
  claim if succeeds {
    is_host_working(result, self, pricing, server, installations)
  }

  licenses_per_set = match @unit {
    :core => {
      cores_each = max(server.cores_per_processor, @minimum_cores_per_processor)
      max(amounts.multiply(server.processors, cores_each), @minimum_cores)
    }
    :processor => server.processors
    :server => 1
  }

  sets = if @installations_covered is some(covered) { installations.ceil_div(covered) } else { 1 }
  licenses = amounts.multiply(licenses_per_set, sets)
  HostCount { licenses_per_set, sets, licenses, list_price: list_price(pricing, licenses) }
}

fn GuestTerms.count(self, pricing: Pricing, guests: [VirtualMachine]) -> GuestCount {
  claim if succeeds { is_guest_working(result, self, pricing, guests) }

  each_guest = guests.map(guest => @licenses_for(guest))
  licenses = amounts.sum(each_guest)
  GuestCount { each_guest, licenses, list_price: list_price(pricing, licenses) }
}

fn GuestTerms.licenses_for(self, guest: VirtualMachine) -> Count {
  match @unit {
    :core => max(guest.cores, @minimum_cores)
    :virtual_machine => 1
  }
}

// Packs are shared by the whole district, so a server pays for just its share of them.
fn list_price(pricing: Pricing, licenses: Count) -> Price {
  claim if succeeds { is_list_price(result, licenses, pricing) }

  amounts.cost(licenses, pricing.pack_price).div(pricing.pack_size, :half_up)
}

// Compares two list prices exactly, by multiplying both by the two pack sizes.
fn is_cheaper(licenses: Count, pricing: Pricing, other: Count, other_pricing: Pricing) -> Bool {
  claim if succeeds {
    result == not is_no_dearer(other, other_pricing, licenses, pricing)
  }

  cents = amounts.cost(licenses, pricing.pack_price).units
  other_cents = amounts.cost(other, other_pricing.pack_price).units
  i128(cents) * other_pricing.pack_size < i128(other_cents) * pricing.pack_size
}
