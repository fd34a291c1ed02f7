// The rules that a net quote is proved against. Of the code, they call only `main_need` and
// `guest_need`, which are proved against `main_need_for_machine` and `guest_need_for_machine`.
part of net_quote

// Whether `net` has the lines of `full`, each less what's owned, and adds them up.
spec fn is_net_of(net: NetQuote, full: Quote, holdings: Holdings, machines: Set<Text>) -> Bool {
  net.needed_through == holdings.needed_through
    and net.lines.keys() == full.lines.keys()
    and net.total.units == net.lines.values().sum(line => line.total.units)
    and every name, full_line in full.lines {
      net.lines.get(name) is some(line) and is_line_for(line, full_line, name, holdings, machines)
    }
}

spec fn is_line_for(
  line: NetLine,
  full: Line,
  name: Name,
  holdings: Holdings,
  machines: Set<Text>,
) -> Bool {
  entries = entries_for(holdings, name)
  is_reordered(line, full)
    and uses_entries(line, full.licensing, entries, holdings.needed_through, machines)
}

spec fn entries_for(holdings: Holdings, product: Name) -> [Entry] {
  holdings.owned.filter(entry => entry.product == product)
}

// Whether `line` has the same count as `full`, and orders just what's left to buy at the same
// prices.
spec fn is_reordered(line: NetLine, full: Line) -> Bool {
  has_same_count = match (line.licensing, full.licensing) {
    (:staff(it), :staff(before)) => identical(it.count, before.count)
    (:device(it), :device(before)) => identical(it.count, before.count)
    (:server(it), :server(before)) => identical(it.count, before.count)
    else => false
  }

  are_guests_reordered = match (
    guest_order(line.licensing),
    guest_order(full.licensing),
    line.guest_owned,
  ) {
    (some(order), some(before), some(coverage)) => is_rest_of(order, before, coverage)
    (none, none, none) => true
    else => false
  }

  line.vendor == full.vendor
    and has_same_count
    and is_rest_of(main_order(line.licensing), main_order(full.licensing), line.owned)
    and are_guests_reordered
    and line.total.units
      == main_order(line.licensing).total.units + (guest_order(line.licensing)?.total.units else 0)
}

// Whether every license of the `full` order is either owned or bought, and no pack could be left
// out.
spec fn is_rest_of(order: Order, full: Order, coverage: Coverage) -> Bool {
  order.pricing == full.pricing
    and coverage.needed == full.required
    and order.required == coverage.to_buy
    and full.required <= coverage.owned + order.supplied < full.required + order.pricing.pack_size
}

// Whether each of the product's entries goes toward its own order, and no other.
spec fn uses_entries(
  line: NetLine,
  full: Licensing,
  entries: [Entry],
  needed_through: Date,
  machines: Set<Text>,
) -> Bool {
  opaque

  for_main = entries.filter(entry => not entry.for_virtual_machines)
  for_guests = entries.filter(entry => entry.for_virtual_machines)
  owned.is_covered(line.owned, for_main, needed_through, main_need(full).machine_needs, machines)
    and match (line.guest_owned, guest_need(full)) {
      (some(it), some(need)) =>
        owned.is_covered(it, for_guests, needed_through, need.machine_needs, machines)
      (none, none) => for_guests.size == 0
      else => false
    }
}

// The licenses in the main order that are for the device or server with this key.
spec fn main_need_for_machine(full: Licensing, key: Text) -> Int {
  match full {
    :staff(_) => 0
    :device(it) => (it.count.devices + it.count.servers).count(id => owned.key_of(id) == key)
    :server(it) => it.count.servers.sum(server => {
      is_apart = it.guest_order is not none and server.method is :per_virtual_machine
      if owned.key_of(server.id) == key and not is_apart { server.licenses } else { 0 }
    })
  }
}

// The licenses in the virtual machines' own order that are for the server with this key.
spec fn guest_need_for_machine(full: Licensing, key: Text) -> Int {
  :server(it) = full else return 0
  it.count.servers.sum(server => {
    if owned.key_of(server.id) == key and server.method is :per_virtual_machine {
      server.licenses
    } else {
      0
    }
  })
}

spec fn main_order(licensing: Licensing) -> Order {
  match licensing {
    :staff(it) => it.order
    :device(it) => it.order
    :server(it) => it.order
  }
}

spec fn guest_order(licensing: Licensing) -> Order? {
  if licensing is :server(it) { it.guest_order } else { none }
}

// Whether each order has the licenses of all the machines that take from it.
spec fn includes_machine_needs(full: Licensing) -> Bool {
  match full {
    :staff(_) => true
    :device(it) => it.count.devices.size + it.count.servers.size <= it.order.required
    :server(it) => {
      hosts = servers.licenses_by(:per_host, it.count.servers)
      guests = servers.licenses_by(:per_virtual_machine, it.count.servers)
      match it.guest_order {
        some(separate) => hosts <= it.order.required and guests <= separate.required
        none => hosts + guests <= it.order.required
      }
    }
  }
}

spec fn is_device_or_server(district: Inventory, key: Text) -> Bool {
  district.devices.any(it => match_key(it.id) == key)
    or district.servers.any(it => match_key(it.id) == key)
}

spec fn is_virtual_machine(district: Inventory, key: Text) -> Bool {
  district.servers.flat_map(server => server.virtual_machines).any(it => match_key(it.id) == key)
}

spec fn has_distinct_ids(entries: [Entry]) -> Bool {
  entries.all_distinct(entry => match_key(entry.id))
}

// Whether two entries have these ids, and they count as the same.
spec fn is_repeated(entries: [Entry], first_id: Name, id: Name) -> Bool {
  match_key(first_id) == match_key(id) and any at in 0..entries.size {
    entries[at].id == id and entries[..at].any(earlier => earlier.id == first_id)
  }
}

spec fn is_faultless(entry: Entry, district: Inventory, terms: Terms) -> Bool {
  terms.products.get(entry.product) is some(product)
    and (if entry.machine is some(id) {
      not is_virtual_machine(district, match_key(id)) and product.measure is not :staff(_)
    })
    and (if entry.for_virtual_machines { prices_guests_apart(product) })
}

spec fn has_fault(entry: Entry, fault: EntryFault, district: Inventory, terms: Terms) -> Bool {
  product = terms.products.get(entry.product) else return fault is :no_terms
  match fault {
    :no_terms => false
    :tied_to_virtual_machine(id) =>
      entry.machine == id and is_virtual_machine(district, match_key(id))
    :tied_but_per_staff => entry.machine is not none and product.measure is :staff(_)
    :no_pricing_for_virtual_machines =>
      entry.for_virtual_machines and not prices_guests_apart(product)
  }
}

spec fn prices_guests_apart(product: Product) -> Bool {
  product.measure is :server(terms)
    and terms.per_virtual_machine is some(guests)
    and guests.pricing is not none
}

// Whether `refusal` names an entry and a fault that it really has.
spec fn names_bad_entry(
  refusal: NetRefusal,
  entries: [Entry],
  district: Inventory,
  terms: Terms,
) -> Bool {
  match refusal {
    :district(_) => false
    :repeated_entry(first_id, id) => is_repeated(entries, first_id, id)
    :faulty_entry(entry, fault) => entries.has(entry) and has_fault(entry, fault, district, terms)
  }
}

// What's left to buy never costs more than this, though it may miss a volume discount.
spec fn list_cents(full: Licensing) -> Int {
  claim result >= 0

  main_order(full).list_price.units + (guest_order(full)?.list_price.units else 0)
}

spec fn all_list_cents(lines: [MapEntry<Name, Line>]) -> Int {
  lines.sum(entry => list_cents(entry.value.licensing))
}

spec fn list_prices_fit(full: Quote) -> Bool {
  amounts.fits(all_list_cents(full.lines.entry_list()))
}
