// `net_quote.make` prices just the licenses that the district doesn't already own. It starts from
// the full quote, so what's owned can't change a count or a server's method.
part net_quote_rules

import json { Json }
import time { Date }
import ./amounts { Count, Price }
import ./inventory { Inventory }
import ./names { Name, match_key }
import ./owned { Coverage, Entry, Holdings, Need, MachineNeed }
import ./pricing { Order }
import ./quote {
  AnyLine, DeviceLicensing, Licensing, Line, Quote, Refusal, ServerLicensing, StaffLicensing,
}
import ./servers { ServerChoice }
import ./terms { Product, Terms }

// These types stand beside Quote, Line and Refusal, since a new field or case in one of those would
// break the patterns in our users' programs.

// The orders in `licensing` are for what's left to buy. `owned` goes with its main order, and
// `guest_owned` with its `guest_order`.
pub data NetLine {
  vendor: Name,
  licensing: Licensing,
  owned: Coverage,
  guest_owned: Coverage?,
  total: Price,
}

pub NetLine is AnyLine {
  fn sold_by(self) -> Str { @vendor }
  fn working(self) -> read Licensing { @licensing }
  fn cost(self) -> Price { @total }
}

pub data NetQuote { needed_through: Date, lines: Map<Name, NetLine>, total: Price }
pub NetQuote is Json

// Why there's no quote.
pub type NetRefusal =
  | district(Refusal)
  | repeated_entry(first_id: Name, id: Name)
  | faulty_entry(Entry, EntryFault)

pub type EntryFault =
  | no_terms
  | tied_to_virtual_machine(id: Name)
  | tied_but_per_staff
  | no_pricing_for_virtual_machines

pub fn make(district: Inventory, offered: Terms, holdings: Holdings) -> NetQuote {
  claim never panics
  claim terminates

  claim if succeeds {
    quote.make(district, offered) returns full
      and is_net_of(result, full, holdings, machine_keys(district))
  }

  // Just the faultless entries get a quote, and a refusal names a fault that's really there.
  spec are_entries_faultless = has_distinct_ids(holdings.owned)
    and every entry in holdings.owned { is_faultless(entry, district, offered) }
  claim if succeeds { are_entries_faultless }
  claim if quote.make(district, offered) returns full
      and are_entries_faultless
      and list_prices_fit(full) {
    succeeds
  }

  claim if quote.make(district, offered) fails reason { fails :district(it) and it == reason }
  claim if quote.make(district, offered) returns full and fails refusal {
    names_bad_entry(refusal, holdings.owned, district, offered)
      or (refusal is :district(:too_large(name))
        and full.lines.has(name)
        and not list_prices_fit(full))
  }

  full = quote.make(district, offered) catch refusal { fail NetRefusal.district(refusal) }
  check_ids(holdings.owned)
  check_entries(holdings.owned, district, offered)

  prove every name, line in full.lines {
    includes_machine_needs(line.licensing)
      and offered.products.get(name) is some(product)
      and prices_guests_apart(product) == (guest_order(line.licensing) is not none)
  }

  deduct(full, holdings, machine_keys(district))
}

// Orders each line of `full` again, less what's owned.
fn deduct(full: Quote, holdings: Holdings, machines: Set<Text>) -> NetQuote {
  proved require every _, line in full.lines { includes_machine_needs(line.licensing) }
  proved require every entry in holdings.owned {
    if entry.for_virtual_machines and full.lines.get(entry.product) is some(line) {
      guest_order(line.licensing) is not none
    }
  }

  claim if succeeds { is_net_of(result, full, holdings, machines) }
  claim if fails refusal {
    refusal is :district(:too_large(name)) and full.lines.has(name) and not list_prices_fit(full)
  }

  by_product = holdings.owned.group_by(entry => entry.product)

  var lines = Map<Name, NetLine>(), total: Price = 0
  for name, full_line in full.lines {
    invariant every done, line in lines {
      not _rest.has(done)
        and full.lines.get(done) is some(it)
        and is_line_for(line, it, done, holdings, machines)
    }

    invariant every other, _ in full.lines { _rest.has(other) or lines.has(other) }
    invariant lines.keys() + _rest.keys() == full.lines.keys()
    invariant total.units == lines.values().sum(line => line.total.units)
    invariant total.units + all_list_cents(_rest.entry_list())
      <= all_list_cents(full.lines.entry_list())

    entries = by_product.get(name) else []
    prove identical(entries, entries_for(holdings, name))
    line = make_line(full_line, entries, holdings.needed_through, machines) catch _ {
      fail NetRefusal.district(:too_large(name))
    }

    prove uses_entries(line, full_line.licensing, entries, holdings.needed_through, machines)
    prove is_line_for(line, full_line, name, holdings, machines)

    // A smaller order can miss a volume tier, and so cost more than the full one.
    total = total.checked_add(line.total) else fail NetRefusal.district(:too_large(name))
    lines[name] = line
  }

  prove every name, it in full.lines {
    lines.get(name) is some(line) and is_line_for(line, it, name, holdings, machines)
  }

  NetQuote { needed_through: holdings.needed_through, lines, total }
}

// Fails at the first entry that has an earlier one's id, and so may be the same licenses.
fn check_ids(entries: [Entry]) {
  claim succeeds == has_distinct_ids(entries)
  claim if fails refusal {
    refusal is :repeated_entry(first_id, id) and is_repeated(entries, first_id, id)
  }

  var seen = Map<Text, Name>()
  for at, entry in entries {
    invariant every it in entries[..at] { seen.has(match_key(it.id)) }
    invariant every key, id in seen {
      match_key(id) == key and entries[..at].any(it => it.id == id)
    }

    key = match_key(entry.id)
    if seen.get(key) is some(first_id) { fail NetRefusal.repeated_entry(first_id, entry.id) }
    seen[key] = entry.id
  }
}

// Fails at the first entry that makes no sense for this district, even if it has expired.
fn check_entries(entries: [Entry], district: Inventory, offered: Terms) {
  claim succeeds == every entry in entries { is_faultless(entry, district, offered) }
  claim if fails refusal { names_bad_entry(refusal, entries, district, offered) }

  guests = keys_of(district.servers.flat_map(server => server.virtual_machines).map(it => it.id))
  prove every key: Text { guests.has(key) == is_virtual_machine(district, key) }
  for entry in entries {
    if find_fault(entry, offered, guests) is some(fault) {
      fail NetRefusal.faulty_entry(entry, fault)
    }
  }
}

// `guests` has the key of each virtual machine.
fn find_fault(entry: Entry, offered: Terms, guests: Set<Text>) -> EntryFault? {
  product = offered.products.get(entry.product) else return :no_terms
  if entry.machine is some(id) {
    if guests.has(match_key(id)) { return :tied_to_virtual_machine(id) }
    if product.measure is :staff(_) { return :tied_but_per_staff }
  }

  has_guest_pricing =
    product.measure is :server(terms) and terms.per_virtual_machine?.pricing is not none
  if entry.for_virtual_machines and not has_guest_pricing {
    return :no_pricing_for_virtual_machines
  }

  none
}

// The keys of the devices and servers, which are what an entry can be tied to.
fn machine_keys(district: Inventory) -> Set<Text> {
  claim every key: Text { result.has(key) == is_device_or_server(district, key) }

  keys_of(district.devices.map(it => it.id) + district.servers.map(it => it.id))
}

fn keys_of(ids: [Name]) -> Set<Text> {
  claim every key: Text { result.has(key) == ids.any(id => match_key(id) == key) }

  Set.of(ids.map(id => match_key(id)))
}

// `entries` are those of the line's product.
fn make_line(full: Line, entries: [Entry], needed_through: Date, machines: Set<Text>) -> NetLine {
  proved require includes_machine_needs(full.licensing)
  proved require guest_order(full.licensing) is not none
    or entries.all(it => not it.for_virtual_machines)

  claim if succeeds { is_reordered(result, full) }
  claim if succeeds {
    uses_entries(result, full.licensing, entries, needed_through, machines)
  }

  claim if succeeds {
    result.total.units <= list_cents(full.licensing)
  } else {
    not amounts.fits(list_cents(full.licensing))
  }

  main_entries = entries.filter(entry => not entry.for_virtual_machines)
  main = owned.cover(main_need(full.licensing), main_entries, needed_through, machines)
  guest_entries = entries.filter(entry => entry.for_virtual_machines)
  guests = guest_need(full.licensing)
    .map(need => owned.cover(need, guest_entries, needed_through, machines))

  prove owned.is_covered(
    main,
    main_entries,
    needed_through,
    main_need(full.licensing).machine_needs,
    machines,
  )
  prove if (guests, guest_need(full.licensing)) is (some(it), some(need)) {
    owned.is_covered(it, guest_entries, needed_through, need.machine_needs, machines)
  }

  (licensing, total) = order_rest(full.licensing, main.to_buy, guests?.to_buy else 0)
  NetLine { vendor: full.vendor, licensing, owned: main, guest_owned: guests, total }
}

fn main_need(full: Licensing) -> Need {
  proved require includes_machine_needs(full)

  claim result.machine_needs.sum(it => it.licenses) <= result.licenses == main_order(full).required
  claim every key: Text {
    owned.needed_by(result.machine_needs, key) == main_need_for_machine(full, key)
  }

  match full {
    :staff(it) => Need { licenses: it.order.required, machine_needs: [] }
    :device(it) => {
      machines = it.count.devices + it.count.servers
      Need {
        licenses: it.order.required,
        machine_needs: machines.map(id => MachineNeed { id, licenses: 1 }),
      }
    }
    :server(it) => {
      served =
        it.count.servers.filter(server => it.guest_order is none or server.method is :per_host)
      Need { licenses: it.order.required, machine_needs: server_needs(served) }
    }
  }
}

// Returns none unless virtual machines have their own order.
fn guest_need(full: Licensing) -> Need? {
  proved require includes_machine_needs(full)

  claim result?.licenses == guest_order(full)?.required
  claim if result is some(need) {
    need.machine_needs.sum(it => it.licenses) <= need.licenses and every key: Text {
      owned.needed_by(need.machine_needs, key) == guest_need_for_machine(full, key)
    }
  }

  :server(it) = full else return none
  order = try it.guest_order
  served = it.count.servers.filter(server => server.method is :per_virtual_machine)
  Need { licenses: order.required, machine_needs: server_needs(served) }
}

fn server_needs(servers: [ServerChoice]) -> List<MachineNeed> {
  servers.map(server => MachineNeed { id: server.id, licenses: server.licenses })
}

// Returns the same count with orders for just what's left to buy, and what those cost.
fn order_rest(full: Licensing, to_buy: Count, to_buy_for_guests: Count) -> (Licensing, Price) {
  match full {
    :staff(it) => {
      order = reduce(it.order, to_buy)
      (:staff(StaffLicensing { count: it.count, order }), order.total)
    }
    :device(it) => {
      order = reduce(it.order, to_buy)
      (:device(DeviceLicensing { count: it.count, order }), order.total)
    }
    :server(it) => {
      order = reduce(it.order, to_buy)
      guest_order = it.guest_order.map(separate => reduce(separate, to_buy_for_guests))
      total = amounts.add_prices(order.total, guest_order?.total else 0)
      (:server(ServerLicensing { count: it.count, order, guest_order }), total)
    }
  }
}

fn reduce(full: Order, to_buy: Count) -> Order {
  claim if succeeds { result.pricing == full.pricing and result.required == to_buy }
  claim if to_buy <= full.required { succeeds and result.total <= full.list_price }

  full.pricing.order(to_buy)
}
