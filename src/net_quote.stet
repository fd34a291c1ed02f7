// `net_quote.make` prices just the licenses that the district doesn't already own. It starts from
// the full quote, so what's owned can't change a count or a server's method.
import json { Json }
import time { Date }
import ./amounts { Count, Price }
import ./inventory { Inventory, Name, match_key }
import ./owned { Coverage, Entry, Holdings, Need, Part }
import ./quote { DeviceLicensing, Licensing, Line, Refusal, ServerLicensing, StaffLicensing }
import ./servers { ServerChoice }
import ./terms { Terms }

// These types stand beside Quote, Line and Refusal, since a new field or case in one of those would
// break the patterns in our users' programs.

// The orders in `licensing` are for what's left to buy. `owned` goes with its main order, and
// `guest_owned` with its `guest_order`.
pub data NetLine {
  vendor: Name,
  licensing: Licensing,
  owned: Coverage,
  guest_owned: Coverage?,
  total: Price,
}

pub data NetQuote { needed_through: Date, lines: Map<Name, NetLine>, total: Price }
pub NetQuote is Json

// Why there's no quote.
pub type NetRefusal =
  | district(Refusal)
  | repeated_entry(first_id: Name, id: Name)
  | faulty_entry(Entry, EntryFault)

pub type EntryFault =
  | no_terms
  | tied_to_virtual_machine(id: Name)
  | tied_but_per_staff
  | no_pricing_for_virtual_machines

pub fn make(district: Inventory, offered: Terms, holdings: Holdings) -> NetQuote {
  full = quote.make(district, offered) catch refusal { fail NetRefusal.district(refusal) }
  check_ids(holdings.owned)
  check_entries(holdings.owned, district, offered)

  machines = keys_of(district.devices.map(it => it.id) + district.servers.map(it => it.id))
  by_product = holdings.owned.group_by(entry => entry.product)

  var lines = Map<Name, NetLine>(), total: Price = 0
  for name, full_line in full.lines {
    entries = by_product.get(name) else []
    line = make_line(full_line, entries, holdings.needed_through, machines) catch _ {
      fail NetRefusal.district(:too_large(name))
    }

    // A smaller order can miss a volume tier, and so cost more than the full one.
    total = total.checked_add(line.total) else fail NetRefusal.district(:too_large(name))
    lines[name] = line
  }

  NetQuote { needed_through: holdings.needed_through, lines, total }
}

// Fails at the first entry that has an earlier one's id, and so may be the same licenses.
fn check_ids(entries: [Entry]) {
  var seen = Map<Text, Name>()
  for entry in entries {
    key = match_key(entry.id)
    if seen.get(key) is some(first_id) { fail NetRefusal.repeated_entry(first_id, entry.id) }
    seen[key] = entry.id
  }
}

// Fails at the first entry that makes no sense for this district, even if it has expired.
fn check_entries(entries: [Entry], district: Inventory, offered: Terms) {
  guests = keys_of(district.servers.flat_map(server => server.virtual_machines).map(it => it.id))
  for entry in entries {
    if find_fault(entry, offered, guests) is some(fault) {
      fail NetRefusal.faulty_entry(entry, fault)
    }
  }
}

// `guests` has the key of each virtual machine.
fn find_fault(entry: Entry, offered: Terms, guests: Set<Text>) -> EntryFault? {
  product = offered.products.get(entry.product) else return :no_terms
  if entry.machine is some(id) {
    if guests.has(match_key(id)) { return :tied_to_virtual_machine(id) }
    if product.measure is :staff(_) { return :tied_but_per_staff }
  }

  has_guest_pricing =
    product.measure is :server(terms) and terms.per_virtual_machine?.pricing is not none
  if entry.for_virtual_machines and not has_guest_pricing {
    return :no_pricing_for_virtual_machines
  }

  none
}

fn keys_of(ids: [Name]) -> Set<Text> { Set.of(ids.map(id => match_key(id))) }

// `entries` are those of the line's product.
fn make_line(full: Line, entries: [Entry], needed_through: Date, machines: Set<Text>) -> NetLine {
  main_entries = entries.filter(entry => not entry.for_virtual_machines)
  main = owned.cover(main_need(full.licensing), main_entries, needed_through, machines)
  guest_entries = entries.filter(entry => entry.for_virtual_machines)
  guests = guest_need(full.licensing)
    .map(need => owned.cover(need, guest_entries, needed_through, machines))

  (licensing, total) = order_rest(full.licensing, main.to_buy, guests?.to_buy else 0)
  NetLine { vendor: full.vendor, licensing, owned: main, guest_owned: guests, total }
}

fn main_need(full: Licensing) -> Need {
  match full {
    :staff(it) => Need { licenses: it.order.required, parts: [] }
    :device(it) => {
      machines = it.count.devices + it.count.servers
      Need { licenses: it.order.required, parts: machines.map(id => Part { id, licenses: 1 }) }
    }
    :server(it) => {
      served =
        it.count.servers.filter(server => it.guest_order is none or server.method is :per_host)
      Need { licenses: it.order.required, parts: server_parts(served) }
    }
  }
}

// Returns none unless virtual machines have their own order.
fn guest_need(full: Licensing) -> Need? {
  :server(it) = full else return none
  order = try it.guest_order
  served = it.count.servers.filter(server => server.method is :per_virtual_machine)
  Need { licenses: order.required, parts: server_parts(served) }
}

fn server_parts(servers: [ServerChoice]) -> List<Part> {
  servers.map(server => Part { id: server.id, licenses: server.licenses })
}

// Returns the same count with orders for just what's left to buy, and what those cost.
fn order_rest(full: Licensing, to_buy: Count, to_buy_for_guests: Count) -> (Licensing, Price) {
  match full {
    :staff(it) => {
      order = it.order.pricing.order(to_buy)
      (:staff(StaffLicensing { count: it.count, order }), order.total)
    }
    :device(it) => {
      order = it.order.pricing.order(to_buy)
      (:device(DeviceLicensing { count: it.count, order }), order.total)
    }
    :server(it) => {
      order = it.order.pricing.order(to_buy)
      guest_order = it.guest_order.map(separate => separate.pricing.order(to_buy_for_guests))
      total = amounts.add_prices(order.total, guest_order?.total else 0)
      (:server(ServerLicensing { count: it.count, order, guest_order }), total)
    }
  }
}
