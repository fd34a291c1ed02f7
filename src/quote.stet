// `quote.make` prices a district's inventory under the vendors' terms.
part quote_rules

import json { Json }
import ./amounts { Price }
import ./devices { DeviceCount }
import ./holders { Holders }
import ./inventory { Inventory, Server, VirtualMachine, WeeklyHours }
import ./names { Name, match_key }
import ./pricing { Order, Pricing }
import ./roster { Person, TotalHours }
import ./servers { ServerCount }
import ./staff { StaffCount }
import ./terms { Place, Product, Terms }

// How a product's licenses were counted, and the order that supplies them.
pub type Licensing = staff(StaffLicensing) | device(DeviceLicensing) | server(ServerLicensing)

pub data StaffLicensing { count: StaffCount, order: Order }
pub data DeviceLicensing { count: DeviceCount, order: Order }

// If virtual machines have their own pricing, their licenses are in `guest_order`. Otherwise they
// share the hosts' packs and volume discount, in `order`.
pub data ServerLicensing { count: ServerCount, order: Order, guest_order: Order? }

pub data Line { vendor: Name, licensing: Licensing, total: Price }

// What a Line and a NetLine both have, so that the same code can explain or divide either.
internal trait AnyLine {
  sold_by(self) -> Str
  working(self) -> read Licensing
  cost(self) -> Price
}

pub Line is AnyLine {
  fn sold_by(self) -> Str { @vendor }
  fn working(self) -> read Licensing { @licensing }
  fn cost(self) -> Price { @total }
}

// It has a line for every product in the terms, even one that nobody has installed.
pub data Quote { lines: Map<Name, Line>, total: Price }
pub Quote is Json

pub data Installation { product: Name, place: Place, id: Name }

// Why there's no quote.
pub type Refusal =
  | repeated_machine(id: Name)
  | repeated_job(id: Name, school: Name, weekly_hours: WeeklyHours)
  | too_many_hours(id: Name, weekly_hours: TotalHours)
  | no_terms(Installation)
  | wrong_measure(Installation)
  | too_large(product: Name)

// Who and what has each product.
data Installed { people: Holders, devices: Holders, servers: Holders }

pub fn make(district: Inventory, offered: Terms) -> Quote {
  claim never panics
  claim terminates

  claim if succeeds { covers_everything(result, district) }
  claim if succeeds {
    every name, product in offered.products {
      result.lines.get(name) is some(line)
        and is_priced(line, district, roster.people(district.staff), name, product)
    }
  }

  claim if succeeds { result.lines.keys() == offered.products.keys() }
  claim if succeeds {
    result.total.units == result.lines.values().sum(line => line.total.units)
  }

  // This lets a caller's proof use the claims about `roster.people` without making that call
  // itself.
  claim if succeeds { roster.people(district.staff) returns _ }

  // No quote rests on a doubtful roster, whoever has the software.
  claim if succeeds { roster.has_possible_hours(district.staff) }
  claim if succeeds { roster.has_distinct_jobs(district.staff) }

  // Every sound district gets a quote, and a refusal names a fault that's really there.
  claim succeeds
    == (inventory.has_distinct_machines(district)
      and roster.has_distinct_jobs(district.staff)
      and roster.has_possible_hours(district.staff)
      and is_coverable(district, offered)
      and quote_fits(district, roster.people(district.staff), offered))
  claim if fails refusal {
    is_true_refusal(refusal, district, roster.people(district.staff), offered)
  }

  if district.repeated_machine_id() is some(id) { fail Refusal.repeated_machine(id) }
  check_installations(district, offered)

  people = roster.people(district.staff)

  // This comes before the hours, since a repeated job may be why they're too many.
  if roster.first_repeated(district.staff, people) is some(job) {
    fail Refusal.repeated_job(job.id, job.school, job.weekly_hours)
  }

  if roster.first_overworked(people) is some(person) {
    fail Refusal.too_many_hours(person.id, person.weekly_hours)
  }

  installed = find_installed(district, people)
  var lines = Map<Name, Line>(), total: Price = 0
  for name, product in offered.products {
    invariant every done, line in lines {
      not _rest.has(done)
        and offered.products.get(done) is some(it)
        and is_priced(line, district, people, done, it)
    }

    invariant every other, _ in offered.products { _rest.has(other) or lines.has(other) }
    invariant lines.keys() + _rest.keys() == offered.products.keys()
    invariant total.units == lines.values().sum(line => line.total.units)
    invariant every done, it in offered.products {
      _rest.has(done) or line_fits(district, people, done, it)
    }

    invariant total.units + cents_for(district, people, _rest.entry_list())
      == cents_for(district, people, offered.products.entry_list())

    line = make_line(district, people, installed, name, product) catch _ {
      fail Refusal.too_large(name)
    }

    // The lines that are left can only add to the total.
    prove total.units + line.total.units
      <= cents_for(district, people, offered.products.entry_list())
    total = total.checked_add(line.total) else fail Refusal.too_large(name)
    lines[name] = line
  }

  proof priced_lines_cover(Quote { lines, total }, district, people, offered)
  Quote { lines, total }
}

// Fails at the first installation that the quote would leave without a license.
fn check_installations(district: Inventory, terms: Terms) {
  claim succeeds == is_coverable(district, terms)
  claim if fails refusal { names_uncoverable(refusal, district, terms) }

  for job in district.staff { check_software(terms, job.software, :person, job.id) }
  for device in district.devices { check_software(terms, device.software, :device, device.id) }
  for server in district.servers {
    check_software(terms, server.software, :server, server.id)
    for guest in server.virtual_machines {
      check_software(terms, guest.software, :virtual_machine, guest.id)
    }
  }
}

fn check_software(terms: Terms, software: [Name], place: Place, id: Name) {
  claim succeeds == has_terms(terms, software, place)

  for name in software {
    product =
      terms.products.get(name) else fail Refusal.no_terms(Installation { product: name, place, id })
    if not product.measure.can_cover(place) {
      fail Refusal.wrong_measure(Installation { product: name, place, id })
    }
  }
}

fn find_installed(district: Inventory, people: Map<Text, Person>) -> Installed {
  claim every name: Name { is_found(result, district, people, name) }

  Installed {
    people: staff.find_holders(people),
    devices: Holders(district.devices, device => device.software),
    servers: servers.find_holders(district.servers),
  }
}

fn make_line(
  district: Inventory,
  people: Map<Text, Person>,
  installed: Installed,
  name: Name,
  product: Product,
) -> Line {
  proved require is_found(installed, district, people, name)

  claim if succeeds { is_priced(result, district, people, name, product) }
  claim if succeeds {
    result.total.units == line_cents(district, people, name, product)
  }

  claim succeeds == line_fits(district, people, name, product)

  Product { vendor, measure, pricing } = product
  match measure {
    :staff(staff_terms) => {
      count = staff_terms.count(people, installed.people, name)
      order = pricing.order(count.licenses)
      Line { vendor, total: order.total, licensing: :staff(StaffLicensing { count, order }) }
    }
    :device => {
      count = devices.count(district, installed.devices, installed.servers, name)
      order = pricing.order(count.licenses())
      Line { vendor, total: order.total, licensing: :device(DeviceLicensing { count, order }) }
    }
    :server(server_terms) => {
      count = server_terms.count(pricing, district.servers, installed.servers, name)
      licensing = order_for_servers(count, pricing)
      total = amounts.add_prices(licensing.order.total, licensing.guest_order?.total else 0)
      Line { vendor, total, licensing: :server(licensing) }
    }
  }
}

fn order_for_servers(take count: ServerCount, pricing: Pricing) -> ServerLicensing {
  if count.terms.per_virtual_machine?.pricing is some(guest_pricing) {
    order = pricing.order(count.host_licenses)
    guest_order = guest_pricing.order(count.guest_licenses)
    return ServerLicensing { count, order, guest_order }
  }

  order = pricing.order(amounts.add(count.host_licenses, count.guest_licenses))
  ServerLicensing { count, order, guest_order: none }
}
