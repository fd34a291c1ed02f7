// Compares whole quotes with a plain model that's written from the spec, and calls none of the
// library's functions. The districts are small, so that people, minimums and tiers often overlap.
import time { Date }
import ./amounts { Usd }
import ./by_school { BySchool, School, Share }
import ./devices { DeviceCount }
import ./inventory { Device, Inventory, Job, Server, VirtualMachine }
import ./names { Name }
import ./net_quote
import ./owned { Coverage, Entry, EntryUse, Holdings, Lapse, LateStart, Unused }
import ./pricing { Hundredths, Order, Percent, Pricing, VolumeTier }
import ./quote { Line }
import ./servers {
  Guest, GuestCount, GuestTerms, GuestUnit, HostCount, HostTerms, HostUnit, Method, Reason,
  ServerChoice, ServerTerms,
}
import ./staff { Fraction, PartTime, StaffTerms }
import ./terms { Measure, Product, Terms }
import ./weight { Weight }

type Few = Int where 1 <= it <= 4
type Some = Int where 1 <= it <= 20
type Cents = Int where 0 <= it <= 5000

data Prices { pack_size: Few, cents: Cents, tiers: [(Some, Percent); 2], education: Percent }

fn Prices.pricing(self) -> Pricing {
  Pricing {
    pack_size: @pack_size,
    pack_price: Usd.units(@cents),
    volume_discounts: @tiers.map(((from_licenses, percent)) => VolumeTier {
      from_licenses,
      percent,
    }),
    education_percent: @education,
  }
}

// Buys packs until there are `needed` licenses, and expects `order` to have done the same. Returns
// the cost in cents.
fn Prices.expect_order(self, order: Order, needed: Int) -> Int {
  var packs = 0, bought = 0, listed = 0
  while bought < needed {
    packs += 1
    bought += @pack_size
    listed += @cents
  }

  percent = @tiers.filter(tier => tier.0 <= bought).map(tier => tier.1.units).max() else 0
  volume = (listed * percent + 5000) / 10_000
  education = ((listed - volume) * @education.units + 5000) / 10_000
  cents = listed - volume - education

  expect order.pricing == @pricing()
  expect (order.required, order.packs, order.supplied) == (needed, packs, bought)
  expect (order.list_price.units, order.volume_percent.units) == (listed, percent)
  expect (order.volume_discount.units, order.education_discount.units) == (volume, education)
  expect order.total.units == cents
  cents
}

// In twelfths of a cent, since every pack size divides 12.
fn Prices.exact_price(self, licenses: Int) -> Int { licenses * @cents * 12 / @pack_size }

fn Prices.shown_price(self, licenses: Int) -> Usd { Usd.units((@exact_price(licenses) + 6) / 12) }

fn only_line(district: Inventory, measure: Measure, prices: Prices) -> Line {
  product = Product { vendor: "Acme", measure, pricing: prices.pricing() }
  quoted = quote.make(district, Terms { products: Map.of_pairs([("app", product)]) })
  expect quoted.total == quoted.lines["app"].total
  quoted.lines["app"]
}

fn software(has_app: Bool) -> List<Name> {
  if has_app { ["app"] } else { [] }
}

data Row { person: Few, school: Few, is_shouted: Bool, hours: Some, has_app: Bool }
type Weighting = whole | by_hours | two_thirds
data StaffRule { full_time: Some, weighting: Weighting }

fn Row.job(self) -> Job {
  Job {
    id: if @is_shouted { "P{@person} " } else { "p{@person}" },
    school: if @is_shouted { " SCHOOL{@school}" } else { "School{@school}" },
    weekly_hours: inventory.Hours(@hours),
    software: software(@has_app),
  }
}

// Leaves out each row that would have the roster refused, so that every draw reaches a quote.
// roster.tests draws the ones that are refused.
fn sound_rows(drawn: [Row]) -> List<Row> {
  var rows = List<Row>()
  for row in drawn {
    own = rows.filter(it => it.person == row.person)
    is_repeat = own.any(it => it.school == row.school and it.hours == row.hours)
    if not is_repeat and own.sum(it => Int(it.hours)) + row.hours <= 168 { rows.push(row) }
  }

  rows
}

fn StaffRule.terms(self) -> StaffTerms {
  part_time: PartTime = match @weighting {
    :whole => :in_full
    :by_hours => :pro_rata
    :two_thirds => :fraction(Fraction { numerator: 2, denominator: 3 })
  }

  StaffTerms { full_time_hours: inventory.Hours(@full_time), part_time }
}

// There are `3 * @full_time` of these to a license.
fn StaffRule.weight(self, hours: Int) -> Int {
  match @weighting {
    :by_hours if hours < @full_time => 3 * hours
    :two_thirds if hours < @full_time => 2 * @full_time
    else => 3 * @full_time
  }
}

fn expect_staff_line(line: Line, rows: [Row], rule: StaffRule, prices: Prices) {
  :staff(it) = line.licensing else panic("the line should count staff")

  // This many shares make every weight whole.
  shares_per_license = 3 * rule.full_time
  var people = 0, shares = 0
  for person in 1..=4 {
    own = rows.filter(row => row.person == person)
    if not own.any(row => row.has_app) { continue }
    hours = own.sum(row => Int(row.hours))
    weight = rule.weight(hours)

    // An id or a school is shown as it was first typed.
    var schools = List<Name>()
    for at, row in own {
      if own[..at].all(earlier => earlier.school != row.school) { schools.push(row.job().school) }
    }

    counted = it.count.people["p{person}"]
    expect (counted.id, counted.schools) == (own[0].job().id, schools)
    expect counted.weekly_hours == inventory.Hours(hours)
    expect counted.parts * shares_per_license == weight * it.count.parts_per_license
    people += 1
    shares += weight
  }

  var needed = 0
  while needed * shares_per_license < shares { needed += 1 }

  expect (it.count.terms, it.count.people.size, it.count.licenses) == (rule.terms(), people, needed)
  expect it.count.parts * shares_per_license == shares * it.count.parts_per_license
  expect line.total.units == prices.expect_order(it.order, needed)
}

test "staff quotes match the model" (drawn: List<Row>, rule: StaffRule, prices: Prices) {
  rows = sound_rows(drawn)
  district = Inventory { staff: rows.map(row => row.job()) }
  expect_staff_line(only_line(district, :staff(rule.terms()), prices), rows, rule, prices)
}

data Host { processors: Few, cores: Some, has_app: Bool, guests: List<(Some, Bool)> }

// The virtual machines with the product, on the server at position `at`.
fn Host.guests_with_app(self, at: Int) -> List<Guest> {
  var found = List<Guest>()
  for number, (cores, has_app) in @guests {
    if has_app { found.push(Guest { id: "v{at}.{number}", cores }) }
  }

  found
}

fn device_list(laptops: [Bool]) -> List<Device> {
  List.filled_by(laptops.size, at => Device { id: "d{at}", software: software(laptops[at]) })
}

fn server_list(hosts: [Host]) -> List<Server> {
  var servers = List<Server>()
  for at, host in hosts {
    var virtual_machines = List<VirtualMachine>()
    for number, (cores, has_app) in host.guests {
      virtual_machines.push(VirtualMachine {
        id: "v{at}.{number}",
        cores,
        software: software(has_app),
      })
    }

    servers.push(Server {
      id: "s{at}",
      processors: host.processors,
      cores_per_processor: host.cores,
      software: software(host.has_app),
      virtual_machines,
    })
  }

  servers
}

fn expect_device_line(line: Line, laptops: [Bool], hosts: [Host], prices: Prices) {
  :device(it) = line.licensing else panic("the line should count devices")
  var count = DeviceCount { devices: [], servers: [], virtual_machines: [] }
  for at, has_app in laptops {
    if has_app { count.devices.push("d{at}") }
  }

  for at, host in hosts {
    if host.has_app { count.servers.push("s{at}") }
    for guest in host.guests_with_app(at) { count.virtual_machines.push(guest.id) }
  }

  needed = count.devices.size + count.servers.size + count.virtual_machines.size
  expect it.count == count
  expect line.total.units == prices.expect_order(it.order, needed)
}

test "device quotes match the model" (laptops: List<Bool>, hosts: List<Host>, prices: Prices) {
  district = Inventory { devices: device_list(laptops), servers: server_list(hosts) }
  expect_device_line(only_line(district, :device, prices), laptops, hosts, prices)
}

data HostRule { unit: HostUnit, per_processor: Some, per_server: Some, covers: Few? }
data GuestRule { unit: GuestUnit, least: Some }
type Offer = hosts(HostRule) | guests(GuestRule) | both(HostRule, GuestRule, Prices?)

fn HostRule.terms(self) -> HostTerms {
  plain = HostTerms { unit: @unit, installations_covered: @covers }
  if @unit is not :core { return plain }
  HostTerms { ..plain, minimum_cores_per_processor: @per_processor, minimum_cores: @per_server }
}

fn GuestRule.terms(self, prices: Prices?) -> GuestTerms {
  GuestTerms {
    unit: @unit,
    minimum_cores: if @unit is :core { @least } else { 0 },
    pricing: prices.map(it => it.pricing()),
  }
}

// Virtual machines that share the hosts' licenses count cores just when the hosts do. Other terms
// are refused as they're read, so this mends a draw that has them.
fn GuestRule.beside(self, host: HostRule, own: Prices?) -> GuestRule {
  if own is not none { return self }
  GuestRule { ..self, unit: if host.unit is :core { :core } else { :virtual_machine } }
}

fn Offer.terms(self) -> ServerTerms {
  match self {
    :hosts(rule) => ServerTerms { per_host: rule.terms() }
    :guests(rule) => ServerTerms { per_virtual_machine: rule.terms(none) }
    :both(host, guest, own) => ServerTerms {
      per_host: host.terms(),
      per_virtual_machine: guest.beside(host, own).terms(own),
    }
  }
}

fn HostRule.working(self, host: Host, installations: Int, prices: Prices) -> HostCount {
  licenses_per_set = match @unit {
    :core => max(host.processors * max(Int(host.cores), @per_processor), @per_server)
    :processor => host.processors
    :server => 1
  }

  var sets = 1
  while @covers is some(covers) and sets * covers < installations { sets += 1 }
  licenses = sets * licenses_per_set
  HostCount { licenses_per_set, sets, licenses, list_price: prices.shown_price(licenses) }
}

fn GuestRule.working(self, guests: [Guest], prices: Prices) -> GuestCount {
  each_guest: List<amounts.Count> =
    guests.map(guest => if @unit is :core { max(Int(guest.cores), @least) } else { 1 })
  licenses = each_guest.sum()
  GuestCount { each_guest, licenses, list_price: prices.shown_price(licenses) }
}

fn Offer.choice(self, host: Host, at: Int, prices: Prices) -> ServerChoice {
  guests = host.guests_with_app(at)
  installations = guests.size + Int(host.has_app)
  var per_host: HostCount? = none, per_virtual_machine: GuestCount? = none
  var method = Method.per_host, reason = Reason.only_method
  match self {
    :hosts(rule) => per_host = rule.working(host, installations, prices)
    :guests(rule) => {
      per_virtual_machine = rule.working(guests, prices)
      method = :per_virtual_machine
    }
    :both(rule, _, _) if host.has_app => {
      per_host = rule.working(host, installations, prices)
      reason = :installed_on_host
    }
    :both(host_rule, guest_rule, own_prices) => {
      guest_prices = own_prices else prices
      whole = host_rule.working(host, installations, prices)
      apart = guest_rule.beside(host_rule, own_prices).working(guests, guest_prices)
      saving = prices.exact_price(whole.licenses) - guest_prices.exact_price(apart.licenses)
      per_host = whole
      per_virtual_machine = apart
      method = if saving > 0 { :per_virtual_machine } else { :per_host }
      reason = if saving == 0 { :same_price } else { :cheaper }
    }
  }

  licenses = if method is :per_host { per_host?.licenses } else { per_virtual_machine?.licenses }
  ServerChoice {
    id: "s{at}",
    processors: host.processors,
    cores_per_processor: host.cores,
    is_installed_on_host: host.has_app,
    guests,
    per_host,
    per_virtual_machine,
    method,
    reason,
    licenses: licenses else panic("the method that's taken has been counted"),
  }
}

fn expect_server_line(line: Line, hosts: [Host], offer: Offer, prices: Prices) {
  :server(it) = line.licensing else panic("the line should count servers")
  var choices = List<ServerChoice>(), for_hosts = 0, for_guests = 0
  for at, host in hosts {
    if not host.has_app and host.guests_with_app(at).is_empty() { continue }
    choice = offer.choice(host, at, prices)
    if choice.method is :per_host {
      for_hosts += choice.licenses
    } else {
      for_guests += choice.licenses
    }

    choices.push(choice)
  }

  expect (it.count.terms, it.count.servers) == (offer.terms(), choices)
  expect (it.count.host_licenses, it.count.guest_licenses) == (for_hosts, for_guests)
  if offer is :both(_, _, some(guest_prices)) {
    guest_order = it.guest_order else panic("the virtual machines should have their own order")
    expect line.total.units
      == prices.expect_order(it.order, for_hosts)
        + guest_prices.expect_order(guest_order, for_guests)
  } else {
    expect it.guest_order is none
    expect line.total.units == prices.expect_order(it.order, for_hosts + for_guests)
  }
}

test "server quotes match the model" (hosts: List<Host>, offer: Offer, prices: Prices) {
  district = Inventory { servers: server_list(hosts) }
  measure = Measure.server(offer.terms())
  if offer is :guests(_) and hosts.any(host => host.has_app) {
    expect only_line(district, measure, prices) fails :wrong_measure(_)
  } else {
    expect_server_line(only_line(district, measure, prices), hosts, offer, prices)
  }
}

data Site { rows: List<Row>, laptops: List<Bool>, hosts: List<Host> }
type Selling = per_staff(StaffRule) | per_device | per_server(Offer)

// One of several products. `pattern` is repeated along the records, to say which have it.
data Deal { selling: Selling, prices: Prices, pattern: [Bool; 5] }

// Some products, on the same people and machines.
pub data District { site: Site, deals: List<Deal> } where deals.size <= 6

// Returns `site` with this product as its only one, installed just where its terms can count it.
fn Deal.alone(self, take site: Site) -> Site {
  (on_staff, on_laptops, on_hosts, on_guests) = match @selling {
    :per_staff(_) => (true, false, false, false)
    :per_device => (false, true, true, true)
    :per_server(offer) => (false, false, offer is not :guests(_), true)
  }

  site.rows = sound_rows(site.rows)
  for at, edit row in site.rows { row.has_app = on_staff and @pattern[at % 5] }
  for at, edit has_app in site.laptops { has_app = on_laptops and @pattern[at % 5] }
  for at, edit host in site.hosts {
    host.has_app = on_hosts and @pattern[at % 5]
    for number, edit guest in host.guests {
      guest.1 = on_guests and @pattern[(at + 1 + number) % 5]
    }
  }

  site
}

// The names don't sort into the order in which the terms list them.
const product_names: List<Name> = ["Mail", "Backup", "mail", "Zip", "Mail Pro", "Atlas"]

pub fn District.inventory(self) -> Inventory {
  // Each starts with no software.
  var staff = sound_rows(@site.rows).map(row => Job { ..row.job(), software: [] })
  var devices = device_list(@site.laptops.map(_ => false))
  var servers = server_list(@site.hosts.map(host => Host {
    ..host,
    has_app: false,
    guests: host.guests.map(guest => (guest.0, false)),
  }))

  for index, deal in @deals {
    name = product_names[index]
    own = deal.alone(@site)
    for at, row in own.rows {
      if row.has_app { staff[at].software.push(name) }
    }

    for at, has_app in own.laptops {
      if has_app { devices[at].software.push(name) }
    }

    for at, host in own.hosts {
      if host.has_app { servers[at].software.push(name) }
      for number, (_, has_app) in host.guests {
        if has_app { servers[at].virtual_machines[number].software.push(name) }
      }
    }
  }

  Inventory { staff, devices, servers }
}

pub fn District.terms(self) -> Terms {
  var products = Map<Name, Product>()
  for index, deal in @deals {
    measure: Measure = match deal.selling {
      :per_staff(rule) => :staff(rule.terms())
      :per_device => :device
      :per_server(offer) => :server(offer.terms())
    }

    products[product_names[index]] = Product {
      vendor: "Vendor{index % 2}",
      measure,
      pricing: deal.prices.pricing(),
    }
  }

  Terms { products }
}

test "among several products, each matches the model as if it were alone" (district: District) {
  quoted = quote.make(district.inventory(), district.terms())
  expect quoted.lines.keys() == product_names[..district.deals.size]
  expect quoted.total.units == quoted.lines.values().sum(line => line.total.units)

  for index, deal in district.deals {
    line = quoted.lines[product_names[index]]
    own = deal.alone(district.site)
    expect line.vendor == "Vendor{index % 2}"
    match deal.selling {
      :per_staff(rule) => expect_staff_line(line, own.rows, rule, deal.prices)
      :per_device => expect_device_line(line, own.laptops, own.hosts, deal.prices)
      :per_server(offer) => expect_server_line(line, own.hosts, offer, deal.prices)
    }
  }
}

// Where an owned entry is tied. Each number wraps around the machines that there are.
type Tie = untied | laptop(Few) | host(Few) | gone

// One owned entry. It's for the product at `deal`, which also wraps around.
pub data Purchase {
  deal: Some,
  licenses: Some,
  starts: Day?,
  expires: Day?,
  tie: Tie,
  for_guests: Bool,
}

// It's counted from `last_day`.
type Day = Int where -2 <= it <= 2

// The days around it are in two different years.
fn last_day() -> Date { Date.of(2028, 12, 31) else panic("that's a date") }

fn date_of(day: Day) -> Date { last_day().plus_days(day) else panic("it's near") }

fn Deal.guest_prices(self) -> Prices? {
  :per_server(:both(_, _, own)) = @selling else return none
  own
}

// Mends each draw that would be refused, so that every one reaches a quote. net_quote.tests has
// the ones that are refused.
pub fn District.holdings(self, purchases: [Purchase]) -> Holdings {
  var entries = List<Entry>()
  for at, purchase in purchases {
    if @deals.is_empty() { break }
    index = purchase.deal % @deals.size
    machine: Name? = match purchase.tie {
      _ if @deals[index].selling is :per_staff(_) => none
      :untied => none
      :laptop(number) => "D{number % max(@site.laptops.size, 1)}"
      :host(number) => " S{number % max(@site.hosts.size, 1)}"
      :gone => "gone"
    }

    entries.push(Entry {
      id: "PO{at}",
      product: product_names[index],
      licenses: purchase.licenses,
      starts: purchase.starts.map(day => date_of(min(day, purchase.expires else day))),
      expires: purchase.expires.map(day => date_of(day)),
      machine,
      for_virtual_machines: purchase.for_guests and @deals[index].guest_prices() is not none,
    })
  }

  Holdings { needed_through: last_day(), owned: entries }
}

// Returns one item for each license that an order needs: the id of the device or server that it's
// for, or else "". `full` has been compared with the model.
fn seats(full: quote.Licensing, for_guests: Bool) -> List<Text> {
  match full {
    :staff(it) => List.filled(it.count.licenses, Text(""))
    :device(it) => (it.count.devices + it.count.servers).map(id => Text(id))
      + it.count.virtual_machines.map(_ => Text(""))
    :server(it) => it.count.servers.flat_map(server => {
      is_for_guests = it.guest_order is not none and server.method is :per_virtual_machine
      List.filled(if is_for_guests == for_guests { server.licenses } else { 0 }, Text(server.id))
    })
  }
}

// Hands out the entries' licenses one at a time, each to a seat that has none yet.
fn hand_out(entries: [Entry], take open: List<Text>, site: Site) -> Coverage {
  machines = device_list(site.laptops).map(it => it.id) + server_list(site.hosts).map(it => it.id)
  needed = open.size
  var uses = entries.map(entry => EntryUse { entry, used: 0, why_unused: none })
  for is_tied in [true, false] {
    for edit it in uses {
      if (it.entry.machine is not none) != is_tied { continue }
      machine = it.entry.machine.map(id => id.trim().lower_ascii())
      if it.entry.starts is some(starts) and starts.year == 2029 {
        it.why_unused = Unused.starts_too_late(LateStart { starts, needed_through: last_day() })
      } else if it.entry.expires is some(expires) and expires.year == 2028 and expires.day < 31 {
        it.why_unused = Unused.expires_too_soon(Lapse { expires, needed_through: last_day() })
      } else if machine is some(id) and not machines.any(listed => listed == id) {
        it.why_unused = :machine_not_in_inventory
      }

      while it.why_unused is none and it.used < it.entry.licenses {
        if open.find_where(seat => machine is none or machine == seat) is some(at) {
          _ = open.swap_remove(at)
          it.used += 1
        } else {
          it.why_unused = :not_needed
        }
      }
    }
  }

  Coverage { entries: uses, needed, owned: uses.sum(it => it.used), to_buy: open.size }
}

fn expect_net_quote(district: District, purchases: [Purchase]) {
  holdings = district.holdings(purchases)
  full = quote.make(district.inventory(), district.terms())
  net = net_quote.make(district.inventory(), district.terms(), holdings)
  expect (net.needed_through, net.lines.keys()) == (last_day(), full.lines.keys())
  expect net.total.units == net.lines.values().sum(line => line.total.units)

  for index, deal in district.deals {
    name = product_names[index]
    line = net.lines[name]
    [main, guests] = [false, true].map(for_guests => {
      entries =
        holdings.owned.filter(it => it.product == name and it.for_virtual_machines == for_guests)
      hand_out(entries, seats(full.lines[name].licensing, for_guests), district.site)
    }) else panic("there are two")

    expect (line.vendor, line.owned) == (full.lines[name].vendor, main)
    expect line.guest_owned == deal.guest_prices().map(_ => guests)

    var cents = 0
    match (full.lines[name].licensing, line.licensing) {
      (:staff(before), :staff(it)) if it.count == before.count =>
        cents += deal.prices.expect_order(it.order, main.to_buy)
      (:device(before), :device(it)) if it.count == before.count =>
        cents += deal.prices.expect_order(it.order, main.to_buy)
      (:server(before), :server(it)) if it.count == before.count => {
        cents += deal.prices.expect_order(it.order, main.to_buy)
        expect (it.guest_order is none) == (deal.guest_prices() is none)
        if (it.guest_order, deal.guest_prices()) is (some(order), some(prices)) {
          cents += prices.expect_order(order, guests.to_buy)
        }
      }
      else => panic("what's owned shouldn't change a count")
    }

    expect line.total.units == cents
  }
}

test "net quotes match the model" (district: District, purchases: List<Purchase>) {
  expect_net_quote(district, purchases)
}

// The test above seldom ties an entry to a server whose product has two orders.
test "net quotes with two orders match the model" (
  hosts: [Host; 4],
  rules: (HostRule, GuestRule),
  prices: [Prices; 2],
  pattern: [Bool; 5],
  purchases: [Purchase; 12],
) {
  offer = Offer.both(rules.0, rules.1, prices[1])
  deal = Deal { selling: :per_server(offer), prices: prices[0], pattern }
  site = Site { rows: [], laptops: [false], hosts: copy hosts[..] }
  expect_net_quote(District { site, deals: [deal] }, purchases)
}

// Returns each school's weight for the product that `rows` mark, and the weight of one license.
fn StaffRule.school_weights(self, rows: [Row], schools: [Few]) -> (List<Int>, Int) {
  listing = rows.filter(row => row.has_app)
  var scale = 1
  for person in 1..=4 { scale *= max(hours_of(listing, person), 1) }

  weights = schools.map(school => listing.filter(row => row.school == school).sum(row => {
    @weight(hours_of(rows, row.person)) * scale * row.hours / hours_of(listing, row.person)
  }))

  (weights, 3 * @full_time * scale)
}

fn hours_of(rows: [Row], person: Int) -> Int {
  rows.filter(row => row.person == person).sum(row => Int(row.hours))
}

fn shown_weight(weight: Int, one: Int) -> Weight {
  rounded_up = Hundredths.units((weight * 100).ceil_div(one))
  Weight { rounded_up, is_exact: weight * 100 % one == 0 }
}

// Hands out the last cents one at a time, each to the first of those who have paid least of their
// exact share.
fn cents_by_weight(cents: Int, weights: [Int]) -> List<Int> {
  whole = weights.sum()
  var paid = weights.map(weight => cents * weight / max(whole, 1))
  while paid.sum() < cents {
    short = List.filled_by(paid.size, at => cents * weights[at] - paid[at] * whole)
    paid[short.find(short.max() else 0) else panic("someone has the product")] += 1
  }

  paid
}

// `costs` are those of the quote's lines, which have been compared with the model.
fn District.shares(self, costs: [Usd]) -> BySchool {
  var numbers = List<Few>(), schools = List<School>(), devices_and_servers: Usd = 0
  for row in sound_rows(@site.rows) {
    if numbers.has(row.school) { continue }
    numbers.push(row.school)
    schools.push(School { name: row.job().school, shares: [], total: 0 })
  }

  for index, deal in @deals {
    :per_staff(rule) = deal.selling else {
      devices_and_servers += costs[index]
      continue
    }

    (weights, one) = rule.school_weights(deal.alone(@site).rows, numbers)
    for at, cents in cents_by_weight(costs[index].units, weights) {
      if weights[at] == 0 { continue }
      schools[at].total += Usd.units(cents)
      schools[at].shares.push(Share {
        product: product_names[index],
        weight: shown_weight(weights[at], one),
        district_weight: shown_weight(weights.sum(), one),
        amount: Usd.units(cents),
      })
    }
  }

  BySchool { schools, devices_and_servers }
}

fn expect_shares(district: District, purchases: [Purchase]) {
  (inventory, offered) = (district.inventory(), district.terms())
  (full, divided) = by_school.make(inventory, offered)
  expect full == quote.make(inventory, offered)
  expect divided == district.shares(full.lines.map((_, line) => Usd(line.total)))

  holdings = district.holdings(purchases)
  (net, net_divided) = by_school.make_net(inventory, offered, holdings)
  expect net == net_quote.make(inventory, offered, holdings)
  expect net_divided == district.shares(net.lines.map((_, line) => Usd(line.total)))
}

test "the schools' shares match the model" (district: District, purchases: List<Purchase>) {
  expect_shares(district, purchases)
}

// The test above seldom has several people who each work at several schools.
test "the shares of a busy roster match the model" (
  rows: [Row; 10],
  products: [(StaffRule, Prices, [Bool; 5]); 2],
) {
  deals =
    products.map(((rule, prices, pattern)) => Deal { selling: :per_staff(rule), prices, pattern })
  site = Site { rows: copy rows[..], laptops: [], hosts: [] }
  expect_shares(District { site, deals }, [])
}
