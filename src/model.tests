// Compares whole quotes with a plain model that's written from the spec, and calls none of the
// library's functions. The districts are small, so that people, minimums and tiers often overlap.
import ./amounts { Usd }
import ./inventory { Device, Inventory, Job, Server, VirtualMachine }
import ./pricing { Percent, Pricing, VolumeTier }
import ./quote
import ./servers { GuestTerms, GuestUnit, HostTerms, HostUnit, ServerTerms }
import ./staff { Fraction, PartTime, StaffTerms }
import ./terms { Measure, Product, Terms }

type Few = Int where 1 <= it <= 4
type Some = Int where 1 <= it <= 20
type Cents = Int where 0 <= it <= 5000

data Prices { pack_size: Few, cents: Cents, tiers: [(Some, Percent); 2], education: Percent }

fn Prices.pricing(self) -> Pricing {
  Pricing {
    pack_size: @pack_size,
    pack_price: Usd.units(@cents),
    volume_discounts: @tiers.map(((from_licenses, percent)) => VolumeTier {
      from_licenses,
      percent,
    }),
    education_percent: @education,
  }
}

// The cents that it costs to buy packs until there are `needed` licenses.
fn Prices.cost(self, needed: Int) -> Int {
  var bought = 0, cents = 0
  while bought < needed {
    bought += @pack_size
    cents += @cents
  }

  volume = @tiers.filter(tier => tier.0 <= bought).map(tier => tier.1.units).max() else 0
  for hundredths in [volume, @education.units] { cents -= (cents * hundredths + 5000) / 10_000 }
  cents
}

fn quoted_cents(district: Inventory, measure: Measure, prices: Prices) -> Int {
  product = Product { vendor: "Acme", measure, pricing: prices.pricing() }
  quote.make(district, Terms { products: Map.of_pairs([("app", product)]) }).total.units
}

fn software(has_app: Bool) -> List<inventory.Name> {
  if has_app { ["app"] } else { [] }
}

data Row { person: Few, is_shouted: Bool, hours: Some, has_app: Bool }
type Weighting = whole | by_hours | two_thirds

test "staff quotes match the model" (
  rows: List<Row>,
  full_time: Some,
  weighting: Weighting,
  prices: Prices,
) {
  // A license is 3 * full_time shares, which makes every weight whole.
  var shares = 0
  for person in 1..=4 {
    own = rows.filter(row => row.person == person)
    if not own.any(row => row.has_app) { continue }
    hours = own.sum(row => Int(row.hours))
    shares += match weighting {
      :by_hours if hours < full_time => 3 * hours
      :two_thirds if hours < full_time => 2 * full_time
      else => 3 * full_time
    }
  }

  var needed = 0
  while needed * 3 * full_time < shares { needed += 1 }

  staff = rows.map(row => Job {
    id: if row.is_shouted { "P{row.person} " } else { "p{row.person}" },
    school: "School {row.hours}",
    weekly_hours: inventory.Hours(row.hours),
    software: software(row.has_app),
  })

  part_time: PartTime = match weighting {
    :whole => :in_full
    :by_hours => :pro_rata
    :two_thirds => :fraction(Fraction { numerator: 2, denominator: 3 })
  }

  measure = Measure.staff(StaffTerms { full_time_hours: inventory.Hours(full_time), part_time })
  expect quoted_cents(Inventory { staff }, measure, prices) == prices.cost(needed)
}

data Host { processors: Few, cores: Some, has_app: Bool, guests: List<(Some, Bool)> }

fn Host.guest_cores(self) -> List<Int> {
  @guests.filter(guest => guest.1).map(guest => Int(guest.0))
}

fn server_list(hosts: [Host]) -> List<Server> {
  var servers = List<Server>()
  for at, host in hosts {
    var virtual_machines = List<VirtualMachine>()
    for number, (cores, has_app) in host.guests {
      virtual_machines.push(VirtualMachine {
        id: "v{at}.{number}",
        cores,
        software: software(has_app),
      })
    }

    servers.push(Server {
      id: "s{at}",
      processors: host.processors,
      cores_per_processor: host.cores,
      software: software(host.has_app),
      virtual_machines,
    })
  }

  servers
}

test "device quotes match the model" (laptops: List<Bool>, hosts: List<Host>, prices: Prices) {
  needed = laptops.count(has_app => has_app)
    + hosts.sum(host => Int(host.has_app) + host.guest_cores().size)
  devices =
    List.filled_by(laptops.size, at => Device { id: "d{at}", software: software(laptops[at]) })
  district = Inventory { devices, servers: server_list(hosts) }
  expect quoted_cents(district, :device, prices) == prices.cost(needed)
}

data HostRule { unit: HostUnit, per_processor: Some, per_server: Some, covers: Few? }
data GuestRule { unit: GuestUnit, least: Some }
type Offer = hosts(HostRule) | guests(GuestRule) | both(HostRule, GuestRule, Prices?)

fn HostRule.terms(self) -> HostTerms {
  plain = HostTerms { unit: @unit, installations_covered: @covers }
  if @unit is not :core { return plain }
  HostTerms { ..plain, minimum_cores_per_processor: @per_processor, minimum_cores: @per_server }
}

fn GuestRule.terms(self, prices: Prices?) -> GuestTerms {
  GuestTerms {
    unit: @unit,
    minimum_cores: if @unit is :core { @least } else { 0 },
    pricing: prices.map(it => it.pricing()),
  }
}

fn HostRule.needed(self, host: Host) -> Int {
  one_set = match @unit {
    :core => max(host.processors * max(Int(host.cores), @per_processor), @per_server)
    :processor => host.processors
    :server => 1
  }

  var needed = 0, uncovered = host.guest_cores().size + Int(host.has_app)
  while uncovered > 0 {
    needed += one_set
    uncovered -= Int(@covers else return needed)
  }

  needed
}

fn GuestRule.needed(self, host: Host) -> Int {
  host.guest_cores().sum(cores => if @unit is :core { max(cores, @least) } else { 1 })
}

// Returns none if some installation can't be covered.
fn model_server_cost(hosts: [Host], offer: Offer, prices: Prices) -> Int? {
  match offer {
    :hosts(rule) => prices.cost(hosts.sum(host => rule.needed(host)))
    :guests(_) if hosts.any(host => host.has_app) => none
    :guests(rule) => prices.cost(hosts.sum(host => rule.needed(host)))
    :both(host_rule, guest_rule, own_prices) => {
      guest_prices = own_prices else prices
      var for_hosts = 0, for_guests = 0
      for host in hosts {
        // In twelfths of a cent, since every pack size divides 12.
        whole = host_rule.needed(host) * prices.cents * 12 / prices.pack_size
        apart = guest_rule.needed(host) * guest_prices.cents * 12 / guest_prices.pack_size
        if host.has_app or whole <= apart {
          for_hosts += host_rule.needed(host)
        } else {
          for_guests += guest_rule.needed(host)
        }
      }

      if own_prices is none { return prices.cost(for_hosts + for_guests) }
      prices.cost(for_hosts) + guest_prices.cost(for_guests)
    }
  }
}

test "server quotes match the model" (hosts: List<Host>, offer: Offer, prices: Prices) {
  measure = Measure.server(match offer {
    :hosts(rule) => ServerTerms { per_host: rule.terms() }
    :guests(rule) => ServerTerms { per_virtual_machine: rule.terms(none) }
    :both(host, guest, own) => ServerTerms {
      per_host: host.terms(),
      per_virtual_machine: guest.terms(own),
    }
  })

  district = Inventory { servers: server_list(hosts) }
  match model_server_cost(hosts, offer, prices) {
    some(cents) => expect quoted_cents(district, measure, prices) == cents
    none => expect quoted_cents(district, measure, prices) fails :wrong_measure(_)
  }
}
