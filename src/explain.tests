// The quote's data is proved, so these check that the printed quote shows that data, each figure in
// its place.
import json
import ./by_school
import ./inventory
import ./model { District, Purchase }
import ./net_quote as net_quoting
import ./quote as quoting
import ./roster
import ./staff

const around_a_figure = ascii_set("$,%-()")

// Returns every word of `text` that's a number, in hundredths.
fn figures_in(text: Str) -> List<Int> {
  text.replace("/", " ").words().filter_map(word => {
    Hundredths.read(word.trim_chars(around_a_figure).replace(",", ""))?.units
  })
}

fn whole(counts: [Int]) -> List<Int> { counts.map(count => count * 100) }

// A minimum of 0 isn't shown.
fn minimums(cores: [Int]) -> List<Int> { whole(cores.filter(it => it > 0)) }

fn staff_figures(count: StaffCount) -> List<Int> {
  everyone = count.people.values()
  full_week = count.terms.full_time_hours.units
  part_timers = everyone.filter(person => person.weekly_hours.units < full_week)
  full_timers = everyone.size - part_timers.size
  travelers = everyone.count(person => person.schools.size >= 2)
  together = (count.parts * 100).ceil_div(count.parts_per_license)

  var figures = whole([everyone.size, count.licenses])
  if travelers > 0 { figures += whole([travelers]) }
  figures.extend([full_timers * 100, full_week, full_timers * 100, part_timers.size * 100])
  match count.terms.part_time {
    :in_full => {}
    :pro_rata => figures.extend([part_timers.sum(person => person.weekly_hours.units), full_week])
    :fraction(share) => figures += whole([share.numerator, share.denominator])
  }

  // The two groups that are shown add up to the weight that's shown.
  figures.extend([together - full_timers * 100, together, count.licenses * 100])
  figures
}

fn device_figures(count: DeviceCount) -> List<Int> {
  others = [count.servers.size, count.virtual_machines.size].filter(size => size > 0)
  whole([count.devices.size]) + whole(others) + whole([count.devices.size + others.sum()])
}

fn host_figures(server: ServerChoice, count: HostCount, terms: HostTerms) -> List<Int> {
  var figures: List<Int> = [count.licenses * 100, count.list_price.units]
  figures += match terms.unit {
    :core => whole([server.processors, server.cores_per_processor])
      + minimums([terms.minimum_cores_per_processor, terms.minimum_cores])
    :processor => whole([server.processors])
    :server => whole([1])
  }

  figures += whole([count.licenses_per_set, server.guests.size + Int(server.is_installed_on_host)])
  if terms.installations_covered is some(limit) {
    figures += whole([limit, count.sets, count.licenses_per_set])
  }

  figures
}

fn guest_figures(server: ServerChoice, count: GuestCount, terms: GuestTerms) -> List<Int> {
  var figures: List<Int> = [count.licenses * 100, count.list_price.units]
  for at, guest in server.guests {
    figures += whole([if terms.unit is :core { guest.cores } else { 1 }])
    figures += minimums([terms.minimum_cores]) + whole([count.each_guest[at]])
  }

  figures
}

fn server_figures(count: ServerCount) -> List<Int> {
  var figures = whole([count.servers.size, count.host_licenses, count.guest_licenses])
  for server in count.servers {
    if server.per_host is some(it) and count.terms.per_host is some(host) {
      figures += host_figures(server, it, host)
    }

    if server.per_virtual_machine is some(it) and count.terms.per_virtual_machine is some(guest) {
      figures += guest_figures(server, it, guest)
    }
  }

  figures
}

fn count_figures(licensing: Licensing) -> List<Int> {
  match licensing {
    :staff(it) => staff_figures(it.count)
    :device(it) => device_figures(it.count)
    :server(it) => server_figures(it.count)
  }
}

fn orders_in(licensing: Licensing) -> List<Order> {
  match licensing {
    :staff(it) => [it.order]
    :device(it) => [it.order]
    :server(it) => if it.guest_order is some(order) { [it.order, order] } else { [it.order] }
  }
}

fn order_figures(order: Order) -> List<Int> {
  if order.required == 0 { return [] }
  spare = order.supplied - order.required
  var figures = whole([order.required, order.packs, order.pricing.pack_size, order.supplied, spare])
  figures.extend([order.pricing.pack_price.units, order.list_price.units])
  for (percent, amount) in [
    (order.volume_percent, order.volume_discount),
    (order.pricing.education_percent, order.education_discount),
  ] {
    if percent > 0 { figures.extend([percent.units, amount.units]) }
  }

  figures.push(order.total.units)
  figures
}

test "every printed figure is the quote's own" (district: District) {
  quoted = quoting.make(district.inventory(), district.terms())
  var figures = List<Int>()
  for _, line in quoted.lines {
    figures += count_figures(line.licensing) + orders_in(line.licensing).flat_map(order_figures)
  }

  for _, line in quoted.lines { figures.push(line.total.units) }
  figures.push(quoted.total.units)
  expect figures_in(quote(quoted)) == figures
}

test "a weight is rounded up to two places, and says so only if that changed it" {
  (hours_worked, shown): (inventory.WeeklyHours, Str) = each(
    (0.01, "about 0.01"),
    (0.4, "0.01"),
    (10, "0.25"),
    (10.01, "about 0.26"),
    (39.99, "about 1"),
  )
  job = inventory.Job { id: "a", school: "Elm", weekly_hours: hours_worked, software: ["app"] }
  terms = staff.StaffTerms { full_time_hours: 40, part_time: :pro_rata }
  everyone = roster.people([job])
  expect staff_rows(terms.count(everyone, staff.find_holders(everyone), "app")).last()
    == "  Together {shown}, rounded up to 1"
}

test "the quote's JSON reads back as the same quote" (district: District) {
  quoted = quoting.make(district.inventory(), district.terms())
  expect json.decode_strict<Quote>(json.encode(quoted)) == quoted
}

fn entry_figures(it: EntryUse) -> List<Int> {
  shown = whole([it.entry.licenses, it.used])
  if it.why_unused == :not_needed { shown + whole([it.entry.licenses - it.used]) } else { shown }
}

test "every printed figure is the net quote's own" (district: District, purchases: List<Purchase>) {
  quoted = net_quoting.make(district.inventory(), district.terms(), district.holdings(purchases))
  var figures = List<Int>()
  for _, line in quoted.lines {
    var coverages: List<Coverage> = [line.owned]
    if line.guest_owned is some(guests) { coverages.push(guests) }
    figures += count_figures(line.licensing)
    for coverage in coverages { figures += coverage.entries.flat_map(entry_figures) }
    for at, order in orders_in(line.licensing) {
      Coverage { entries, needed, owned, to_buy: _ } = coverages[at]
      if not entries.is_empty() { figures += whole([needed, owned]) }
      figures += order_figures(order)
    }
  }

  for _, line in quoted.lines { figures.push(line.total.units) }
  figures.push(quoted.total.units)
  expect figures_in(net_quote(quoted)) == figures
}

test "owning nothing reads just as the full quote does" (district: District) {
  expect net_quote(net_quoting.make(district.inventory(), district.terms(), district.holdings([])))
    == quote(quoting.make(district.inventory(), district.terms()))
}

test "a net quote's JSON reads back the same" (district: District, purchases: List<Purchase>) {
  quoted = net_quoting.make(district.inventory(), district.terms(), district.holdings(purchases))
  expect json.decode_strict<NetQuote>(json.encode(quoted)) == quoted
}

test "every printed figure is the shares' own" (district: District) {
  (_, divided) = by_school.make(district.inventory(), district.terms())
  figures = divided.schools.flat_map(school => {
    [school.total.units] + school.shares.flat_map(it => {
      [it.weight.rounded_up.units, it.district_weight.rounded_up.units, it.amount.units]
    })
  })

  expect figures_in(shares(divided)) == figures + [divided.devices_and_servers.units]
}

test "the shares' JSON reads back the same" (district: District) {
  (_, divided) = by_school.make(district.inventory(), district.terms())
  expect json.decode_strict<BySchool>(json.encode(divided)) == divided
}
