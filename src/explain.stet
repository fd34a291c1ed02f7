// Writes a quote for people to read, with the working behind each count and each amount.
import printf
import unicode
import ./amounts { Price, nat }
import ./by_school { BySchool, School, Share }
import ./devices { DeviceCount }
import ./inventory { Hours, max_weekly_hours }
import ./names { Name }
import ./net_quote { EntryFault, NetQuote, NetRefusal }
import ./owned { Coverage, Entry, EntryUse }
import ./pricing { Hundredths, Order, Percent }
import ./quote { AnyLine, Installation, Licensing, Quote, Refusal, ServerLicensing }
import ./servers {
  GuestCount, GuestTerms, HostCount, HostTerms, ServerChoice, ServerCount, ServerTerms,
}
import ./staff { StaffCount, WeightedPerson }
import ./weight { Weight, round_weight }

pub fn quote(quoted: Quote) -> Text {
  any_quote(quoted.lines, quoted.total, line => licensing_rows(line.licensing))
}

pub fn net_quote(quoted: NetQuote) -> Text {
  any_quote(
    quoted.lines,
    quoted.total,
    it => licensing_rows(it.licensing, it.owned, it.guest_owned),
  )
}

// Writes a section for each line, and then the totals.
fn any_quote<L: AnyLine>(lines: Map<Name, L>, total: Price, rows_for: fn(L) -> List<Text>) -> Text {
  sections = lines.map((name, line) => section(name, line.sold_by(), rows_for(line)))
  sections.join("") + summary(lines.map((name, line) => (name, line.cost())), total)
}

pub fn shares(divided: BySchool) -> Text {
  machines = "Devices and servers: {dollars(divided.devices_and_servers)}"
  block("By school:", divided.schools.flat_map(school_rows) + [machines])
}

fn school_rows(school: School) -> List<Text> {
  ["{school.name}: {dollars(school.total)}"] + indented(school.shares.map(share_row))
}

fn share_row(it: Share) -> Text {
  "{it.product}: {weight_text(it.weight)} of {weight_text(it.district_weight)} weighted staff, "
    + dollars(it.amount)
}

fn section(product: Name, vendor: Str, working: [Text]) -> Text {
  block("{product} ({vendor})", working) + "\n"
}

fn block(heading: Text, rows: [Text]) -> Text {
  var text = ""

  // Names come from the input, so they mustn't be able to start a row of their own.
  for row in [heading] + indented(rows) { text.add("{printf.replace_control_chars(row)}\n") }
  text
}

fn summary(costs: [(Name, Price)], total: Price) -> Text {
  var table = List<List<Text>>()
  for (product, cost) in costs { table.push([product, dollars(cost)]) }
  table.push(["Total", dollars(total)])
  unicode.format_table(table, [:left, :right])
}

pub fn refusal(reason: Refusal) -> Text {
  match reason {
    :repeated_machine(id) => "more than one machine has the id \"{id}\""
    :repeated_job(id, school, weekly_hours) =>
      "person \"{id}\" is listed more than once at \"{school}\" with {hours(weekly_hours)} a week"
    :too_many_hours(id, total) => "person \"{id}\" has jobs adding up to {hours(total)} a week, "
      + "which is more than {number(max_weekly_hours)}"
    :no_terms(it) => "{installed(it)}, which isn't in the terms"
    :wrong_measure(it) => "{installed(it)}, whose terms can't cover a {it.place.noun}"
    :too_large(product) => "the counts or amounts are too large to add up, at \"{product}\""
  }
}

fn installed(it: Installation) -> Text { "{it.place.noun} \"{it.id}\" has \"{it.product}\"" }

pub fn net_refusal(reason: NetRefusal) -> Text {
  match reason {
    :district(it) => refusal(it)
    :repeated_entry(first_id, id) => "owned entries \"{first_id}\" and \"{id}\" have the same id"
    :faulty_entry(entry, fault) => "owned entry \"{entry.id}\" {entry_fault(entry, fault)}"
  }
}

fn entry_fault(entry: Entry, fault: EntryFault) -> Text {
  match fault {
    :no_terms => "is for \"{entry.product}\", which isn't in the terms"
    :tied_to_virtual_machine(id) => "is tied to \"{id}\", which is a virtual machine"
    :tied_but_per_staff => "is tied to a machine, but \"{entry.product}\" is licensed per staff"
    :no_pricing_for_virtual_machines =>
      "is for virtual machines, which have no pricing of their own for \"{entry.product}\""
  }
}

// `main` and `guests` are what's owned toward the product's orders.
fn licensing_rows(
  licensing: Licensing,
  main: Coverage? = none,
  guests: Coverage? = none,
) -> List<Text> {
  (count, orders) = match licensing {
    :staff(it) => (staff_rows(it.count), order_rows("Order", it.order, main))
    :device(it) => (device_rows(it.count), order_rows("Order", it.order, main))
    :server(it) => (server_rows(it.count), server_order_rows(it, main, guests))
  }

  entries = entry_rows(main) + entry_rows(guests)
  if entries.is_empty() {
    count + orders
  } else {
    count + ["Already owned:"] + indented(entries) + orders
  }
}

fn entry_rows(coverage: Coverage?) -> List<Text> {
  coverage?.entries.map(it => entry_row(it)) else []
}

fn entry_row(it: EntryUse) -> Text {
  var row = "{it.entry.id}: {licenses(it.entry.licenses)}"
  if it.entry.for_virtual_machines { row.add(" for virtual machines") }
  if it.entry.machine is some(id) { row.add(" tied to {id}") }
  row.add(", {it.used.with_commas()} used")

  unused = it.entry.licenses - it.used
  row + match it.why_unused {
    none => ""
    some(:starts_too_late(dates)) =>
      ", since it starts too late (on {dates.starts}, but needed through {dates.needed_through})"
    some(:expires_too_soon(dates)) =>
      ", since it expires too soon (on {dates.expires}, but needed through {dates.needed_through})"
    some(:machine_not_in_inventory) => ", since its machine isn't in the inventory"
    some(:not_needed) => ", since {unused.with_noun("isn't", "aren't")} needed"
  }
}

fn staff_rows(count: StaffCount) -> List<Text> {
  terms = count.terms
  everyone = count.people.values()
  part_timers = everyone.filter(person => not terms.is_full_time(person.weekly_hours))
  full_timers = (everyone.size - part_timers.size).with_commas()
  full_week = hours(terms.full_time_hours)
  weighting = match terms.part_time {
    :in_full => "counted in full"
    :pro_rata => "{hours(part_timers.sum(person => person.weekly_hours))} in all / {full_week}"
    :fraction(share) => "at {share.numerator}/{share.denominator} each"
  }

  var rows: List<Text> = [
    "{full_timers} full-time, at {full_week} a week or more = {full_timers}",
    "{part_timers.size.with_commas()} part-time, {weighting} = {group_weight(part_timers, count)}",
    "Together {group_weight(everyone, count)}, rounded up to {count.licenses.with_commas()}",
  ]
  shared = everyone.count(person => person.schools.size > 1)
  if shared > 0 {
    rows.insert(0, "{people(shared)} at more than one school, counted once")
  }

  ["Per staff: {people(everyone.size)} = {licenses(count.licenses)}"] + indented(rows)
}

fn group_weight(group: [WeightedPerson], count: StaffCount) -> Text {
  shown = round_weight(nat(group.sum(person => person.parts)), nat(count.parts_per_license))
    else panic("a weight is at most the number of people")
  weight_text(shown)
}

fn weight_text(it: Weight) -> Text {
  if it.is_exact { number(it.rounded_up) } else { "about {number(it.rounded_up)}" }
}

fn device_rows(count: DeviceCount) -> List<Text> {
  var kinds: List<Text> = [count.devices.size.with_noun("device")]
  if not count.servers.is_empty() { kinds.push(count.servers.size.with_noun("server")) }
  if not count.virtual_machines.is_empty() {
    kinds.push(count.virtual_machines.size.with_noun("virtual machine"))
  }

  ["Per device: {kinds.join(" + ")} = {licenses(count.licenses())}"]
}

fn server_rows(count: ServerCount) -> List<Text> {
  heading = "Per server: {count.servers.size.with_noun("server")} "
    + "= {licenses(count.host_licenses)} for hosts + {count.guest_licenses.with_commas()} for virtual machines"
  choices = count.servers.flat_map(server => choice_rows(server, count.terms))
  [heading] + indented(choices)
}

fn server_order_rows(licensing: ServerLicensing, main: Coverage?, guests: Coverage?) -> List<Text> {
  separate = licensing.guest_order else return order_rows("Order", licensing.order, main)
  order_rows("Order for hosts", licensing.order, main)
    + order_rows("Order for virtual machines", separate, guests)
}

fn choice_rows(server: ServerChoice, terms: ServerTerms) -> List<Text> {
  method = match server.method {
    :per_host => "licensed as a whole"
    :per_virtual_machine => "licensed by virtual machine"
  }

  reason = match server.reason {
    :only_method => "the only method that's permitted"
    :installed_on_host => "since it's installed on the host itself"
    :cheaper => "which is cheaper at list price"
    :same_price => "at the same list price as the other method"
  }

  var rows = List<Text>()
  if (server.per_host, terms.per_host) is (some(count), some(host_terms)) {
    rows += host_rows(server, count, host_terms)
  }

  if (server.per_virtual_machine, terms.per_virtual_machine) is (some(count), some(guest_terms)) {
    rows += guest_rows(server, count, guest_terms)
  }

  ["{server.id}: {method}, {reason}"] + indented(rows)
}

fn host_rows(server: ServerChoice, count: HostCount, terms: HostTerms) -> List<Text> {
  processors = server.processors.with_noun("processor")
  units = match terms.unit {
    :core => "{processors} of {server.cores_per_processor.with_noun("core")}"
      + minimum(terms.minimum_cores_per_processor, " a processor")
      + minimum(terms.minimum_cores, " a server")
    :processor => processors
    :server => "1 server"
  }

  covered = (server.guests.size + Int(server.is_installed_on_host)).with_noun("installation")
  sets = match terms.installations_covered {
    some(limit) => "{covered}, at {limit.with_commas()} to a set = {count.sets.with_noun("set")} of {count.licenses_per_set.with_commas()}"
    none => "{covered}, with no limit"
  }

  ["As a whole: {licenses(count.licenses)}, listed at {dollars(count.list_price)}"]
    + indented(["{units} = {count.licenses_per_set.with_commas()}", sets])
}

fn guest_rows(server: ServerChoice, count: GuestCount, terms: GuestTerms) -> List<Text> {
  var rows = List<Text>()
  for at, guest in server.guests {
    units = match terms.unit {
      :core => guest.cores.with_noun("core") + minimum(terms.minimum_cores)
      :virtual_machine => "1 virtual machine"
    }

    rows.push("{guest.id}: {units} = {count.each_guest[at].with_commas()}")
  }

  ["By virtual machine: {licenses(count.licenses)}, listed at {dollars(count.list_price)}"]
    + indented(rows)
}

fn minimum(cores: Int, scope: Str = "") -> Text {
  if cores == 0 { "" } else { ", at least {cores.with_commas()}{scope}" }
}

fn order_rows(title: Str, order: Order, coverage: Coverage?) -> List<Text> {
  (opening, shortfall) = if coverage is some(it) and not it.entries.is_empty() {
    ("{title}: {it.needed.with_commas()} needed, {it.owned.with_commas()} owned,", "to buy")
  } else {
    ("{title}:", "needed")
  }

  if order.required == 0 { return ["{opening} nothing to buy"] }

  pricing = order.pricing
  heading = "{opening} {order.required.with_commas()} {shortfall}, "
    + "{order.packs.with_noun("pack")} of {pricing.pack_size.with_commas()} "
    + "= {licenses(order.supplied)} ({(order.supplied - order.required).with_commas()} spare)"

  var table: List<List<Text>> = [
    ["List price, at {dollars(pricing.pack_price)} a pack", dollars(order.list_price)],
  ]
  if order.volume_percent > 0 {
    table.push(discount_row("Volume", order.volume_percent, order.volume_discount))
  }

  if pricing.education_percent > 0 {
    table.push(discount_row("Education", pricing.education_percent, order.education_discount))
  }

  table.push(["Cost", dollars(order.total)])

  [heading] + indented(unicode.format_table(table, [:left, :right]).lines().map(row => Text(row)))
}

fn discount_row(kind: Str, percent: Percent, amount: Price) -> List<Text> {
  ["{kind} discount, {number<Hundredths>(percent)}%", "-{dollars(amount)}"]
}

fn indented(rows: [Text]) -> List<Text> { rows.map(row => "  {row}") }

fn licenses(count: Int) -> Text { count.with_noun("license") }

fn people(count: Int) -> Text { count.with_noun("person", "people") }

fn hours(amount: Hours) -> Text {
  if amount == 1 { "1 hour" } else { "{number(amount)} hours" }
}

fn number<D: Decimal>(value: D) -> Text { value.text().without_trailing_zeros().with_commas() }

fn dollars(amount: Price) -> Text { "${amount.text().with_commas()}" }
