// Writes a quote for people to read, with the working behind each count and each amount.
import printf
import unicode
import ./amounts { Price }
import ./devices { DeviceCount }
import ./inventory { Hours }
import ./pricing { Hundredths, Order, Percent }
import ./quote { Installation, Licensing, Quote, Refusal }
import ./staff { StaffCount, WeightedPerson }

pub fn quote(quoted: Quote) -> Text {
  var text = "", summary = List<List<Text>>()
  for name, line in quoted.lines {
    rows = ["{name} ({line.vendor})"] + indented(licensing_rows(line.licensing))

    // Names come from the input, so they mustn't be able to start a row of their own.
    for row in rows { text.add("{printf.replace_control_chars(row)}\n") }
    text.add("\n")
    summary.push([name, dollars(line.total)])
  }

  summary.push(["Total", dollars(quoted.total)])
  text + unicode.format_table(summary, [:left, :right])
}

pub fn refusal(reason: Refusal) -> Text {
  match reason {
    :repeated_machine(id) => "more than one machine has the id \"{id}\""
    :no_terms(it) => "{installed(it)}, which isn't in the terms"
    :wrong_measure(it) => "{installed(it)}, whose terms can't cover a {it.place.noun}"
    :too_large(product) => "the counts or amounts are too large to add up, at \"{product}\""
  }
}

fn installed(it: Installation) -> Text { "{it.place.noun} \"{it.id}\" has \"{it.product}\"" }

fn licensing_rows(licensing: Licensing) -> List<Text> {
  match licensing {
    :staff(it) => staff_rows(it.count) + order_rows("Order", it.order)
    :device(it) => device_rows(it.count) + order_rows("Order", it.order)
  }
}

fn staff_rows(count: StaffCount) -> List<Text> {
  terms = count.terms
  everyone = count.people.values()
  part_timers = everyone.filter(person => not terms.is_full_time(person.weekly_hours))
  full_timers = (everyone.size - part_timers.size).with_commas()
  full_week = hours(terms.full_time_hours)
  weighting = match terms.part_time {
    :in_full => "counted in full"
    :pro_rata => "{hours(part_timers.sum(person => person.weekly_hours))} in all / {full_week}"
    :fraction(share) => "at {share.numerator}/{share.denominator} each"
  }

  var rows: List<Text> = [
    "{full_timers} full-time, at {full_week} a week or more = {full_timers}",
    "{part_timers.size.with_commas()} part-time, {weighting} = {weight(part_timers, count)}",
    "Together {weight(everyone, count)}, rounded up to {count.licenses.with_commas()}",
  ]
  shared = everyone.count(person => person.schools.size > 1)
  if shared > 0 {
    rows.insert(0, "{people(shared)} at more than one school, counted once")
  }

  ["Per staff: {people(everyone.size)} = {licenses(count.licenses)}"] + indented(rows)
}

// Writes the weight of a group to two places. It's rounded up, so that a weight just over a whole
// number doesn't look like that number.
fn weight(group: [WeightedPerson], count: StaffCount) -> Text {
  parts = group.sum(person => person.parts)
  shown = Hundredths.from_ratio(parts, count.parts_per_license, :up)
    else panic("a weight is at most the number of people")
  is_exact = i128(shown.units) * count.parts_per_license == i128(parts) * 100
  if is_exact { number(shown) } else { "about {number(shown)}" }
}

fn device_rows(count: DeviceCount) -> List<Text> {
  var kinds: List<Text> = [count.devices.size.with_noun("device")]
  if not count.servers.is_empty() { kinds.push(count.servers.size.with_noun("server")) }
  if not count.virtual_machines.is_empty() {
    kinds.push(count.virtual_machines.size.with_noun("virtual machine"))
  }

  ["Per device: {kinds.join(" + ")} = {licenses(count.licenses())}"]
}

fn order_rows(title: Str, order: Order) -> List<Text> {
  if order.required == 0 { return ["{title}: nothing to buy"] }

  pricing = order.pricing
  heading = "{title}: {order.required.with_commas()} needed, "
    + "{order.packs.with_noun("pack")} of {pricing.pack_size.with_commas()} "
    + "= {licenses(order.supplied)} ({(order.supplied - order.required).with_commas()} spare)"

  var table: List<List<Text>> = [
    ["List price, at {dollars(pricing.pack_price)} a pack", dollars(order.list_price)],
  ]
  if order.volume_percent > 0 {
    table.push(discount_row("Volume", order.volume_percent, order.volume_discount))
  }

  if pricing.education_percent > 0 {
    table.push(discount_row("Education", pricing.education_percent, order.education_discount))
  }

  table.push(["Cost", dollars(order.total)])

  [heading] + indented(unicode.format_table(table, [:left, :right]).lines().map(row => Text(row)))
}

fn discount_row(kind: Str, percent: Percent, amount: Price) -> List<Text> {
  ["{kind} discount, {number<Hundredths>(percent)}%", "-{dollars(amount)}"]
}

fn indented(rows: [Text]) -> List<Text> { rows.map(row => "  {row}") }

fn licenses(count: Int) -> Text { count.with_noun("license") }

fn people(count: Int) -> Text { count.with_noun("person", "people") }

fn hours(amount: Hours) -> Text {
  if amount == 1 { "1 hour" } else { "{number(amount)} hours" }
}

fn number<D: Decimal>(value: D) -> Text { value.text().without_trailing_zeros().with_commas() }

fn dollars(amount: Price) -> Text { "${amount.text().with_commas()}" }
