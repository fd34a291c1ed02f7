// Writes a quote for people to read, with the working behind each count and each amount.
import printf
import unicode
import ./amounts { Price }
import ./devices { DeviceCount }
import ./pricing { Order, Percent }
import ./quote { Licensing, Quote, Refusal }

pub fn quote(quoted: Quote) -> Text {
  var text = "", summary = List<List<Text>>()
  for name, line in quoted.lines {
    rows = ["{name} ({line.vendor})"] + indented(licensing_rows(line.licensing))

    // Names come from the input, so they mustn't be able to start a row of their own.
    for row in rows { text.add("{printf.replace_control_chars(row)}\n") }
    text.add("\n")
    summary.push([name, dollars(line.total)])
  }

  summary.push(["Total", dollars(quoted.total)])
  text + unicode.format_table(summary, [:left, :right])
}

pub fn refusal(reason: Refusal) -> Text {
  match reason {
    :repeated_machine(id) => "more than one machine has the id \"{id}\""
    :no_terms(it) => "\"{it.id}\" has \"{it.product}\", which isn't in the terms"
    :too_large(product) => "the counts or amounts are too large to add up, at \"{product}\""
  }
}

fn licensing_rows(licensing: Licensing) -> List<Text> {
  match licensing {
    :device(it) => device_rows(it.count) + order_rows("Order", it.order)
  }
}

fn device_rows(count: DeviceCount) -> List<Text> {
  ["Per device: {count.devices.size.with_noun("device")} = {licenses(count.licenses())}"]
}

fn order_rows(title: Str, order: Order) -> List<Text> {
  if order.required == 0 { return ["{title}: nothing to buy"] }

  pricing = order.pricing
  heading = "{title}: {order.required.with_commas()} needed, "
    + "{order.packs.with_noun("pack")} of {pricing.pack_size.with_commas()} "
    + "= {licenses(order.supplied)} ({(order.supplied - order.required).with_commas()} spare)"

  var table: List<List<Text>> = [
    ["List price, at {dollars(pricing.pack_price)} a pack", dollars(order.list_price)],
  ]
  if order.volume_percent > 0 {
    table.push(discount_row("Volume", order.volume_percent, order.volume_discount))
  }

  if pricing.education_percent > 0 {
    table.push(discount_row("Education", pricing.education_percent, order.education_discount))
  }

  table.push(["Cost", dollars(order.total)])

  [heading] + indented(unicode.format_table(table, [:left, :right]).lines().map(row => Text(row)))
}

fn discount_row(kind: Str, percent: Percent, amount: Price) -> List<Text> {
  ["{kind} discount, {percent.text().without_trailing_zeros()}%", "-{dollars(amount)}"]
}

fn indented(rows: [Text]) -> List<Text> { rows.map(row => "  {row}") }

fn licenses(count: Int) -> Text { count.with_noun("license") }

fn dollars(amount: Price) -> Text { "${amount.text().with_commas()}" }
