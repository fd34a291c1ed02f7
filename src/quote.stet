// The library's entry point: `quote.make` prices a district's inventory under the vendors' terms.
import ./amounts { Price }
import ./devices { DeviceCount }
import ./inventory { Inventory, Name }
import ./pricing { Order }
import ./terms { Product, Terms }

// How a product's licenses were counted, and the order that supplies them.
pub type Licensing = device(DeviceLicensing)

pub data DeviceLicensing { count: DeviceCount, order: Order }

pub data Line { vendor: Name, licensing: Licensing, total: Price }

// It has a line for every product in the terms, even one that nobody has installed.
pub data Quote { lines: Map<Name, Line>, total: Price }

pub data Installation { product: Name, id: Name }

// Why there's no quote.
pub type Refusal = repeated_machine(id: Name) | no_terms(Installation) | too_large(product: Name)

pub fn make(district: Inventory, terms: Terms) -> Quote {
  if district.repeated_machine_id() is some(id) { fail Refusal.repeated_machine(id) }
  check_installations(district, terms)

  var lines = Map<Name, Line>(), total: Price = 0
  for name, product in terms.products {
    line = make_line(district, name, product) catch _ { fail Refusal.too_large(name) }
    total = total.checked_add(line.total) else fail Refusal.too_large(name)
    lines[name] = line
  }

  Quote { lines, total }
}

// Fails at the first installation that the quote would leave without a license.
fn check_installations(district: Inventory, terms: Terms) {
  for device in district.devices {
    for product in device.software {
      if not terms.products.has(product) {
        fail Refusal.no_terms(Installation { product, id: device.id })
      }
    }
  }
}

fn make_line(district: Inventory, name: Name, product: Product) -> Line {
  match product.measure {
    :device => {
      count = devices.count(district, name)
      order = product.pricing.order(count.licenses())
      Line {
        vendor: product.vendor,
        total: order.total,
        licensing: :device(DeviceLicensing { count, order }),
      }
    }
  }
}
