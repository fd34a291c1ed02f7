// Finds the records that have a product. A district can have thousands of products, so its records
// are read once, and not once for each.
import ./inventory { Name }

// For each product, the positions of the records that have it, in order.
pub type Holders { positions: Map<Name, List<Size>> }

pub fn Holders.new<T>(records: [T], software_of: fn(T) -> [Name]) -> Holders {
  claim every product: Name {
    result.are_found(product, records, record => software_of(record).has(product))
  }

  var found = Holders { positions: Map() }
  for at, record in records {
    invariant every product: Name {
      found.are_found(product, records[..at], it => software_of(it).has(product))
    }

    found.add(at, software_of(record))
  }

  found
}

fn Holders.add(edit self, at: Size, software: [Name]) {
  proved require every product: Name { @of(product).all(earlier => earlier < at) }

  claim every product: Name {
    @of(product)
      == if software.has(product) { (old self).of(product) + [at] } else { (old self).of(product) }
  }

  for name in software {
    edit listed = @positions.get_or_insert(name, [])
    if listed.last() != at { listed.push(at) }
  }
}

pub fn Holders.of(self, product: Name) -> [Size] { @positions.get(product) else [] }

// Whether the product's positions pick out just the records that pass `has_product`, in order.
pub spec fn Holders.are_found<T: Exact>(
  self,
  product: Name,
  records: [T],
  has_product: fn(T) -> Bool,
) -> Bool {
  positions = @of(product)
  positions.all(at => at < records.size)
    and identical(positions.map(at => records[at]), records.filter(has_product))
}
