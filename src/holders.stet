// Finds the records that have a product. A district can have thousands of products, so its records
// are read once, and not once for each.
import ./names { Name }

// For each product, the positions of the records that have it, in order.
pub type Holders { positions: Map<Name, List<Size>> }

pub fn Holders.new<T>(records: [T], software_of: fn(T) -> [Name]) -> Holders {
  claim every product: Name {
    result.are_found(product, records, record => software_of(record).has(product))
  }

  var found = Holders { positions: Map() }
  for at, record in records {
    invariant every product: Name {
      found.are_found(product, records[..at], it => software_of(it).has(product))
    }

    found.add(at, software_of(record))
  }

  found
}

fn Holders.add(edit self, at: Size, software: [Name]) {
  proved require every product: Name { @of(product).all(earlier => earlier < at) }

  claim every product: Name {
    @of(product)
      == if software.has(product) { (old self).of(product) + [at] } else { (old self).of(product) }
  }

  for name in software {
    edit listed = @positions.get_or_insert(name, [])
    if listed.last() != at { listed.push(at) }
  }
}

pub fn Holders.of(self, product: Name) -> [Size] { @positions.get(product) else [] }

// Whether the product has the positions of just the records that pass `has_product`, in order.
pub spec fn Holders.are_found<T: Exact>(
  self,
  product: Name,
  records: [T],
  has_product: fn(T) -> Bool,
) -> Bool {
  @of(product) == positions_where(records, has_product)
}

pub spec fn positions_where<T: Exact>(records: [T], is_wanted: fn(T) -> Bool) -> [Int] {
  claim every at in result { 0 <= at < records.size }
  claim result.size == records.filter(is_wanted).size
  claim every n in 0..result.size { identical(records[result[n]], records.filter(is_wanted)[n]) }

  if records.size == 0 { return [] }
  last = records.size - 1
  earlier = positions_where(records[..last], is_wanted)
  if is_wanted(records[last]) { earlier + [last] } else { earlier }
}

pub proof fn same_positions<T: Exact, U: Exact>(
  a: [T],
  f: fn(T) -> Bool,
  b: [U],
  g: fn(U) -> Bool,
) {
  require a.size == b.size, every at in 0..a.size { f(a[at]) == g(b[at]) }

  claim positions_where(a, f) == positions_where(b, g)

  if a.size > 0 { same_positions(a[..a.size - 1], f, b[..b.size - 1], g) }
}
