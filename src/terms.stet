// The vendors' terms: what each product's licenses count, and what they cost.
import json { Json }
import ./names { Name }
import ./pricing { Pricing }
import ./servers { ServerTerms }
import ./staff { StaffTerms }

pub type Measure = staff(StaffTerms) | device | server(ServerTerms)

// Where a product can be installed.
pub table Place   | noun: Str {
  person          | "person"
  device          | "device"
  server          | "server"
  virtual_machine | "virtual machine"
}

internal fn Measure.can_cover(self, place: Place) -> Bool {
  match self {
    :staff(_) => place is :person
    :device => place is :device | :server | :virtual_machine
    :server(terms) => place is :virtual_machine or (place is :server and terms.per_host is not none)
  }
}

pub data Product { vendor: Name, measure: Measure, pricing: Pricing }

// The products by name, in the order in which a quote lists them.
pub data Terms { products: Map<Name, Product> }
pub Terms is Json
