// The vendors' terms: what each product's licenses count, and what they cost.
import json { Json }
import ./inventory { Name }
import ./pricing { Pricing }
import ./staff { StaffTerms }

pub type Measure = staff(StaffTerms) | device

// Where a product can be installed.
pub table Place   | noun: Str {
  person          | "person"
  device          | "device"
  server          | "server"
  virtual_machine | "virtual machine"
}

pub table can_cover(measure: Measure, place: Place) -> Bool {
  :staff(_) | :person                                => true
  :device   | :device or :server or :virtual_machine => true
  _         | _                                      => false
}

pub data Product { vendor: Name, measure: Measure, pricing: Pricing }

// The products by name, in the order in which a quote lists them.
pub data Terms { products: Map<Name, Product> }
pub Terms is Json
