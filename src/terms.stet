// The vendors' terms: what each product's licenses count, and what they cost.
import json { Json }
import ./inventory { Name }
import ./pricing { Pricing }

pub type Measure = device

pub data Product { vendor: Name, measure: Measure, pricing: Pricing }

// The products by name, in the order in which a quote lists them.
pub data Terms { products: Map<Name, Product> }
pub Terms is Json
