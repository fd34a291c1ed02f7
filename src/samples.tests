// The small pieces of input that the library's tests share. Unless a test says otherwise, the
// product is "app", at $10 a license.
import time { Date }
import ./amounts { Positive, Price }
import ./inventory { Job, Server, VirtualMachine, WeeklyHours }
import ./names { Name }
import ./pricing { Pricing }
import ./servers { GuestTerms, HostTerms, ServerTerms }
import ./staff { PartTime, StaffTerms }
import ./terms { Measure, Product, Terms }

pub fn job(id: Name, school: Name, weekly_hours: WeeklyHours, software: [Name] = ["app"]) -> Job {
  Job { id, school, weekly_hours, software }
}

// An 8-core server, with the product on a 2-core virtual machine for each id in `guests`.
// `software` is what's on the server itself.
pub fn host(id: Name, guests: [Name], software: List<Name> = []) -> Server {
  virtual_machines = guests.map(guest => VirtualMachine { id: guest, cores: 2, software: ["app"] })
  Server { id, processors: 1, cores_per_processor: 8, software, virtual_machines }
}

// Full time is 40 hours a week.
pub fn per_staff(part_time: PartTime) -> Measure {
  :staff(StaffTerms { full_time_hours: 40, part_time })
}

// Both methods are permitted, with no minimums.
pub fn per_core(guest_pricing: Pricing?) -> Measure {
  :server(ServerTerms {
    per_host: HostTerms { unit: :core },
    per_virtual_machine: GuestTerms { unit: :core, pricing: guest_pricing },
  })
}

pub fn sold_per(measure: Measure, pack_price: Price = 10, pack_size: Positive = 1) -> Product {
  Product { vendor: "Acme", measure, pricing: Pricing { pack_size, pack_price } }
}

pub fn terms_for(measure: Measure, pack_price: Price = 10, pack_size: Positive = 1) -> Terms {
  Terms { products: Map.of_pairs([("app", sold_per(measure, pack_price, pack_size))]) }
}

pub fn date(text: Str) -> Date { Date.read(text) else panic("that's a date") }

// The last day that the tests budget for.
pub const year_end = date("2028-06-30")
