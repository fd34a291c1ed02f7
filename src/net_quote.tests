import ./amounts { Positive, Usd }
import ./inventory { Device }
import ./pricing { Pricing, VolumeTier }
import ./samples { host, per_core, per_staff, terms_for, year_end }
import ./terms { Measure, Product }

// "whole" has the product itself, and "split" has it only on its virtual machine.
fn site() -> Inventory {
  Inventory {
    devices: [Device { id: "laptop" }],
    servers: [host("whole", ["whole-guest"], ["app"]), host("split", ["split-guest"])],
  }
}

fn entry(id: Name, licenses: Positive, machine: Name? = none, for_guests: Bool = false) -> Entry {
  Entry { id, product: "app", licenses, machine, for_virtual_machines: for_guests }
}

fn holding(owned: List<Entry>) -> Holdings { Holdings { needed_through: year_end, owned } }

fn used(coverage: Coverage?) -> List<Count>? { coverage?.entries.map(it => it.used) }

test "a per-device entry covers its server, and not the server's virtual machines" {
  holdings = holding([entry("a", 9, "WHOLE"), entry("b", 9, "split")])
  quoted = make(site(), terms_for(:device), holdings)
  expect used(quoted.lines["app"].owned) == [1, 0]
  expect quoted.lines["app"].owned.entries[1].why_unused == :not_needed
  expect quoted.total == 20
}

test "a per-server entry covers its server's count, by either method" {
  holdings = holding([entry("a", 9, "whole"), entry("b", 9, "split"), entry("c", 9, "laptop")])
  line = make(site(), terms_for(per_core(none)), holdings).lines["app"]
  expect used(line.owned) == [8, 2, 0] and line.guest_owned is none
  expect line.owned.entries[2].why_unused == :not_needed
  expect line.total == 0
}

test "with two orders, an entry counts only toward its own" {
  holdings = holding([
    entry("a", 9, "whole", for_guests: true),
    entry("b", 9, "split"),
    entry("c", 1, "split", for_guests: true),
    entry("d", 3),
  ])
  line = make(site(), terms_for(per_core(Pricing { pack_price: 3 })), holdings).lines["app"]
  expect (used(line.owned), used(line.guest_owned)) == ([0, 3], [0, 1])
  expect line.total == 53
}

test "a district that's refused is still refused" {
  district = Inventory { devices: [Device { id: "a" }, Device { id: "A" }] }
  expect make(district, terms_for(:device), holding([])) fails :district(:repeated_machine("A"))
}

test "a total that's too large only once a tier is missed is refused" {
  free_pair = Pricing {
    pack_price: Usd.units(Int.max_value() / 2),
    volume_discounts: [VolumeTier { from_licenses: 2, percent: 100 }],
  }

  names: List<Name> = ["a", "b", "c"]
  product = Product { vendor: "Acme", measure: :device, pricing: free_pair }
  offered = Terms { products: Map.of(names, name => (name, product)) }
  district = Inventory { devices: ["x", "y"].map(id => Device { id, software: names }) }
  entries = names.map(name => Entry { id: name, product: name, licenses: 1 })
  expect make(district, offered, holding(copy entries[..2])).total.units == Int.max_value() - 1
  expect make(district, offered, holding(entries)) fails :district(:too_large("c"))
}

test "entries whose ids read the same are refused, wherever they are" {
  holdings = holding([entry("PO-1", 1), entry("PO-2", 1), entry(" po-\u{200b}1", 2)])
  expect make(site(), terms_for(:device), holdings) fails :repeated_entry("PO-1", " po-\u{200b}1")
}

test "an entry may have a machine's id" {
  expect make(site(), terms_for(:device), holding([entry("whole", 1)])).total == 20
}

test "a faulty entry is refused, even if it has expired" {
  for_guests = entry("a", 1, for_guests: true)
  (measure, faulty, fault): (Measure, Entry, EntryFault) = each(
    (:device, Entry { ..entry("a", 1), product: "App" }, :no_terms),
    (:device, entry("a", 1, "S-GUEST"), :tied_to_virtual_machine("S-GUEST")),
    (per_core(none), entry("a", 1, "s-guest"), :tied_to_virtual_machine("s-guest")),
    (per_staff(:in_full), entry("a", 1, "s"), :tied_but_per_staff),
    (per_staff(:in_full), entry("a", 1, "gone"), :tied_but_per_staff),
    (per_staff(:in_full), for_guests, :no_pricing_for_virtual_machines),
    (:device, for_guests, :no_pricing_for_virtual_machines),
    (per_core(none), for_guests, :no_pricing_for_virtual_machines),
  )

  var server = host("s", ["s-guest"])
  server.virtual_machines[0].software.clear()
  dated = Entry { ..faulty, expires: each(none, Date.of(2020, 1, 1)) }
  holdings = holding([entry("sound", 1), dated])
  expect make(Inventory { servers: [server] }, terms_for(measure), holdings) fails refusal
    and refusal == :faulty_entry(dated, fault)
}
