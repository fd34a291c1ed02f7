const two_packs = Pricing { pack_size: 2, pack_price: 100 }
const host_cores = HostTerms { unit: :core, minimum_cores_per_processor: 8, minimum_cores: 16 }
const guest_cores = GuestTerms { unit: :core, minimum_cores: 4 }
const either = ServerTerms { per_host: host_cores, per_virtual_machine: guest_cores }

// `guests` gives the cores of each virtual machine that has the product. One more is without it.
fn server(processors: Positive, cores_per_processor: Positive, guests: [Positive]) -> Server {
  virtual_machines = guests.map(cores => VirtualMachine { id: "vm", cores, software: ["app"] })
    + [VirtualMachine { id: "other", cores: 64 }]
  Server { id: "s", processors, cores_per_processor, virtual_machines }
}

fn counted(terms: ServerTerms, pricing: Pricing, hosts: [Server]) -> ServerCount {
  terms.count(pricing, hosts, find_holders(hosts), "app")
}

fn chosen(terms: ServerTerms, host: Server) -> (Method, Reason, Int) {
  choice = counted(terms, two_packs, [host]).servers[0]
  (choice.method, choice.reason, choice.licenses)
}

test "a host is counted with the minimums for each processor and for the server" {
  terms = ServerTerms { per_host: host_cores }
  expect chosen(terms, server(1, 10, [2])) == (:per_host, :only_method, 16)
  expect chosen(terms, server(4, 6, [2])) == (:per_host, :only_method, 32)
  expect chosen(terms, server(2, 12, [2])) == (:per_host, :only_method, 24)
}

test "the minimum applies to each virtual machine" {
  expect chosen(ServerTerms { per_virtual_machine: guest_cores }, server(1, 2, [1, 4, 30]))
    == (:per_virtual_machine, :only_method, 38)
}

test "the cheaper method is taken, and the host on a tie" {
  expect chosen(either, server(2, 8, [15])) == (:per_virtual_machine, :cheaper, 15)
  expect chosen(either, server(2, 8, [16])) == (:per_host, :same_price, 16)
  expect chosen(either, server(2, 8, [17])) == (:per_host, :cheaper, 16)
}

test "an installation on the host itself needs the host licensed" {
  expect chosen(either, Server { ..server(2, 8, [1]), software: ["app"] })
    == (:per_host, :installed_on_host, 16)
}

test "a host takes another set of licenses when a set's installations run out" {
  terms = ServerTerms { per_host: HostTerms { ..host_cores, installations_covered: 2 } }
  expect chosen(terms, server(2, 8, [1, 1])).2 == 16
  expect chosen(terms, server(2, 8, [1, 1, 1])).2 == 32
  expect chosen(terms, Server { ..server(2, 8, [1, 1]), software: ["app"] }).2 == 32
}

fn flat_terms(unit: HostUnit, guest_pricing: Pricing) -> ServerTerms {
  ServerTerms {
    per_host: HostTerms { unit },
    per_virtual_machine: GuestTerms { unit: :virtual_machine, pricing: guest_pricing },
  }
}

test "methods are compared by list price, and not by count or after discounts" {
  terms = flat_terms(:processor, Pricing { pack_price: 30, education_percent: 90 })
  expect chosen(terms, server(2, 8, [9, 9, 9])) == (:per_virtual_machine, :cheaper, 3)
  expect chosen(terms, server(2, 8, [9, 9, 9, 9])) == (:per_host, :cheaper, 2)
}

test "less than a cent decides" {
  terms = flat_terms(:server, Pricing { pack_size: 3, pack_price: 149.99 })
  expect chosen(terms, server(2, 8, [1])) == (:per_virtual_machine, :cheaper, 1)
}

test "a method's list price is shown to the nearest cent, with half a cent rounded up" {
  (pack_size, pack_price, shown): (Positive, Price, Price) =
    each((2, 0.05, 0.03), (3, 1, 0.33), (3, 2, 0.67), (201, 1, 0))
  pricing = Pricing { pack_size, pack_price }
  choice = counted(flat_terms(:server, pricing), pricing, [server(2, 8, [1])]).servers[0]
  expect (choice.per_host?.list_price, choice.per_virtual_machine?.list_price) == (shown, shown)
}

test "each server is chosen by itself, and one without the product is left out" {
  count = counted(either, two_packs, [server(2, 8, [5]), server(2, 8, []), server(2, 8, [20])])
  expect (count.servers.size, count.host_licenses, count.guest_licenses) == (2, 16, 5)
}

test "a server with too many cores to count is refused" {
  expect chosen(either, server(1 << 32, 1 << 32, [1])) fails amounts.TooLarge {}
}
