// The command's quotes for products that are sold per server, and the terms that it refuses.
import server/scenarios
import ./inputs {
  app_terms, district, per_device, per_host, per_server, per_virtual_machine, priced_at, product,
  server, terms, two_servers, virtual_machine,
}
import ./main { printed, run_quote, stopped, with_tool }

const one_large_guest = district(servers: [server("s", 2, 8, [virtual_machine("v", 16)])])

// Terms that permit both methods. `guest_price` is for the virtual machines' own pricing.
fn database_terms(host_unit: Str, guest_unit: Str, guest_price: Int? = none) -> Text {
  methods = [per_host(host_unit), per_virtual_machine(guest_unit, own_price: guest_price)]
  terms([product("Database", per_server(methods), priced_at(450))])
}

test "a server count shows each method, and why one was taken" with scenarios {
  host_rules = `"minimum_cores_per_processor": 8, "minimum_cores": 16, "installations_covered": 2`
  measure =
    per_server([per_virtual_machine("core", `"minimum_cores": 8`), per_host("core", host_rules)])
  expected = """
    App (Acme)
      Per server: 2 servers = 32 licenses for hosts + 8 for virtual machines
        big: licensed as a whole, since it's installed on the host itself
          As a whole: 32 licenses, listed at $320.00
            2 processors of 6 cores, at least 8 a processor, at least 16 a server = 16
            3 installations, at 2 to a set = 2 sets of 16
        small: licensed by virtual machine, which is cheaper at list price
          As a whole: 16 licenses, listed at $160.00
            1 processor of 4 cores, at least 8 a processor, at least 16 a server = 16
            1 installation, at 2 to a set = 1 set of 16
          By virtual machine: 8 licenses, listed at $80.00
            c: 2 cores, at least 8 = 8
      Order: 40 needed, 40 packs of 1 = 40 licenses (0 spare)
        List price, at $10.00 a pack  $400.00
        Cost                          $400.00

    App    $400.00
    Total  $400.00
    """
  with_tool(() => {
    expect run_quote(two_servers, app_terms(measure)) == printed(expected)
  })
}

test "virtual machines with their own pricing get their own order" with scenarios {
  measure =
    per_server([per_host("processor"), per_virtual_machine("virtual_machine", own_price: 4)])
  expected = """
    App (Acme)
      Per server: 2 servers = 2 licenses for hosts + 1 for virtual machines
        big: licensed as a whole, since it's installed on the host itself
          As a whole: 2 licenses, listed at $20.00
            2 processors = 2
            3 installations, with no limit
        small: licensed by virtual machine, which is cheaper at list price
          As a whole: 1 license, listed at $10.00
            1 processor = 1
            1 installation, with no limit
          By virtual machine: 1 license, listed at $4.00
            c: 1 virtual machine = 1
      Order for hosts: 2 needed, 2 packs of 1 = 2 licenses (0 spare)
        List price, at $10.00 a pack  $20.00
        Cost                          $20.00
      Order for virtual machines: 1 needed, 1 pack of 1 = 1 license (0 spare)
        List price, at $4.00 a pack  $4.00
        Cost                         $4.00

    App    $24.00
    Total  $24.00
    """
  with_tool(() => {
    expect run_quote(two_servers, app_terms(measure)) == printed(expected)
  })
}

test "a tie and a lone method are explained" with scenarios {
  (methods, reason): (List<Text>, Str) = each(
    ([per_host("server")], "the only method that's permitted"),
    (
      [per_host("server"), per_virtual_machine("virtual_machine")],
      "at the same list price as the other method",
    ),
  )
  with_tool(() => {
    output = run_quote(two_servers, app_terms(per_server(methods))).stdout
    expect output.contains("    small: licensed as a whole, {reason}\n")
  })
}

test "server terms that make no sense are refused" with scenarios {
  (terms_json, problem) = each(
    (`{}`, ": needs per_host, or else per_virtual_machine with no pricing of its own"),
    (
      `{"per_host": {"unit": "server", "minimum_cores": 4}}`,
      ".per_host: can have minimum cores only if its unit is core",
    ),
    (
      `{"per_host": {"unit": "processor", "minimum_cores_per_processor": 4}}`,
      ".per_host: can have minimum cores only if its unit is core",
    ),
    (
      `{"per_virtual_machine": {"unit": "virtual_machine", "minimum_cores": 4}}`,
      ".per_virtual_machine: can have minimum cores only if its unit is core",
    ),
    (
      `{"per_virtual_machine": {"unit": "core", "pricing": {"pack_price": 1}}}`,
      ": needs per_host, or else per_virtual_machine with no pricing of its own",
    ),
  )
  with_tool(() => {
    expect run_quote("\{}", app_terms(`{"server": ` + terms_json + "}"))
      == stopped(2, "terms.json: products.App.measure.server{problem}")
  })
}

test "cores can't share licenses with another unit, even if nobody has them" with scenarios {
  (host_unit, guest_unit) =
    each(("core", "virtual_machine"), ("server", "core"), ("processor", "core"))
  machines: Text = each(one_large_guest, `{}`)
  with_tool(() => {
    expect run_quote(machines, database_terms(host_unit, guest_unit)) == stopped(
      2,
      "terms.json: products.Database.measure.server: "
        + "needs pricing in per_virtual_machine, since just one of its methods counts cores",
    )
  })
}

test "every other pair of units gets a quote" with scenarios {
  (host_unit, guest_unit, guest_price, method, total): (Str, Str, Int?, Str, Str) = each(
    ("core", "virtual_machine", 5000, "by virtual machine", "$5,000.00"),
    ("server", "core", 10, "by virtual machine", "$160.00"),
    ("processor", "core", 100, "as a whole", "$900.00"),
    ("processor", "virtual_machine", none, "by virtual machine", "$450.00"),
    ("server", "virtual_machine", none, "as a whole", "$450.00"),
    ("core", "core", none, "as a whole", "$7,200.00"),
  )
  with_tool(() => {
    output = run_quote(one_large_guest, database_terms(host_unit, guest_unit, guest_price)).stdout
    expect output.contains("    s: licensed {method}, ")
    expect output.ends_with(" {total}\n")
  })
}

test "a machine without processors or cores is refused" with scenarios {
  (host, place) = each(
    (server("s", 0, 6, []), "processors"),
    (server("s", 2, 0, []), "cores_per_processor"),
    (server("s", 2, 6, [virtual_machine("v", 0, ["App"])]), "virtual_machines[0].cores"),
  )
  with_tool(() => {
    expect run_quote(district(servers: [host]), app_terms(per_device))
      == stopped(2, "inventory.json: servers[0].{place}: must be at least 1")
  })
}
