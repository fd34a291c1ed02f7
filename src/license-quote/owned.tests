// The command's quotes with `--owned`, and the entries that it refuses.
import server/scenarios { CommandResult, run_command }
import ./inputs {
  antivirus_terms, device, district, entry, holding, job, office_terms, per_host, per_server,
  per_virtual_machine, priced_at, product, protected_devices, server, terms, virtual_machine,
}
import ./main { expect_rows, run_quote, stopped, with_tool }

const renewed: List<Text> = [
  entry("PO-1", "Antivirus", 100, `"expires": "2027-06-30"`),
  entry("PO-2", "Antivirus", 100, `"starts": "2027-07-01", "expires": "2028-06-30"`),
]

const database_servers = district(servers: [
  server("h1", 2, 8, ["v1", "v2", "v3"].map(id => virtual_machine(id, 8))),
  server("h2", 2, 8, [virtual_machine("v4", 5)]),
])

// `guest_price` is for the virtual machines' own pricing.
fn core_terms(guest_price: Int?) -> Text {
  measure = per_server([
    per_host("core", `"minimum_cores": 16`),
    per_virtual_machine("core", `"minimum_cores": 4`, guest_price),
  ])
  terms([product("Database", measure, `{"pack_size": 2, "pack_price": 900}`)])
}

const shared_core_terms = core_terms(none)
const separate_core_terms = core_terms(400)

const oem_entry = entry("OEM", "Database", 16, `"machine": "h2"`)
const guest_entry = entry("PO-4", "Database", 2, `"for_virtual_machines": true`)

// Quotes one device through 2027-06-30, with one license that has these `fields`.
fn run_one_license(fields: Str) -> CommandResult {
  holdings = holding([entry("A", "Antivirus", 1, fields)], "2027-06-30")
  run_quote(district(devices: protected_devices(1)), antivirus_terms, holdings)
}

test "only what's short is bought, and only that counts toward a tier" with scenarios {
  (licenses, order, total) = each(
    (1000, "1,000 owned, 240 to buy, 48 packs of 5 = 240 licenses (0 spare)", "$7,200.00"),
    (994, "994 owned, 246 to buy, 50 packs of 5 = 250 licenses (4 spare)", "$6,375.00"),
  )
  holdings = holding([entry("PO-1", "Antivirus", licenses)])
  with_tool(() => {
    outcome = run_quote(district(devices: protected_devices(1240)), antivirus_terms, holdings)
    expect_rows(outcome, ["Order: 1,240 needed, {order}"], total)
  })
}

test "owning nothing gives the same quote as no option" with scenarios {
  with_tool(() => {
    machines = district(devices: protected_devices(1240))
    outcome = run_quote(machines, antivirus_terms, holding([]))
    expect outcome == run_quote(machines, antivirus_terms)
    order = "Order: 1,240 needed, 248 packs of 5 = 1,240 licenses (0 spare)"
    expect_rows(outcome, [order], "$31,620.00")
  })
}

test "staff licenses are rounded up before the owned ones come off" with scenarios {
  jobs = [
    job("E1", "Elm", "20"),
    job("E1", "Oak", "20"),
    job("E2", "Elm", "20"),
    job("E3", "Elm", "10"),
  ]
  with_tool(() => {
    expect_rows(
      run_quote(district(jobs), office_terms, holding([entry("PO-2", "Office", 1)])),
      [
        "  PO-2: 1 license, 1 used",
        "Order: 2 needed, 1 owned, 1 to buy, 1 pack of 1 = 1 license (0 spare)",
      ],
      "$72.00",
    )
  })
}

test "an entry that expires before the last day isn't used" with scenarios {
  (expires, usage, order, total) = each(
    (
      "2028-06-30",
      "1,000 used",
      "1,000 owned, 240 to buy, 48 packs of 5 = 240 licenses",
      "$7,200.00",
    ),
    (
      "2028-06-29",
      "0 used, since it expires too soon (on 2028-06-29, but needed through 2028-06-30)",
      "0 owned, 1,240 to buy, 248 packs of 5 = 1,240 licenses",
      "$31,620.00",
    ),
  )
  holdings = holding([entry("PO-1", "Antivirus", 1000, "\"expires\": \"{expires}\"")])
  with_tool(() => {
    expect_rows(
      run_quote(district(devices: protected_devices(1240)), antivirus_terms, holdings),
      ["  PO-1: 1,000 licenses, {usage}", "Order: 1,240 needed, {order} (0 spare)"],
      total,
    )
  })
}

test "a prepaid renewal doesn't count beside the licenses that it renews" with scenarios {
  (needed_through, first, renewal) = each(
    (
      "2027-06-30",
      "100 used",
      "0 used, since it starts too late (on 2027-07-01, but needed through 2027-06-30)",
    ),
    (
      "2027-07-01",
      "0 used, since it expires too soon (on 2027-06-30, but needed through 2027-07-01)",
      "100 used",
    ),
  )
  with_tool(() => {
    expect_rows(
      run_quote(
        district(devices: protected_devices(200)),
        antivirus_terms,
        holding(renewed, needed_through),
      ),
      [
        "  PO-1: 100 licenses, {first}",
        "  PO-2: 100 licenses, {renewal}",
        "Order: 200 needed, 100 owned, 100 to buy, 20 packs of 5 = 100 licenses (0 spare)",
      ],
      "$3,000.00",
    )
  })
}

test "a renewal that overlaps the old entry on the last day counts beside it" with scenarios {
  overlapping = [
    entry("PO-1", "Antivirus", 100, `"expires": "2027-06-30"`),
    entry("PO-2", "Antivirus", 100, `"starts": "2027-06-30"`),
  ]
  machines = district(devices: protected_devices(200))
  with_tool(() => {
    outcome = run_quote(machines, antivirus_terms, holding(overlapping, "2027-06-30"))
    expect_rows(outcome, ["Order: 200 needed, 200 owned, nothing to buy"], "$0.00")
  })
}

test "as JSON, an entry that starts too late has both dates" with scenarios {
  reason = `"why_unused":{"starts_too_late":{"starts":"2027-07-01","needed_through":"2027-06-30"}}`
  with_tool(() => {
    machines = district(devices: protected_devices(200))
    output = run_quote(machines, antivirus_terms, holding(renewed, "2027-06-30"), "--json").stdout
    expect output.words().list().join("").contains(reason)
  })
}

test "an entry may be valid for just the last day" with scenarios {
  with_tool(() => {
    outcome = run_one_license(`"starts": "2027-06-30", "expires": "2027-06-30"`)
    expect_rows(outcome, ["  A: 1 license, 1 used"], "$0.00")
  })
}

test "starting too late is given before a missing machine" with scenarios {
  row = "  A: 1 license tied to gone, 0 used, "
    + "since it starts too late (on 2027-07-01, but needed through 2027-06-30)"
  with_tool(() => {
    expect_rows(run_one_license(`"starts": "2027-07-01", "machine": "gone"`), [row], "$150.00")
  })
}

test "tied entries are used first, each for its own machine" with scenarios {
  (licenses, usage, order, total) = each(
    (5, "5 used", "6 owned, 1 to buy, 1 pack of 5 = 5 licenses (4 spare)", "$150.00"),
    (9, "6 used, since 3 aren't needed", "7 owned, nothing to buy", "$0.00"),
  )
  machines = district(devices: protected_devices(7) + [device("d8", [])])
  holdings = holding([
    entry("A", "Antivirus", licenses),
    entry("B", "Antivirus", 3, `"machine": "D1"`),
    entry("C", "Antivirus", 1, `"machine": "d1"`),
    entry("D", "Antivirus", 1, `"machine": "d8"`),
    entry("E", "Antivirus", 1, `"machine": "gone"`),
  ])
  with_tool(() => {
    expect_rows(
      run_quote(machines, antivirus_terms, holdings),
      [
        "Already owned:",
        "  A: {licenses} licenses, {usage}",
        "  B: 3 licenses tied to D1, 1 used, since 2 aren't needed",
        "  C: 1 license tied to d1, 0 used, since 1 isn't needed",
        "  D: 1 license tied to d8, 0 used, since 1 isn't needed",
        "  E: 1 license tied to gone, 0 used, since its machine isn't in the inventory",
        "Order: 7 needed, {order}",
      ],
      total,
    )
  })
}

test "a tied entry that starts too late leaves its machine to the next" with scenarios {
  tied = [
    entry("PO-1", "Antivirus", 1, `"machine": "d1", "starts": "2027-07-01"`),
    entry("PO-2", "Antivirus", 1, `"machine": "D1"`),
  ]
  with_tool(() => {
    expect_rows(
      run_quote(district(devices: [device("d1")]), antivirus_terms, holding(tied, "2027-06-30")),
      [
        "  PO-1: 1 license tied to d1, 0 used, "
          + "since it starts too late (on 2027-07-01, but needed through 2027-06-30)",
        "  PO-2: 1 license tied to D1, 1 used",
      ],
      "$0.00",
    )
  })
}

test "where both methods share an order, a tied entry covers either" with scenarios {
  holdings = holding([oem_entry, entry("PO-3", "Database", 3)])
  with_tool(() => {
    expect_rows(
      run_quote(database_servers, shared_core_terms, holdings),
      [
        "  OEM: 16 licenses tied to h2, 5 used, since 11 aren't needed",
        "  PO-3: 3 licenses, 3 used",
        "Order: 21 needed, 8 owned, 13 to buy, 7 packs of 2 = 14 licenses (1 spare)",
      ],
      "$6,300.00",
    )
  })
}

test "where virtual machines have their own order, it has its own entries" with scenarios {
  holdings = holding([oem_entry, entry("PO-3", "Database", 40), guest_entry])
  with_tool(() => {
    expect_rows(
      run_quote(database_servers, separate_core_terms, holdings),
      [
        "  OEM: 16 licenses tied to h2, 0 used, since 16 aren't needed",
        "  PO-3: 40 licenses, 16 used, since 24 aren't needed",
        "  PO-4: 2 licenses for virtual machines, 2 used",
        "Order for hosts: 16 needed, 16 owned, nothing to buy",
        "Order for virtual machines: 5 needed, 2 owned, 3 to buy, 3 packs of 1 = 3 licenses (0 spare)",
      ],
      "$1,200.00",
    )
  })
}

test "an entry for virtual machines may be tied to their server" with scenarios {
  machines = district(servers: [server("h2", 2, 8, [virtual_machine("v4", 5)])])
  measure = per_server([per_host("core"), per_virtual_machine("core", own_price: 400)])
  offered = terms([product("Database", measure, priced_at(450))])
  tied = entry("PO-1", "Database", 8, `"for_virtual_machines": true, "machine": "h2"`)
  with_tool(() => {
    expect_rows(
      run_quote(machines, offered, holding([tied], "2027-06-30")),
      [
        "  PO-1: 8 licenses for virtual machines tied to h2, 5 used, since 3 aren't needed",
        "Order for hosts: nothing to buy",
        "Order for virtual machines: 5 needed, 5 owned, nothing to buy",
      ],
      "$0.00",
    )
  })
}

test "an order with no entries reads as ever, though the product's other has some" with scenarios {
  with_tool(() => {
    outcome = run_quote(database_servers, separate_core_terms, holding([guest_entry]))
    expect_rows(
      outcome,
      ["Order for hosts: 16 needed, 8 packs of 2 = 16 licenses (0 spare)"],
      "$8,400.00",
    )
  })
}

test "a repeated or faulty entry exits with 1, and is named" with scenarios {
  devices = district(devices: protected_devices(1))
  with_tool(() => {
    repeated = [entry("PO-1", "Antivirus", 1), entry("po-1", "Antivirus", 1)]
    expect run_quote(devices, antivirus_terms, holding(repeated))
      == stopped(1, `owned entries "PO-1" and "po-1" have the same id`)

    misspelled = entry("PO-1", "Antivrus", 1, `"expires": "2020-01-01"`)
    expect run_quote(devices, antivirus_terms, holding([misspelled]))
      == stopped(1, `owned entry "PO-1" is for "Antivrus", which isn't in the terms`)

    tied_staff = entry("PO-2", "Office", 1, `"machine": "d1"`)
    expect run_quote(`{"devices": [{"id": "d1"}]}`, office_terms, holding([tied_staff]))
      == stopped(1, `owned entry "PO-2" is tied to a machine, but "Office" is licensed per staff`)

    tied_guest = entry("OEM", "Database", 1, `"machine": "v4"`)
    expect run_quote(database_servers, shared_core_terms, holding([tied_guest]))
      == stopped(1, `owned entry "OEM" is tied to "v4", which is a virtual machine`)

    expect run_quote(database_servers, shared_core_terms, holding([guest_entry])) == stopped(
      1,
      `owned entry "PO-4" is for virtual machines, which have no pricing of their own for "Database"`,
    )

    expect run_quote(devices, office_terms, holding([]))
      == stopped(1, `device "d1" has "Antivirus", which isn't in the terms`)
  })
}

test "the district's fault is named before an entry's" with scenarios {
  machines = district(devices: [device("d1"), device("D1")])
  holdings = holding([entry("PO-1", "Antivrus", 1)], "2027-06-30")
  with_tool(() => {
    expect run_quote(machines, antivirus_terms, holdings)
      == stopped(1, `more than one machine has the id "D1"`)
  })
}

test "an entry that starts after it expires, or on no real day, exits with 2" with scenarios {
  with_tool(() => {
    expect run_one_license(`"starts": "2027-07-01", "expires": "2027-06-30"`)
      == stopped(2, "owned.json: owned[0]: can't start after it expires")
    expect run_one_license(`"starts": "2027-02-29"`)
      == stopped(2, "owned.json: owned[0].starts: must be a date, such as 2026-01-02")
  })
}

test "an owned file that's missing or malformed exits with 2" with scenarios {
  (holdings, problem): (Text, Str) = each(
    (
      holding([entry("A", "Antivirus", 1, `"expires": "2027-02-29"`)]),
      "owned[0].expires: must be a date, such as 2026-01-02",
    ),
    (holding([], "2028-6-30"), "needed_through: must be a date, such as 2026-01-02"),
    (holding([entry("A", "Antivirus", 0)]), "owned[0].licenses: must be at least 1"),
    (holding([entry("A", "Antivirus", 1, `"machine": " "`)]), "owned[0].machine: can't be blank"),
    (`{"owned": []}`, "needed_through: is needed"),
    (`{"needed_through": "2028-06-30"}`, "owned: is needed"),
    (
      holding([entry("A", "Antivirus", 1, `"count": 1`)]),
      "owned[0].count: line 1: the name at column 95 isn't allowed here",
    ),
  )
  with_tool(() => {
    expect run_quote(`{}`, antivirus_terms, holdings) == stopped(2, "owned.json: {problem}")
    expect run_command("--owned x inventory.json terms.json")
      == stopped(2, `"x": no such file or folder`)
  })
}
