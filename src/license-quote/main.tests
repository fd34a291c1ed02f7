// These tests run the real main on a simulated machine.
import json
import server/scenarios { CommandResult, run_command, write_file }
import ./inputs {
  antivirus, antivirus_terms, app_terms, device, district, entry, holding, in_full, job, office,
  office_terms, per_device, per_host, per_server, per_staff, per_virtual_machine, priced_at,
  pro_rata, product, protected_devices, server, terms, two_servers, virtual_machine,
}

pub fn with_tool(scene: fn()) { scenarios.run(main, autostart: false, scene) }

// Writes the input files and runs the command on them, with `--owned` if there are `holdings`.
pub fn run_quote(
  inventory: Str,
  offered: Str,
  holdings: Str? = none,
  options: Str = "",
) -> CommandResult {
  write_file("inventory.json", inventory)
  write_file("terms.json", offered)
  owned = holdings else return run_command("{options} inventory.json terms.json")
  write_file("owned.json", owned)
  run_command("{options} --owned owned.json inventory.json terms.json")
}

pub fn printed(text: Str) -> CommandResult { CommandResult { stdout: "{text}\n" } }

pub fn stopped(exit_code: u8, message: Str) -> CommandResult {
  CommandResult { exit_code, stderr: "license-quote: {message}\n" }
}

// Expects a quote with this total, and no message.
pub fn expect_total(outcome: CommandResult, total: Str) {
  expect (outcome.exit_code, outcome.stderr) == (0, "")
  expect outcome.stdout.lines().last()?.words().list() == ["Total", total]
}

// Expects a quote with an order that needs this many licenses.
pub fn expect_order(outcome: CommandResult, licenses: Int, total: Str) {
  expect_total(outcome, total)
  expect outcome.stdout.contains(": {licenses} needed, ")
}

// Expects a quote that has `rows` together, as they're indented under a product.
pub fn expect_rows(outcome: CommandResult, rows: [Str], total: Str) {
  expect_total(outcome, total)
  expect outcome.stdout.contains("\n" + rows.map(row => "  {row}\n").join(""))
}

test "a name can't add a row to the quote" with scenarios {
  expected = """
    App (Ac\u{fffd}me)
      Per device: 0 devices = 0 licenses
      Order: nothing to buy

    App    $0.00
    Total  $0.00
    """
  offered = terms([product("App", per_device, priced_at(10), vendor: `Ac\nme`)])
  with_tool(() => { expect run_quote(`{}`, offered) == printed(expected) })
}

test "an inventory that can't be quoted exits with 1" with scenarios {
  with_tool(() => {
    expect run_quote(`{"devices": [{"id": "a", "software": ["Ap"]}]}`, app_terms(per_device))
      == stopped(1, `device "a" has "Ap", which isn't in the terms`)
    expect run_quote(two_servers, app_terms(per_server([per_virtual_machine("core")])))
      == stopped(1, `server "big" has "App", whose terms can't cover a server`)
    expect run_quote(`{"devices": [{"id": "a"}, {"id": "A"}]}`, app_terms(per_device))
      == stopped(1, `more than one machine has the id "A"`)
  })
}

test "a file that's missing or malformed exits with 2" with scenarios {
  with_tool(() => {
    expect run_quote("[", app_terms(per_device)).stderr.contains("inventory.json: must be")
    expect run_command("x y") == stopped(2, `"x": no such file or folder`)
    expect run_quote(`{"devices": [{"id": "a", "sofware": []}]}`, app_terms(per_device)) == stopped(
      2,
      "inventory.json: devices[0].sofware: "
        + "line 1: sofware isn't allowed here. Did you mean software?",
    )
    expect run_quote(`{"devices": [{"id": " "}]}`, app_terms(per_device))
      == stopped(2, "inventory.json: devices[0].id: can't be blank")
    expect run_quote(`{}`, app_terms(per_device, `{"pack_price": 1, "pack_size": 0}`))
      == stopped(2, "terms.json: products.App.pricing.pack_size: must be at least 1")
    expect run_quote(`{}`, app_terms(per_device, `{"pack_price": 1.005}`)) == stopped(
      2,
      "terms.json: products.App.pricing.pack_price: must have at most 2 digits after the point",
    )
    expect run_quote(`{}`, app_terms(per_device, `{"pack_price": 1, "education_percent": 101}`))
      == stopped(2, "terms.json: products.App.pricing.education_percent: must be 0 to 100")
  })
}

test "each kind of refusal says what's wrong, on one line" with scenarios {
  teacher = district([job("t", "Elm", "1", ["App"])])
  guest = district(servers: [server("s", 1, 1, [virtual_machine("v", 1, ["App"])])])
  with_tool(() => {
    expect run_quote(teacher, app_terms(per_device))
      == stopped(1, `person "t" has "App", whose terms can't cover a person`)
    expect run_quote(guest, app_terms(per_staff(35, in_full)))
      == stopped(1, `virtual machine "v" has "App", whose terms can't cover a virtual machine`)
    expect run_quote(two_servers, app_terms(per_device, `{"pack_price": 90000000000000000}`))
      == stopped(1, `the counts or amounts are too large to add up, at "App"`)
    expect run_quote(`{"devices": [{"id": "a\nb"}, {"id": "a\nb"}]}`, app_terms(per_device))
      == stopped(1, `more than one machine has the id "a\x0ab"`)
  })
}

// Keeping just one of the two would silently lose installations or terms.
test "a field or a product that's given twice is refused" with scenarios {
  app = product("App", per_device, priced_at(1))
  with_tool(() => {
    expect run_quote(
      `{"devices": [{"id": "a", "software": ["App"], "software": []}]}`,
      app_terms(per_device),
    ) == stopped(2, "inventory.json: devices[0].software: appears twice")
    expect run_quote(`{}`, terms([app, app]))
      == stopped(2, "terms.json: products.App: appears twice")
  })
}

const example_inventory: Str = embed "../../example/inventory.json"
const example_terms: Str = embed "../../example/terms.json"
const example_owned: Str = embed "../../example/owned.json"

test "the example's quote explains each of its products" with scenarios {
  expected = """
    Office Suite (Papermill)
      Per staff: 3 people = 3 licenses
        1 person at more than one school, counted once
        2 full-time, at 35 hours a week or more = 2
        1 part-time, 12.5 hours in all / 35 hours = about 0.36
        Together about 2.36, rounded up to 3
      Order: 3 needed, 3 packs of 1 = 3 licenses (0 spare)
        List price, at $72.00 a pack  $216.00
        Education discount, 40%       -$86.40
        Cost                          $129.60

    Antivirus (Moat)
      Per device: 2 devices + 1 virtual machine = 3 licenses
      Order: 3 needed, 1 pack of 5 = 5 licenses (2 spare)
        List price, at $99.95 a pack  $99.95
        Cost                          $99.95

    Database (Rowhouse)
      Per server: 2 servers = 16 licenses for hosts + 5 for virtual machines
        district-1: licensed as a whole, which is cheaper at list price
          As a whole: 16 licenses, listed at $7,200.00
            2 processors of 6 cores, at least 8 a processor, at least 16 a server = 16
            3 installations, with no limit
          By virtual machine: 20 licenses, listed at $9,000.00
            grades: 8 cores, at least 4 = 8
            payroll: 8 cores, at least 4 = 8
            meals: 2 cores, at least 4 = 4
        oak-1: licensed by virtual machine, which is cheaper at list price
          As a whole: 16 licenses, listed at $7,200.00
            1 processor of 8 cores, at least 8 a processor, at least 16 a server = 16
            1 installation, with no limit
          By virtual machine: 5 licenses, listed at $2,250.00
            library: 5 cores, at least 4 = 5
      Order: 21 needed, 11 packs of 2 = 22 licenses (1 spare)
        List price, at $900.00 a pack   $9,900.00
        Volume discount, 10%             -$990.00
        Education discount, 25%        -$2,227.50
        Cost                            $6,682.50

    Office Suite    $129.60
    Antivirus        $99.95
    Database      $6,682.50
    Total         $6,912.05
    """
  with_tool(() => {
    expect run_quote(example_inventory, example_terms) == printed(expected)
  })
}

test "the example's quote as JSON names who and what was counted" with scenarios {
  with_tool(() => {
    quoted = json.decode_strict<license_quote.Quote>(
      run_quote(example_inventory, example_terms, options: "--json").stdout
    )
    expect quoted.lines.map((name, line) => (name, line.total))
      == [("Office Suite", 129.60), ("Antivirus", 99.95), ("Database", 6682.50)]
    expect quoted.total == 6912.05
    expect quoted.lines["Office Suite"].licensing is :staff(it)
      and it.count.people.map((_, person) => person.id) == ["E101", "E102", "E103"]
    expect quoted.lines["Database"].licensing is :server(it)
      and it.count.servers.map(server => (server.id, server.method))
        == [("district-1", :per_host), ("oak-1", :per_virtual_machine)]
  })
}

// Replaces one of the example's numbers. The command may refuse it, but mustn't crash.
test "an extreme number anywhere gives a quote or a message" with scenarios {
  extreme = each("0", "-1", "0.01", "90000000000000000", "9223372036854775807")
  source = "{example_inventory}|{example_terms}"
  with_tool(() => {
    for at in 2..source.size {
      if not (source[at].is_digit() and source[at - 1] == ' ') { continue }
      changed = source[..at] + extreme + source[source.skip(at, number_bytes)..]
      (inventory_json, some(terms_json)) = changed.cut('|') else panic("the bar is still there")
      outcome = run_quote(inventory_json, terms_json)
      expect outcome.exit_code is 0 | 1 | 2
      expect outcome.stdout.is_empty() == (outcome.exit_code != 0)
    }
  })
}

const number_bytes = ascii_set("0123456789.")

test "only what's short is bought, and only that counts toward a tier" with scenarios {
  (licenses, order, total) = each(
    (1000, "1,000 owned, 240 to buy, 48 packs of 5 = 240 licenses (0 spare)", "$7,200.00"),
    (994, "994 owned, 246 to buy, 50 packs of 5 = 250 licenses (4 spare)", "$6,375.00"),
  )
  holdings = holding([entry("PO-1", "Antivirus", licenses)])
  with_tool(() => {
    outcome = run_quote(district(devices: protected_devices(1240)), antivirus_terms, holdings)
    expect_rows(outcome, ["Order: 1,240 needed, {order}"], total)
  })
}

test "owning nothing gives the same quote as no option" with scenarios {
  with_tool(() => {
    machines = district(devices: protected_devices(1240))
    outcome = run_quote(machines, antivirus_terms, holding([]))
    expect outcome == run_quote(machines, antivirus_terms)
    order = "Order: 1,240 needed, 248 packs of 5 = 1,240 licenses (0 spare)"
    expect_rows(outcome, [order], "$31,620.00")
  })
}

test "an entry that expires before the last day isn't used" with scenarios {
  (expires, usage, order, total) = each(
    (
      "2028-06-30",
      "1,000 used",
      "1,000 owned, 240 to buy, 48 packs of 5 = 240 licenses",
      "$7,200.00",
    ),
    (
      "2028-06-29",
      "0 used, since it expires too soon (on 2028-06-29, but needed through 2028-06-30)",
      "0 owned, 1,240 to buy, 248 packs of 5 = 1,240 licenses",
      "$31,620.00",
    ),
  )
  holdings = holding([entry("PO-1", "Antivirus", 1000, "\"expires\": \"{expires}\"")])
  with_tool(() => {
    expect_rows(
      run_quote(district(devices: protected_devices(1240)), antivirus_terms, holdings),
      ["  PO-1: 1,000 licenses, {usage}", "Order: 1,240 needed, {order} (0 spare)"],
      total,
    )
  })
}

const renewed: List<Text> = [
  entry("PO-1", "Antivirus", 100, `"expires": "2027-06-30"`),
  entry("PO-2", "Antivirus", 100, `"starts": "2027-07-01", "expires": "2028-06-30"`),
]

test "a prepaid renewal doesn't count beside the licenses that it renews" with scenarios {
  (needed_through, first, renewal) = each(
    (
      "2027-06-30",
      "100 used",
      "0 used, since it starts too late (on 2027-07-01, but needed through 2027-06-30)",
    ),
    (
      "2027-07-01",
      "0 used, since it expires too soon (on 2027-06-30, but needed through 2027-07-01)",
      "100 used",
    ),
  )
  with_tool(() => {
    expect_rows(
      run_quote(
        district(devices: protected_devices(200)),
        antivirus_terms,
        holding(renewed, needed_through),
      ),
      [
        "  PO-1: 100 licenses, {first}",
        "  PO-2: 100 licenses, {renewal}",
        "Order: 200 needed, 100 owned, 100 to buy, 20 packs of 5 = 100 licenses (0 spare)",
      ],
      "$3,000.00",
    )
  })
}

test "as JSON, an entry that starts too late has both dates" with scenarios {
  reason = `"why_unused":{"starts_too_late":{"starts":"2027-07-01","needed_through":"2027-06-30"}}`
  with_tool(() => {
    machines = district(devices: protected_devices(200))
    output = run_quote(machines, antivirus_terms, holding(renewed, "2027-06-30"), "--json").stdout
    expect output.words().list().join("").contains(reason)
  })
}

// Quotes one device through 2027-06-30, with one license that has these `fields`.
fn run_one_license(fields: Str) -> CommandResult {
  holdings = holding([entry("A", "Antivirus", 1, fields)], "2027-06-30")
  run_quote(district(devices: protected_devices(1)), antivirus_terms, holdings)
}

test "an entry may be valid for just the last day" with scenarios {
  with_tool(() => {
    outcome = run_one_license(`"starts": "2027-06-30", "expires": "2027-06-30"`)
    expect_rows(outcome, ["  A: 1 license, 1 used"], "$0.00")
  })
}

test "starting too late is given before a missing machine" with scenarios {
  row = "  A: 1 license tied to gone, 0 used, "
    + "since it starts too late (on 2027-07-01, but needed through 2027-06-30)"
  with_tool(() => {
    expect_rows(run_one_license(`"starts": "2027-07-01", "machine": "gone"`), [row], "$150.00")
  })
}

test "an entry that starts after it expires, or on no real day, exits with 2" with scenarios {
  with_tool(() => {
    expect run_one_license(`"starts": "2027-07-01", "expires": "2027-06-30"`)
      == stopped(2, "owned.json: owned[0]: can't start after it expires")
    expect run_one_license(`"starts": "2027-02-29"`)
      == stopped(2, "owned.json: owned[0].starts: must be a date, such as 2026-01-02")
  })
}

test "tied entries are used first, each for its own machine" with scenarios {
  (licenses, usage, order, total) = each(
    (5, "5 used", "6 owned, 1 to buy, 1 pack of 5 = 5 licenses (4 spare)", "$150.00"),
    (9, "6 used, since 3 aren't needed", "7 owned, nothing to buy", "$0.00"),
  )
  machines = district(devices: protected_devices(7) + [device("d8", [])])
  holdings = holding([
    entry("A", "Antivirus", licenses),
    entry("B", "Antivirus", 3, `"machine": "D1"`),
    entry("C", "Antivirus", 1, `"machine": "d1"`),
    entry("D", "Antivirus", 1, `"machine": "d8"`),
    entry("E", "Antivirus", 1, `"machine": "gone"`),
  ])
  with_tool(() => {
    expect_rows(
      run_quote(machines, antivirus_terms, holdings),
      [
        "Already owned:",
        "  A: {licenses} licenses, {usage}",
        "  B: 3 licenses tied to D1, 1 used, since 2 aren't needed",
        "  C: 1 license tied to d1, 0 used, since 1 isn't needed",
        "  D: 1 license tied to d8, 0 used, since 1 isn't needed",
        "  E: 1 license tied to gone, 0 used, since its machine isn't in the inventory",
        "Order: 7 needed, {order}",
      ],
      total,
    )
  })
}

test "staff licenses are rounded up before the owned ones come off" with scenarios {
  jobs = [
    job("E1", "Elm", "20"),
    job("E1", "Oak", "20"),
    job("E2", "Elm", "20"),
    job("E3", "Elm", "10"),
  ]
  with_tool(() => {
    expect_rows(
      run_quote(district(jobs), office_terms, holding([entry("PO-2", "Office", 1)])),
      [
        "  PO-2: 1 license, 1 used",
        "Order: 2 needed, 1 owned, 1 to buy, 1 pack of 1 = 1 license (0 spare)",
      ],
      "$72.00",
    )
  })
}

const database_servers = district(servers: [
  server("h1", 2, 8, ["v1", "v2", "v3"].map(id => virtual_machine(id, 8))),
  server("h2", 2, 8, [virtual_machine("v4", 5)]),
])

// `guest_price` is for the virtual machines' own pricing.
fn core_terms(guest_price: Int?) -> Text {
  measure = per_server([
    per_host("core", `"minimum_cores": 16`),
    per_virtual_machine("core", `"minimum_cores": 4`, guest_price),
  ])
  terms([product("Database", measure, `{"pack_size": 2, "pack_price": 900}`)])
}

const shared_core_terms = core_terms(none)
const separate_core_terms = core_terms(400)

const oem_entry = entry("OEM", "Database", 16, `"machine": "h2"`)
const guest_entry = entry("PO-4", "Database", 2, `"for_virtual_machines": true`)

test "where both methods share an order, a tied entry covers either" with scenarios {
  holdings = holding([oem_entry, entry("PO-3", "Database", 3)])
  with_tool(() => {
    expect_rows(
      run_quote(database_servers, shared_core_terms, holdings),
      [
        "  OEM: 16 licenses tied to h2, 5 used, since 11 aren't needed",
        "  PO-3: 3 licenses, 3 used",
        "Order: 21 needed, 8 owned, 13 to buy, 7 packs of 2 = 14 licenses (1 spare)",
      ],
      "$6,300.00",
    )
  })
}

test "where virtual machines have their own order, it has its own entries" with scenarios {
  holdings = holding([oem_entry, entry("PO-3", "Database", 40), guest_entry])
  with_tool(() => {
    expect_rows(
      run_quote(database_servers, separate_core_terms, holdings),
      [
        "  OEM: 16 licenses tied to h2, 0 used, since 16 aren't needed",
        "  PO-3: 40 licenses, 16 used, since 24 aren't needed",
        "  PO-4: 2 licenses for virtual machines, 2 used",
        "Order for hosts: 16 needed, 16 owned, nothing to buy",
        "Order for virtual machines: 5 needed, 2 owned, 3 to buy, 3 packs of 1 = 3 licenses (0 spare)",
      ],
      "$1,200.00",
    )
  })
}

test "an order with no entries reads as ever, though the product's other has some" with scenarios {
  with_tool(() => {
    outcome = run_quote(database_servers, separate_core_terms, holding([guest_entry]))
    expect_rows(
      outcome,
      ["Order for hosts: 16 needed, 8 packs of 2 = 16 licenses (0 spare)"],
      "$8,400.00",
    )
  })
}

test "a repeated or faulty entry exits with 1, and is named" with scenarios {
  devices = district(devices: protected_devices(1))
  with_tool(() => {
    repeated = [entry("PO-1", "Antivirus", 1), entry("po-1", "Antivirus", 1)]
    expect run_quote(devices, antivirus_terms, holding(repeated))
      == stopped(1, `owned entries "PO-1" and "po-1" have the same id`)

    misspelled = entry("PO-1", "Antivrus", 1, `"expires": "2020-01-01"`)
    expect run_quote(devices, antivirus_terms, holding([misspelled]))
      == stopped(1, `owned entry "PO-1" is for "Antivrus", which isn't in the terms`)

    tied_staff = entry("PO-2", "Office", 1, `"machine": "d1"`)
    expect run_quote(`{"devices": [{"id": "d1"}]}`, office_terms, holding([tied_staff]))
      == stopped(1, `owned entry "PO-2" is tied to a machine, but "Office" is licensed per staff`)

    tied_guest = entry("OEM", "Database", 1, `"machine": "v4"`)
    expect run_quote(database_servers, shared_core_terms, holding([tied_guest]))
      == stopped(1, `owned entry "OEM" is tied to "v4", which is a virtual machine`)

    expect run_quote(database_servers, shared_core_terms, holding([guest_entry])) == stopped(
      1,
      `owned entry "PO-4" is for virtual machines, which have no pricing of their own for "Database"`,
    )

    expect run_quote(devices, office_terms, holding([]))
      == stopped(1, `device "d1" has "Antivirus", which isn't in the terms`)
  })
}

test "an owned file that's missing or malformed exits with 2" with scenarios {
  (holdings, problem): (Text, Str) = each(
    (
      holding([entry("A", "Antivirus", 1, `"expires": "2027-02-29"`)]),
      "owned[0].expires: must be a date, such as 2026-01-02",
    ),
    (holding([], "2028-6-30"), "needed_through: must be a date, such as 2026-01-02"),
    (holding([entry("A", "Antivirus", 0)]), "owned[0].licenses: must be at least 1"),
    (holding([entry("A", "Antivirus", 1, `"machine": " "`)]), "owned[0].machine: can't be blank"),
    (`{"owned": []}`, "needed_through: is needed"),
    (`{"needed_through": "2028-06-30"}`, "owned: is needed"),
    (
      holding([entry("A", "Antivirus", 1, `"count": 1`)]),
      "owned[0].count: line 1: the name at column 95 isn't allowed here",
    ),
  )
  with_tool(() => {
    expect run_quote(`{}`, antivirus_terms, holdings) == stopped(2, "owned.json: {problem}")
    expect run_command("--owned x inventory.json terms.json")
      == stopped(2, `"x": no such file or folder`)
  })
}

// Keeping just one of the files would silently buy the other's licenses again.
test "a second --owned exits with 2, however it's written" with scenarios {
  arguments = each(
    "--owned a.json --owned b.json inventory.json terms.json",
    "--owned a.json --owned=b.json inventory.json terms.json",
    "--owned a.json --owned a.json inventory.json terms.json",
    "--owned=a.json inventory.json --json terms.json --owned=b.json",
  )
  with_tool(() => {
    write_file("inventory.json", district(devices: protected_devices(250)))
    write_file("terms.json", antivirus_terms)
    write_file("a.json", holding([entry("PO-1", "Antivirus", 200)]))
    write_file("b.json", holding([entry("PO-2", "Antivirus", 50)]))
    expect run_command(arguments) == stopped(2, "--owned was given twice (see --help)")
  })
}

test "a flag may be repeated, since that loses nothing" with scenarios {
  flag = each("--json", "--by-school")
  with_tool(() => {
    once = run_quote(elm_and_oak, school_terms, options: flag)
    expect once.exit_code == 0
    expect run_quote(elm_and_oak, school_terms, options: "{flag} {flag}") == once
  })
}

test "the example's net quote as JSON says how each entry is used" with scenarios {
  with_tool(() => {
    output = run_quote(example_inventory, example_terms, example_owned, "--json").stdout
    quoted = json.decode_strict<license_quote.NetQuote>(output)
    expect quoted.lines.map((_, it) => (it.owned.needed, it.owned.owned, it.owned.to_buy, it.total))
      == [(3, 2, 1, 43.20), (3, 0, 3, 99.95), (21, 8, 13, 4725)]
    expect quoted.lines["Database"].owned.entries.map(it => (it.entry.id, it.used, it.why_unused))
      == [("PO-3", 3, none), ("OEM", 5, :not_needed)]
    expect quoted.lines["Antivirus"].owned.entries[0].why_unused is some(:expires_too_soon(dates))
      and "{dates.expires} {dates.needed_through}" == "2027-08-31 2028-06-30"

    // Whatever reads a quote's JSON finds the same fields in a net quote's.
    expect json.decode<license_quote.Quote>(output).total == 4868.15
  })
}

const reader = product(
  "Reader",
  per_staff(40, in_full),
  `{"pack_size": 10, "pack_price": 100, "education_percent": 20}`,
)

const school_terms = terms([office, reader, antivirus])

const elm_and_oak =
  district([job("E1", "Elm", "40"), job("E2", "Elm", "40"), job("E3", "Oak", "40")], [device("d1")])

// Expects `--by-school` to add just a blank line and `table` to a quote with this total.
fn expect_shares(inventory: Str, offered: Str, total: Str, table: Str, holdings: Str? = none) {
  plain = run_quote(inventory, offered, holdings)
  expect_total(plain, total)
  expect run_quote(inventory, offered, holdings, "--by-school")
    == printed("{plain.stdout}\n{table}")
}

test "each school's share follows the totals" with scenarios {
  table = """
    By school:
      Elm: $144.00
        Office: 2 of 3 weighted staff, $144.00
      Oak: $72.00
        Office: 1 of 3 weighted staff, $72.00
      Devices and servers: $150.00
    """
  with_tool(() => expect_shares(elm_and_oak, school_terms, "$366.00", table))
}

test "schools are listed as they first appear, and share by their exact weights" with scenarios {
  table = """
    By school:
      Oak: $129.60
        Office: 1.5 of 2.5 weighted staff, $129.60
      Elm: $86.40
        Office: 1 of 2.5 weighted staff, $86.40
      Devices and servers: $0.00
    """
  jobs = [
    job("E1", "Oak", "40"),
    job("E2", "Elm", "20"),
    job("E3", "ELM", "20"),
    job("E4", "Oak", "20"),
  ]
  with_tool(() => expect_shares(district(jobs), school_terms, "$216.00", table))
}

test "a school lists just its own products, in the terms' order" with scenarios {
  table = """
    By school:
      Elm: $20.00
        Reader: 1 of 4 weighted staff, $20.00
      Oak: $132.00
        Office: 1 of 1 weighted staff, $72.00
        Reader: 3 of 4 weighted staff, $60.00
      Ash: $0.00
      Devices and servers: $0.00
    """
  jobs = [
    job("E1", "Elm", "10", ["Reader"]),
    job("E2", "Oak", "40", ["Reader", "Office"]),
    job("E3", "Oak", "40", ["Reader"]),
    job("E4", "Oak", "40", ["Reader"]),
    job("E5", "Ash", "40", []),
  ]
  with_tool(() => expect_shares(district(jobs), school_terms, "$152.00", table))
}

test "a job that doesn't list the product pays nothing, though its hours count" with scenarios {
  table = """
    By school:
      Elm: $72.00
        Office: 1 of 1 weighted staff, $72.00
      Oak: $0.00
      Devices and servers: $0.00
    """
  jobs = [job("E1", "Elm", "2"), job("E1", "Oak", "38", [])]
  with_tool(() => expect_shares(district(jobs), school_terms, "$72.00", table))
}

test "schools share the cost of what's left to buy" with scenarios {
  (owned, elm, oak, total) =
    each((2, "$48.00", "$24.00", "$222.00"), (3, "$0.00", "$0.00", "$150.00"))
  table = """
    By school:
      Elm: {elm}
        Office: 2 of 3 weighted staff, {elm}
      Oak: {oak}
        Office: 1 of 3 weighted staff, {oak}
      Devices and servers: $150.00
    """
  holdings = holding([entry("PO-1", "Office", owned)])
  with_tool(() => expect_shares(elm_and_oak, school_terms, total, table, holdings))
}

test "a school's weight is shown rounded up, but its share isn't" with scenarios {
  table = """
    By school:
      Elm: $24.00
        Office: about 0.34 of 1 weighted staff, $24.00
      Oak: $48.00
        Office: about 0.67 of 1 weighted staff, $48.00
      Devices and servers: $0.00
    """
  offered = terms([product("Office", per_staff(30, pro_rata), priced_at(72)), reader, antivirus])
  jobs = [job("E1", "Elm", "10"), job("E2", "Oak", "20")]
  with_tool(() => expect_shares(district(jobs), offered, "$72.00", table))
}

test "with no staff, the machines have the only row" with scenarios {
  table = "By school:\n  Devices and servers: $150.00"
  with_tool(() => expect_shares(district(devices: [device("d1")]), school_terms, "$150.00", table))
}

test "asking for the shares changes no refusal" with scenarios {
  (holdings, options): (Text?, Str) = each((none, ""), (none, "--json"), (holding([]), ""))
  machines = district(devices: [device("d1", ["Office"])])
  refusal = stopped(1, `device "d1" has "Office", whose terms can't cover a device`)
  with_tool(() => {
    expect run_quote(machines, school_terms, holdings, options) == refusal
    expect run_quote(machines, school_terms, holdings, "--by-school {options}") == refusal
  })
}

test "as JSON, the shares are one more field of the same quote" with scenarios {
  (holdings, elm, oak): (Text?, Str, Str) =
    each((none, "144.00", "72.00"), (holding([entry("PO-1", "Office", 2)]), "48.00", "24.00"))
  shares = """
    \{"schools": [
      \{"name": "Elm", "shares": [\{"product": "Office",
        "weight": \{"rounded_up": 2.00, "is_exact": true},
        "district_weight": \{"rounded_up": 3.00, "is_exact": true},
        "amount": {elm}}], "total": {elm}},
      \{"name": "Oak", "shares": [\{"product": "Office",
        "weight": \{"rounded_up": 1.00, "is_exact": true},
        "district_weight": \{"rounded_up": 3.00, "is_exact": true},
        "amount": {oak}}], "total": {oak}}
    ], "devices_and_servers": 150.00}
    """
  with_tool(() => {
    plain = run_quote(elm_and_oak, school_terms, holdings, "--json").stdout
    output = run_quote(elm_and_oak, school_terms, holdings, "--by-school --json").stdout
    expect not plain.contains("by_school")
    expect output.words().list().join("")
      == "{plain.trim().trim_suffix("}")}, \"by_school\": {shares}}".words().list().join("")
  })
}

test "a school is listed once, however the spaces inside its name are typed" with scenarios {
  table = """
    By school:
      Elm High: $216.00
        Office: 3 of 4 weighted staff, $216.00
      ElmHigh: $72.00
        Office: 1 of 4 weighted staff, $72.00
      Devices and servers: $0.00
    """
  jobs = [
    job("E1", "Elm High", "40"),
    job("E2", `Elm\u00a0High`, "40"),
    job("E3", `elm \t high`, "40"),
    job("E4", "ElmHigh", "40"),
  ]
  with_tool(() => expect_shares(district(jobs), school_terms, "$288.00", table))
}

// Expects a half-time job at `school` to be refused if it's repeated at `retyped`.
fn expect_same_school(school: Str, retyped: Str) {
  expect run_quote(district([job("E1", school, "20"), job("E1", retyped, "20")]), office_terms)
    == stopped(1, "person \"E1\" is listed more than once at \"{school}\" with 20 hours a week")
}

test "a job that's repeated with other spaces or apostrophes is refused" with scenarios {
  with_tool(() => {
    expect_same_school("Elm High", each(`Elm\u00a0High`, "Elm  High", `Elm\tHigh`, `Elm\r\nHigh`))
    expect_same_school("St. Mary's", each("St. Mary’s", "St. Mary‘s"))
  })
}

test "accents and leading zeros make different people" with scenarios {
  jobs = ["José", "Jose", "00123", "123"].map(id => job(id, "Elm", "40"))
  with_tool(() => {
    expect_order(run_quote(district(jobs), office_terms), 4, "$288.00")
  })
}

test "a control character in an id doesn't make a second person" with scenarios {
  jobs = [job("E1", "Elm", "40"), job(each(`E1\u0000`, `E\u001a1 \u0000`), "Oak", "40")]
  with_tool(() => {
    expect_rows(
      run_quote(district(jobs), office_terms),
      ["Per staff: 1 person = 1 license"],
      "$72.00",
    )
  })
}

test "a control character in an id doesn't make a second machine" with scenarios {
  with_tool(() => {
    expect run_quote(`{"devices": [{"id": "d1"}, {"id": "d1\u007f"}]}`, antivirus_terms)
      == stopped(1, `more than one machine has the id "d1\x7f"`)
    expect_rows(
      run_one_license(`"machine": "d1\u0000"`),
      ["  A: 1 license tied to d1\u{fffd}, 1 used"],
      "$0.00",
    )
  })
}

test "an id that's just a control character is blank" with scenarios {
  with_tool(() => {
    expect run_quote(`{"devices": [{"id": "\u0000"}]}`, antivirus_terms)
      == stopped(2, "inventory.json: devices[0].id: can't be blank")
  })
}

test "a Turkish name in capitals is the same person or school" with scenarios {
  jobs = [
    job("Yıldız", "Elm", "40"),
    job("YILDIZ", "Oak", "40"),
    job("İpek", "Elm", "40"),
    job("ipek", "Oak", "40"),
  ]
  with_tool(() => {
    expect_rows(
      run_quote(district(jobs), office_terms),
      ["Per staff: 2 people = 2 licenses"],
      "$144.00",
    )
    expect_same_school("Işık", "IŞIK")
  })
}
