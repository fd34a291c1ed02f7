// These tests run the real main on a simulated machine.
import json
import server/scenarios { CommandResult, run_command, write_file }
import ./inputs {
  antivirus_terms, app_terms, device, district, elm_and_oak, entry, holding, in_full, job,
  office_terms, per_device, per_host, per_server, per_staff, per_virtual_machine, priced_at,
  product, protected_devices, school_terms, server, terms, two_servers, virtual_machine,
}

pub fn with_tool(scene: fn()) { scenarios.run(main, autostart: false, scene) }

// Writes the input files and runs the command on them, with `--owned` if there are `holdings`.
pub fn run_quote(
  inventory: Str,
  offered: Str,
  holdings: Str? = none,
  options: Str = "",
) -> CommandResult {
  write_file("inventory.json", inventory)
  write_file("terms.json", offered)
  owned = holdings else return run_command("{options} inventory.json terms.json")
  write_file("owned.json", owned)
  run_command("{options} --owned owned.json inventory.json terms.json")
}

pub fn printed(text: Str) -> CommandResult { CommandResult { stdout: "{text}\n" } }

pub fn stopped(exit_code: u8, message: Str) -> CommandResult {
  CommandResult { exit_code, stderr: "license-quote: {message}\n" }
}

// Expects a quote with this total, and no message.
pub fn expect_total(outcome: CommandResult, total: Str) {
  expect (outcome.exit_code, outcome.stderr) == (0, "")
  expect outcome.stdout.lines().last()?.words().list() == ["Total", total]
}

// Expects a quote with an order that needs this many licenses.
pub fn expect_order(outcome: CommandResult, licenses: Int, total: Str) {
  expect_total(outcome, total)
  expect outcome.stdout.contains(": {licenses} needed, ")
}

// Expects a quote that has `rows` together, as they're indented under a product.
pub fn expect_rows(outcome: CommandResult, rows: [Str], total: Str) {
  expect_total(outcome, total)
  expect outcome.stdout.contains("\n" + rows.map(row => "  {row}\n").join(""))
}

// Expects `--by-school` to add just a blank line and `table` to a quote with this total.
pub fn expect_shares(inventory: Str, offered: Str, total: Str, table: Str, holdings: Str? = none) {
  plain = run_quote(inventory, offered, holdings)
  expect_total(plain, total)
  expect run_quote(inventory, offered, holdings, "--by-school")
    == printed("{plain.stdout}\n{table}")
}

test "a name can't add a row to the quote" with scenarios {
  expected = """
    App (Ac\u{fffd}me)
      Per device: 0 devices = 0 licenses
      Order: nothing to buy

    App    $0.00
    Total  $0.00
    """
  offered = terms([product("App", per_device, priced_at(10), vendor: `Ac\nme`)])
  with_tool(() => { expect run_quote(`{}`, offered) == printed(expected) })
}

test "an inventory that can't be quoted exits with 1" with scenarios {
  with_tool(() => {
    expect run_quote(`{"devices": [{"id": "a", "software": ["Ap"]}]}`, app_terms(per_device))
      == stopped(1, `device "a" has "Ap", which isn't in the terms`)
    expect run_quote(two_servers, app_terms(per_server([per_virtual_machine("core")])))
      == stopped(1, `server "big" has "App", whose terms can't cover a server`)
    expect run_quote(`{"devices": [{"id": "a"}, {"id": "A"}]}`, app_terms(per_device))
      == stopped(1, `more than one machine has the id "A"`)
  })
}

test "a file that's missing or malformed exits with 2" with scenarios {
  with_tool(() => {
    expect run_quote("[", app_terms(per_device)).stderr.contains("inventory.json: must be")
    expect run_command("x y") == stopped(2, `"x": no such file or folder`)
    expect run_quote(`{"devices": [{"id": "a", "sofware": []}]}`, app_terms(per_device)) == stopped(
      2,
      "inventory.json: devices[0].sofware: "
        + "line 1: sofware isn't allowed here. Did you mean software?",
    )
    expect run_quote(`{"devices": [{"id": " "}]}`, app_terms(per_device))
      == stopped(2, "inventory.json: devices[0].id: can't be blank")
    expect run_quote(`{}`, app_terms(per_device, `{"pack_price": 1, "pack_size": 0}`))
      == stopped(2, "terms.json: products.App.pricing.pack_size: must be at least 1")
    expect run_quote(`{}`, app_terms(per_device, `{"pack_price": 1.005}`)) == stopped(
      2,
      "terms.json: products.App.pricing.pack_price: must have at most 2 digits after the point",
    )
    expect run_quote(`{}`, app_terms(per_device, `{"pack_price": 1, "education_percent": 101}`))
      == stopped(2, "terms.json: products.App.pricing.education_percent: must be 0 to 100")
  })
}

test "each kind of refusal says what's wrong, on one line" with scenarios {
  teacher = district([job("t", "Elm", "1", ["App"])])
  guest = district(servers: [server("s", 1, 1, [virtual_machine("v", 1, ["App"])])])
  with_tool(() => {
    expect run_quote(teacher, app_terms(per_device))
      == stopped(1, `person "t" has "App", whose terms can't cover a person`)
    expect run_quote(guest, app_terms(per_staff(35, in_full)))
      == stopped(1, `virtual machine "v" has "App", whose terms can't cover a virtual machine`)
    expect run_quote(two_servers, app_terms(per_device, `{"pack_price": 90000000000000000}`))
      == stopped(1, `the counts or amounts are too large to add up, at "App"`)
    expect run_quote(`{"devices": [{"id": "a\nb"}, {"id": "a\nb"}]}`, app_terms(per_device))
      == stopped(1, `more than one machine has the id "a\x0ab"`)
  })
}

// Keeping just one of the two would silently lose installations or terms.
test "a field or a product that's given twice is refused" with scenarios {
  app = product("App", per_device, priced_at(1))
  with_tool(() => {
    expect run_quote(
      `{"devices": [{"id": "a", "software": ["App"], "software": []}]}`,
      app_terms(per_device),
    ) == stopped(2, "inventory.json: devices[0].software: appears twice")
    expect run_quote(`{}`, terms([app, app]))
      == stopped(2, "terms.json: products.App: appears twice")
  })
}

const example_inventory: Str = embed "../../example/inventory.json"
const example_terms: Str = embed "../../example/terms.json"
const example_owned: Str = embed "../../example/owned.json"

test "the example's quote explains each of its products" with scenarios {
  expected = """
    Office Suite (Papermill)
      Per staff: 3 people = 3 licenses
        1 person at more than one school, counted once
        2 full-time, at 35 hours a week or more = 2
        1 part-time, 12.5 hours in all / 35 hours = about 0.36
        Together about 2.36, rounded up to 3
      Order: 3 needed, 3 packs of 1 = 3 licenses (0 spare)
        List price, at $72.00 a pack  $216.00
        Education discount, 40%       -$86.40
        Cost                          $129.60

    Antivirus (Moat)
      Per device: 2 devices + 1 virtual machine = 3 licenses
      Order: 3 needed, 1 pack of 5 = 5 licenses (2 spare)
        List price, at $99.95 a pack  $99.95
        Cost                          $99.95

    Database (Rowhouse)
      Per server: 2 servers = 16 licenses for hosts + 5 for virtual machines
        district-1: licensed as a whole, which is cheaper at list price
          As a whole: 16 licenses, listed at $7,200.00
            2 processors of 6 cores, at least 8 a processor, at least 16 a server = 16
            3 installations, with no limit
          By virtual machine: 20 licenses, listed at $9,000.00
            grades: 8 cores, at least 4 = 8
            payroll: 8 cores, at least 4 = 8
            meals: 2 cores, at least 4 = 4
        oak-1: licensed by virtual machine, which is cheaper at list price
          As a whole: 16 licenses, listed at $7,200.00
            1 processor of 8 cores, at least 8 a processor, at least 16 a server = 16
            1 installation, with no limit
          By virtual machine: 5 licenses, listed at $2,250.00
            library: 5 cores, at least 4 = 5
      Order: 21 needed, 11 packs of 2 = 22 licenses (1 spare)
        List price, at $900.00 a pack   $9,900.00
        Volume discount, 10%             -$990.00
        Education discount, 25%        -$2,227.50
        Cost                            $6,682.50

    Office Suite    $129.60
    Antivirus        $99.95
    Database      $6,682.50
    Total         $6,912.05
    """
  with_tool(() => {
    expect run_quote(example_inventory, example_terms) == printed(expected)
  })
}

test "the example's quote as JSON names who and what was counted" with scenarios {
  with_tool(() => {
    quoted = json.decode_strict<license_quote.Quote>(
      run_quote(example_inventory, example_terms, options: "--json").stdout
    )
    expect quoted.lines.map((name, line) => (name, line.total))
      == [("Office Suite", 129.60), ("Antivirus", 99.95), ("Database", 6682.50)]
    expect quoted.total == 6912.05
    expect quoted.lines["Office Suite"].licensing is :staff(it)
      and it.count.people.map((_, person) => person.id) == ["E101", "E102", "E103"]
    expect quoted.lines["Database"].licensing is :server(it)
      and it.count.servers.map(server => (server.id, server.method))
        == [("district-1", :per_host), ("oak-1", :per_virtual_machine)]
  })
}

// Replaces one of the example's numbers. The command may refuse it, but mustn't crash.
test "an extreme number anywhere gives a quote or a message" with scenarios {
  extreme = each("0", "-1", "0.01", "90000000000000000", "9223372036854775807")
  source = "{example_inventory}|{example_terms}"
  with_tool(() => {
    for at in 2..source.size {
      if not (source[at].is_digit() and source[at - 1] == ' ') { continue }
      changed = source[..at] + extreme + source[source.skip(at, number_bytes)..]
      (inventory_json, some(terms_json)) = changed.cut('|') else panic("the bar is still there")
      outcome = run_quote(inventory_json, terms_json)
      expect outcome.exit_code is 0 | 1 | 2
      expect outcome.stdout.is_empty() == (outcome.exit_code != 0)
    }
  })
}

const number_bytes = ascii_set("0123456789.")

// Keeping just one of the files would silently buy the other's licenses again.
test "a second --owned exits with 2, however it's written" with scenarios {
  arguments = each(
    "--owned a.json --owned b.json inventory.json terms.json",
    "--owned a.json --owned=b.json inventory.json terms.json",
    "--owned a.json --owned a.json inventory.json terms.json",
    "--owned=a.json inventory.json --json terms.json --owned=b.json",
  )
  with_tool(() => {
    write_file("inventory.json", district(devices: protected_devices(250)))
    write_file("terms.json", antivirus_terms)
    write_file("a.json", holding([entry("PO-1", "Antivirus", 200)]))
    write_file("b.json", holding([entry("PO-2", "Antivirus", 50)]))
    expect run_command(arguments) == stopped(2, "--owned was given twice (see --help)")
  })
}

test "a flag may be repeated, since that loses nothing" with scenarios {
  flag = each("--json", "--by-school")
  with_tool(() => {
    once = run_quote(elm_and_oak, school_terms, options: flag)
    expect once.exit_code == 0
    expect run_quote(elm_and_oak, school_terms, options: "{flag} {flag}") == once
  })
}

test "the example's net quote as JSON says how each entry is used" with scenarios {
  with_tool(() => {
    output = run_quote(example_inventory, example_terms, example_owned, "--json").stdout
    quoted = json.decode_strict<license_quote.NetQuote>(output)
    expect quoted.lines.map((_, it) => (it.owned.needed, it.owned.owned, it.owned.to_buy, it.total))
      == [(3, 2, 1, 43.20), (3, 0, 3, 99.95), (21, 8, 13, 4725)]
    expect quoted.lines["Database"].owned.entries.map(it => (it.entry.id, it.used, it.why_unused))
      == [("PO-3", 3, none), ("OEM", 5, :not_needed)]
    expect quoted.lines["Antivirus"].owned.entries[0].why_unused is some(:expires_too_soon(dates))
      and "{dates.expires} {dates.needed_through}" == "2027-08-31 2028-06-30"

    // Whatever reads a quote's JSON finds the same fields in a net quote's.
    expect json.decode<license_quote.Quote>(output).total == 4868.15
  })
}

test "a school is listed once, however the spaces inside its name are typed" with scenarios {
  table = """
    By school:
      Elm High: $216.00
        Office: 3 of 4 weighted staff, $216.00
      ElmHigh: $72.00
        Office: 1 of 4 weighted staff, $72.00
      Devices and servers: $0.00
    """
  jobs = [
    job("E1", "Elm High", "40"),
    job("E2", `Elm\u00a0High`, "40"),
    job("E3", `elm \t high`, "40"),
    job("E4", "ElmHigh", "40"),
  ]
  with_tool(() => expect_shares(district(jobs), school_terms, "$288.00", table))
}

// Expects a half-time job at `school` to be refused if it's repeated at `retyped`.
fn expect_same_school(school: Str, retyped: Str) {
  expect run_quote(district([job("E1", school, "20"), job("E1", retyped, "20")]), office_terms)
    == stopped(1, "person \"E1\" is listed more than once at \"{school}\" with 20 hours a week")
}

test "a job that's repeated with other spaces or apostrophes is refused" with scenarios {
  with_tool(() => {
    expect_same_school("Elm High", each(`Elm\u00a0High`, "Elm  High", `Elm\tHigh`, `Elm\r\nHigh`))
    expect_same_school("St. Mary's", each("St. Mary’s", "St. Mary‘s"))
  })
}

test "accents and leading zeros make different people" with scenarios {
  jobs = ["José", "Jose", "00123", "123"].map(id => job(id, "Elm", "40"))
  with_tool(() => {
    expect_order(run_quote(district(jobs), office_terms), 4, "$288.00")
  })
}

test "a control character in an id doesn't make a second person" with scenarios {
  jobs = [job("E1", "Elm", "40"), job(each(`E1\u0000`, `E\u001a1 \u0000`), "Oak", "40")]
  with_tool(() => {
    expect_rows(
      run_quote(district(jobs), office_terms),
      ["Per staff: 1 person = 1 license"],
      "$72.00",
    )
  })
}

test "a control character in an id doesn't make a second machine" with scenarios {
  tied = entry("A", "Antivirus", 1, `"machine": "d1\u0000"`)
  with_tool(() => {
    expect run_quote(`{"devices": [{"id": "d1"}, {"id": "d1\u007f"}]}`, antivirus_terms)
      == stopped(1, `more than one machine has the id "d1\x7f"`)
    expect_rows(
      run_quote(district(devices: [device("d1")]), antivirus_terms, holding([tied])),
      ["  A: 1 license tied to d1\u{fffd}, 1 used"],
      "$0.00",
    )
  })
}

test "an id that's just a control character is blank" with scenarios {
  with_tool(() => {
    expect run_quote(`{"devices": [{"id": "\u0000"}]}`, antivirus_terms)
      == stopped(2, "inventory.json: devices[0].id: can't be blank")
  })
}

test "a Turkish name in capitals is the same person or school" with scenarios {
  jobs = [
    job("Yıldız", "Elm", "40"),
    job("YILDIZ", "Oak", "40"),
    job("İpek", "Elm", "40"),
    job("ipek", "Oak", "40"),
  ]
  with_tool(() => {
    expect_rows(
      run_quote(district(jobs), office_terms),
      ["Per staff: 2 people = 2 licenses"],
      "$144.00",
    )
    expect_same_school("Işık", "IŞIK")
  })
}
