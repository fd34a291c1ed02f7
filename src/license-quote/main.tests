// The tests in this folder run the real main on a simulated machine. This file has the helpers that
// run it and check what it prints, and then the tests of its arguments and exit codes.
import server/scenarios { CommandResult, run_command, write_file }
import ./inputs {
  antivirus_terms, app_terms, district, elm_and_oak, entry, holding, in_full, job, per_device,
  per_server, per_staff, per_virtual_machine, priced_at, product, protected_devices, school_terms,
  server, terms, two_servers, virtual_machine,
}

pub fn with_tool(scene: fn()) { scenarios.run(main, autostart: false, scene) }

// Writes the input files and runs the command on them, with `--owned` if there are `holdings`.
pub fn run_quote(
  inventory: Str,
  offered: Str,
  holdings: Str? = none,
  options: Str = "",
) -> CommandResult {
  write_file("inventory.json", inventory)
  write_file("terms.json", offered)
  owned = holdings else return run_command("{options} inventory.json terms.json")
  write_file("owned.json", owned)
  run_command("{options} --owned owned.json inventory.json terms.json")
}

pub fn printed(text: Str) -> CommandResult { CommandResult { stdout: "{text}\n" } }

pub fn stopped(exit_code: u8, message: Str) -> CommandResult {
  CommandResult { exit_code, stderr: "license-quote: {message}\n" }
}

// Expects a quote with this total, and no message.
pub fn expect_total(outcome: CommandResult, total: Str) {
  expect (outcome.exit_code, outcome.stderr) == (0, "")
  expect outcome.stdout.lines().last()?.words().list() == ["Total", total]
}

// Expects a quote with an order that needs this many licenses.
pub fn expect_order(outcome: CommandResult, licenses: Int, total: Str) {
  expect_total(outcome, total)
  expect outcome.stdout.contains(": {licenses} needed, ")
}

// Expects a quote that has `rows` together, as they're indented under a product.
pub fn expect_rows(outcome: CommandResult, rows: [Str], total: Str) {
  expect_total(outcome, total)
  expect outcome.stdout.contains("\n" + rows.map(row => "  {row}\n").join(""))
}

// Expects `--by-school` to add just a blank line and `table` to a quote with this total.
pub fn expect_shares(inventory: Str, offered: Str, total: Str, table: Str, holdings: Str? = none) {
  plain = run_quote(inventory, offered, holdings)
  expect_total(plain, total)
  expect run_quote(inventory, offered, holdings, "--by-school")
    == printed("{plain.stdout}\n{table}")
}

test "an inventory that can't be quoted exits with 1" with scenarios {
  with_tool(() => {
    expect run_quote(`{"devices": [{"id": "a", "software": ["Ap"]}]}`, app_terms(per_device))
      == stopped(1, `device "a" has "Ap", which isn't in the terms`)
    expect run_quote(two_servers, app_terms(per_server([per_virtual_machine("core")])))
      == stopped(1, `server "big" has "App", whose terms can't cover a server`)
    expect run_quote(`{"devices": [{"id": "a"}, {"id": "A"}]}`, app_terms(per_device))
      == stopped(1, `more than one machine has the id "A"`)
  })
}

test "a file that's missing or malformed exits with 2" with scenarios {
  with_tool(() => {
    expect run_quote("[", app_terms(per_device)).stderr.contains("inventory.json: must be")
    expect run_command("x y") == stopped(2, `"x": no such file or folder`)
    expect run_quote(`{"devices": [{"id": "a", "sofware": []}]}`, app_terms(per_device)) == stopped(
      2,
      "inventory.json: devices[0].sofware: "
        + "line 1: sofware isn't allowed here. Did you mean software?",
    )
    expect run_quote(`{"devices": [{"id": " "}]}`, app_terms(per_device))
      == stopped(2, "inventory.json: devices[0].id: can't be blank")
    expect run_quote(`{}`, app_terms(per_device, `{"pack_price": 1, "pack_size": 0}`))
      == stopped(2, "terms.json: products.App.pricing.pack_size: must be at least 1")
    expect run_quote(`{}`, app_terms(per_device, `{"pack_price": 1.005}`)) == stopped(
      2,
      "terms.json: products.App.pricing.pack_price: must have at most 2 digits after the point",
    )
    expect run_quote(`{}`, app_terms(per_device, `{"pack_price": 1, "education_percent": 101}`))
      == stopped(2, "terms.json: products.App.pricing.education_percent: must be 0 to 100")
  })
}

test "each kind of refusal says what's wrong, on one line" with scenarios {
  teacher = district([job("t", "Elm", "1", ["App"])])
  guest = district(servers: [server("s", 1, 1, [virtual_machine("v", 1, ["App"])])])
  with_tool(() => {
    expect run_quote(teacher, app_terms(per_device))
      == stopped(1, `person "t" has "App", whose terms can't cover a person`)
    expect run_quote(guest, app_terms(per_staff(35, in_full)))
      == stopped(1, `virtual machine "v" has "App", whose terms can't cover a virtual machine`)
    expect run_quote(two_servers, app_terms(per_device, `{"pack_price": 90000000000000000}`))
      == stopped(1, `the counts or amounts are too large to add up, at "App"`)
    expect run_quote(`{"devices": [{"id": "a\nb"}, {"id": "a\nb"}]}`, app_terms(per_device))
      == stopped(1, `more than one machine has the id "a\x0ab"`)
  })
}

// Keeping just one of the two would silently lose installations or terms.
test "a field or a product that's given twice is refused" with scenarios {
  app = product("App", per_device, priced_at(1))
  with_tool(() => {
    expect run_quote(
      `{"devices": [{"id": "a", "software": ["App"], "software": []}]}`,
      app_terms(per_device),
    ) == stopped(2, "inventory.json: devices[0].software: appears twice")
    expect run_quote(`{}`, terms([app, app]))
      == stopped(2, "terms.json: products.App: appears twice")
  })
}

// Keeping just one of the files would silently buy the other's licenses again.
test "a second --owned exits with 2, however it's written" with scenarios {
  arguments = each(
    "--owned a.json --owned b.json inventory.json terms.json",
    "--owned a.json --owned=b.json inventory.json terms.json",
    "--owned a.json --owned a.json inventory.json terms.json",
    "--owned=a.json inventory.json --json terms.json --owned=b.json",
  )
  with_tool(() => {
    write_file("inventory.json", district(devices: protected_devices(250)))
    write_file("terms.json", antivirus_terms)
    write_file("a.json", holding([entry("PO-1", "Antivirus", 200)]))
    write_file("b.json", holding([entry("PO-2", "Antivirus", 50)]))
    expect run_command(arguments) == stopped(2, "--owned was given twice (see --help)")
  })
}

test "a flag may be repeated, since that loses nothing" with scenarios {
  flag = each("--json", "--by-school")
  with_tool(() => {
    once = run_quote(elm_and_oak, school_terms, options: flag)
    expect once.exit_code == 0
    expect run_quote(elm_and_oak, school_terms, options: "{flag} {flag}") == once
  })
}
