// These tests run the real main on a simulated machine.
import server/scenarios { CommandResult, run_command, write_file }

fn with_tool(scene: fn()) { scenarios.run(main, autostart: false, scene) }

fn run_quote(inventory_json: Str, terms_json: Str) -> CommandResult {
  write_file("inventory.json", inventory_json)
  write_file("terms.json", terms_json)
  run_command("inventory.json terms.json")
}

// Terms for one product, named App.
fn app_terms(measure: Str, pricing: Str = `{"pack_price": 10}`) -> Text {
  `{"products": {"App": {"vendor": "Acme", "measure": `
    + measure
    + `, "pricing": `
    + pricing
    + "}}}"
}

fn printed(text: Str) -> CommandResult { CommandResult { stdout: "{text}\n" } }

fn stopped(exit_code: u8, message: Str) -> CommandResult {
  CommandResult { exit_code, stderr: "license-quote: {message}\n" }
}

const per_device = `"device"`

test "a quote shows its count, its packs and each discount" with scenarios {
  district = `{"devices": [{"id": "a", "software": ["App"]}, {"id": "b", "software": ["App"]}]}`
  pricing = `{"pack_size": 5, "pack_price": 1200, "education_percent": 12.5,`
    + `"volume_discounts": [{"from_licenses": 5, "percent": 10}]}`
  expected = """
    App (Acme)
      Per device: 2 devices = 2 licenses
      Order: 2 needed, 1 pack of 5 = 5 licenses (3 spare)
        List price, at $1,200.00 a pack  $1,200.00
        Volume discount, 10%              -$120.00
        Education discount, 12.5%         -$135.00
        Cost                               $945.00

    App    $945.00
    Total  $945.00
    """
  with_tool(() => {
    expect run_quote(district, app_terms(per_device, pricing)) == printed(expected)
  })
}

test "a staff count shows how people were weighted" with scenarios {
  district = """
    \{"staff": [
      \{"id": "a", "school": "Elm", "weekly_hours": 20, "software": ["App"]},
      \{"id": "a", "school": "Oak", "weekly_hours": 20, "software": ["App"]},
      \{"id": "b", "school": "Oak", "weekly_hours": 17.5, "software": ["App"]}
    ]}
    """
  (part_time, row, together) = each(
    (`"in_full"`, "counted in full = 1", "2"),
    (`"pro_rata"`, "17.5 hours in all / 35 hours = 0.5", "1.5"),
    (`{"fraction": {"numerator": 1, "denominator": 3}}`, "at 1/3 each = about 0.34", "about 1.34"),
  )
  expected = """
    App (Acme)
      Per staff: 2 people = 2 licenses
        1 person at more than one school, counted once
        1 full-time, at 35 hours a week or more = 1
        1 part-time, {row}
        Together {together}, rounded up to 2
      Order: 2 needed, 2 packs of 1 = 2 licenses (0 spare)
        List price, at $10.00 a pack  $20.00
        Cost                          $20.00

    App    $20.00
    Total  $20.00
    """
  offered = app_terms(`{"staff": {"full_time_hours": 35, "part_time": ` + part_time + "}}")
  with_tool(() => { expect run_quote(district, offered) == printed(expected) })
}

test "a name can't add a row to the quote" with scenarios {
  expected = """
    App (Ac\u{fffd}me)
      Per device: 0 devices = 0 licenses
      Order: nothing to buy

    App    $0.00
    Total  $0.00
    """
  offered = app_terms(per_device).replace("Acme", `Ac\nme`)
  with_tool(() => { expect run_quote(`{}`, offered) == printed(expected) })
}

test "an inventory that can't be quoted exits with 1" with scenarios {
  with_tool(() => {
    expect run_quote(`{"devices": [{"id": "a", "software": ["Ap"]}]}`, app_terms(per_device))
      == stopped(1, `device "a" has "Ap", which isn't in the terms`)
    expect run_quote(`{"devices": [{"id": "a"}, {"id": "A"}]}`, app_terms(per_device))
      == stopped(1, `more than one machine has the id "A"`)
  })
}

test "a file that's missing or malformed exits with 2" with scenarios {
  with_tool(() => {
    expect run_quote("[", app_terms(per_device)).stderr.contains("inventory.json: must be")
    expect run_command("x y") == stopped(2, `"x": no such file or folder`)
    expect run_quote(`{"devices": [{"id": "a", "sofware": []}]}`, app_terms(per_device)) == stopped(
      2,
      "inventory.json: devices[0].sofware: "
        + "line 1: sofware isn't allowed here. Did you mean software?",
    )
    expect run_quote(`{"devices": [{"id": " "}]}`, app_terms(per_device))
      == stopped(2, "inventory.json: devices[0].id: can't be blank")
    expect run_quote(`{}`, app_terms(per_device, `{"pack_price": 1, "pack_size": 0}`))
      == stopped(2, "terms.json: products.App.pricing.pack_size: must be at least 1")
    expect run_quote(`{}`, app_terms(per_device, `{"pack_price": 1.005}`)) == stopped(
      2,
      "terms.json: products.App.pricing.pack_price: must have at most 2 digits after the point",
    )
    expect run_quote(`{}`, app_terms(per_device, `{"pack_price": 1, "education_percent": 101}`))
      == stopped(2, "terms.json: products.App.pricing.education_percent: must be 0 to 100")
  })
}
