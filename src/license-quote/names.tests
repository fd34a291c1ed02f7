// Which ids and schools the command takes to be the same, and how it shows a name.
import json
import license_quote
import server/scenarios
import ./inputs {
  antivirus_terms, device, district, entry, holding, job, office_terms, per_device, per_staff,
  priced_at, pro_rata, product, school_terms, terms,
}
import ./main { expect_order, expect_rows, expect_shares, printed, run_quote, stopped, with_tool }

// Expects a half-time job at `school` to be refused if it's repeated at `retyped`.
fn expect_same_school(school: Str, retyped: Str) {
  expect run_quote(district([job("E1", school, "20"), job("E1", retyped, "20")]), office_terms)
    == stopped(1, "person \"E1\" is listed more than once at \"{school}\" with 20 hours a week")
}

test "a school is listed once, however the spaces inside its name are typed" with scenarios {
  table = """
    By school:
      Elm High: $216.00
        Office: 3 of 4 weighted staff, $216.00
      ElmHigh: $72.00
        Office: 1 of 4 weighted staff, $72.00
      Devices and servers: $0.00
    """
  jobs = [
    job("E1", "Elm High", "40"),
    job("E2", `Elm\u00a0High`, "40"),
    job("E3", `elm \t high`, "40"),
    job("E4", "ElmHigh", "40"),
  ]
  with_tool(() => expect_shares(district(jobs), school_terms, "$288.00", table))
}

test "a job that's repeated with other spaces or apostrophes is refused" with scenarios {
  with_tool(() => {
    expect_same_school("Elm High", each(`Elm\u00a0High`, "Elm  High", `Elm\tHigh`, `Elm\r\nHigh`))
    expect_same_school("St. Mary's", each("St. Mary’s", "St. Mary‘s"))
  })
}

test "a Turkish name in capitals is the same person or school" with scenarios {
  jobs = [
    job("Yıldız", "Elm", "40"),
    job("YILDIZ", "Oak", "40"),
    job("İpek", "Elm", "40"),
    job("ipek", "Oak", "40"),
  ]
  with_tool(() => {
    expect_rows(
      run_quote(district(jobs), office_terms),
      ["Per staff: 2 people = 2 licenses"],
      "$144.00",
    )
    expect_same_school("Işık", "IŞIK")
  })
}

test "accents and leading zeros make different people" with scenarios {
  jobs = ["José", "Jose", "00123", "123"].map(id => job(id, "Elm", "40"))
  with_tool(() => {
    expect_order(run_quote(district(jobs), office_terms), 4, "$288.00")
  })
}

test "a control character in an id doesn't make a second person" with scenarios {
  jobs = [job("E1", "Elm", "40"), job(each(`E1\u0000`, `E\u001a1 \u0000`), "Oak", "40")]
  with_tool(() => {
    expect_rows(
      run_quote(district(jobs), office_terms),
      ["Per staff: 1 person = 1 license"],
      "$72.00",
    )
  })
}

test "a control character in an id doesn't make a second machine" with scenarios {
  tied = entry("A", "Antivirus", 1, `"machine": "d1\u0000"`)
  with_tool(() => {
    expect run_quote(`{"devices": [{"id": "d1"}, {"id": "d1\u007f"}]}`, antivirus_terms)
      == stopped(1, `more than one machine has the id "d1\x7f"`)
    expect_rows(
      run_quote(district(devices: [device("d1")]), antivirus_terms, holding([tied])),
      ["  A: 1 license tied to d1\u{fffd}, 1 used"],
      "$0.00",
    )
  })
}

test "an id that's just a control character is blank" with scenarios {
  with_tool(() => {
    expect run_quote(`{"devices": [{"id": "\u0000"}]}`, antivirus_terms)
      == stopped(2, "inventory.json: devices[0].id: can't be blank")
  })
}

test "a vendor that's just a control character is blank" with scenarios {
  offered = terms([product("Office", per_staff(40, pro_rata), priced_at(72), vendor: `\u0000`)])
  with_tool(() => {
    expect run_quote(`{}`, offered)
      == stopped(2, "terms.json: products.Office.vendor: can't be blank")
  })
}

test "as JSON, people are listed by their keys, with each id as it was typed" with scenarios {
  jobs = [job("Yıldız", "Elm", "40"), job("O’Neil  JR", "Elm", "40")]
  with_tool(() => {
    output = run_quote(district(jobs), office_terms, options: "--json").stdout
    quoted = json.decode_strict<license_quote.Quote>(output)
    expect quoted.lines["Office"].licensing is :staff(it)
      and it.count.people.map((key, person) => (key, person.id))
        == [("yildiz", "Yıldız"), ("o'neil jr", "O’Neil  JR")]
  })
}

test "a name can't add a row to the quote" with scenarios {
  expected = """
    App (Ac\u{fffd}me)
      Per device: 0 devices = 0 licenses
      Order: nothing to buy

    App    $0.00
    Total  $0.00
    """
  offered = terms([product("App", per_device, priced_at(10), vendor: `Ac\nme`)])
  with_tool(() => { expect run_quote(`{}`, offered) == printed(expected) })
}
