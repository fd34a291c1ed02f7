// The schools' shares that the command adds with `--by-school`.
import server/scenarios
import ./inputs {
  antivirus, device, district, elm_and_oak, entry, holding, job, per_staff, priced_at, pro_rata,
  product, reader, school_terms, terms,
}
import ./main { expect_shares, printed, run_quote, stopped, with_tool }

test "each school's share follows the totals" with scenarios {
  table = """
    By school:
      Elm: $144.00
        Office: 2 of 3 weighted staff, $144.00
      Oak: $72.00
        Office: 1 of 3 weighted staff, $72.00
      Devices and servers: $150.00
    """
  with_tool(() => expect_shares(elm_and_oak, school_terms, "$366.00", table))
}

test "schools are listed as they first appear, and share by their exact weights" with scenarios {
  table = """
    By school:
      Oak: $129.60
        Office: 1.5 of 2.5 weighted staff, $129.60
      Elm: $86.40
        Office: 1 of 2.5 weighted staff, $86.40
      Devices and servers: $0.00
    """
  jobs = [
    job("E1", "Oak", "40"),
    job("E2", "Elm", "20"),
    job("E3", "ELM", "20"),
    job("E4", "Oak", "20"),
  ]
  with_tool(() => expect_shares(district(jobs), school_terms, "$216.00", table))
}

test "a school lists just its own products, in the terms' order" with scenarios {
  table = """
    By school:
      Elm: $20.00
        Reader: 1 of 4 weighted staff, $20.00
      Oak: $132.00
        Office: 1 of 1 weighted staff, $72.00
        Reader: 3 of 4 weighted staff, $60.00
      Ash: $0.00
      Devices and servers: $0.00
    """
  jobs = [
    job("E1", "Elm", "10", ["Reader"]),
    job("E2", "Oak", "40", ["Reader", "Office"]),
    job("E3", "Oak", "40", ["Reader"]),
    job("E4", "Oak", "40", ["Reader"]),
    job("E5", "Ash", "40", []),
  ]
  with_tool(() => expect_shares(district(jobs), school_terms, "$152.00", table))
}

test "a job that doesn't list the product pays nothing, though its hours count" with scenarios {
  table = """
    By school:
      Elm: $72.00
        Office: 1 of 1 weighted staff, $72.00
      Oak: $0.00
      Devices and servers: $0.00
    """
  jobs = [job("E1", "Elm", "2"), job("E1", "Oak", "38", [])]
  with_tool(() => expect_shares(district(jobs), school_terms, "$72.00", table))
}

test "a school's weight is shown rounded up, but its share isn't" with scenarios {
  table = """
    By school:
      Elm: $24.00
        Office: about 0.34 of 1 weighted staff, $24.00
      Oak: $48.00
        Office: about 0.67 of 1 weighted staff, $48.00
      Devices and servers: $0.00
    """
  offered = terms([product("Office", per_staff(30, pro_rata), priced_at(72)), reader, antivirus])
  jobs = [job("E1", "Elm", "10"), job("E2", "Oak", "20")]
  with_tool(() => expect_shares(district(jobs), offered, "$72.00", table))
}

test "with no staff, the machines have the only row" with scenarios {
  table = "By school:\n  Devices and servers: $150.00"
  with_tool(() => expect_shares(district(devices: [device("d1")]), school_terms, "$150.00", table))
}

test "with no inventory and no products, there's still a total and a row" with scenarios {
  with_tool(() => {
    expect run_quote(`{}`, terms([]), options: "--by-school")
      == printed("Total  $0.00\n\nBy school:\n  Devices and servers: $0.00")
  })
}

test "schools share the cost of what's left to buy" with scenarios {
  (owned, elm, oak, total) =
    each((2, "$48.00", "$24.00", "$222.00"), (3, "$0.00", "$0.00", "$150.00"))
  table = """
    By school:
      Elm: {elm}
        Office: 2 of 3 weighted staff, {elm}
      Oak: {oak}
        Office: 1 of 3 weighted staff, {oak}
      Devices and servers: $150.00
    """
  holdings = holding([entry("PO-1", "Office", owned)])
  with_tool(() => expect_shares(elm_and_oak, school_terms, total, table, holdings))
}

test "asking for the shares changes no refusal" with scenarios {
  (holdings, options): (Text?, Str) = each((none, ""), (none, "--json"), (holding([]), ""))
  machines = district(devices: [device("d1", ["Office"])])
  refusal = stopped(1, `device "d1" has "Office", whose terms can't cover a device`)
  with_tool(() => {
    expect run_quote(machines, school_terms, holdings, options) == refusal
    expect run_quote(machines, school_terms, holdings, "--by-school {options}") == refusal
  })
}

test "as JSON, the shares are one more field of the same quote" with scenarios {
  (holdings, elm, oak): (Text?, Str, Str) =
    each((none, "144.00", "72.00"), (holding([entry("PO-1", "Office", 2)]), "48.00", "24.00"))
  shares = """
    \{"schools": [
      \{"name": "Elm", "shares": [\{"product": "Office",
        "weight": \{"rounded_up": 2.00, "is_exact": true},
        "district_weight": \{"rounded_up": 3.00, "is_exact": true},
        "amount": {elm}}], "total": {elm}},
      \{"name": "Oak", "shares": [\{"product": "Office",
        "weight": \{"rounded_up": 1.00, "is_exact": true},
        "district_weight": \{"rounded_up": 3.00, "is_exact": true},
        "amount": {oak}}], "total": {oak}}
    ], "devices_and_servers": 150.00}
    """
  with_tool(() => {
    plain = run_quote(elm_and_oak, school_terms, holdings, "--json").stdout
    output = run_quote(elm_and_oak, school_terms, holdings, "--by-school --json").stdout
    expect not plain.contains("by_school")
    expect output.words().list().join("")
      == "{plain.trim().trim_suffix("}")}, \"by_school\": {shares}}".words().list().join("")
  })
}
