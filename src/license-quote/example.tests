// Runs the command on the files in example/.
import json
import license_quote
import server/scenarios
import ./main { expect_shares, printed, run_quote, with_tool }

const example_inventory: Str = embed "../../example/inventory.json"
const example_terms: Str = embed "../../example/terms.json"
const example_owned: Str = embed "../../example/owned.json"

const number_bytes = ascii_set("0123456789.")

test "the example's quote explains each of its products" with scenarios {
  expected = """
    Office Suite (Papermill)
      Per staff: 3 people = 3 licenses
        1 person at more than one school, counted once
        2 full-time, at 35 hours a week or more = 2
        1 part-time, 12.5 hours in all / 35 hours = about 0.36
        Together about 2.36, rounded up to 3
      Order: 3 needed, 3 packs of 1 = 3 licenses (0 spare)
        List price, at $72.00 a pack  $216.00
        Education discount, 40%       -$86.40
        Cost                          $129.60

    Antivirus (Moat)
      Per device: 2 devices + 1 virtual machine = 3 licenses
      Order: 3 needed, 1 pack of 5 = 5 licenses (2 spare)
        List price, at $99.95 a pack  $99.95
        Cost                          $99.95

    Database (Rowhouse)
      Per server: 2 servers = 16 licenses for hosts + 5 for virtual machines
        district-1: licensed as a whole, which is cheaper at list price
          As a whole: 16 licenses, listed at $7,200.00
            2 processors of 6 cores, at least 8 a processor, at least 16 a server = 16
            3 installations, with no limit
          By virtual machine: 20 licenses, listed at $9,000.00
            grades: 8 cores, at least 4 = 8
            payroll: 8 cores, at least 4 = 8
            meals: 2 cores, at least 4 = 4
        oak-1: licensed by virtual machine, which is cheaper at list price
          As a whole: 16 licenses, listed at $7,200.00
            1 processor of 8 cores, at least 8 a processor, at least 16 a server = 16
            1 installation, with no limit
          By virtual machine: 5 licenses, listed at $2,250.00
            library: 5 cores, at least 4 = 5
      Order: 21 needed, 11 packs of 2 = 22 licenses (1 spare)
        List price, at $900.00 a pack   $9,900.00
        Volume discount, 10%             -$990.00
        Education discount, 25%        -$2,227.50
        Cost                            $6,682.50

    Office Suite    $129.60
    Antivirus        $99.95
    Database      $6,682.50
    Total         $6,912.05
    """
  with_tool(() => {
    expect run_quote(example_inventory, example_terms) == printed(expected)
  })
}

test "the example's quote as JSON names who and what was counted" with scenarios {
  with_tool(() => {
    quoted = json.decode_strict<license_quote.Quote>(
      run_quote(example_inventory, example_terms, options: "--json").stdout
    )
    expect quoted.lines.map((name, line) => (name, line.total))
      == [("Office Suite", 129.60), ("Antivirus", 99.95), ("Database", 6682.50)]
    expect quoted.total == 6912.05
    expect quoted.lines["Office Suite"].licensing is :staff(it)
      and it.count.people.map((_, person) => person.id) == ["E101", "E102", "E103"]
    expect quoted.lines["Database"].licensing is :server(it)
      and it.count.servers.map(server => (server.id, server.method))
        == [("district-1", :per_host), ("oak-1", :per_virtual_machine)]
  })
}

test "the example's net quote as JSON says how each entry is used" with scenarios {
  with_tool(() => {
    output = run_quote(example_inventory, example_terms, example_owned, "--json").stdout
    quoted = json.decode_strict<license_quote.NetQuote>(output)
    expect quoted.lines.map((_, it) => (it.owned.needed, it.owned.owned, it.owned.to_buy, it.total))
      == [(3, 2, 1, 43.20), (3, 0, 3, 99.95), (21, 8, 13, 4725)]
    expect quoted.lines["Database"].owned.entries.map(it => (it.entry.id, it.used, it.why_unused))
      == [("PO-3", 3, none), ("OEM", 5, :not_needed)]
    expect quoted.lines["Antivirus"].owned.entries[0].why_unused is some(:expires_too_soon(dates))
      and "{dates.expires} {dates.needed_through}" == "2027-08-31 2028-06-30"

    // Whatever reads a quote's JSON finds the same fields in a net quote's.
    expect json.decode<license_quote.Quote>(output).total == 4868.15
  })
}

test "the example's schools share the cost of what's left to buy" with scenarios {
  table = """
    By school:
      Elm: $27.49
        Office Suite: 1.5 of about 2.36 weighted staff, $27.49
      Oak: $15.71
        Office Suite: about 0.86 of about 2.36 weighted staff, $15.71
      Devices and servers: $4,824.95
    """
  with_tool(
    () => expect_shares(example_inventory, example_terms, "$4,868.15", table, example_owned)
  )
}

// Replaces one of the example's numbers. The command may refuse it, but mustn't crash.
test "an extreme number anywhere gives a quote or a message" with scenarios {
  extreme = each("0", "-1", "0.01", "90000000000000000", "9223372036854775807")
  source = "{example_inventory}|{example_terms}"
  with_tool(() => {
    for at in 2..source.size {
      if not (source[at].is_digit() and source[at - 1] == ' ') { continue }
      changed = source[..at] + extreme + source[source.skip(at, number_bytes)..]
      (inventory_json, some(terms_json)) = changed.cut('|') else panic("the bar is still there")
      outcome = run_quote(inventory_json, terms_json)
      expect outcome.exit_code is 0 | 1 | 2
      expect outcome.stdout.is_empty() == (outcome.exit_code != 0)
    }
  })
}
