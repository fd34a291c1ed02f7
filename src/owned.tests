import ./samples { date, year_end }

fn entry(licenses: Positive, machine: Name? = none, expires: Str? = none) -> Entry {
  Entry { id: "PO", product: "app", licenses, machine, expires: expires.map(it => date(it)) }
}

// Covers an order for 10 licenses, of which "big" needs 6 and "small" needs 1. "idle" needs none.
fn covered(entries: [Entry]) -> Coverage {
  machine_needs: List<MachineNeed> = [
    MachineNeed { id: "Big", licenses: 6 },
    MachineNeed { id: "small", licenses: 1 },
  ]
  cover(Need { licenses: 10, machine_needs }, entries, year_end, Set.of(["big", "small", "idle"]))
}

fn Coverage.used(self) -> List<Count> { @entries.map(it => it.used) }

test "with no entries, everything is to buy" {
  expect covered([]) == Coverage { entries: [], needed: 10, owned: 0, to_buy: 10 }
}

test "entries are used in the order listed, and may be partly used" {
  coverage = covered([entry(4), entry(9), entry(1)])
  expect coverage.used() == [4, 6, 0] and (coverage.owned, coverage.to_buy) == (10, 0)
  expect coverage.entries.map(it => it.why_unused) == [none, :not_needed, :not_needed]
}

test "tied entries go first, and share their own machine's need" {
  expect covered([entry(9), entry(4, "big"), entry(4, " BIG"), entry(1, "big")]).used()
    == [4, 4, 2, 0]
  expect covered([entry(5, "small"), entry(5, "idle")]).to_buy == 9
}

test "an entry is used only if it lasts through the last day" {
  machine: Name? = each(none, "small")
  (expires, used) = each(
    ("2027-12-31", 0),
    ("2028-05-31", 0),
    ("2028-06-29", 0),
    ("2028-06-30", 1),
    ("2028-07-01", 1),
    ("2029-01-01", 1),
    ("9999-12-31", 1),
  )
  expect covered([entry(1, machine, expires)]).used() == [used]
}

test "an expired entry leaves its machine's need to the next" {
  expect covered([entry(1, "small", "2020-01-01"), entry(1, "small")]).used() == [0, 1]
}

test "the first reason that applies is given" {
  lapse = Lapse { expires: date("2028-06-29"), needed_through: year_end }
  coverage =
    covered([entry(10), entry(1, "gone", "2028-06-29"), entry(1, "gone"), entry(1, "idle")])
  expect coverage.entries.map(it => it.why_unused)
    == [none, :expires_too_soon(lapse), :machine_not_in_inventory, :not_needed]
}

test "entries may hold more licenses than can be added up" {
  most = Int.max_value()
  expect covered([entry(most), entry(most), entry(most, "big"), entry(most, "big")]).used()
    == [4, 0, 6, 0]
}
