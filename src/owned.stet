// The licenses that the district already owns, and how many of them an order can use.
part owned_rules

import json { Json }
import time { Date }
import ./amounts { Count, Positive }
import ./names { Name, match_key }

// Some licenses for one product, such as those from one purchase.
pub data Entry {
  id: Name,
  product: Name,
  licenses: Positive,
  starts: Date? = none,   // Their first valid day.
  expires: Date? = none,  // Their last valid day.
  machine: Name? = none,  // The device or server that they're tied to.
  // Whether they're the licenses that virtual machines have their own pricing for.
  for_virtual_machines: Bool = false,
} where is_in_order(starts, expires), "can't start after it expires"

fn is_in_order(starts: Date?, expires: Date?) -> Bool {
  (some(first_day), some(last_day)) = (starts, expires) else return true
  first_day <= last_day
}

// `needed_through` is the last day that's being budgeted for.
pub data Holdings { needed_through: Date, owned: List<Entry> }
pub Holdings is Json

pub data LateStart { starts: Date, needed_through: Date }
pub data Lapse { expires: Date, needed_through: Date }

// Why some of an entry's licenses aren't used. It's the first of these that applies.
pub type Unused =
  | starts_too_late(LateStart)
  | expires_too_soon(Lapse)
  | machine_not_in_inventory
  | not_needed

// `why_unused` is none if all of the entry's licenses are used.
pub data EntryUse { entry: Entry, used: Count, why_unused: Unused? }

// One order's entries, as they were listed. `owned` counts just the licenses that are used.
pub data Coverage { entries: List<EntryUse>, needed: Count, owned: Count, to_buy: Count }

// The licenses that one order needs. `machine_needs` has those that are for a device or a server.
pub data Need { licenses: Count, machine_needs: List<MachineNeed> }
pub data MachineNeed { id: Name, licenses: Count }

// Uses an order's entries toward its need. `machines` has the key of each device and server in the
// inventory.
pub fn cover(need: Need, entries: [Entry], needed_through: Date, machines: Set<Text>) -> Coverage {
  proved require need.machine_needs.sum(it => it.licenses) <= need.licenses

  claim result.needed == need.licenses
  claim is_covered(result, entries, needed_through, need.machine_needs, machines)

  // Tied entries go first, since the others can be used anywhere.
  var uses = use_tied(need.machine_needs, entries, needed_through, machines)
  var to_buy: Count = need.licenses - uses.sum(it => it.used)
  spec tied = uses
  for at, entry in entries {
    invariant lists_just(uses, entries)
    invariant uses.sum(it => it.used) + to_buy == need.licenses
    invariant every key: Text { used_on(uses, key) == used_on(tied, key) }
    invariant every n in 0..entries.size {
      if n >= at or entries[n].machine is not none { uses[n] == tied[n] }
    }

    invariant every it in uses {
      is_within(it, needed_through) and is_explained(it, needed_through, machines)
    }

    // An untied entry has licenses to spare only once there's nothing left to buy.
    invariant every n in 0..at {
      if entries[n].machine is none and has_spare(uses[n], needed_through) { to_buy == 0 }
    }

    // So the untied entries after it aren't used.
    invariant every n in 0..at {
      every earlier in 0..n {
        if entries[earlier].machine is none
            and entries[n].machine is none
            and has_spare(uses[earlier], needed_through) {
          uses[n].used == 0
        }
      }
    }

    if entry.machine is none and entry.why_not_valid(needed_through) is none {
      used = min(entry.licenses, to_buy)
      to_buy -= used
      uses[at] = entry.using(used, needed_through, machines)
    }
  }

  prove every it in uses {
    if it.entry.machine is none and has_spare(it, needed_through) { to_buy == 0 }
  }

  prove every it in uses {
    if tie(it.entry) is some(key) and has_spare(it, needed_through) {
      used_on(uses, key) == needed_by(need.machine_needs, key)
    }
  }

  prove every n in 0..uses.size {
    every earlier in 0..n {
      if tie(entries[earlier]) is some(key)
          and tie(entries[n]) == key
          and has_spare(tied[earlier], needed_through) {
        tied[n].used == 0
      }
    }
  }

  coverage = Coverage {
    entries: uses,
    needed: need.licenses,
    owned: need.licenses - to_buy,
    to_buy,
  }

  prove is_honest(coverage, needed_through, need.machine_needs)

  coverage
}

// Uses each tied entry toward its own machine's need, and leaves the others unused.
fn use_tied(
  machine_needs: [MachineNeed],
  entries: [Entry],
  needed_through: Date,
  machines: Set<Text>,
) -> List<EntryUse> {
  proved require amounts.fits(machine_needs.sum(it => it.licenses))

  claim lists_just(result, entries)
  claim result.sum(it => it.used) <= machine_needs.sum(it => it.licenses)
  claim every key: Text { used_on(result, key) <= needed_by(machine_needs, key) }
  claim every it in result { is_tied_use(it, needed_through, machines) }
  claim every it in result {
    if tie(it.entry) is some(key) and has_spare(it, needed_through) {
      used_on(result, key) == needed_by(machine_needs, key)
    }
  }

  claim is_in_turn(result, needed_through)

  // Most orders have no tied entry, and it saves time to make no keys for their machines.
  has_ties = entries.any(entry => entry.machine is not none)
  var uncovered = if has_ties { by_machine(machine_needs) } else { Map<Text, Count>() }
  var uses = List<EntryUse>()
  for at, entry in entries {
    invariant lists_just(uses, entries[..at])
    invariant uses.sum(it => it.used) + uncovered.values().sum()
      <= machine_needs.sum(it => it.licenses)
    invariant every key: Text {
      if has_ties {
        used_on(uses, key) + (uncovered.get(key) else 0) == needed_by(machine_needs, key)
      } else {
        used_on(uses, key) == 0
      }
    }

    invariant every it in uses { is_tied_use(it, needed_through, machines) }
    invariant every it in uses {
      if tie(it.entry) is some(key) and has_spare(it, needed_through) {
        (uncovered.get(key) else 0) == 0
      }
    }

    invariant is_in_turn(uses, needed_through)

    var used: Count = 0
    if entry.machine is some(id)
        and entry.why_not_valid(needed_through) is none
        and edit uncovered.get(match_key(id)) is some(left) {
      used = min(entry.licenses, left)
      left -= used
    }

    uses.push(entry.using(used, needed_through, machines))
  }

  uses
}

fn by_machine(machine_needs: [MachineNeed]) -> Map<Text, Count> {
  proved require amounts.fits(machine_needs.sum(it => it.licenses))

  claim result.values().sum() == machine_needs.sum(it => it.licenses)
  claim every key: Text { (result.get(key) else 0) == needed_by(machine_needs, key) }

  var totals = Map<Text, Count>()
  for at, machine in machine_needs {
    invariant totals.values().sum() == machine_needs[..at].sum(it => it.licenses)
    invariant every key: Text {
      (totals.get(key) else 0) == needed_by(machine_needs[..at], key)
    }

    totals.get_or_insert(match_key(machine.id), 0) += machine.licenses
  }

  totals
}

// Returns none if the entry is valid on the day `needed_through`. No other day is checked.
fn Entry.why_not_valid(self, needed_through: Date) -> Unused? {
  if @starts is some(starts) and starts > needed_through {
    :starts_too_late(LateStart { starts, needed_through })
  } else if @expires is some(expires) and expires < needed_through {
    :expires_too_soon(Lapse { expires, needed_through })
  } else {
    none
  }
}

fn Entry.using(self, used: Count, needed_through: Date, machines: Set<Text>) -> EntryUse {
  claim result.entry == self and result.used == used
  claim is_explained(result, needed_through, machines)

  why_unused: Unused? = if used == @licenses {
    none
  } else if @why_not_valid(needed_through) is some(reason) {
    reason
  } else if @machine is some(id) and not machines.has(match_key(id)) {
    :machine_not_in_inventory
  } else {
    :not_needed
  }

  EntryUse { entry: self, used, why_unused }
}
