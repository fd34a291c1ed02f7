// The licenses that the district already owns, and how many of them an order can use.
import json { Json }
import time { Date }
import ./amounts { Count, Positive }
import ./inventory { Name, match_key }

// Some licenses for one product, such as those from one purchase.
pub data Entry {
  id: Name,
  product: Name,
  licenses: Positive,
  expires: Date? = none,  // Their last valid day.
  machine: Name? = none,  // The device or server that they're tied to.
  // Whether they're the licenses that virtual machines have their own pricing for.
  for_virtual_machines: Bool = false,
}

// `needed_through` is the last day that's being budgeted for.
pub data Holdings { needed_through: Date, owned: List<Entry> }
pub Holdings is Json

pub data Lapse { expires: Date, needed_through: Date }

// Why some of an entry's licenses aren't used. It's the first of these that applies.
pub type Unused = expires_too_soon(Lapse) | machine_not_in_inventory | not_needed

// `why_unused` is none if all of the entry's licenses are used.
pub data EntryUse { entry: Entry, used: Count, why_unused: Unused? }

// One order's entries, as they were listed. `owned` counts just the licenses that are used.
pub data Coverage { entries: List<EntryUse>, needed: Count, owned: Count, to_buy: Count }

// The licenses that one order needs. `parts` has those that are for a device or a server.
pub data Need { licenses: Count, parts: List<Part> }
pub data Part { id: Name, licenses: Count }

// Uses an order's entries toward its need. `machines` has the key of each device and server in the
// inventory.
pub fn cover(need: Need, entries: [Entry], needed_through: Date, machines: Set<Text>) -> Coverage {
  // Tied entries go first, since the others can be used anywhere.
  tied = use_tied(need.parts, entries, needed_through)
  var to_buy: Count = need.licenses - tied.sum(), uses = List<EntryUse>()
  for at, entry in entries {
    var used = tied[at]
    if entry.machine is none and entry.lapse(needed_through) is none {
      used = min(entry.licenses, to_buy)
      to_buy -= used
    }

    uses.push(EntryUse {
      entry,
      used,
      why_unused: entry.why_unused(used, needed_through, machines),
    })
  }

  Coverage { entries: uses, needed: need.licenses, owned: need.licenses - to_buy, to_buy }
}

// Returns how many of each entry's licenses go to the machine that it's tied to, if any.
fn use_tied(parts: [Part], entries: [Entry], needed_through: Date) -> List<Count> {
  // Most orders have no tied entry, and it saves time to make no keys for their machines.
  if entries.all(entry => entry.machine is none) { return List.filled(entries.size, 0) }

  var uncovered = by_machine(parts), counts = List<Count>()
  for entry in entries {
    var used: Count = 0
    if entry.machine is some(id)
        and entry.lapse(needed_through) is none
        and edit uncovered.get(match_key(id)) is some(part) {
      used = min(entry.licenses, part)
      part -= used
    }

    counts.push(used)
  }

  counts
}

fn by_machine(parts: [Part]) -> Map<Text, Count> {
  var totals = Map<Text, Count>()
  for part in parts { totals.get_or_insert(match_key(part.id), 0) += part.licenses }
  totals
}

fn Entry.lapse(self, needed_through: Date) -> Lapse? {
  expires = try @expires
  if expires < needed_through { Lapse { expires, needed_through } } else { none }
}

fn Entry.why_unused(self, used: Count, needed_through: Date, machines: Set<Text>) -> Unused? {
  if used == @licenses { return none }
  if @lapse(needed_through) is some(dates) { return :expires_too_soon(dates) }
  if @machine is some(id) and not machines.has(match_key(id)) { return :machine_not_in_inventory }
  :not_needed
}
