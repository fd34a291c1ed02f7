// The rules that the use of owned licenses is proved against. They call none of the code that they
// judge.
part of owned

// Whether `coverage` uses just these entries, as the rules below say.
pub spec fn is_covered(
  coverage: Coverage,
  entries: [Entry],
  needed_through: Date,
  machine_needs: [MachineNeed],
  machines: Set<Text>,
) -> Bool {
  opaque

  lists_just(coverage.entries, entries)
    and is_honest(coverage, needed_through, machine_needs)
    and is_thrifty(coverage, needed_through, machine_needs)
    and is_in_turn(coverage.entries, needed_through)
    and are_explained(coverage.entries, needed_through, machines)
}

spec fn lists_just(uses: [EntryUse], entries: [Entry]) -> Bool {
  uses.size == entries.size and every at in 0..entries.size { uses[at].entry == entries[at] }
}

// Whether every license that's needed is either owned or to buy, and no owned one is used twice,
// outside its dates or for another machine.
spec fn is_honest(coverage: Coverage, needed_through: Date, machine_needs: [MachineNeed]) -> Bool {
  coverage.owned == coverage.entries.sum(it => it.used)
    and coverage.owned + coverage.to_buy == coverage.needed
    and (every it in coverage.entries { is_within(it, needed_through) })
    and every key: Text {
      used_on(coverage.entries, key) <= needed_by(machine_needs, key)
    }
}

// Whether no license that's left over could take the place of one that's bought, or free an untied
// one to do so.
spec fn is_thrifty(coverage: Coverage, needed_through: Date, machine_needs: [MachineNeed]) -> Bool {
  every it in coverage.entries {
    if has_spare(it, needed_through) {
      (if it.entry.machine is none { coverage.to_buy == 0 })
        and if tie(it.entry) is some(key) {
          used_on(coverage.entries, key) == needed_by(machine_needs, key)
        }
    }
  }
}

// Whether an entry is used only once the earlier ones that could do the same job are used up.
spec fn is_in_turn(uses: [EntryUse], needed_through: Date) -> Bool {
  every at in 0..uses.size {
    every earlier in 0..at {
      if are_tied_alike(uses[earlier].entry, uses[at].entry)
          and has_spare(uses[earlier], needed_through) {
        uses[at].used == 0
      }
    }
  }
}

spec fn are_explained(uses: [EntryUse], needed_through: Date, machines: Set<Text>) -> Bool {
  every it in uses { is_explained(it, needed_through, machines) }
}

// Whether an entry with unused licenses gives the first reason that applies, and any other gives
// none.
spec fn is_explained(it: EntryUse, needed_through: Date, machines: Set<Text>) -> Bool {
  opaque

  is_gone = tie(it.entry) is some(key) and not machines.has(key)
  (it.why_unused is none) == (it.used == it.entry.licenses) and match it.why_unused {
    none => true
    some(:starts_too_late(dates)) => it.entry.starts == dates.starts
      and dates.starts > needed_through
      and needed_through == dates.needed_through
    some(:expires_too_soon(dates)) => it.entry.expires == dates.expires
      and dates.expires < needed_through
      and needed_through == dates.needed_through
    some(:machine_not_in_inventory) => is_in_date(it.entry, needed_through) and is_gone
    some(:not_needed) => is_in_date(it.entry, needed_through) and not is_gone
  }
}

// What holds of each entry once the tied ones have been used.
spec fn is_tied_use(it: EntryUse, needed_through: Date, machines: Set<Text>) -> Bool {
  is_within(it, needed_through)
    and is_explained(it, needed_through, machines)
    and (it.used == 0 or it.entry.machine is not none)
}

// Whether the entry gives no more licenses than it has, and none before its first day or past its
// last.
spec fn is_within(it: EntryUse, needed_through: Date) -> Bool {
  it.used <= it.entry.licenses and (it.used == 0 or is_in_date(it.entry, needed_through))
}

spec fn has_spare(it: EntryUse, needed_through: Date) -> Bool {
  it.used < it.entry.licenses and is_in_date(it.entry, needed_through)
}

spec fn is_in_date(entry: Entry, needed_through: Date) -> Bool {
  (if entry.starts is some(first_day) { first_day <= needed_through })
    and if entry.expires is some(last_day) { last_day >= needed_through }
}

// The key of the machine that the entry is tied to.
spec fn tie(entry: Entry) -> Text? {
  if entry.machine is some(id) { key_of(id) } else { none }
}

spec fn are_tied_alike(a: Entry, b: Entry) -> Bool {
  (a.machine is none and b.machine is none) or (tie(a) is some(key) and tie(b) == key)
}

spec fn used_on(uses: [EntryUse], key: Text) -> Int {
  uses.sum(it => if tie(it.entry) == key { it.used } else { 0 })
}

pub spec fn needed_by(machine_needs: [MachineNeed], key: Text) -> Int {
  machine_needs.sum(it => if key_of(it.id) == key { it.licenses } else { 0 })
}

// The rules call this in place of `match_key` inside a `sum` or a `count`. `match_key` builds text,
// so a proof doesn't know that it returns, and there it could use nothing about the call. It takes
// an optional result to be none if the call doesn't return (`stet doc PROVE-MORE.grows`).
pub fn key_of(id: Name) -> Text? { match_key(id) }
