// The rules that the staff counts are proved against. They call none of the code that they judge.
part of staff

// Whether `count` has just the people with the product, each weighted as the terms say, and the
// fewest licenses that reach their total weight.
pub spec fn is_counted(
  count: StaffCount,
  terms: StaffTerms,
  everyone: Map<Text, Person>,
  product: Name,
) -> Bool {
  count.terms == terms
    and (every key, person in everyone { count.people.has(key) == person.software.has(product) })
    and (every key, weighted in count.people {
      is_weighted(weighted, count.parts_per_license, terms, everyone.get(key))
    })
    and count.parts == count.people.values().sum(person => person.parts)
    and (count.licenses - 1) * count.parts_per_license
      < count.parts
      <= count.licenses * count.parts_per_license
}

spec fn is_weighted(
  weighted: WeightedPerson,
  whole: Int,
  terms: StaffTerms,
  person: Person?,
) -> Bool {
  person is some(it)
    and weighted.id == it.id
    and weighted.schools == it.schools
    and weighted.weekly_hours == it.weekly_hours
    and is_weight(weighted.parts, whole, terms, it.weekly_hours)
}

// Whether `parts / whole` of a license is what the terms ask for someone with these hours.
spec fn is_weight(parts: Int, whole: Int, terms: StaffTerms, hours: Hours) -> Bool {
  if hours >= terms.full_time_hours { return parts == whole }
  match terms.part_time {
    :in_full => parts == whole
    :pro_rata => parts * terms.full_time_hours.units == whole * hours.units
    :fraction(share) => parts * share.denominator == whole * share.numerator
  }
}

pub spec fn licenses_needed(terms: StaffTerms, everyone: Map<Text, Person>, product: Name) -> Int {
  parts_needed(terms, everyone.entry_list(), product)
    .ceil_div(parts_for(terms, terms.full_time_hours))
}

// The weight of everyone who has the product, in parts of a license, however large it is.
pub spec fn parts_needed(
  terms: StaffTerms,
  everyone: [MapEntry<Text, Person>],
  product: Name,
) -> Int {
  everyone.sum(entry => if entry.value.software.has(product) {
    parts_for(terms, entry.value.weekly_hours)
  } else {
    0
  })
}

spec fn parts_for(terms: StaffTerms, hours: TotalHours) -> Int {
  match terms.part_time {
    :in_full => 1
    :pro_rata => min(hours.units, terms.full_time_hours.units)
    :fraction(share) => if hours < terms.full_time_hours {
      share.numerator
    } else {
      share.denominator
    }
  }
}
