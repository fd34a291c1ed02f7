// Counts the licenses for a product that's sold per member of staff.
part staff_rules

import ./amounts { Count, Positive }
import ./holders { Holders }
import ./inventory { Hours, WeeklyHours }
import ./names { Name }
import ./roster { Person, TotalHours }

pub data Fraction { numerator: Positive, denominator: Positive }
  where numerator <= denominator, "can't be more than one license"

// How much of a license a part-time person needs.
pub type PartTime = in_full | pro_rata | fraction(Fraction)

// Anyone who works at least `full_time_hours` a week needs one whole license.
pub data StaffTerms { full_time_hours: WeeklyHours, part_time: PartTime }

// A "part" is a fraction of a license. Weights are whole numbers of parts, with `parts_per_license`
// to one license, so that thirds add up exactly.
pub data WeightedPerson { id: Name, schools: List<Name>, weekly_hours: TotalHours, parts: Positive }

pub data StaffCount {
  terms: StaffTerms,
  // Those who have the product, by the keys that `roster.people` gives.
  people: Map<Text, WeightedPerson>,
  parts_per_license: Positive,
  parts: Count,
  licenses: Count,
}

pub fn find_holders(everyone: Map<Text, Person>) -> Holders {
  claim every product: Name {
    result.are_found(product, everyone.entry_list(), it => it.value.software.has(product))
  }

  Holders(everyone.entry_list(), it => it.value.software)
}

// Weights everyone who has the product, and rounds up once, for the whole district.
internal fn StaffTerms.count(
  self,
  everyone: Map<Text, Person>,
  holders: Holders,
  product: Name,
) -> StaffCount {
  proved require holders.are_found(
    product,
    everyone.entry_list(),
    it => it.value.software.has(product),
  )

  claim if succeeds { is_counted(result, self, everyone, product) }

  claim if succeeds { result.licenses == licenses_needed(self, everyone, product) }
  claim succeeds == amounts.fits(parts_needed(self, everyone.entry_list(), product))

  // Nobody needs more than one license, and a few hours are never rounded down to none.
  claim if succeeds { result.licenses <= result.people.size }
  claim if succeeds and not result.people.is_empty() { result.licenses >= 1 }

  var counted = Map<Text, WeightedPerson>(), parts: Count = 0
  spec licensed = everyone.entry_list().filter(it => it.value.software.has(product))
  proof filter_is(everyone.entry_list(), it => it.value.software.has(product))
  prove licensed.all_distinct(it => it.key)
  prove parts_needed(self, everyone.entry_list(), product) == parts_needed(self, licensed, product)
  for done, at in holders.of(product) {
    invariant every key: Text {
      counted.has(key) == licensed[..done].any(it => it.key == key)
    }

    // Those who are counted so far are weighted as the terms say.
    invariant every key, weighted in counted {
      is_weighted(weighted, @parts_per_license(), self, everyone.get(key))
    }

    invariant parts == counted.values().sum(weighted => weighted.parts)
    invariant parts == parts_needed(self, licensed[..done], product)
    invariant counted.size <= parts <= counted.size * @parts_per_license()

    prove everyone.key_at(at) == licensed[done].key
      and everyone.value_at(at) == licensed[done].value
    Person { id, schools, weekly_hours, .. } = everyone.value_at(at)
    weight = @parts(weekly_hours)
    counted[everyone.key_at(at)] = WeightedPerson { id, schools, weekly_hours, parts: weight }
    parts = amounts.add(parts, weight)
  }

  parts_per_license = @parts_per_license()
  licenses = parts.ceil_div(parts_per_license)
  StaffCount { terms: self, people: counted, parts_per_license, parts, licenses }
}

pub fn StaffTerms.is_full_time(self, weekly_hours: Hours) -> Bool {
  weekly_hours >= @full_time_hours
}

fn StaffTerms.parts_per_license(self) -> Positive {
  match @part_time {
    :in_full => 1
    :pro_rata => @full_time_hours.units
    :fraction(share) => share.denominator
  }
}

fn StaffTerms.parts(self, weekly_hours: TotalHours) -> Positive {
  // However many jobs someone has, they never need more than one license.
  claim result <= @parts_per_license()
  claim is_weight(result, @parts_per_license(), self, weekly_hours)

  if @is_full_time(weekly_hours) { return @parts_per_license() }
  match @part_time {
    :in_full => 1
    :pro_rata => weekly_hours.units
    :fraction(share) => share.numerator
  }
}
