// Counts the licenses for a product that's sold per member of staff.
import ./amounts { Count, Positive }
import ./holders { Holders }
import ./inventory { Hours, Job, WeeklyHours }
import ./names { Name, match_key }

pub data Fraction { numerator: Positive, denominator: Positive }
  where numerator <= denominator, "can't be more than one license"

// How much of a license a part-time person needs.
pub type PartTime = in_full | pro_rata | fraction(Fraction)

// Anyone who works at least `full_time_hours` a week needs one whole license.
pub data StaffTerms { full_time_hours: WeeklyHours, part_time: PartTime }

pub type TotalHours = Hours where it > 0

// Someone's jobs, taken together.
pub data Person { id: Name, schools: List<Name>, weekly_hours: TotalHours, software: List<Name> }

// Weights are in parts of a license, so that thirds add up exactly.
pub data WeightedPerson { id: Name, schools: List<Name>, weekly_hours: TotalHours, parts: Positive }

pub data StaffCount {
  terms: StaffTerms,
  // Those who have the product, by the keys that `people` gives.
  people: Map<Text, WeightedPerson>,
  parts_per_license: Positive,
  parts: Count,
  licenses: Count,
}

// Merges the rosters into one person for each id, however each school typed it.
pub fn people(roster: [Job]) -> Map<Text, Person> {
  claim is_merged(result, roster)
  claim are_schools_merged(result, roster)

  var merged = Map<Text, Person>()
  for at, job in roster {
    invariant is_merged(merged, roster[..at])
    invariant are_schools_merged(merged, roster[..at])
    invariant every _, person in merged { person.weekly_hours.units <= at * 168_00 }

    key = match_key(job.id)
    spec before = merged

    // A new person has no hours yet, and this job adds to nobody else's.
    prove merged.has(key) or hours_worked(roster[..at], key) == 0
    prove every other: Text {
      hours_worked(roster[..at + 1], other)
        == hours_worked(roster[..at], other) + if other == key { job.weekly_hours.units } else { 0 }
    }

    if edit merged.get(key) is some(person) {
      person.add_job(job)
    } else {
      merged[key] = Person {
        id: job.id,
        schools: [job.school],
        weekly_hours: job.weekly_hours,
        software: job.software,
      }
    }

    // The person gains just this job's software and hours, and nobody loses any.
    prove merged.get(key) is some(it) and every name in job.software { it.software.has(name) }
    prove every other, earlier in before {
      merged.get(other) is some(it) and every name in earlier.software { it.software.has(name) }
    }

    prove every done in roster[..at] {
      merged.get(match_key(done.id)) is some(it)
        and every name in done.software { it.software.has(name) }
    }

    prove every other, it in merged {
      every name in it.software {
        (other == key and job.software.has(name))
          or (before.get(other) is some(earlier) and earlier.software.has(name))
      }
    }

    prove every other, it in merged {
      it.weekly_hours.units == hours_worked(roster[..at + 1], other)
    }
  }

  merged
}

fn Person.add_job(edit self, job: Job) {
  school_key = match_key(job.school)
  if not @schools.any(school => match_key(school) == school_key) { @schools.push(job.school) }

  @weekly_hours += job.weekly_hours
  @software.extend(job.software)
}

// Returns the first job that has the same id, school and hours as an earlier one. Its id and school
// are spelled as they were first typed for that person.
pub fn first_repeated(roster: [Job], everyone: Map<Text, Person>) -> Job? {
  proved require is_merged(everyone, roster), are_schools_merged(everyone, roster)

  claim if result is some(job) {
    is_repeated(roster, job.id, job.school, job.weekly_hours)
  } else {
    has_distinct_jobs(roster)
  }

  var seen = Set<(Text, Text, Hours)>()
  for at, job in roster {
    invariant has_distinct_jobs(roster[..at])
    invariant every entry in seen {
      any it in roster[..at] {
        (match_key(it.id), match_key(it.school), it.weekly_hours) == entry
      }
    }

    // Each earlier job was skipped or is in `seen`. A skipped one's school was never given a key.
    invariant every it in roster[..at] {
      is_only_job(roster, it)
        or (match_key(it.school) returns _
          and seen.has((match_key(it.id), match_key(it.school), it.weekly_hours)))
    }

    key = match_key(job.id)
    person = everyone[key]

    // Most jobs are someone's only one, and it saves time to leave those out of `seen`.
    if job.weekly_hours == person.weekly_hours { continue }

    school_key = match_key(job.school)
    if not seen.add((key, school_key, job.weekly_hours)) {
      school = person.schools.first_where(it => match_key(it) == school_key)
        else panic("a person has the school of each of their jobs")
      return Job { ..job, id: person.id, school }
    }
  }

  none
}

// Returns the first person with more hours than a week has, who's likely to be several people.
pub fn first_overworked(everyone: Map<Text, Person>) -> Person? {
  claim if result is some(person) {
    person.weekly_hours > 168 and any _, it in everyone { it == person }
  } else {
    every _, person in everyone { person.weekly_hours <= 168 }
  }

  for _, person in everyone {
    if person.weekly_hours > inventory.max_weekly_hours { return person }
  }

  none
}

pub fn find_holders(everyone: Map<Text, Person>) -> Holders {
  claim every product: Name {
    result.are_found(product, everyone.entry_list(), it => it.value.software.has(product))
  }

  Holders(everyone.entry_list(), it => it.value.software)
}

// Weights everyone who has the product, and rounds up once, for the whole district.
internal fn StaffTerms.count(
  self,
  everyone: Map<Text, Person>,
  holders: Holders,
  product: Name,
) -> StaffCount {
  proved require holders.are_found(
    product,
    everyone.entry_list(),
    it => it.value.software.has(product),
  )

  claim if succeeds { is_counted(result, self, everyone, product) }

  claim if succeeds { result.licenses == licenses_needed(self, everyone, product) }
  claim succeeds == amounts.fits(parts_needed(self, everyone.entry_list(), product))

  // Nobody needs more than one license, and a few hours are never rounded down to none.
  claim if succeeds { result.licenses <= result.people.size }
  claim if succeeds and not result.people.is_empty() { result.licenses >= 1 }

  var counted = Map<Text, WeightedPerson>(), parts: Count = 0
  spec licensed = everyone.entry_list().filter(it => it.value.software.has(product))
  proof filter_is(everyone.entry_list(), it => it.value.software.has(product))
  prove licensed.all_distinct(it => it.key)
  prove parts_needed(self, everyone.entry_list(), product) == parts_needed(self, licensed, product)
  for done, at in holders.of(product) {
    invariant every key: Text {
      counted.has(key) == licensed[..done].any(it => it.key == key)
    }

    // Those who are counted so far are weighted as the terms say.
    invariant every key, weighted in counted {
      is_weighted(weighted, @parts_per_license(), self, everyone.get(key))
    }

    invariant parts == counted.values().sum(weighted => weighted.parts)
    invariant parts == parts_needed(self, licensed[..done], product)
    invariant counted.size <= parts <= counted.size * @parts_per_license()

    prove everyone.key_at(at) == licensed[done].key
      and everyone.value_at(at) == licensed[done].value
    Person { id, schools, weekly_hours, .. } = everyone.value_at(at)
    weight = @parts(weekly_hours)
    counted[everyone.key_at(at)] = WeightedPerson { id, schools, weekly_hours, parts: weight }
    parts = amounts.add(parts, weight)
  }

  parts_per_license = @parts_per_license()
  licenses = parts.ceil_div(parts_per_license)
  StaffCount { terms: self, people: counted, parts_per_license, parts, licenses }
}

pub fn StaffTerms.is_full_time(self, weekly_hours: Hours) -> Bool {
  weekly_hours >= @full_time_hours
}

fn StaffTerms.parts_per_license(self) -> Positive {
  match @part_time {
    :in_full => 1
    :pro_rata => @full_time_hours.units
    :fraction(share) => share.denominator
  }
}

fn StaffTerms.parts(self, weekly_hours: TotalHours) -> Positive {
  // However many jobs someone has, they never need more than one license.
  claim result <= @parts_per_license()
  claim is_weight(result, @parts_per_license(), self, weekly_hours)

  if @is_full_time(weekly_hours) { return @parts_per_license() }
  match @part_time {
    :in_full => 1
    :pro_rata => weekly_hours.units
    :fraction(share) => share.numerator
  }
}

// Whether `everyone` has one person for each id in the roster, with the hours and the software of
// all their jobs.
pub spec fn is_merged(everyone: Map<Text, Person>, roster: [Job]) -> Bool {
  (every job in roster {
    everyone.get(match_key(job.id)) is some(person)
      and every name in job.software { person.software.has(name) }
  })
    and every key, person in everyone {
      key == match_key(person.id)
        and person.weekly_hours.units == hours_worked(roster, key)
        and every name in person.software {
          any job in roster { match_key(job.id) == key and job.software.has(name) }
        }
    }
}

// Whether each person has the schools of all their jobs, once each, and no others.
pub spec fn are_schools_merged(everyone: Map<Text, Person>, roster: [Job]) -> Bool {
  (every job in roster {
    everyone.get(match_key(job.id)) is some(person) and has_school(person.schools, job.school)
  })
    and every key, person in everyone {
      person.schools.all_distinct(school => match_key(school)) and every school in person.schools {
        any job in roster { match_key(job.id) == key and job.school == school }
      }
    }
}

spec fn has_school(schools: [Name], school: Name) -> Bool {
  any listed in schools { match_key(listed) == match_key(school) }
}

// Whether everyone's jobs fit in the 168 hours that a week has.
pub spec fn has_possible_hours(roster: [Job]) -> Bool {
  every job in roster { hours_worked(roster, match_key(job.id)) <= 168_00 }
}

// Whether the jobs with this id add up to `total`, and that's more than a week has.
pub spec fn is_overworked(roster: [Job], id: Name, total: Hours) -> Bool {
  total.units == hours_worked(roster, match_key(id)) and total.units > 168_00
}

// The hours of all the jobs whose id has this key, in hundredths.
spec fn hours_worked(roster: [Job], key: Text) -> Int {
  roster.sum(job => if match_key(job.id) == key { job.weekly_hours.units } else { 0 })
}

// Whether every two rows differ in their id, their school or their hours.
pub spec fn has_distinct_jobs(roster: [Job]) -> Bool {
  every at in 0..roster.size {
    every earlier in 0..at {
      not is_job(roster[earlier], roster[at].id, roster[at].school, roster[at].weekly_hours)
    }
  }
}

// Whether two rows have this id, this school and these hours.
pub spec fn is_repeated(roster: [Job], id: Name, school: Name, weekly_hours: Hours) -> Bool {
  any at in 0..roster.size {
    is_job(roster[at], id, school, weekly_hours)
      and any earlier in 0..at { is_job(roster[earlier], id, school, weekly_hours) }
  }
}

spec fn is_job(job: Job, id: Name, school: Name, weekly_hours: Hours) -> Bool {
  match_key(job.id) == match_key(id)
    and match_key(job.school) == match_key(school)
    and job.weekly_hours == weekly_hours
}

spec fn is_only_job(roster: [Job], job: Job) -> Bool {
  job.weekly_hours.units == hours_worked(roster, match_key(job.id))
}

// Whether `count` has just the people with the product, each weighted as the terms say, and the
// fewest licenses that reach their total weight.
pub spec fn is_counted(
  count: StaffCount,
  terms: StaffTerms,
  everyone: Map<Text, Person>,
  product: Name,
) -> Bool {
  count.terms == terms
    and (every key, person in everyone { count.people.has(key) == person.software.has(product) })
    and (every key, weighted in count.people {
      is_weighted(weighted, count.parts_per_license, terms, everyone.get(key))
    })
    and count.parts == count.people.values().sum(person => person.parts)
    and (count.licenses - 1) * count.parts_per_license
      < count.parts
      <= count.licenses * count.parts_per_license
}

spec fn is_weighted(
  weighted: WeightedPerson,
  whole: Int,
  terms: StaffTerms,
  person: Person?,
) -> Bool {
  person is some(it)
    and weighted.id == it.id
    and weighted.schools == it.schools
    and weighted.weekly_hours == it.weekly_hours
    and is_weight(weighted.parts, whole, terms, it.weekly_hours)
}

// Whether `parts / whole` of a license is what the terms ask for someone with these hours.
spec fn is_weight(parts: Int, whole: Int, terms: StaffTerms, hours: Hours) -> Bool {
  if hours >= terms.full_time_hours { return parts == whole }
  match terms.part_time {
    :in_full => parts == whole
    :pro_rata => parts * terms.full_time_hours.units == whole * hours.units
    :fraction(share) => parts * share.denominator == whole * share.numerator
  }
}

pub spec fn licenses_needed(terms: StaffTerms, everyone: Map<Text, Person>, product: Name) -> Int {
  parts_needed(terms, everyone.entry_list(), product)
    .ceil_div(parts_for(terms, terms.full_time_hours))
}

// The weight of everyone who has the product, in parts of a license, however large it is.
pub spec fn parts_needed(
  terms: StaffTerms,
  everyone: [MapEntry<Text, Person>],
  product: Name,
) -> Int {
  everyone.sum(entry => if entry.value.software.has(product) {
    parts_for(terms, entry.value.weekly_hours)
  } else {
    0
  })
}

spec fn parts_for(terms: StaffTerms, hours: TotalHours) -> Int {
  match terms.part_time {
    :in_full => 1
    :pro_rata => min(hours.units, terms.full_time_hours.units)
    :fraction(share) => if hours < terms.full_time_hours {
      share.numerator
    } else {
      share.denominator
    }
  }
}
