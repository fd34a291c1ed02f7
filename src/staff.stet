// Counts the licenses for a product that's sold per member of staff.
import unicode
import ./amounts { Count, Positive }
import ./inventory { Hours, Job, Name, WeeklyHours }

pub data Fraction { numerator: Positive, denominator: Positive }
  where numerator <= denominator, "can't be more than one license"

// How much of a license a part-time person needs.
pub type PartTime = in_full | pro_rata | fraction(Fraction)

// Anyone who works at least `full_time_hours` a week needs one whole license.
pub data StaffTerms { full_time_hours: WeeklyHours, part_time: PartTime }

pub type TotalHours = Hours where it > 0

// Someone's jobs, taken together.
pub data Person { id: Name, schools: List<Name>, weekly_hours: TotalHours, software: List<Name> }

// Weights are in parts of a license, so that thirds add up exactly.
pub data WeightedPerson { id: Name, schools: List<Name>, weekly_hours: TotalHours, parts: Positive }

pub data StaffCount {
  terms: StaffTerms,
  // Those who have the product, by the keys that `people` gives.
  people: Map<Text, WeightedPerson>,
  parts_per_license: Positive,
  parts: Count,
  licenses: Count,
}

// Merges the rosters into one person for each id. Schools type the same id in different ways, so
// the key ignores case and surrounding spaces.
pub fn people(roster: [Job]) -> Map<Text, Person> {
  var merged = Map<Text, Person>()
  for job in roster {
    key = unicode.name_key(job.id)
    if edit merged.get(key) is some(person) {
      person.add_job(job)
    } else {
      merged[key] = Person {
        id: job.id,
        schools: [job.school],
        weekly_hours: job.weekly_hours,
        software: job.software,
      }
    }
  }

  merged
}

fn Person.add_job(edit self, job: Job) {
  school_key = unicode.name_key(job.school)
  if not @schools.any(school => unicode.name_key(school) == school_key) {
    @schools.push(job.school)
  }

  @weekly_hours += job.weekly_hours
  @software.extend(job.software)
}

// Weights everyone who has the product, and rounds up once, for the whole district.
pub fn StaffTerms.count(self, everyone: Map<Text, Person>, product: Name) -> StaffCount {
  var counted = Map<Text, WeightedPerson>(), parts: Count = 0
  for key, person in everyone {
    if not person.software.has(product) { continue }
    Person { id, schools, weekly_hours, .. } = person
    weight = @parts(weekly_hours)
    counted[key] = WeightedPerson { id, schools, weekly_hours, parts: weight }
    parts = amounts.add(parts, weight)
  }

  parts_per_license = @parts_per_license()
  licenses = parts.ceil_div(parts_per_license)
  StaffCount { terms: self, people: counted, parts_per_license, parts, licenses }
}

pub fn StaffTerms.is_full_time(self, weekly_hours: Hours) -> Bool {
  weekly_hours >= @full_time_hours
}

fn StaffTerms.parts_per_license(self) -> Positive {
  match @part_time {
    :in_full => 1
    :pro_rata => @full_time_hours.units
    :fraction(share) => share.denominator
  }
}

fn StaffTerms.parts(self, weekly_hours: TotalHours) -> Positive {
  // However many jobs someone has, they never need more than one license.
  claim result <= @parts_per_license()

  if @is_full_time(weekly_hours) { return @parts_per_license() }
  match @part_time {
    :in_full => 1
    :pro_rata => weekly_hours.units
    :fraction(share) => share.numerator
  }
}
