// Divides the district's weight for a per-staff product among its schools.
import big { Nat }
import ./amounts { Positive }
import ./inventory { WeeklyHours }
import ./staff { StaffCount }

// A job, with its person's key and its school's position among the schools.
pub data Post { person: Text, school: Size, hours: WeeklyHours }

// The weights are whole numbers of pieces, with `scale` pieces to each of a count's parts. No Int
// could do as the scale, since every person's hours have to divide it.
pub data Weights { scale: Nat, schools: List<SchoolWeight> }
pub data SchoolWeight { school: Size, pieces: Nat }

// What one job has of its person's `parts`: `numerator / denominator` of them.
data Stake { school: Size, parts: Positive, numerator: Positive, denominator: Positive }

// `posts` are the jobs that list the product. Each person's weight is divided among theirs by
// hours. The result has just the schools of those jobs, in order.
pub fn weigh(posts: [Post], count: StaffCount) -> Weights {
  hours = hours_by_person(posts)
  stakes = posts.map(post => stake(post, count.people[post.person].parts, hours[post.person]))
  denominators = Set.of(stakes.map(it => it.denominator)).keys()
  scale = common_multiple(denominators)
  steps = Map.of(denominators, denominator => (denominator, divided(scale, denominator).quotient))

  by_school = stakes.group_by(it => it.school)
  schools = by_school.keys()
    .sorted()
    .map(school => SchoolWeight { school, pieces: add_up(by_school[school], steps) })
  Weights { scale, schools }
}

// In hundredths of an hour.
fn hours_by_person(posts: [Post]) -> Map<Text, Int> {
  var hours = Map<Text, Int>()
  for post in posts { hours.get_or_insert(post.person, 0) += post.hours.units }
  hours
}

fn stake(post: Post, parts: Positive, all_hours: Int) -> Stake {
  // Most people have one job, and leaving out their hours keeps the scale small.
  (numerator, denominator) = if post.hours.units == all_hours {
    (1, 1)
  } else {
    (post.hours.units, all_hours)
  }

  Stake { school: post.school, parts, numerator, denominator }
}

fn common_multiple(numbers: [Positive]) -> Nat {
  var multiple = nat(1)
  for number in numbers {
    rest = divided(multiple, number).remainder.to_u64() else panic("it's less than an Int")
    multiple = multiple.mul(nat(number / number.gcd(Int(rest))))
  }

  multiple
}

// `steps` has the scale divided by each denominator.
fn add_up(stakes: [Stake], steps: Map<Positive, Nat>) -> Nat {
  var pieces = Nat.zero()
  for it in stakes {
    pieces = pieces.add(steps[it.denominator].mul(nat(it.parts).mul(nat(it.numerator))))
  }

  pieces
}

fn divided(number: Nat, divisor: Positive) -> big.NatDivision {
  number.div_rem(nat(divisor)) else panic("the divisor is positive")
}

pub fn nat(number: amounts.Count) -> Nat { Nat.from_u64(u64(number)) }
