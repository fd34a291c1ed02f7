// Divides the district's weight for a per-staff product among its schools.
part school_weights_rules

import big { Nat }
import ./amounts { Count, Positive, nat }
import ./inventory { WeeklyHours }
import ./staff { StaffCount }

// A job, with its person's key and its school's position among the schools.
pub data Post { person: Text, school: Size, hours: WeeklyHours }

// The weights are whole numbers of pieces, with `scale` pieces to each of a count's parts. No Int
// could do as the scale, since every person's hours have to divide it.
pub data Weights { scale: Nat, schools: List<SchoolWeight> }
pub data SchoolWeight { school: Size, pieces: Nat }

// What one job has of its person's `parts`: `numerator / denominator` of them.
data Stake { school: Size, parts: Positive, numerator: Positive, denominator: Positive }

// `posts` are the jobs that list the product. Each person's weight is divided among theirs by
// hours. The result has just the schools of those jobs, in order.
pub fn weigh(posts: [Post], count: StaffCount) -> Weights {
  proved require are_counted(posts, count)

  claim never panics except ["deep recursion"]
  claim is_weighed(result, posts, count)

  // Nobody's weight is lost or counted twice, however many jobs they have.
  claim result.schools.sum(it => it.pieces.value()) == count.parts * result.scale.value()

  stakes = find_stakes(posts, count)
  denominators = Set.of(stakes.map(it => it.denominator)).keys()
  scale = common_multiple(denominators)
  steps = find_steps(scale, denominators)
  prove every it in stakes { denominators.has(it.denominator) }
  schools = add_up_by_school(stakes, steps, scale)
  proof stakes_weigh(Weights { scale, schools }, stakes, posts, count)
  proof posts_add_up(posts, count, scale.value())
  Weights { scale, schools }
}

fn find_stakes(posts: [Post], count: StaffCount) -> List<Stake> {
  proved require every post in posts { count.people.has(post.person) }

  claim are_stakes(result, posts, count)

  hours = hours_by_person(posts)
  posts.map(post => stake(post, count.people[post.person].parts, hours[post.person]))
}

// In hundredths of an hour.
fn hours_by_person(posts: [Post]) -> Map<Text, Count> {
  claim every post in posts {
    result.get(post.person) is some(it)
      and it == hours_of(posts, post.person)
      and it >= post.hours.units
  }

  var hours = Map<Text, Count>()
  for at, post in posts {
    invariant every person: Text { (hours.get(person) else 0) == hours_of(posts[..at], person) }
    invariant every _, it in hours { it <= at * 168_00 }

    hours.get_or_insert(post.person, 0) += post.hours.units
  }

  hours
}

fn stake(post: Post, parts: Positive, all_hours: Positive) -> Stake {
  // Most people have one job, and leaving out their hours keeps the scale small.
  (numerator, denominator) = if post.hours.units == all_hours {
    (1, 1)
  } else {
    (post.hours.units, all_hours)
  }

  Stake { school: post.school, parts, numerator, denominator }
}

fn common_multiple(numbers: [Positive]) -> Nat {
  claim result.value() > 0 and every number in numbers { result.value() % number == 0 }

  var multiple = nat(1)
  for number in numbers {
    rest = divided(multiple, number).remainder.to_u64() else panic("it's less than an Int")
    shared = number.gcd(Int(rest))
    multiple = multiple.mul(nat(number / shared))
  }

  multiple
}

// Divides the scale by each denominator just once, since that's slow when the scale is large.
fn find_steps(scale: Nat, denominators: [Positive]) -> Map<Positive, Nat> {
  claim every it in denominators { has_step(it, result, scale.value()) }

  var steps = Map<Positive, Nat>()
  for denominator in denominators { steps[denominator] = divided(scale, denominator).quotient }

  steps
}

fn add_up_by_school(stakes: [Stake], steps: Map<Positive, Nat>, scale: Nat) -> List<SchoolWeight> {
  proved require every it in stakes { has_step(it.denominator, steps, scale.value()) }

  claim are_added_up(result, stakes, scale.value())

  groups = stakes.group_by(it => it.school)
  proof sum_by_groups(stakes, it => it.school, groups, it => stake_pieces(it, scale.value()))
  var schools = List<SchoolWeight>()
  for school, group in groups {
    invariant schools.map(it => it.school) + _rest.keys() == groups.keys()
    invariant every it in schools {
      it.pieces.value() == school_pieces(stakes, it.school, scale.value())
    }

    invariant schools.sum(it => it.pieces.value())
        + _rest.entry_list().sum(entry => entry.value.sum(it => stake_pieces(it, scale.value())))
      == stakes.sum(it => stake_pieces(it, scale.value()))

    schools.push(SchoolWeight { school, pieces: add_up(group, steps, scale) })
  }

  prove schools.all_distinct(it => it.school)
  schools.sort_by(it => it.school)
  schools
}

fn add_up(stakes: [Stake], steps: Map<Positive, Nat>, scale: Nat) -> Nat {
  proved require every it in stakes { has_step(it.denominator, steps, scale.value()) }

  claim result.value() == stakes.sum(it => stake_pieces(it, scale.value()))

  var pieces = Nat.zero()
  for at, it in stakes {
    invariant pieces.value() == stakes[..at].sum(done => stake_pieces(done, scale.value()))

    pieces = pieces.add(steps[it.denominator].mul(nat(it.parts).mul(nat(it.numerator))))
  }

  pieces
}

fn divided(number: Nat, divisor: Positive) -> big.NatDivision {
  number.div_rem(nat(divisor)) else panic("the divisor is positive")
}
