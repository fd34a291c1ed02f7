import ./inventory { Hours, Job }
import ./roster
import ./staff { Fraction, PartTime, StaffTerms }

// Each job is an id, a school and its hours, and lists the product.
fn weigh_jobs(jobs: [(Text, Size, WeeklyHours)], part_time: PartTime = :in_full) -> Weights {
  everyone = roster.people(jobs.map(((id, school, weekly_hours)) => {
    Job { id, school: "School {school}", weekly_hours, software: ["app"] }
  }))

  terms = StaffTerms { full_time_hours: 40, part_time }
  count = terms.count(everyone, staff.find_holders(everyone), "app")
  weigh(jobs.map(((person, school, hours)) => Post { person, school, hours }), count)
}

// Each school's weight in hundredths of a part, which has to be a whole number.
fn Weights.hundredths(self) -> List<(Size, Text)> {
  @schools.map(it => {
    exact = it.pieces.mul(nat(100)).div_rem(@scale) else panic("the scale is positive")
    expect exact.remainder.is_zero()
    (it.school, "{exact.quotient}")
  })
}

test "only the schools with the product have a weight, and they're in order" {
  expect weigh_jobs([]).schools.is_empty()
  expect weigh_jobs([("a", 5, 10), ("b", 2, 40), ("c", 5, 7)]).hundredths()
    == [(2, "100"), (5, "200")]
}

test "someone's one weight is divided among their jobs by hours" {
  expect weigh_jobs([("a", 0, 45), ("a", 1, 15)]).hundredths() == [(0, "75"), (1, "25")]
  expect weigh_jobs([("a", 0, 10), ("a", 0, 20)]).hundredths() == [(0, "100")]
  expect weigh_jobs([("a", 0, 3), ("a", 1, 1)], :pro_rata).hundredths()
    == [(0, "30000"), (1, "10000")]
}

test "weights stay exact when their scale outgrows 128 bits" {
  // Each pair of people have the same two jobs the other way around, so each school gets 1 of them.
  var jobs = List<(Text, Size, WeeklyHours)>()
  for n in 1..=200 {
    hours: WeeklyHours = Hours.units(n)
    jobs.extend([("a{n}", 0, 20), ("a{n}", 1, hours), ("b{n}", 0, hours), ("b{n}", 1, 20)])
  }

  weights = weigh_jobs(jobs)
  expect weights.scale.bit_length() > 128
  expect weights.hundredths() == [(0, "20000"), (1, "20000")]
}

test "someone with the most parts that there can be is divided too" {
  part_time = PartTime.fraction(Fraction { numerator: 1, denominator: Int.max_value() })
  expect weigh_jobs([("a", 0, 30), ("a", 1, 10)], part_time).hundredths()
    == [(0, "691752902764108185525"), (1, "230584300921369395175")]
}
