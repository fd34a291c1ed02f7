import ./inventory { Job }
import ./roster { people }
import ./samples { job }

const a_third = PartTime.fraction(Fraction { numerator: 1, denominator: 3 })

fn counted(part_time: PartTime, roster: [Job]) -> StaffCount {
  everyone = people(roster)
  StaffTerms { full_time_hours: 40, part_time }.count(everyone, find_holders(everyone), "app")
}

test "part-time people are weighted, and the sum is rounded up once" {
  roster = [job("a", "Elm", 40), job("b", "Elm", 30), job("c", "Elm", 30), job("d", "Elm", 20)]
  expect counted(:in_full, roster).licenses == 4
  expect counted(:pro_rata, roster).licenses == 3
  expect counted(a_third, roster).licenses == 2
  expect counted(:pro_rata, roster + [job("e", "Elm", 0.01)]).licenses == 4
  expect counted(a_third, roster + [job("e", "Elm", 0.01)]).licenses == 3
}

test "someone at two schools is one person, however their id is typed" {
  count = counted(each(:in_full, :pro_rata, a_third), [
    job("Zoë", "Elm", 30),
    job(" ZOE\u{308}", "Oak", 30),
  ])
  expect count.licenses == 1 and count.parts == count.parts_per_license
  expect count.people.values().map(person => (person.id, person.schools, person.weekly_hours))
    == [("Zoë", ["Elm", "Oak"], 60)]
}

test "an id that kept its roster file's byte-order mark is the same person" {
  expect counted(:in_full, [job("E101", "Elm", 20), job("\u{feff}E101", "Oak", 20)]).licenses == 1
}

test "hours at a school without the product still make someone full-time" {
  elsewhere = job("a", "Oak", 20, software: [])
  expect counted(a_third, [job("a", "Elm", 20), elsewhere]).parts == 3
  expect counted(a_third, [elsewhere, job("a", "Elm", 20)]).parts == 3
  expect counted(a_third, [elsewhere, job("a", "Elm", 19.99)]).parts == 1
  expect counted(a_third, [elsewhere]).licenses == 0
}

test "someone who travels has all of their schools, in the roster's order" {
  roster = ["Elm", "Oak", "ELM ", "Ash", "Yew", "ash"].map(school => job("a", school, 5))
  expect counted(:pro_rata, roster).people["a"].schools == ["Elm", "Oak", "Ash", "Yew"]
}

test "overtime doesn't add to the count" {
  expect counted(:pro_rata, [job("a", "Elm", 60), job("b", "Elm", 60)]).licenses == 2
}

test "weights that are too large to add up are refused" {
  tiny = PartTime.fraction(Fraction { numerator: 1, denominator: Int.max_value() })
  expect counted(tiny, [job("a", "Elm", 40), job("b", "Elm", 40)]) fails amounts.TooLarge {}
}
