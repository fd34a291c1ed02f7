// Draws rosters that are often doubtful. Each has to be refused for a fault that it has, named as
// it was first typed, or else get a quote.
import license_quote { Inventory, Terms, WeeklyHours }
import ./samples { job, per_staff, terms_for }

// Some of these add up to just 168, and some to just over.
table Shift | hours: WeeklyHours {
  moment    | 0.01
  short     | 1
  quarter   | 42
  half      | 84
  over_half | 84.01
  all_week  | 168
}

type Few = Int where 1 <= it <= 3

data Row { person: Few, school: Few, is_shouted: Bool, shift: Shift, has_app: Bool }

fn Row.job(self) -> Job {
  Job {
    id: if @is_shouted { "P{@person} " } else { "p{@person}" },
    school: if @is_shouted { " SCHOOL{@school}" } else { "School{@school}" },
    weekly_hours: @shift.hours,
    software: if @has_app { ["app"] } else { [] },
  }
}

fn faults(rows: [Row]) -> List<license_quote.Refusal> {
  var found = List<license_quote.Refusal>()
  for person in 1..=3 {
    own = rows.filter(row => row.person == person)
    first = own.first() else continue
    id = first.job().id
    total = license_quote.Hours.units(own.sum(row => row.shift.hours.units))
    if total > 168 { found.push(:too_many_hours(id, total)) }

    for row in own {
      there = own.filter(it => it.school == row.school)
      if there.count(it => it.shift == row.shift) > 1 {
        found.push_unique(:repeated_job(id, there[0].job().school, row.shift.hours))
      }
    }
  }

  found
}

// Expects either a quote of a sound roster, or a refusal that names one of its faults.
fn is_quoted(rows: [Row], offered: Terms) -> Bool {
  district = Inventory { staff: rows.map(row => row.job()) }
  _ = license_quote.make_quote(district, offered) catch refusal {
    expect faults(rows).has(refusal)
    return false
  }

  expect faults(rows) == []
  true
}

test "a roster is refused just when it has a fault, which is named" (rows: List<Row>) {
  offered = terms_for(per_staff(:pro_rata))

  // Each row is tried after the sound ones before it, and then they're all tried together.
  var sound = List<Row>()
  for row in rows {
    if is_quoted(sound + [row], offered) { sound.push(row) }
  }

  _ = is_quoted(rows, offered)
}

test "two jobs at one school are one school" {
  expect people([job("a", "Elm", 10), job("a", "elm", 5)])["a"].schools == ["Elm"]
}
