// The command's quotes for products that are sold per staff, and the rosters that it refuses.
import server/scenarios
import ./inputs {
  app_terms, district, fraction, in_full, job, office_terms, per_device, per_staff, pro_rata,
}
import ./main { expect_order, printed, run_quote, stopped, with_tool }

test "a staff count shows how people were weighted" with scenarios {
  jobs = [
    job("a", "Elm", "20", ["App"]),
    job("a", "Oak", "20", ["App"]),
    job("b", "Oak", "17.5", ["App"]),
  ]
  (part_time, row, together): (Text, Str, Str) = each(
    (in_full, "counted in full = 1", "2"),
    (pro_rata, "17.5 hours in all / 35 hours = 0.5", "1.5"),
    (fraction(1, 3), "at 1/3 each = about 0.34", "about 1.34"),
  )
  expected = """
    App (Acme)
      Per staff: 2 people = 2 licenses
        1 person at more than one school, counted once
        1 full-time, at 35 hours a week or more = 1
        1 part-time, {row}
        Together {together}, rounded up to 2
      Order: 2 needed, 2 packs of 1 = 2 licenses (0 spare)
        List price, at $10.00 a pack  $20.00
        Cost                          $20.00

    App    $20.00
    Total  $20.00
    """
  offered = app_terms(per_staff(35, part_time))
  with_tool(() => {
    expect run_quote(district(jobs), offered) == printed(expected)
  })
}

test "jobs that differ in their id, their school or their hours all count" with scenarios {
  jobs = [
    job("E1", "Elm", "20"),
    job("E1", "Elm", "10"),
    job("E2", "Elm", "20"),
    job("E2", "Oak", "20"),
    job("E3", "Elm", "10"),
  ]
  with_tool(() => {
    expect_order(run_quote(district(jobs), office_terms), 2, "$144.00")
  })
}

test "hours at a job with no software count in the command's quote" with scenarios {
  jobs = [job("E1", "Elm", "20"), job("E1", "Oak", "20", []), job("E2", "Elm", "20")]
  with_tool(() => {
    expect_order(run_quote(district(jobs), office_terms), 2, "$144.00")
  })
}

test "a part-time weight can't be more than one license" with scenarios {
  (numerator, exit_code) = each((0, 2), (1, 0), (3, 0), (4, 2))
  measure = per_staff(35, fraction(numerator, 3))
  with_tool(() => {
    expect run_quote(`{}`, app_terms(measure)).exit_code == exit_code
  })
}

test "a job has more than 0 hours a week, and at most 168" with scenarios {
  (hours, exit_code) = each(("0", 2), ("0.01", 0), ("0.015", 2), ("168", 0), ("168.01", 2))
  with_tool(() => {
    expect run_quote(district([job("a", "Elm", hours, [])]), app_terms(per_device)).exit_code
      == exit_code
  })
}

test "someone's jobs may add up to 168 hours a week, and no more" with scenarios {
  with_tool(() => {
    expect_order(
      run_quote(district([job("E1", "Elm", "84"), job("e1", "Oak", "84")]), office_terms),
      1,
      "$72.00",
    )
    expect run_quote(district([job("E1", "Elm", "84"), job("e1", "Oak", "84.01")]), office_terms)
      == stopped(1, `person "E1" has jobs adding up to 168.01 hours a week, which is more than 168`)
  })
}

test "fifty vacancies under one id are refused, with or without software" with scenarios {
  software: List<Str> = each(["Office"], [])
  vacancies = List.filled_by(50, at => job("TBD", "School {at}", "40", software))
  with_tool(() => {
    expect run_quote(district(vacancies), office_terms)
      == stopped(1, `person "TBD" has jobs adding up to 2,000 hours a week, which is more than 168`)
  })
}

test "a roster that's included twice is refused" with scenarios {
  half_timers = List.filled_by(10, at => job("E{at + 1}", "Elm", "20"))
  with_tool(() => {
    expect_order(run_quote(district(half_timers), office_terms), 5, "$360.00")
    expect run_quote(district(half_timers + half_timers), office_terms)
      == stopped(1, `person "E1" is listed more than once at "Elm" with 20 hours a week`)
  })
}

test "a repeated job is refused wherever it is, and shown as first typed" with scenarios {
  apart = [job("E1", "Elm", "20"), job("E2", "Elm", "20"), job("e1", "ELM", "20.00", [])]

  // The person's first row isn't one of the pair, and someone else typed the school before that.
  later = [
    job("E2", "elm", "1"),
    job("E1", "Oak", "1"),
    job("e1", "Elm", "2"),
    job("e1 ", "ELM", "1", []),
    job(" e1", "ELM ", "1", []),
  ]
  with_tool(() => {
    expect run_quote(district(apart), office_terms)
      == stopped(1, `person "E1" is listed more than once at "Elm" with 20 hours a week`)
    expect run_quote(district(later), office_terms)
      == stopped(1, `person "E1" is listed more than once at "Elm" with 1 hour a week`)
  })
}
