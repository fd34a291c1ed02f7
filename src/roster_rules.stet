// The rules that merging and checking a roster are proved against.
part of roster

// Whether `everyone` has one person for each id in the roster, with the hours and the software of
// all their jobs.
pub spec fn is_merged(everyone: Map<Text, Person>, roster: [Job]) -> Bool {
  (every job in roster {
    everyone.get(match_key(job.id)) is some(person)
      and every name in job.software { person.software.has(name) }
  })
    and every key, person in everyone {
      key == match_key(person.id)
        and person.weekly_hours.units == hours_worked(roster, key)
        and every name in person.software {
          any job in roster { match_key(job.id) == key and job.software.has(name) }
        }
    }
}

// Whether each person has the schools of all their jobs, once each, and no others.
pub spec fn are_schools_merged(everyone: Map<Text, Person>, roster: [Job]) -> Bool {
  (every job in roster {
    everyone.get(match_key(job.id)) is some(person) and has_school(person.schools, job.school)
  })
    and every key, person in everyone {
      person.schools.all_distinct(school => match_key(school)) and every school in person.schools {
        any job in roster { match_key(job.id) == key and job.school == school }
      }
    }
}

spec fn has_school(schools: [Name], school: Name) -> Bool {
  any listed in schools { match_key(listed) == match_key(school) }
}

// Whether everyone's jobs fit in the 168 hours that a week has.
pub spec fn has_possible_hours(roster: [Job]) -> Bool {
  every job in roster { hours_worked(roster, match_key(job.id)) <= 168_00 }
}

// Whether the jobs with this id add up to `total`, and that's more than a week has.
pub spec fn is_overworked(roster: [Job], id: Name, total: Hours) -> Bool {
  total.units == hours_worked(roster, match_key(id)) and total.units > 168_00
}

// The hours of all the jobs whose id has this key, in hundredths.
spec fn hours_worked(roster: [Job], key: Text) -> Int {
  roster.sum(job => if match_key(job.id) == key { job.weekly_hours.units } else { 0 })
}

// Whether every two rows differ in their id, their school or their hours.
pub spec fn has_distinct_jobs(roster: [Job]) -> Bool {
  every at in 0..roster.size {
    every earlier in 0..at {
      not is_job(roster[earlier], roster[at].id, roster[at].school, roster[at].weekly_hours)
    }
  }
}

// Whether two rows have this id, this school and these hours.
pub spec fn is_repeated(roster: [Job], id: Name, school: Name, weekly_hours: Hours) -> Bool {
  any at in 0..roster.size {
    is_job(roster[at], id, school, weekly_hours)
      and any earlier in 0..at { is_job(roster[earlier], id, school, weekly_hours) }
  }
}

spec fn is_job(job: Job, id: Name, school: Name, weekly_hours: Hours) -> Bool {
  match_key(job.id) == match_key(id)
    and match_key(job.school) == match_key(school)
    and job.weekly_hours == weekly_hours
}

spec fn is_only_job(roster: [Job], job: Job) -> Bool {
  job.weekly_hours.units == hours_worked(roster, match_key(job.id))
}
