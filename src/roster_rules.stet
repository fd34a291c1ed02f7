// The rules that merging and checking a roster are proved against, and a lemma for those proofs.
part of roster

// Whether `everyone` has one person for each id in the roster, with the hours and the software of
// all their jobs.
pub spec fn is_merged(everyone: Map<Text, Person>, roster: [Job]) -> Bool {
  (every job in roster {
    everyone.get(match_key(job.id)) is some(person)
      and every name in job.software { person.software.has(name) }
  })
    and every key, person in everyone {
      key == match_key(person.id)
        and person.weekly_hours.units == hours_worked(roster, key)
        and every name in person.software {
          any job in roster { match_key(job.id) == key and job.software.has(name) }
        }
    }
}

// Whether each person has the schools of all their jobs, once each, and no others.
pub spec fn are_schools_merged(everyone: Map<Text, Person>, roster: [Job]) -> Bool {
  (every job in roster {
    everyone.get(match_key(job.id)) is some(person) and has_school(person.schools, job.school)
  })
    and every key, person in everyone {
      person.schools.all_distinct(school => match_key(school)) and every school in person.schools {
        any job in roster { match_key(job.id) == key and job.school == school }
      }
    }
}

spec fn has_school(schools: [Name], school: Name) -> Bool {
  any listed in schools { match_key(listed) == match_key(school) }
}

// Whether everyone's jobs fit in the 168 hours that a week has.
pub spec fn has_possible_hours(roster: [Job]) -> Bool {
  every job in roster { hours_worked(roster, match_key(job.id)) <= 168_00 }
}

// Whether the jobs with this id add up to `total`, and that's more than a week has.
pub spec fn is_overworked(roster: [Job], id: Name, total: Hours) -> Bool {
  total.units == hours_worked(roster, match_key(id)) and total.units > 168_00
}

// The hours of all the jobs whose id has this key, in hundredths.
spec fn hours_worked(roster: [Job], key: Text) -> Int {
  roster.sum(job => if match_key(job.id) == key { job.weekly_hours.units } else { 0 })
}

// Whether every two rows differ in their id, their school or their hours.
pub spec fn has_distinct_jobs(roster: [Job]) -> Bool {
  every at in 0..roster.size {
    every earlier in 0..at {
      not is_job(roster[earlier], roster[at].id, roster[at].school, roster[at].weekly_hours)
    }
  }
}

// Whether two rows have this id, this school and these hours.
pub spec fn is_repeated(roster: [Job], id: Name, school: Name, weekly_hours: Hours) -> Bool {
  any at in 0..roster.size {
    is_job(roster[at], id, school, weekly_hours)
      and any earlier in 0..at { is_job(roster[earlier], id, school, weekly_hours) }
  }
}

spec fn is_job(job: Job, id: Name, school: Name, weekly_hours: Hours) -> Bool {
  match_key(job.id) == match_key(id)
    and match_key(job.school) == match_key(school)
    and job.weekly_hours == weekly_hours
}

spec fn is_only_job(roster: [Job], job: Job) -> Bool {
  job.weekly_hours.units == hours_worked(roster, match_key(job.id))
}

// The rest is only for the steps of the proof.

// Whether `merged` is `before`, with the job's hours and software added to its own person.
spec fn is_job_added(before: Map<Text, Person>, merged: Map<Text, Person>, job: Job) -> Bool {
  key = match_key(job.id)
  person = merged.get(key) else return false
  (every other: Text { other == key or merged.get(other) == before.get(other) })
    and match before.get(key) {
      some(earlier) => person.id == earlier.id
        and person.weekly_hours.units == earlier.weekly_hours.units + job.weekly_hours.units
        and person.software == earlier.software + job.software
      none => person.id == job.id
        and person.weekly_hours == job.weekly_hours
        and person.software == job.software
    }
}

proof fn one_more_job(
  before: Map<Text, Person>,
  merged: Map<Text, Person>,
  roster: [Job],
  at: Int,
) {
  require 0 <= at < roster.size, match_key(roster[at].id) returns _
  require is_merged(before, roster[..at]), is_job_added(before, merged, roster[at])

  claim is_merged(merged, roster[..at + 1])

  job = roster[at]
  key = match_key(job.id)

  // A new person has no hours yet, and this job adds to nobody else's.
  prove before.has(key) or hours_worked(roster[..at], key) == 0
  prove every other: Text {
    hours_worked(roster[..at + 1], other)
      == hours_worked(roster[..at], other) + if other == key { job.weekly_hours.units } else { 0 }
  }

  // The person gains just this job's software and hours, and nobody loses any.
  prove merged.get(key) is some(it) and every name in job.software { it.software.has(name) }
  prove every other, earlier in before {
    merged.get(other) is some(it) and every name in earlier.software { it.software.has(name) }
  }

  prove every done in roster[..at] {
    merged.get(match_key(done.id)) is some(it)
      and every name in done.software { it.software.has(name) }
  }

  prove every other, it in merged {
    every name in it.software {
      (other == key and job.software.has(name))
        or (before.get(other) is some(earlier) and earlier.software.has(name))
    }
  }

  prove every other, it in merged {
    it.weekly_hours.units == hours_worked(roster[..at + 1], other)
  }
}
