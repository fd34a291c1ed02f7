// Merges the roster's jobs into people, and finds the faults that make a roster doubtful.
part roster_rules

import ./inventory { Hours, Job }
import ./names { Name, match_key }

pub type TotalHours = Hours where it > 0

// Someone's jobs, taken together.
pub data Person { id: Name, schools: List<Name>, weekly_hours: TotalHours, software: List<Name> }

// Merges the rosters into one person for each id, however each school typed it.
pub fn people(roster: [Job]) -> Map<Text, Person> {
  claim is_merged(result, roster)
  claim are_schools_merged(result, roster)

  var merged = Map<Text, Person>()
  for at, job in roster {
    invariant is_merged(merged, roster[..at])
    invariant are_schools_merged(merged, roster[..at])

    // So adding up someone's hours can't overflow.
    invariant every _, person in merged { person.weekly_hours.units <= at * 168_00 }

    spec before = merged
    key = match_key(job.id)
    if edit merged.get(key) is some(person) {
      person.add_job(job)
    } else {
      merged[key] = Person {
        id: job.id,
        schools: [job.school],
        weekly_hours: job.weekly_hours,
        software: job.software,
      }
    }

    proof one_more_job(before, merged, roster, at)
  }

  merged
}

fn Person.add_job(edit self, job: Job) {
  school_key = match_key(job.school)
  if not @schools.any(school => match_key(school) == school_key) { @schools.push(job.school) }

  @weekly_hours += job.weekly_hours
  @software.extend(job.software)
}

// Returns the first job that has the same id, school and hours as an earlier one. Its id and school
// are spelled as they were first typed for that person.
pub fn first_repeated(roster: [Job], everyone: Map<Text, Person>) -> Job? {
  proved require is_merged(everyone, roster), are_schools_merged(everyone, roster)

  claim if result is some(job) {
    is_repeated(roster, job.id, job.school, job.weekly_hours)
  } else {
    has_distinct_jobs(roster)
  }

  var seen = Set<(Text, Text, Hours)>()
  for at, job in roster {
    invariant has_distinct_jobs(roster[..at])
    invariant every entry in seen {
      any it in roster[..at] {
        (match_key(it.id), match_key(it.school), it.weekly_hours) == entry
      }
    }

    // Each earlier job was skipped or is in `seen`. A skipped one's school was never given a key.
    invariant every it in roster[..at] {
      is_only_job(roster, it)
        or (match_key(it.school) returns _
          and seen.has((match_key(it.id), match_key(it.school), it.weekly_hours)))
    }

    key = match_key(job.id)
    person = everyone[key]

    // Most jobs are someone's only one, and it saves time to leave those out of `seen`.
    if job.weekly_hours == person.weekly_hours { continue }

    school_key = match_key(job.school)
    if not seen.add((key, school_key, job.weekly_hours)) {
      school = person.schools.first_where(it => match_key(it) == school_key)
        else panic("a person has the school of each of their jobs")
      return Job { ..job, id: person.id, school }
    }
  }

  none
}

// Returns the first person with more hours than a week has, who's likely to be several people.
pub fn first_overworked(everyone: Map<Text, Person>) -> Person? {
  claim if result is some(person) {
    person.weekly_hours > 168 and any _, it in everyone { it == person }
  } else {
    every _, person in everyone { person.weekly_hours <= 168 }
  }

  for _, person in everyone {
    if person.weekly_hours > inventory.max_weekly_hours { return person }
  }

  none
}
