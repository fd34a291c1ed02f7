// The rules that the schools' shares are proved against, and the lemmas for those proofs.
part of by_school

spec fn all_cents(divided: BySchool) -> Int {
  divided.schools.sum(it => it.total.units) + divided.devices_and_servers.units
}

// Whether each school pays just for products that its own jobs list. This reads only the roster and
// the shares.
spec fn are_own_shares(schools: [School], roster: [Job]) -> Bool {
  every school in schools { has_own_shares(school, roster) }
}

spec fn has_own_shares(school: School, roster: [Job]) -> Bool {
  school.total.units == school.shares.sum(it => it.amount.units) and every share in school.shares {
    any job in roster {
      match_key(job.school) == match_key(school.name) and job.software.has(share.product)
    }
  }
}

// Whether `divided` lists the roster's schools, each with its shares of `charges`.
spec fn is_divided(
  divided: BySchool,
  roster: [Job],
  staffing: Staffing,
  charges: [Charge],
) -> Bool {
  is_staffing(staffing.names, staffing.posts, roster)
    and divided.schools.size == staffing.names.size
    and (every at, school in divided.schools {
      school.name == staffing.names[at] and has_shares(school, at, roster, staffing.posts, charges)
    })
    and (every product: Name {
      paid_for(divided.schools, product) == staff_cents(charges, product)
    })
    and divided.devices_and_servers.units == machine_cents(charges)
}

// Whether `names` has each school once, in the order that they first appear and as each was first
// typed, and `posts` has each job.
spec fn is_staffing(names: [Name], posts: [Post], roster: [Job]) -> Bool {
  posts.size == roster.size
    and names.all_distinct(name => match_key(name))
    and (every at, post in posts {
      post.person == match_key(roster[at].id)
        and post.hours == roster[at].weekly_hours
        and post.school < names.size
        and match_key(names[post.school]) == match_key(roster[at].school)
    })
    and every school, name in names {
      any at in 0..roster.size {
        posts[at].school == school
          and roster[at].school == name
          and every earlier in 0..at { posts[earlier].school < school }
      }
    }
}

// Whether the school at position `at` has a share of just the per-staff products that its jobs
// list, in order, and its total is their sum.
spec fn has_shares(
  school: School,
  at: Int,
  roster: [Job],
  posts: [Post],
  charges: [Charge],
) -> Bool {
  opaque

  own = charges.filter(charge => is_charged(at, charge, roster, posts))
  school.total.units == school.shares.sum(it => it.amount.units)
    and school.shares.size == own.size
    and every n, share in school.shares { is_share_of(share, at, own[n], roster, posts) }
}

spec fn is_charged(school: Int, charge: Charge, roster: [Job], posts: [Post]) -> Bool {
  charge.licensing is :staff(_)
    and any post in posts_with(charge.product, roster, posts) { post.school == school }
}

spec fn is_share_of(
  share: Share,
  school: Int,
  charge: Charge,
  roster: [Job],
  posts: [Post],
) -> Bool {
  share.product == charge.product
    and charge.licensing is :staff(it)
    and is_share(share, school, charge.total, it.count, posts_with(charge.product, roster, posts))
}

// The posts of the jobs that list the product.
spec fn posts_with(product: Name, roster: [Job], posts: [Post]) -> [Post] {
  if posts.size != roster.size { return [] }
  holders.positions_where(roster, job => job.software.has(product)).map(at => posts[at])
}

// The weights are fractions, so this compares them at any scale that makes them all whole numbers.
spec fn is_share(share: Share, school: Int, cost: Price, count: StaffCount, posts: [Post]) -> Bool {
  opaque

  any scale: Nat {
    is_share_at(scale.value(), share, school, cost, count, posts)
  }
}

spec fn is_share_at(
  scale: Int,
  share: Share,
  school: Int,
  cost: Price,
  count: StaffCount,
  posts: [Post],
) -> Bool {
  pieces = school_weights.pieces_at(school, posts, count, scale)
  school_weights.is_exact_scale(scale, posts)
    and apportion.is_fair(share.amount, cost, pieces, count.parts * scale)
    and is_shown(share.weight, pieces, count.parts_per_license * scale)
    and is_shown(share.district_weight, count.parts, count.parts_per_license)
}

spec fn paid_for(schools: [School], product: Name) -> Int {
  schools.sum(school => school.shares.sum(it => if it.product == product {
    it.amount.units
  } else {
    0
  }))
}

spec fn staff_cents(charges: [Charge], product: Name) -> Int {
  charges.sum(it => if it.product == product and it.licensing is :staff(_) {
    it.total.units
  } else {
    0
  })
}

spec fn machine_cents(charges: [Charge]) -> Int {
  charges.sum(it => if it.licensing is :device(_) | :server(_) { it.total.units } else { 0 })
}

spec fn is_charge(charge: Charge, product: Name, licensing: Licensing, total: Price) -> Bool {
  charge.product == product and identical(charge.licensing, licensing) and charge.total == total
}

// The rest is only for the steps of the proof.

// Whether a per-staff charge counts just the people whose jobs list its product.
spec fn is_divisible(charge: Charge, roster: [Job]) -> Bool {
  if charge.licensing is :staff(it) {
    counts_just(it.count, charge.product, roster) and is_shareable(charge.total, it.count)
  }
}

spec fn counts_just(count: StaffCount, product: Name, roster: [Job]) -> Bool {
  (every job in roster {
    if job.software.has(product) { count.people.has(match_key(job.id)) }
  })
    and (every key, _ in count.people {
      any job in roster { match_key(job.id) == key and job.software.has(product) }
    })
    and count.parts == count.people.values().sum(person => person.parts)
}

spec fn is_shareable(cost: Price, count: StaffCount) -> Bool {
  count.parts <= count.people.size * count.parts_per_license
    and if count.people.is_empty() { cost == 0 } else { count.parts > 0 }
}

spec fn is_after(before: School, school: School, added: Share?) -> Bool {
  school.name == before.name and match added {
    some(share) => school.shares == before.shares + [share]
      and school.total.units == before.total.units + share.amount.units
    none => school.shares == before.shares and school.total == before.total
  }
}

proof fn share_at_scale(
  share: Share,
  school: Int,
  cost: Price,
  count: StaffCount,
  posts: [Post],
  scale: Nat,
) {
  require is_share_at(scale.value(), share, school, cost, count, posts)

  claim is_share(share, school, cost, count, posts)
}

proof fn posts_are_counted(product: Name, count: StaffCount, roster: [Job], staffing: Staffing) {
  require is_staffing(staffing.names, staffing.posts, roster), counts_just(count, product, roster)

  claim school_weights.are_counted(posts_with(product, roster, staffing.posts), count)
  claim every post in posts_with(product, roster, staffing.posts) {
    post.school < staffing.names.size
  }

  finds_all(product, roster)
}

proof fn finds_all(product: Name, roster: [Job]) {
  spec found = holders.positions_where(roster, job => job.software.has(product))
  claim every at, job in roster { found.has(at) == job.software.has(product) }

  if roster.size > 0 { finds_all(product, roster[..roster.size - 1]) }
}

proof fn next_charge_fits(charges: [Charge], done: Int) {
  require 0 <= done < charges.size

  claim charges[..done].sum(it => it.total.units) + charges[done].total.units
    <= charges.sum(it => it.total.units)
}

// `shares` are those of the next charge, by school. A charge for machines has none.
proof fn all_are_charged(
  before: BySchool,
  divided: BySchool,
  shares: Map<Size, Share>,
  roster: [Job],
  staffing: Staffing,
  charges: [Charge],
  done: Int,
) {
  require 0 <= done < charges.size, is_divided(before, roster, staffing, charges[..done])
  require divided.schools.size == before.schools.size,
    every at, school in divided.schools {
      is_after(before.schools[at], school, shares.get(at))
        and shares.has(at) == is_charged(at, charges[done], roster, staffing.posts)
    }

  require every at, share in shares {
    is_share_of(share, at, charges[done], roster, staffing.posts)
  }

  claim every at, school in divided.schools {
    has_shares(school, at, roster, staffing.posts, charges[..done + 1])
  }
}

proof fn all_shares_are_own(
  divided: BySchool,
  roster: [Job],
  staffing: Staffing,
  charges: [Charge],
) {
  require is_divided(divided, roster, staffing, charges)

  claim are_own_shares(divided.schools, roster)

  prove every at, school in divided.schools { has_own_shares(school, roster) } by {
    shares_are_own(school, at, roster, staffing, charges)
  }
}

proof fn shares_are_own(
  school: School,
  at: Int,
  roster: [Job],
  staffing: Staffing,
  charges: [Charge],
) {
  require is_staffing(staffing.names, staffing.posts, roster), staffing.names.get(at) == school.name
  require has_shares(school, at, roster, staffing.posts, charges)

  claim has_own_shares(school, roster)

  prove every share in school.shares {
    any post in posts_with(share.product, roster, staffing.posts) { post.school == at }
  }
}

// What `quote.make` claims of a per-staff line's count, whether or not anything is owned.
spec fn is_counted(licensing: Licensing, product: Name, everyone: Map<Text, Person>) -> Bool {
  if licensing is :staff(it) {
    staff.is_counted(it.count, it.count.terms, everyone, product)
  }
}

spec fn is_free_if_unused(licensing: Licensing, total: Price) -> Bool {
  if licensing is :staff(it) and it.count.licenses == 0 { total == 0 }
}

proof fn charge_is_divisible(charge: Charge, roster: [Job], everyone: Map<Text, Person>) {
  require is_merged(everyone, roster), is_counted(charge.licensing, charge.product, everyone)
  require is_free_if_unused(charge.licensing, charge.total)

  claim is_divisible(charge, roster)

  if charge.licensing is :staff(it) {
    prove counts_just(it.count, charge.product, roster)
    prove every _, person in it.count.people { 1 <= person.parts <= it.count.parts_per_license }
    prove it.count.people.size
      <= it.count.parts
      <= it.count.people.size * it.count.parts_per_license
  }
}
