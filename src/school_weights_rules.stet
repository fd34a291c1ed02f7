// The rules that the schools' weights are proved against, and the lemmas for those proofs.
part of school_weights

// Whether `posts` are jobs of just the people in `count`.
pub spec fn are_counted(posts: [Post], count: StaffCount) -> Bool {
  (every post in posts { count.people.has(post.person) })
    and (every key, _ in count.people {
      any post in posts { post.person == key }
    })
    and count.parts == count.people.values().sum(person => person.parts)
}

// Whether `weights` has just the schools of `posts`, in order, each with its jobs' exact weight.
pub spec fn is_weighed(weights: Weights, posts: [Post], count: StaffCount) -> Bool {
  scale = weights.scale.value()
  is_exact_scale(scale, posts)
    and is_ascending(weights.schools)
    and (every post in posts {
      any it in weights.schools { it.school == post.school }
    })
    and every it in weights.schools {
      (any post in posts { post.school == it.school })
        and it.pieces.value() > 0
        and it.pieces.value() == pieces_at(it.school, posts, count, scale)
    }
}

pub spec fn pieces_at(school: Int, posts: [Post], count: StaffCount, scale: Int) -> Int {
  posts.sum(post => if post.school == school { post_pieces(post, posts, count, scale) } else { 0 })
}

// A job has as much of its person's weight as it has of their hours.
spec fn post_pieces(post: Post, posts: [Post], count: StaffCount, scale: Int) -> Int {
  parts_of(count, post.person) * portion(post, posts, scale)
}

spec fn portion(post: Post, posts: [Post], scale: Int) -> Int {
  scale * post.hours.units / max(hours_of(posts, post.person), 1)
}

// Whether no job's portion is rounded.
pub spec fn is_exact_scale(scale: Int, posts: [Post]) -> Bool {
  scale > 0 and every post in posts {
    portion(post, posts, scale) * hours_of(posts, post.person) == scale * post.hours.units
  }
}

spec fn parts_of(count: StaffCount, person: Text) -> Int { count.people.get(person)?.parts else 0 }

spec fn hours_of(posts: [Post], person: Text) -> Int {
  posts.sum(post => if post.person == person { post.hours.units } else { 0 })
}

spec fn is_ascending(schools: [SchoolWeight]) -> Bool {
  every at in 0..schools.size {
    every earlier in 0..at { schools[earlier].school < schools[at].school }
  }
}

// The rest is only for the steps of the proof.

spec fn are_stakes(stakes: [Stake], posts: [Post], count: StaffCount) -> Bool {
  stakes.size == posts.size
    and every at in 0..posts.size { is_stake(stakes[at], posts[at], posts, count) }
}

spec fn is_stake(it: Stake, post: Post, posts: [Post], count: StaffCount) -> Bool {
  it.school == post.school
    and it.parts == parts_of(count, post.person)
    and it.numerator * hours_of(posts, post.person) == it.denominator * post.hours.units
}

spec fn has_step(denominator: Positive, steps: Map<Positive, Nat>, scale: Int) -> Bool {
  steps.get(denominator) is some(step) and step.value() == scale / denominator
}

spec fn stake_pieces(it: Stake, scale: Int) -> Int {
  scale / it.denominator * (it.parts * it.numerator)
}

spec fn school_pieces(stakes: [Stake], school: Int, scale: Int) -> Int {
  stakes.filter(it => it.school == school).sum(it => stake_pieces(it, scale))
}

spec fn are_added_up(schools: [SchoolWeight], stakes: [Stake], scale: Int) -> Bool {
  is_ascending(schools)
    and (every stake in stakes {
      any it in schools { it.school == stake.school }
    })
    and (every it in schools {
      (any stake in stakes { stake.school == it.school })
        and it.pieces.value() == school_pieces(stakes, it.school, scale)
    })
    and schools.sum(it => it.pieces.value()) == stakes.sum(it => stake_pieces(it, scale))
}

proof fn stake_weighs(it: Stake, post: Post, posts: [Post], count: StaffCount, scale: Int) {
  require is_stake(it, post, posts, count), scale > 0, scale % it.denominator == 0

  claim stake_pieces(it, scale) == post_pieces(post, posts, count, scale) > 0
  claim portion(post, posts, scale) * hours_of(posts, post.person) == scale * post.hours.units

  step = scale / it.denominator
  prove hours_of(posts, post.person) > 0
  prove scale * post.hours.units == step * it.numerator * hours_of(posts, post.person)
}

proof fn stakes_weigh(weights: Weights, stakes: [Stake], posts: [Post], count: StaffCount) {
  spec scale = weights.scale.value()

  require are_stakes(stakes, posts, count), are_added_up(weights.schools, stakes, scale)
  require scale > 0, every it in stakes { scale % it.denominator == 0 }

  claim is_weighed(weights, posts, count)
  claim weights.schools.sum(it => it.pieces.value())
    == posts.sum(post => post_pieces(post, posts, count, scale))

  prove every at in 0..posts.size {
    stake_pieces(stakes[at], scale) == post_pieces(posts[at], posts, count, scale) > 0
      and portion(posts[at], posts, scale) * hours_of(posts, posts[at].person)
        == scale * posts[at].hours.units
  } by {
    stake_weighs(stakes[at], posts[at], posts, count, scale)
  }

  prove every it in weights.schools {
    school_pieces(stakes, it.school, scale) == pieces_at(it.school, posts, count, scale)
  }
}

// One cell of a table that has a row for each job and a column for each person.
spec fn cell(post: Post, person: Text, posts: [Post], count: StaffCount, scale: Int) -> Int {
  if post.person == person { post_pieces(post, posts, count, scale) } else { 0 }
}

proof fn person_adds_up(person: Text, posts: [Post], count: StaffCount, scale: Int) {
  require is_exact_scale(scale, posts), any post in posts { post.person == person }

  claim posts.sum(post => cell(post, person, posts, count, scale))
    == parts_of(count, person) * scale

  hours = hours_of(posts, person)
  prove hours > 0
  sum_scaled(
    posts,
    hours,
    post => cell(post, person, posts, count, scale),
    post => hours * cell(post, person, posts, count, scale),
  )

  sum_scaled(
    posts,
    parts_of(count, person) * scale,
    post => if post.person == person { post.hours.units } else { 0 },
    post => hours * cell(post, person, posts, count, scale),
  )
}

// Adding up the jobs' weights person by person gives each person's own weight, and so the count's.
proof fn posts_add_up(posts: [Post], count: StaffCount, scale: Int) {
  require are_counted(posts, count), is_exact_scale(scale, posts)

  claim posts.sum(post => post_pieces(post, posts, count, scale)) == count.parts * scale

  people = count.people.entry_list()
  prove every it in people {
    posts.sum(post => cell(post, it.key, posts, count, scale)) == scale * it.value.parts
  } by {
    person_adds_up(it.key, posts, count, scale)
  }

  sum_by_rows_or_columns(
    posts,
    people,
    (post, it) => cell(post, it.key, posts, count, scale),
    post => post_pieces(post, posts, count, scale),
    it => scale * it.value.parts,
  )
}
