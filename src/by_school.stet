// Divides a quote's cost among the district's schools. It only reads a finished quote, so it can't
// change a count, an order or a total.
part by_school_rules

import big { Nat }
import json { Json }
import ./amounts { Price, nat }
import ./apportion
import ./holders { Holders }
import ./inventory { Inventory, Job }
import ./names { Name, match_key }
import ./net_quote { NetQuote }
import ./owned { Holdings }
import ./quote { AnyLine, Licensing, Quote }
import ./roster { Person, is_merged, people }
import ./school_weights { Post }
import ./staff { StaffCount }
import ./terms { Terms }
import ./weight { Weight, is_shown, round_weight, weight_fits }

// What one school pays for one per-staff product.
pub data Share { product: Name, weight: Weight, district_weight: Weight, amount: Price }

pub data School { name: Name, shares: List<Share>, total: Price }

pub data BySchool { schools: List<School>, devices_and_servers: Price }
pub BySchool is Json

// A line of either kind of quote.
data Charge { product: Name, licensing: read Licensing, total: Price }

// The schools' names, each as it was first typed, and a post for each job in the roster.
data Staffing { names: List<Name>, posts: List<Post> }

pub fn make(district: Inventory, offered: Terms) -> (Quote, BySchool) {
  claim never panics except ["deep recursion"]
  claim terminates

  // Asking for the shares changes no quote, and no refusal.
  claim if quote.make(district, offered) returns full { succeeds and identical(result.0, full) }
  claim if quote.make(district, offered) fails reason { fails it and it == reason }

  // No school pays for a product that none of its jobs list, and all that's paid is just the total.
  claim if succeeds {
    are_own_shares(result.1.schools, district.staff) and all_cents(result.1) == result.0.total.units
  }

  claim if succeeds {
    is_divided(result.1, district.staff, find_staffing(district.staff), charges_in(result.0.lines))
  }

  quoted = quote.make(district, offered)
  shares = divide_lines(district.staff, quoted.lines)
  (quoted, shares)
}

pub fn make_net(district: Inventory, offered: Terms, holdings: Holdings) -> (NetQuote, BySchool) {
  claim never panics except ["deep recursion"]
  claim terminates

  claim if net_quote.make(district, offered, holdings) returns net {
    succeeds and identical(result.0, net)
  }

  claim if net_quote.make(district, offered, holdings) fails reason { fails it and it == reason }

  claim if succeeds {
    are_own_shares(result.1.schools, district.staff) and all_cents(result.1) == result.0.total.units
  }

  claim if succeeds {
    is_divided(result.1, district.staff, find_staffing(district.staff), charges_in(result.0.lines))
  }

  quoted = net_quote.make(district, offered, holdings)
  spec full = quote.make(district, offered)
  spec everyone = people(district.staff)
  prove every product, it in full.lines { is_counted(it.licensing, product, everyone) }
  prove every _, it in full.lines {
    if it.licensing is :staff(line) { line.order.required == line.count.licenses }
  }

  prove every product, _ in quoted.lines { full.lines.has(product) }
  prove every product, it in quoted.lines { is_counted(it.licensing, product, everyone) }
  prove every _, it in quoted.lines { is_free_if_unused(it.licensing, it.total) }
  shares = divide_lines(district.staff, quoted.lines)
  (quoted, shares)
}

fn divide_lines<L: AnyLine>(roster: [Job], lines: Map<Name, L>) -> BySchool {
  proved require people(roster) returns _
  proved require every product, it in lines {
    is_counted(it.working(), product, people(roster)) and is_free_if_unused(it.working(), it.cost())
  }

  proved require amounts.fits(lines.entry_list().sum(it => it.value.cost().units))

  claim is_divided(result, roster, find_staffing(roster), charges_in(lines))
  claim are_own_shares(result.schools, roster)
  claim all_cents(result) == lines.entry_list().sum(it => it.value.cost().units)

  charges = charges_in(lines)
  prove every it in charges { is_divisible(it, roster) } by {
    charge_is_divisible(it, roster, people(roster))
  }

  divide(roster, charges)
}

fn charges_in<L: AnyLine>(lines: Map<Name, L>) -> List<Charge> {
  claim result.size == lines.size and every at, it in lines.entry_list() {
    is_charge(result[at], it.key, it.value.working(), it.value.cost())
  }

  lines.map((product, it) => Charge { product, licensing: it.working(), total: it.cost() })
}

fn divide(roster: [Job], charges: [Charge]) -> BySchool {
  proved require every it in charges { is_divisible(it, roster) }
  proved require amounts.fits(charges.sum(it => it.total.units))

  claim is_divided(result, roster, find_staffing(roster), charges)
  claim are_own_shares(result.schools, roster)
  claim all_cents(result) == charges.sum(it => it.total.units)

  staffing = find_staffing(roster)
  holders = Holders(roster, job => job.software)
  schools = staffing.names.map(name => School { name, shares: [], total: 0 })
  var divided = BySchool { schools, devices_and_servers: 0 }
  for done, charge in charges {
    invariant is_divided(divided, roster, staffing, charges[..done])
    invariant all_cents(divided) == charges[..done].sum(it => it.total.units)

    spec before = divided
    proof next_charge_fits(charges, done)
    match charge.licensing {
      :staff(it) => {
        posts = holders.of(charge.product).map(at => staffing.posts[at])
        prove posts == posts_with(charge.product, roster, staffing.posts)
        proof posts_are_counted(charge.product, it.count, roster, staffing)
        shares = share_out(charge.product, charge.total, it.count, posts)
        add_shares(edit divided.schools, shares, charge.product)
        proof all_are_charged(before, divided, shares, roster, staffing, charges, done)
      }
      :device(_) | :server(_) => {
        divided.devices_and_servers += charge.total
        proof all_are_charged(before, divided, Map(), roster, staffing, charges, done)
      }
    }
  }

  proof all_shares_are_own(divided, roster, staffing, charges)
  divided
}

fn find_staffing(roster: [Job]) -> Staffing {
  claim is_staffing(result.names, result.posts, roster)

  var names = List<Name>(), posts = List<Post>(), positions = Map<Text, Size>()
  for done, job in roster {
    invariant is_staffing(names, posts, roster[..done])
    invariant every key, at in positions { at < names.size and match_key(names[at]) == key }
    invariant every at, name in names { positions.get(match_key(name)) == at }

    school = positions.get_or_insert(match_key(job.school), names.size)
    if school == names.size { names.push(job.school) }
    posts.push(Post { person: match_key(job.id), school, hours: job.weekly_hours })
  }

  Staffing { names, posts }
}

// `posts` are the jobs that list the product. Returns the shares of their schools, by position.
fn share_out(product: Name, cost: Price, count: StaffCount, posts: [Post]) -> Map<Size, Share> {
  proved require school_weights.are_counted(posts, count), is_shareable(cost, count)

  claim result.values().sum(it => it.amount.units) == cost.units
  claim every post in posts { result.has(post.school) }
  claim every school, share in result {
    share.product == product
      and (any post in posts { post.school == school })
      and is_share(share, school, cost, count, posts)
  }

  weights = school_weights.weigh(posts, count)
  spec scale = weights.scale.value()
  pieces = weights.schools.map(it => it.pieces)
  prove pieces.sum(it => it.value()) == count.parts * scale
  prove pieces.is_empty() == count.people.is_empty()
  owed = apportion.split(cost, pieces)
  per_license = weights.scale.mul(nat(count.parts_per_license))
  proof weight_fits(count.parts, count.parts_per_license, count.people.size)
  district_weight = round_weight(nat(count.parts), nat(count.parts_per_license))
    else panic("a weight is at most the number of people")
  var shares = Map<Size, Share>()
  for at, it in weights.schools {
    invariant shares.values().sum(share => share.amount.units)
      == owed[..at].sum(amount => amount.units)
    invariant every school: Size {
      shares.has(school) == weights.schools[..at].any(done => done.school == school)
    }

    invariant every school, share in shares {
      share.product == product and is_share(share, school, cost, count, posts)
    }

    prove it.pieces.value() <= count.parts * scale
    prove it.pieces.value() <= count.people.size * per_license.value()
    proof weight_fits(it.pieces.value(), per_license.value(), count.people.size)
    weight =
      round_weight(it.pieces, per_license) else panic("a weight is at most the number of people")
    share = Share { product, weight, district_weight, amount: owed[at] }
    proof share_at_scale(share, it.school, cost, count, posts, weights.scale)
    shares[it.school] = share
  }

  shares
}

fn add_shares(edit schools: List<School>, shares: Map<Size, Share>, product: Name) {
  spec cents = shares.values().sum(it => it.amount.units)
  proved require every at, share in shares { at < schools.size and share.product == product }
  proved require amounts.fits(schools.sum(it => it.total.units) + cents)

  claim schools.size == (old schools).size
    and every at, school in schools { is_after((old schools)[at], school, shares.get(at)) }
  claim schools.sum(it => it.total.units) == (old schools).sum(it => it.total.units) + cents
  claim every other: Name {
    paid_for(schools, other)
      == paid_for(old schools, other) + if other == product { cents } else { 0 }
  }

  for at, share in shares {
    invariant schools.size == (old schools).size and every n, school in schools {
      is_after((old schools)[n], school, if _rest.has(n) { none } else { shares.get(n) })
    }

    invariant schools.sum(it => it.total.units)
        + _rest.entry_list().sum(it => it.value.amount.units)
      == (old schools).sum(it => it.total.units) + cents
    invariant every other: Name {
      paid_for(schools, other)
        == paid_for(old schools, other)
          + if other == product {
            cents - _rest.entry_list().sum(it => it.value.amount.units)
          } else {
            0
          }
    }

    schools[at].total += share.amount
    schools[at].shares.push(share)
  }
}
