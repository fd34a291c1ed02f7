// Divides a quote's cost among the district's schools. It only reads a finished quote, so it can't
// change a count, an order or a total.
import big { Nat }
import json { Json }
import ./amounts { Price }
import ./apportion
import ./holders { Holders }
import ./inventory { Inventory, Job, Name, match_key }
import ./net_quote { NetQuote }
import ./owned { Holdings }
import ./pricing { Hundredths }
import ./quote { Licensing, Quote }
import ./school_weights { Post, nat }
import ./staff { StaffCount }
import ./terms { Terms }

// A number of weighted staff, to two places. The costs are divided by the exact weights.
pub data Weight { rounded_up: Hundredths, is_exact: Bool }

// What one school pays for one per-staff product.
pub data Share { product: Name, weight: Weight, district_weight: Weight, amount: Price }

pub data School { name: Name, shares: List<Share>, total: Price }

pub data BySchool { schools: List<School>, devices_and_servers: Price }
pub BySchool is Json

// A line of either kind of quote.
data Charge { product: Name, licensing: read Licensing, total: Price }

// The schools' names, each as it was first typed, and a post for each job in the roster.
data Staffing { names: List<Name>, posts: List<Post> }

pub fn make(district: Inventory, offered: Terms) -> (Quote, BySchool) {
  quoted = quote.make(district, offered)
  charges =
    quoted.lines.map((product, it) => Charge { product, licensing: it.licensing, total: it.total })
  shares = divide(district.staff, charges)
  (quoted, shares)
}

pub fn make_net(district: Inventory, offered: Terms, holdings: Holdings) -> (NetQuote, BySchool) {
  quoted = net_quote.make(district, offered, holdings)
  charges =
    quoted.lines.map((product, it) => Charge { product, licensing: it.licensing, total: it.total })
  shares = divide(district.staff, charges)
  (quoted, shares)
}

fn divide(roster: [Job], charges: [Charge]) -> BySchool {
  staffing = find_staffing(roster)
  holders = Holders(roster, job => job.software)
  var schools = staffing.names.map(name => School { name, shares: [], total: 0 })
  var devices_and_servers: Price = 0
  for charge in charges {
    match charge.licensing {
      :staff(it) => {
        posts = holders.of(charge.product).map(at => staffing.posts[at])
        for (at, share) in share_out(charge.product, charge.total, it.count, posts) {
          schools[at].total += share.amount
          schools[at].shares.push(share)
        }
      }
      :device(_) | :server(_) => devices_and_servers += charge.total
    }
  }

  BySchool { schools, devices_and_servers }
}

fn find_staffing(roster: [Job]) -> Staffing {
  var names = List<Name>(), posts = List<Post>(), positions = Map<Text, Size>()
  for job in roster {
    school = positions.get_or_insert(match_key(job.school), names.size)
    if school == names.size { names.push(job.school) }
    posts.push(Post { person: match_key(job.id), school, hours: job.weekly_hours })
  }

  Staffing { names, posts }
}

// `posts` are the jobs that list the product. Returns the position and the share of each of their
// schools.
fn share_out(product: Name, cost: Price, count: StaffCount, posts: [Post]) -> List<(Size, Share)> {
  weights = school_weights.weigh(posts, count)
  owed = apportion.split(cost, weights.schools.map(it => it.pieces))
  per_license = weights.scale.mul(nat(count.parts_per_license))
  district_weight = to_weight(nat(count.parts), nat(count.parts_per_license))
  List.filled_by(owed.size, at => {
    weight = to_weight(weights.schools[at].pieces, per_license)
    (weights.schools[at].school, Share { product, weight, district_weight, amount: owed[at] })
  })
}

fn to_weight(pieces: Nat, per_license: Nat) -> Weight {
  exact = pieces.mul(nat(100)).div_rem(per_license) else panic("a license has some pieces")
  hundredths = exact.quotient.to_u64() else panic("a weight is at most the number of people")
  is_exact = exact.remainder.is_zero()
  Weight { rounded_up: Hundredths.units(Int(hundredths) + Int(not is_exact)), is_exact }
}
