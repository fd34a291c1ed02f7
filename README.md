# School software license costs

This program tells a school district's technology office how many software licenses to buy, and what they'll cost. You give it your staff, devices and servers, and your vendors' terms. It counts the licenses for each product, rounds them up to packs, applies the discounts, and prints a quote that shows its working. It can also take off the licenses that you already own, and divide the cost among your schools.

It's a Stet library, with a small command that drives it. Before you spend money on a quote, read [Limits that can cost you money](#limits-that-can-cost-you-money).

## Your first quote
The district in example/inventory.json has four people, two devices and two servers:

```json
{
  "staff": [
    {"id": "E101", "school": "Elm", "weekly_hours": 40, "software": ["Office Suite"]},
    {"id": "E102", "school": "Elm", "weekly_hours": 20, "software": ["Office Suite"]},
    {"id": "E102", "school": "Oak", "weekly_hours": 20, "software": ["Office Suite"]},
    {"id": "E103", "school": "Oak", "weekly_hours": 12.5, "software": ["Office Suite"]},
    {"id": "E104", "school": "Oak", "weekly_hours": 30}
  ],
  "devices": [
    {"id": "elm-lab-1", "software": ["Antivirus"]},
    {"id": "oak-office", "software": ["Antivirus"]}
  ],
  "servers": [
    {
      "id": "district-1", "processors": 2, "cores_per_processor": 6,
      "virtual_machines": [
        {"id": "grades", "cores": 8, "software": ["Database", "Antivirus"]},
        {"id": "payroll", "cores": 8, "software": ["Database"]},
        {"id": "meals", "cores": 2, "software": ["Database"]}
      ]
    },
    {
      "id": "oak-1", "processors": 1, "cores_per_processor": 8,
      "virtual_machines": [{"id": "library", "cores": 5, "software": ["Database"]}]
    }
  ]
}
```

Its vendors' terms, in example/terms.json, sell one product per member of staff, one per device, and one per server:

```json
{
  "products": {
    "Office Suite": {
      "vendor": "Papermill",
      "measure": {"staff": {"full_time_hours": 35, "part_time": "pro_rata"}},
      "pricing": {"pack_price": 72, "education_percent": 40}
    },
    "Antivirus": {
      "vendor": "Moat",
      "measure": "device",
      "pricing": {"pack_size": 5, "pack_price": 99.95}
    },
    "Database": {
      "vendor": "Rowhouse",
      "measure": {
        "server": {
          "per_host": {"unit": "core", "minimum_cores_per_processor": 8, "minimum_cores": 16},
          "per_virtual_machine": {"unit": "core", "minimum_cores": 4}
        }
      },
      "pricing": {
        "pack_size": 2,
        "pack_price": 900,
        "volume_discounts": [{"from_licenses": 20, "percent": 10}],
        "education_percent": 25
      }
    }
  }
}
```

From this folder, build the command and run it on those two files:

```sh
stet build src/license-quote/main.stet -o tmp/license-quote
tmp/license-quote example/inventory.json example/terms.json
```

It prints the working for each product, in the terms' order, and then the totals:

```text
Office Suite (Papermill)
  Per staff: 3 people = 3 licenses
    1 person at more than one school, counted once
    2 full-time, at 35 hours a week or more = 2
    1 part-time, 12.5 hours in all / 35 hours = about 0.36
    Together about 2.36, rounded up to 3
  Order: 3 needed, 3 packs of 1 = 3 licenses (0 spare)
    List price, at $72.00 a pack  $216.00
    Education discount, 40%       -$86.40
    Cost                          $129.60

Antivirus (Moat)
  Per device: 2 devices + 1 virtual machine = 3 licenses
  Order: 3 needed, 1 pack of 5 = 5 licenses (2 spare)
    List price, at $99.95 a pack  $99.95
    Cost                          $99.95

Database (Rowhouse)
  Per server: 2 servers = 16 licenses for hosts + 5 for virtual machines
    district-1: licensed as a whole, which is cheaper at list price
      As a whole: 16 licenses, listed at $7,200.00
        2 processors of 6 cores, at least 8 a processor, at least 16 a server = 16
        3 installations, with no limit
      By virtual machine: 20 licenses, listed at $9,000.00
        grades: 8 cores, at least 4 = 8
        payroll: 8 cores, at least 4 = 8
        meals: 2 cores, at least 4 = 4
    oak-1: licensed by virtual machine, which is cheaper at list price
      As a whole: 16 licenses, listed at $7,200.00
        1 processor of 8 cores, at least 8 a processor, at least 16 a server = 16
        1 installation, with no limit
      By virtual machine: 5 licenses, listed at $2,250.00
        library: 5 cores, at least 4 = 5
  Order: 21 needed, 11 packs of 2 = 22 licenses (1 spare)
    List price, at $900.00 a pack   $9,900.00
    Volume discount, 10%             -$990.00
    Education discount, 25%        -$2,227.50
    Cost                            $6,682.50

Office Suite    $129.60
Antivirus        $99.95
Database      $6,682.50
Total         $6,912.05
```

E102's two jobs make one full-time person, and E104 has no software, so Office Suite needs 3 licenses. Antivirus is on two devices and on the virtual machine "grades". Each server takes whichever way of licensing Database is cheaper at list price.

You can add any of three options. `--owned FILE` and `--by-school` are described below. `--json` gives the same quote as data, and names each person and machine that was counted. In that data, a "guest" is a virtual machine, and "parts" are fractions of a license.

The command exits with 1 if the district can't be quoted, 2 for a bad argument or file, and 3 if output was lost.

## The input
In the formats below, a field marked ? may be left out, and an unknown field is refused.

**The inventory** has three lists, each optional. Any record may have `software`, a list of product names.

| List | Each record has |
|-|-|
| `staff` | `id`, `school` and `weekly_hours`. Someone with two jobs has two records, with the same district-wide id. |
| `devices` | `id` |
| `servers` | `id`, `processors`, `cores_per_processor` and `virtual_machines`?, each with `id` and `cores` |

A district is refused if someone's jobs add up to more than 168 hours a week, or if two rows have the same id, school and hours, whatever software they list. Give someone who really has two equal jobs at one school a single row, with both jobs' hours.

Devices, servers and virtual machines share one set of ids, and a repeated id is refused. So is an installation that has no terms that can count it, such as a per-staff product on a device.

**Ids and schools** are all compared by one rule, which doesn't change how they're shown.
- Case, surrounding spaces and invisible characters are ignored, so a name with nothing else is blank. Control characters, such as NUL, count as invisible, except for tabs and line breaks.
- Any run of spaces inside a name counts as one space. That's any kind of space, tab or line break.
- The apostrophes ', ‘ and ’ are the same.
- The letters i, I, ı and İ are one letter, since a name's language isn't known. So "Yıldız" and "YILDIZ" are the same, and so is "Yildiz".
- Other likenesses, such as abbreviations, accents, dashes and leading zeros, still make different names. So "José" and "Jose" are two people, and so are "00123" and "123".

Product names have to match the terms exactly.

**The terms** have `products`, by name. Each has a `vendor`, a `measure` and `pricing`.

| `measure` | Counts |
|-|-|
| `"device"` | Each device, server or virtual machine with the product. |
| `{"staff": {…}}` | Each person with the product. Someone below `full_time_hours` is weighted by `part_time`, which is `"in_full"`, `"pro_rata"` or `{"fraction": {"numerator": 1, "denominator": 3}}`. |
| `{"server": {…}}` | Each server, by the cheaper of the methods that are given: `per_host`? and `per_virtual_machine`?. |

- `per_host` has a `unit` (`"core"`, `"processor"` or `"server"`), `minimum_cores_per_processor`?, `minimum_cores`? and `installations_covered`?. Licensing the whole server once covers that many installations, or any number if it's left out. More take another whole set of licenses.
- `per_virtual_machine` has a `unit` (`"core"` or `"virtual_machine"`), `minimum_cores`? and `pricing`?. Without its own pricing, it takes the same licenses as hosts do, and shares their packs and volume discount. If both methods are permitted and just one of them counts cores, it must have its own `pricing`.
- `pricing` has `pack_price` in dollars, `pack_size`? (1 if it's left out), `education_percent`? and `volume_discounts`?, a list such as `[{"from_licenses": 20, "percent": 10}]`.

## What you already own
With `--owned FILE`, the quote buys only what's still short. The file has `needed_through`, the last day that you're budgeting for, and `owned`, a list of entries. Dates are written YYYY-MM-DD. Put all of your entries in one file, since a second `--owned` is a bad argument.

| An entry has | Meaning |
|-|-|
| `id`, `product`, `licenses` | Its own id, a product in the terms, and at least 1 license. |
| `starts`? | Its first valid day. It's used only if that's on or before `needed_through`. An entry that starts after it expires makes a bad file. |
| `expires`? | Its last valid day. It's used only if that's on or after `needed_through`. |
| `machine`? | The device or server that it's tied to. It covers only that machine's part of the order: 1 if the machine itself has a per-device product, or the server's count for a per-server one. |
| `for_virtual_machines`? | If true, it counts only toward the order that virtual machines have their own `pricing` for. Any other entry counts only toward the product's main order. |

Tied entries are used first, and then the others, each in the order listed. What's left is ordered in packs. This is example/owned.json:

```json
{
  "needed_through": "2028-06-30",
  "owned": [
    {"id": "PO-1", "product": "Office Suite", "licenses": 2, "expires": "2028-08-31"},
    {"id": "PO-2", "product": "Antivirus", "licenses": 5, "expires": "2027-08-31"},
    {"id": "PO-3", "product": "Database", "licenses": 3},
    {"id": "OEM", "product": "Database", "licenses": 16, "machine": "oak-1"}
  ]
}
```

```sh
tmp/license-quote --owned example/owned.json example/inventory.json example/terms.json
```

With those entries, Database's order begins like this. The server oak-1 needs only 5 of the 16 licenses that are tied to it.

```text
  Already owned:
    PO-3: 3 licenses, 3 used
    OEM: 16 licenses tied to oak-1, 5 used, since 11 aren't needed
  Order: 21 needed, 8 owned, 13 to buy, 7 packs of 2 = 14 licenses (1 spare)
```

The quote is refused if two entries have the same id, or if an entry's product has no terms, it's tied to a virtual machine, it's tied and its product is per staff, or it's for virtual machines that have no pricing of their own. That holds even if it has expired.

With `--json`, the quote also has `needed_through`. Each line also has `owned` for its main order, and `guest_owned` if it has a `guest_order`. Those have `needed`, `owned`, `to_buy` and `entries`, each with the `entry`, how many are `used`, and `why_unused` unless all are. The reason is the first of these that applies: `starts_too_late` (with `starts` and `needed_through`), `expires_too_soon` (with `expires` and `needed_through`), `machine_not_in_inventory` and `not_needed`. An order's `required` is what's left to buy.

## Each school's share
`--by-school` adds a table after the totals, with or without `--owned`:

```sh
tmp/license-quote --by-school example/inventory.json example/terms.json
```

```text
By school:
  Elm: $82.47
    Office Suite: 1.5 of about 2.36 weighted staff, $82.47
  Oak: $47.13
    Office Suite: about 0.86 of about 2.36 weighted staff, $47.13
  Devices and servers: $6,782.45
```

Every school in the roster is listed once, in the order that they first appear and as it was first typed. Under it are the per-staff products that its staff have, in the terms' order. The schools share the cost of what's bought in proportion to their exact weights, and the shares add up to the cent. Machines belong to no school, so the last row has all the per-device and per-server products.

Someone who works at two schools has one weight, which is divided by hours among the jobs that list the product.

With `--json`, the quote also has `by_school`, with `schools` and `devices_and_servers`. Each school has a `name`, a `total` and `shares`, each with its `product`, `weight`, `district_weight` and `amount`. A weight has `rounded_up`, to two places, and `is_exact`.

## Limits that can cost you money
A quote isn't always the cheapest way to buy, and it doesn't say when another way would cost less.
- **A server's method is chosen at list price, before packs and discounts.** Two licenses at $9 beat four at $10, even if the first come only in a $900 pack of 100, or the second have a large education discount.
- **A server's method ignores what you own.** It takes the method that's cheaper at list price, even if you own licenses that would make the other one free.
- **No extra pack is bought to reach a volume tier,** and products aren't pooled. At $30 a license, with 15% off from 250, it costs $7,350.00 to buy 245 and $6,375.00 to buy 250. Licenses that you own don't count toward a tier, so owning a few can raise the cost.

A quote can also buy too many licenses or too few, since it knows only what your files say.
- **Only the day `needed_through` is checked.** An entry that expires one day earlier counts for nothing, and its licenses are bought again. A prepaid renewal with no `starts`, or one that overlaps the old entry on that day, counts beside it and leaves you short. So give each renewal its `starts`.
- **People are known only by their ids.** Four vacancies at four schools that are all called "TBD" count as one person, as long as their hours fit in a week. Someone who's "00123" at one school and "123" at another counts as two. A row that's repeated under another name for its school counts as a second job.
- **A virtual machine belongs to one server.** Moving it among a cluster's servers isn't priced.

One school can pay for another's hours. If someone has a product for 2 hours at Elm, and works 38 at Oak without it, all 40 count toward their weight, and Elm pays for all of it.

## The library
Add it to your project with `stet add DIR district/license_quote`, where DIR is this folder. license_quote.stet has all that you can use, and it reads and prints nothing itself.

```stet
import district/license_quote { Device, Inventory, Pricing, Product, Terms }

fn main() {
  district = Inventory { devices: [Device { id: "lab-1", software: ["Antivirus"] }] }
  pricing = Pricing { pack_size: 5, pack_price: 99.95 }
  antivirus = Product { vendor: "Moat", measure: :device, pricing }
  offered = Terms { products: Map.of_pairs([("Antivirus", antivirus)]) }
  quoted = license_quote.make_quote(district, offered)  // It may fail with a Refusal.
  Console.print(license_quote.explain_quote(quoted))
}
```

To use what you own, pass a `Holdings` too, to `make_net_quote`. It returns a `NetQuote` for `explain_net_quote`, or fails with a `NetRefusal` for `explain_net_refusal`. An `Entry` has the same fields as in the file.

`make_quote_by_school` and `make_net_quote_by_school` take the same arguments as those two, and fail in the same ways. Each returns a pair: the quote, and a `BySchool` for `explain_by_school`.

The `explain_` functions trust the quote that they're given. One that has been saved and edited may print wrong sums, or panic.

## What's proved
The proofs cover the library's four `make_` functions, for every inventory, set of terms and list of owned licenses. They don't cover reading the files or printing. They take as given which ids and schools are the same, what Stet's own libraries claim, and the run-time checks below.

**The counts are right.** Every listed installation is in its product's count. Someone with several jobs is one person, is weighted as the terms say, and never needs more than one license. Each server takes a permitted method, with the count that its cores and the vendor's terms call for, and no other method that could cover it is cheaper at list price.

**The amounts are right.** An order has the fewest whole packs that supply its count. It gets the best volume discount that it reaches, and the education discount comes off what's left, each to the nearest cent. The orders add up to the total.

**What you own is used, and never overused.** It changes no count and no server's method, and every license that's needed is either owned or bought. No entry gives more licenses than it has, or gives any for the wrong order or machine, or if it isn't valid on `needed_through`. Once each server's method is chosen, no pack is bought that an order's entries could have saved.

**The schools' shares are fair, and add up.** Asking for them changes no quote. A school never pays for a product that none of its staff have, and each share is less than a cent from its exact part of the cost. With the devices and servers, the shares add up to the total.

**Just the faulty input is refused.** The faults are a repeated machine or job, more than 168 hours a week, an installation that no terms can count, a repeated or faulty owned entry, and a count or an amount that doesn't fit in 64 bits. A refusal names a fault that's really there, though for a total that's too large, it's only proved to name one of the products. All other input gets a quote, which is proved except for one huge case below.

**None of the four functions crashes or hangs,** as long as there's enough memory. Working out the shares also needs enough stack for Stet's big integers.

For the exact claims, and some finer ones, run `stet prove --list-claims`.

## What's only tested
- Reading the files, the exit codes and all that's printed are only tested, and so is that printing doesn't crash. For generated districts, each printed figure is compared with the quote's data, and the JSON is read back. The wording has fixed examples, including those on this page.
- Which ids or schools are the same is tested with generated spellings for people, schools, machines and owned entries. It's also only tested that a quote, or a roster's refusal, shows each as it was first typed.
- Which schools get the spare cents of a product's cost is only tested.
- That sound input with `--owned` gets a quote is only tested if its list prices, before what you own, add up to more cents than 64 bits hold.
- A script checks that another project can add the library, run the example above and do all that the command does, and that programs from before `--owned` and from before `starts` still work.
- Scripts run the command on the large districts below, and check its answers. Another checks that thousands of products take about as long as a few. But one server's virtual machines are searched once for each product on that server, so thousands of products on virtual machines can take half a minute.

| District | Measured by hand |
|-|-|
| 100,000 people, 500,000 devices and 2,000 servers | It takes about a second and 600 MB, or 3 seconds and 1.2 GB with 500,000 tied entries. |
| 100,000 devices with a tied entry each | It takes under a second. |
| 100,000 people at 300 schools, with `--by-school` | It takes about a second, or 2 if everyone has two jobs with odd hours. With 20 products on each of those jobs, it takes about 11 seconds and 1 GB. |

As a second check on the proofs, generated districts with up to six products are compared with a plain model, down to each person, machine, owned entry, share and amount. Generated rosters, sound and doubtful, go through `make_quote`, and each refusal is compared with the faults that the roster has.

## What's checked at run time
The ranges of the numbers in the input, that names aren't blank, that dates are real, that no entry starts after it expires, and that a product's terms make sense, including that cores don't share a pricing with another unit, are checked as the files are read. A program that builds such a value itself, out of range, panics there.
