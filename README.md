# School software license costs

A Stet library that turns a district's staff, devices and servers into license counts and a quote that explains them, with a small command that drives it.

    stet build src/license-quote/main.stet -o tmp/license-quote
    tmp/license-quote example/inventory.json example/terms.json
    tmp/license-quote --json example/inventory.json example/terms.json
    tmp/license-quote --owned example/owned.json example/inventory.json example/terms.json
    tmp/license-quote --by-school example/inventory.json example/terms.json

The quote has the working for each product, and then the totals. Here's part of it:

    Database (Rowhouse)
      Per server: 2 servers = 16 licenses for hosts + 5 for virtual machines
        district-1: licensed as a whole, which is cheaper at list price
          As a whole: 16 licenses, listed at $7,200.00
            2 processors of 6 cores, at least 8 a processor, at least 16 a server = 16
            3 installations, with no limit
          By virtual machine: 20 licenses, listed at $9,000.00
            grades: 8 cores, at least 4 = 8
            payroll: 8 cores, at least 4 = 8
            meals: 2 cores, at least 4 = 4

`--json` gives the same quote as data, and names each person and machine that was counted. The command exits with 1 if the district can't be quoted, 2 for a bad argument or file, and 3 if output was lost.

## The input
example/ has one of each file. A field marked ? may be left out, and an unknown field is refused.

**The inventory** has three lists, each optional. Any record may have `software`, a list of product names.

| List | Each record has |
|-|-|
| `staff` | `id`, `school` and `weekly_hours`. Someone with two jobs has two records, with the same district-wide id. |
| `devices` | `id` |
| `servers` | `id`, `processors`, `cores_per_processor` and `virtual_machines`?, each with `id` and `cores` |

A district is refused if someone's jobs add up to more than 168 hours a week, or if two rows have the same id, school and hours, whatever software they list. Give someone who really has two equal jobs at one school a single row, with both jobs' hours. These rules can't catch every shared id or repeated row: a few people who share an id, and break neither rule, still count as one.

**Ids and schools** are all compared by one rule, which doesn't change how they're shown.
- Case, surrounding spaces and invisible characters are ignored, so a name with nothing else is blank. Control characters, such as NUL, count as invisible, except for tabs and line breaks.
- Any run of spaces inside a name counts as one space. That's any kind of space, tab or line break.
- The apostrophes ', ‘ and ’ are the same.
- The letters i, I, ı and İ are one letter, since a name's language isn't known. So "Yıldız" and "YILDIZ" are the same, and so is "Yildiz".
- Other likenesses, such as abbreviations, accents, dashes and leading zeros, still make different names. So "José" and "Jose" are two people, and so are "00123" and "123".

Product names have to match the terms exactly.

**The terms** have `products`, by name. Each has a `vendor`, a `measure` and `pricing`.

| `measure` | Counts |
|-|-|
| `"device"` | Each device, server or virtual machine with the product. |
| `{"staff": {…}}` | Each person with the product. Someone below `full_time_hours` is weighted by `part_time`, which is `"in_full"`, `"pro_rata"` or `{"fraction": {"numerator": 1, "denominator": 3}}`. |
| `{"server": {…}}` | Each server, by the cheaper of the methods that are given: `per_host`? and `per_virtual_machine`?. |

- `per_host` has a `unit` (`"core"`, `"processor"` or `"server"`), `minimum_cores_per_processor`?, `minimum_cores`? and `installations_covered`?. Licensing the whole server once covers that many installations, or any number if it's left out. More take another whole set of licenses.
- `per_virtual_machine` has a `unit` (`"core"` or `"virtual_machine"`), `minimum_cores`? and `pricing`?. Without its own pricing, it takes the same licenses as hosts do, and shares their packs and volume discount. If both methods are permitted and just one of them counts cores, it must have its own `pricing`.
- `pricing` has `pack_price` in dollars, `pack_size`? (1 if it's left out), `education_percent`? and `volume_discounts`?, a list such as `[{"from_licenses": 20, "percent": 10}]`.

## What you already own
With `--owned FILE`, the quote buys only what's still short. The file has `needed_through`, the last day that you're budgeting for, and `owned`, a list of entries. Dates are written YYYY-MM-DD. Put all of your entries in one file, since a second `--owned` is a bad argument.

| An entry has | Meaning |
|-|-|
| `id`, `product`, `licenses` | Its own id, a product in the terms, and at least 1 license. |
| `starts`? | Its first valid day. It's used only if that's on or before `needed_through`. An entry that starts after it expires makes a bad file. |
| `expires`? | Its last valid day. It's used only if that's on or after `needed_through`. |
| `machine`? | The device or server that it's tied to. It covers only that machine's part of the order: 1 if the machine itself has a per-device product, or the server's count for a per-server one. |
| `for_virtual_machines`? | If true, it counts only toward the order that virtual machines have their own `pricing` for. Any other entry counts only toward the product's main order. |

**Only the day `needed_through` is checked.** So give a prepaid renewal its `starts`. A renewal with no `starts`, or one that overlaps the old entry on that day, still counts beside it.

Tied entries are used first, and then the others, each in the order listed. What's left is ordered in packs, and only that order counts toward a volume tier. So owning a few licenses can raise the cost, if the smaller order misses a tier.

      Already owned:
        PO-3: 3 licenses, 3 used
        OEM: 16 licenses tied to oak-1, 5 used, since 11 aren't needed
      Order: 21 needed, 8 owned, 13 to buy, 7 packs of 2 = 14 licenses (1 spare)

**What you own changes no count, and no server's method.** Each server still takes the method that's cheaper at list price, even if you own licenses that would make the other one free.

The quote is refused if two entries have the same id, or if an entry's product has no terms, it's tied to a virtual machine, it's tied and its product is per staff, or it's for virtual machines that have no pricing of their own. That holds even if it has expired.

With `--json`, the quote also has `needed_through`. Each line also has `owned` for its main order, and `guest_owned` if it has a `guest_order`. Those have `needed`, `owned`, `to_buy` and `entries`, each with the `entry`, how many are `used`, and `why_unused` unless all are. The reason is the first of these that applies: `starts_too_late` (with `starts` and `needed_through`), `expires_too_soon` (with `expires` and `needed_through`), `machine_not_in_inventory` and `not_needed`. An order's `required` is what's left to buy.

## Each school's share
`--by-school` adds this after the totals, with or without `--owned`:

    By school:
      Elm: $82.47
        Office Suite: 1.5 of about 2.36 weighted staff, $82.47
      Oak: $47.13
        Office Suite: about 0.86 of about 2.36 weighted staff, $47.13
      Devices and servers: $6,782.45

Every school in the roster is listed, with the per-staff products that its staff have. The schools share the cost of what's bought in proportion to their exact weights, and the shares add up to the cent. Machines belong to no school, so the last row has all the per-device and per-server products.

**Someone who works at two schools** has one weight, which is divided by hours among the jobs that list the product. A school whose job doesn't list it pays nothing for it, though those hours still count toward the weight.

With `--json`, the quote also has `by_school`, with `schools` and `devices_and_servers`. Each school has a `name`, a `total` and `shares`, each with its `product`, `weight`, `district_weight` and `amount`. A weight has `rounded_up`, to two places, and `is_exact`.

## The library
Add it to your project with `stet add DIR district/license_quote`, where DIR is this folder. license_quote.stet has all that you can use, and it reads and prints nothing itself.

```stet
import district/license_quote { Device, Inventory, Pricing, Product, Terms }

fn main() {
  district = Inventory { devices: [Device { id: "lab-1", software: ["Antivirus"] }] }
  pricing = Pricing { pack_size: 5, pack_price: 99.95 }
  antivirus = Product { vendor: "Moat", measure: :device, pricing }
  offered = Terms { products: Map.of_pairs([("Antivirus", antivirus)]) }
  quoted = license_quote.make_quote(district, offered)  // It may fail with a Refusal.
  Console.print(license_quote.explain_quote(quoted))
}
```

To use what you own, pass a `Holdings` too, to `make_net_quote`. It returns a `NetQuote` for `explain_net_quote`, or fails with a `NetRefusal` for `explain_net_refusal`. An `Entry` has the same fields as in the file.

`make_quote_by_school` and `make_net_quote_by_school` take the same arguments as those two, and fail in the same ways. Each returns a pair: the quote, and a `BySchool` for `explain_by_school`.

## What's proved
The proofs cover the library's four `make_` functions, from the inventory, terms and owned licenses that go in, to the quote, shares or refusal that comes out. They don't cover reading the files or printing. They rely on what Stet's own libraries claim, and on the run-time checks below.

Deciding when two ids, or two schools, are the same is only tested, and the rules below take that as given. So two people who share an id count as one, and someone whose id is spelled two ways can count as two.

**Every quote**
- It has one line for each product in the terms, in their order, with that product's vendor.
- Every listed installation is in its product's count, and the order supplies that count.
- A per-device count is the number of machines that have the product, and names each of them.
- Nobody's jobs add up to more than 168 hours a week, and no two rows have the same id, school and hours.
- Jobs with the same id make one person, with all of their hours, and each of their schools once.
- Each person is weighted as the terms say, and the sum is rounded up. It never comes to more licenses than people, or to none when someone has the product.
- Each server takes a permitted method, with the count that its cores, the minimums and the limit on installations call for.
- No other method that could cover the server is cheaper at list price, and a tie goes to the whole server. That's before packs and discounts, so the total isn't always the lowest possible.
- Where licenses are sold by the core, there's at least one for each core of the server or virtual machine that's being licensed.
- The working beside each server is right: its hardware, the count for each method that could cover it, and the reason for the choice. Each method's list price is right to the nearest cent, and rounding never makes the other method look cheaper.
- Packs are whole, supply at least the licenses required, and none could be left out.
- The volume discount is the best that the order reaches, and the education discount comes off what's left. Each is right to the nearest cent.
- An order costs between zero and its list price, and the orders add up to the total.

**Refusals**
- A district is refused exactly when a machine's id or a job is repeated, someone has more than 168 hours a week, an installation has no terms that can count it, or a count or an amount doesn't fit in 64 bits (NOTES.md says which). Every other district gets a quote.
- A refusal names a fault that's really there. If the total is too large, it's only proved to name one of the products.

**With what you already own**
- The products, vendors, counts and methods don't change. Each owned entry is listed once, under the order that it counts toward.
- Every license that an order needs is either owned or bought. Packs and discounts are as above, for just what's left to buy, and the orders add up to the total.
- No entry gives more licenses than it has, or any if it starts after `needed_through` or expires before it. The entries that are tied to a machine never give more than that machine needs from their order.
- An order never buys a pack that its own entries could have saved. But another method for a server might use more of what you own, and buying more to reach a volume tier might cost less.
- Tied entries are used first. Among one machine's entries, and among the untied ones, the earlier are used up first.
- An entry gives a reason just when some of it is unused. It's the first reason that applies, with the right dates.
- A district that's refused without its owned licenses is refused with them, for the same reason. A repeated or faulty entry is refused too, and the refusal names a fault that it really has.
- Otherwise there's a quote. That's only tested if the list prices, before what you own, add up to more cents than 64 bits hold.

**Each school's share**
- Asking for the shares changes no quote, and no refusal.
- Each school in the roster is listed once, in the order that they first appear, as it was first typed.
- A school has a share of just the per-staff products that its own jobs list, in the terms' order, and its amount is the sum of those. So it never pays for a product that none of its staff have.
- Each person's weight is divided by hours among their jobs that list the product, and a school's weight is the sum for its jobs. The schools' exact weights add up to the district's.
- A weight is reported rounded up to two places, and says whether it's exact.
- Each share is less than a cent from the school's exact part of the product's cost, and the shares add up to that cost. Which schools get the spare cents is only tested.
- The last row is the cost of the per-device and per-server products, and with the schools it adds up to the quote's total.

**None of the four functions crashes or hangs,** as long as there's enough memory. Working out the shares also needs enough stack for Stet's big integers.

## What's only tested
- Reading the files, the exit codes, and all that's printed, including that printing doesn't crash. For generated districts, each printed figure is compared with the quote's data, and the JSON is read back. The wording has fixed examples.
- Which ids or schools are the same, with generated spellings for people, schools, machines and owned entries, and that each is shown as it was first typed, in a quote or in a roster's refusal.
- Time and memory. A script quotes 100,000 people, 500,000 devices and 2,000 servers, and checks the counts. Measured by hand, that takes the command about a second and 600 MB. Another checks that thousands of products take about as long as a few. One server's virtual machines are still searched once for each product on that server. A third quotes 100,000 devices with a tied entry each, which takes under a second. By hand, the large district with 500,000 tied entries takes about 3 seconds and 1.2 GB. A fourth divides the cost of 100,000 people among 300 schools, and checks every share. That takes about a second, or 2 if everyone has two jobs with odd hours. By hand, giving each of those jobs 20 products takes about 11 seconds and 1 GB.
- That another project can add the library, run the example above, and do all that the command does, and that programs from before `--owned` and from before `starts` still work.

As a second check on the claims, generated districts with up to six products are compared with a plain model, down to each person, machine and amount. So are their net quotes, with a model that hands out owned licenses one at a time, and the schools' shares of both. Generated rosters, sound and doubtful, go through `make_quote`, and each refusal is compared with the faults that the roster has.

## What's checked at run time
The ranges of the numbers in the input, that names aren't blank, that dates are real, that no entry starts after it expires, and that a product's terms make sense, including that cores don't share a pricing with another unit, are checked as the files are read. A program that builds such a value itself, out of range, panics there.
