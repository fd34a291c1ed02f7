# Reviews

## 2027-01-07, at 1c4e76c
One small bug was found, in how ids are compared. None was found in the counts, prices, owned licenses or shares.

Below, Office is per staff, pro rata below 40 hours, at $72 a license, and every staff row has it.

### Bug: a control character in an id makes a second person or machine
- **Input:** `"E1"` has 40 hours at Elm, and `"E1\u0000"` has 40 at Oak. A fixed-width export can pad an id like that.
- **Right answer:** 1 person and 1 license, $72.00. NOTES.md says that ids are compared without regard to invisible characters, and SPEC.md says that someone at two schools is one person. That's the answer for `"E1\u200b"`.
- **What it did:** `Per staff: 2 people = 2 licenses`, $144.00, and exit 0. The text quote shows no staff ids, so there's no sign of it.

The same happens with `\u0001`, `\u001a` (the end-of-file mark of old exports), `\u001f`, `\u007f` and `\u009d`. It shows in three other ways too:
- Devices `"d1"` and `"d1\u0000"` are quoted, and should be refused as a repeated id.
- An owned entry that's tied to `"d1\u0000"` goes unused, "since its machine isn't in the inventory", and `"d1"` is bought a license that it has.
- The id `"\u0000"` is accepted, though NOTES.md says that a name with nothing visible is blank.

### For the owner to decide
These follow README.md and NOTES.md, but each was seen to cost money or to mislead.
1. **A second `--owned` drops the first file, with no warning.** For 250 devices at $150 a pack of 5, files with 200 and 50 licenses give $6,000.00, though we own all 250. Should it be refused?
2. **A few people who share an id are one person.** Four full-time vacancies called "TBD", at four schools, get 1 license and not 4, and each school pays $18.00.
3. **Names that read the same can be different.** "Elm High" with a no-break space in the middle is a second school, and so is "St. Mary’s" beside "St. Mary's". `--by-school` then lists the school twice, and a row that's repeated under the other spelling isn't refused, so a half-time person counts as full-time. Likewise "00123" and "123" get 2 licenses.
4. **The quote doesn't say when buying more would cost less.** With 15% off from 250 licenses, those 250 devices cost $6,375.00. If we own 5 licenses, or have just 245 devices, it's $7,350.00.
5. **A server's method ignores what we own.** A 16-core server with 16 host licenses tied to it, and one 5-core virtual machine, buys 5 virtual machine licenses for $2,000.00. The quote says that the 16 "aren't needed", though they'd cover it for nothing.
6. **A server's method ignores packs.** Two host licenses that come only in a $900 pack of 100 are chosen over four for a virtual machine at $10 each, so it's $900.00 and not $40.00.
7. **One school can pay for another's hours.** Someone has 2 hours at Elm with Office, and 38 at Oak without it. Elm pays the whole $72.00. This is the open question in NOTES.md.

### What was tried
- 6,000 random districts against a new model in exact fractions, with all three measures, ties, free products, respelled ids, and tied and expiring entries. The 483 doubtful rosters were refused. In the rest, each product's cost and every row of the schools' table matched, and `--by-school` changed nothing else in the text or the JSON.
- Files that were empty, cut short, doubled, swapped, linked, piped, deeply nested or not UTF-8, and the quote's own JSON as input. Repeated, null and misspelled fields. Odd numbers and dates, and prices, packs and fractions at the 64-bit limit. Names with line breaks and escapes. Output to a full disk. Each was read rightly, or failed with a message and the right exit code.
- A caller in another project, with seven tied schools and a known answer.
- Size. 100,000 people at 300 schools, with two jobs and 20 products each, took 6 seconds and 1 GB. 100,000 tied schools, 100,000 tied entries, and one server with 10,000 virtual machines and 2,000 products each took under 2 seconds. One id at 20,000 different schools took 15 seconds to refuse, but no real roster has that, and 100,000 such rows at 300 schools took 3.

## 2027-01-07, at c8e1b12
This second review looked where the first didn't. It found one small bug, again in how names are compared, and none in the counts, prices, shares or printed working. The code hasn't changed, so the first review's bug and questions still stand. Office is as above.

### Bug: a Turkish name in capitals makes a second person or school
- **Input:** `"Yıldız"` has 40 hours at Elm, and the same id in capitals, `"YILDIZ"`, has 40 at Oak.
- **Right answer:** 1 person and 1 license, $72.00. NOTES.md says that ids and schools are compared without regard to case, and gives no exception. That's the answer for `"José"` and `"JOSÉ"`, and for `"Weiß"` and `"WEISS"`.
- **What it did:** `Per staff: 2 people = 2 licenses`, $144.00, and exit 0, with no warning.

The same happens with `"İpek"` and `"ipek"`. With schools, "E1" and "E2" each have 20 hours at `"Işık"`, and both rows are repeated at `"IŞIK"`. That should be refused by rule 8, as a row that's repeated at `"Isik"` and `"ISIK"` is. It's quoted at $144.00 for two full-time people, and `--by-school` lists the school twice. Only names with ı or İ are affected, so few districts would meet it.

### For the owner to decide
None of these breaks a rule in SPEC.md, README.md or NOTES.md.
1. **A prepaid renewal counts beside the licenses that it renews.** An entry has no first day. We have 200 devices at $150 a pack of 5, needed through 2027-06-30. One entry has 100 licenses until that day, and another has their renewal until 2028-06-30. The quote says `200 owned, nothing to buy`, though we're 100 short, which is $3,000.00. Should an entry have a start date, or README.md say to list just one of the two?
2. **A server's method ignores the education discount.** A 16-core server has one 16-core virtual machine. Host licenses are $100 with 75% off, and those for virtual machines have their own pricing, at $90. The quote is $1,440.00, where the whole server would be $400.00. SPEC.md asks for list price, but the quote could say that the other method costs less.
3. **One day short is the same as owning nothing.** If all 200 of those device licenses expire on 2027-06-29, the quote buys them again for $6,000.00. It does give both dates.
4. **One row with 0 hours stops the whole quote,** with exit 2, even if it has no software. So does 37.333 hours. A roster's substitutes and people on leave may look like that. The message gives the row's position, and not its id.
5. **A name can be printed with a "�" that nobody typed.** If a school's first row has `"Elm\u200e"`, an invisible mark that comes with pasted text, its row is `Elm�: $144.00`. Likewise for `"Oak\r"`. The amounts are right, but the ticket says "as it was first typed".
6. **Many products on virtual machines are slow,** as README.md hints. 200 servers with 100 virtual machines each took 8 seconds when each had 50 of 1,000 per-device products, and 36 seconds with 100 of 2,000. The same machines as devices took 0.2 seconds. With 10,000 of them, and 30 of 300 products each, it was under a second.
7. **A saved quote that's been edited is mostly trusted.** A caller can read one back from JSON. With its `total` changed, `explain_quote` prints `Total $1.00` under lines that add up to $6,912.05, and with a number removed from `each_guest`, it panics. The command never reads a quote.

### What was tried
- The printed working, which the first review's model didn't follow row by row. For 2,500 random districts, a script redid the sums from the text alone: weights, minimums, sets, owned entries, packs, discounts and totals. All agreed.
- Pairs of runs for those districts. Shuffling the records, entries, products and tiers, and listing software twice, changed no product's cost, and moved a school's by at most a cent for each product. An empty owned list changed no amount, and owning just what the quote needs left $0.00.
- 16,249 pairs of a character and its other case or its decomposed form, and many kinds of space around an id. Only ı and I were told apart.
- A product that's in the terms twice, or has two measures. Misspelled fields deep in the terms, a byte-order mark, UTF-16, half a surrogate pair, hours in quotes, and a product called "Total". Misspelled and misplaced options, and a closed output. Each was read rightly, or failed with a message and the right exit code.
- A caller in another project that reads the command's JSON back, for a full and a net quote, and prints the same text.
- Other shapes of large input: 100,000 people at 300 schools with up to 2,000 products and odd hours, 2,000 people who each work at all 300, 20,000 unused products, and 300,000 untied entries. Each took under 6 seconds.
