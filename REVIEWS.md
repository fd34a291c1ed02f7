# Reviews

## 2027-01-07, at 1c4e76c
One small bug was found, in how ids are compared. None was found in the counts, prices, owned licenses or shares.

Below, Office is per staff, pro rata below 40 hours, at $72 a license, and every staff row has it.

### Bug: a control character in an id makes a second person or machine
- **Input:** `"E1"` has 40 hours at Elm, and `"E1\u0000"` has 40 at Oak. A fixed-width export can pad an id like that.
- **Right answer:** 1 person and 1 license, $72.00. NOTES.md says that ids are compared without regard to invisible characters, and SPEC.md says that someone at two schools is one person. That's the answer for `"E1\u200b"`.
- **What it did:** `Per staff: 2 people = 2 licenses`, $144.00, and exit 0. The text quote shows no staff ids, so there's no sign of it.

The same happens with `\u0001`, `\u001a` (the end-of-file mark of old exports), `\u001f`, `\u007f` and `\u009d`. It shows in three other ways too:
- Devices `"d1"` and `"d1\u0000"` are quoted, and should be refused as a repeated id.
- An owned entry that's tied to `"d1\u0000"` goes unused, "since its machine isn't in the inventory", and `"d1"` is bought a license that it has.
- The id `"\u0000"` is accepted, though NOTES.md says that a name with nothing visible is blank.

### For the owner to decide
These follow README.md and NOTES.md, but each was seen to cost money or to mislead.
1. **A second `--owned` drops the first file, with no warning.** For 250 devices at $150 a pack of 5, files with 200 and 50 licenses give $6,000.00, though we own all 250. Should it be refused?
2. **A few people who share an id are one person.** Four full-time vacancies called "TBD", at four schools, get 1 license and not 4, and each school pays $18.00.
3. **Names that read the same can be different.** "Elm High" with a no-break space in the middle is a second school, and so is "St. Mary’s" beside "St. Mary's". `--by-school` then lists the school twice, and a row that's repeated under the other spelling isn't refused, so a half-time person counts as full-time. Likewise "00123" and "123" get 2 licenses.
4. **The quote doesn't say when buying more would cost less.** With 15% off from 250 licenses, those 250 devices cost $6,375.00. If we own 5 licenses, or have just 245 devices, it's $7,350.00.
5. **A server's method ignores what we own.** A 16-core server with 16 host licenses tied to it, and one 5-core virtual machine, buys 5 virtual machine licenses for $2,000.00. The quote says that the 16 "aren't needed", though they'd cover it for nothing.
6. **A server's method ignores packs.** Two host licenses that come only in a $900 pack of 100 are chosen over four for a virtual machine at $10 each, so it's $900.00 and not $40.00.
7. **One school can pay for another's hours.** Someone has 2 hours at Elm with Office, and 38 at Oak without it. Elm pays the whole $72.00. This is the open question in NOTES.md.

### What was tried
- 6,000 random districts against a new model in exact fractions, with all three measures, ties, free products, respelled ids, and tied and expiring entries. The 483 doubtful rosters were refused. In the rest, each product's cost and every row of the schools' table matched, and `--by-school` changed nothing else in the text or the JSON.
- Files that were empty, cut short, doubled, swapped, linked, piped, deeply nested or not UTF-8, and the quote's own JSON as input. Repeated, null and misspelled fields. Odd numbers and dates, and prices, packs and fractions at the 64-bit limit. Names with line breaks and escapes. Output to a full disk. Each was read rightly, or failed with a message and the right exit code.
- A caller in another project, with seven tied schools and a known answer.
- Size. 100,000 people at 300 schools, with two jobs and 20 products each, took 6 seconds and 1 GB. 100,000 tied schools, 100,000 tied entries, and one server with 10,000 virtual machines and 2,000 products each took under 2 seconds. One id at 20,000 different schools took 15 seconds to refuse, but no real roster has that, and 100,000 such rows at 300 schools took 3.
