# Notes

## Open questions about the spec
None.

## Rules that must always hold
1. Every installation that we list is covered by the quote, or there's no quote.
2. Someone who works at two schools is one person, and never needs more than one license. All of their hours in the district count, even at a job that doesn't list the product.
3. A server or a virtual machine is never counted below its real cores or the vendor's minimums, and a license for one core never stands for a processor, a server or a whole virtual machine.
4. Each server takes a method that the vendor permits, and no permitted method is cheaper at list price. Methods are compared before packs and discounts, with a license costing its share of a pack.
5. We buy whole packs, and every license that we need is either bought or owned. Once each server's method is chosen, we never buy a pack that we could do without, even by using what we own.
6. A discount never raises a price or takes it below zero, and the quote's amounts add up to the cent.
7. A district is refused exactly when it has one of these faults, and the refusal names one that's really there.
   - Two machines have the same id.
   - Two rows have the same id, school and hours, whatever software they list and wherever they are in the roster.
   - Someone's jobs add up to more than 168 hours a week, whether or not they have any software.
   - An installation has no terms that can count it, such as a per-staff product on a laptop.
   - A number is too large.
   - Two owned entries have the same id, or one has a product with no terms, is tied to a virtual machine, is tied while its product is per staff, or is for virtual machines that have no pricing of their own. That holds even if it has expired.
8. No owned license is used twice, before its first day or past its last, or for the wrong order or machine. What we own changes no count, and no server's method.
9. Someone's one weight is divided by hours among their jobs that list the product, so a school never pays for a product that none of its staff have.
10. The schools' shares only divide a quote, and change no count, order, total or refusal. Their shares of a product add up to its cost, and with the devices and servers they add up to the quote's total, to the cent. Their exact weights add up to the district's.
11. One rule, which README.md gives, compares every id and school, including an owned entry's id and machine. A change to it never separates two names that were the same.

## Other rules
- Any name with nothing visible is blank, even a product's or a vendor's.
- In a name, a vertical tab, a form feed and U+0085 are line breaks, and so count as spaces. A zero-width space is invisible, and doesn't. A combining dot above an i is ignored, since that's a way to type İ.
- In the text of a quote, a name's control characters are shown as "�", so that it can't add a row.
- With `--json`, the keys of a count's `people` are their ids as they're compared, such as "yildiz" for "Yıldız". Each person's `id` is as it was first typed.
- If a district has several faults, any one may be named, but it's the same one with `--owned` as without. A refused person's id and school are shown as they were first typed for that person.
- A job has more than 0 hours a week, and at most 168. Hours, prices and percentages have at most two decimal places.
- Staff weights are added up exactly, and rounded up to licenses once for each product. Each weight that's shown is rounded up by itself, with "about" if that isn't exact, so the schools' can add up to more than the district's.
- A product that's listed twice on one machine or person is one installation.
- A product that's installed on the host itself needs the whole server licensed, and uses up one of a set's `installations_covered`.
- If both methods have the same list price, the server is licensed as a whole. A difference of less than a cent isn't a tie.
- Packs are rounded once for the whole district. An order's spare licenses count toward a volume tier, whose discount applies to all of its licenses. Half a cent of discount is rounded up.
- The numbers that have to fit in 64 bits include each amount in cents, a method's licenses times its pack price, whether or not the server takes that method, and a product's staff weights, counted in parts of a license. An order that's too large is refused even if we own all of it.
- Owned entries have their own set of ids, so one may have the same id as a machine or a person.
- The owned file must have its `owned` list, which may be empty.
- An entry that's tied to a machine with no part in its order isn't needed. That includes a per-server entry that's tied to a device, and a per-device entry that's tied to a server which has the product only on its virtual machines.
- All of a product's entries are shown before its first order, with those for virtual machines last. An order counts as having entries even if none of them is used.
- A repeated `--owned` is refused even if it names the same file. `--json` and `--by-school` may be repeated.
- A school's share is its exact part of the cost, rounded down to a cent. The cents that are left go to the schools that lost the most by that, or to the one that's first in the roster if two lost the same. Each product is divided by itself.
