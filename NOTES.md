# Notes

## Open questions about the spec
None.

## Rules that must always hold
1. Every installation that we list is covered by the quote, or there's no quote.
2. Someone who works at two schools is one person, and never needs more than one license. All of their hours in the district count, even at a job that doesn't list the product.
3. A server or a virtual machine is never counted below its real cores or the vendor's minimums, and a license for one core never stands for a processor, a server or a whole virtual machine.
4. Each server takes a method that the vendor permits, and no permitted method is cheaper at list price. Methods are compared before packs and discounts, with a license costing its share of a pack.
5. We buy whole packs, and every license that we need is either bought or owned. Once each server's method is chosen, we never buy a pack that we could do without, even by using what we own.
6. A discount never raises a price or takes it below zero, and the quote's amounts add up to the cent.
7. A district is refused exactly when it has one of these faults, and the refusal names one that's really there.
   - Two machines have the same id.
   - Two rows have the same id, school and hours, whatever software they list and wherever they are in the roster.
   - Someone's jobs add up to more than 168 hours a week, whether or not they have any software.
   - An installation has no terms that can count it, such as a per-staff product on a laptop.
   - A number is too large.
   - Two owned entries have the same id, or one has a product with no terms, is tied to a virtual machine, is tied while its product is per staff, or is for virtual machines that have no pricing of their own. That holds even if it has expired.
8. No owned license is used twice, before its first day or past its last, or for the wrong order or machine. What we own changes no count, and no server's method.
9. Someone's one weight is divided by hours among their jobs that list the product, so a school never pays for a product that none of its staff have.
10. The schools' shares only divide a quote, and change no count, order, total or refusal. Their shares of a product add up to its cost, and with the devices and servers they add up to the quote's total, to the cent. Their exact weights add up to the district's.
11. One rule, which README.md gives, compares every id and school, including an owned entry's id and machine. A change to it never separates two names that were the same.

## Other rules
- Any name with nothing visible is blank, even a product's or a vendor's.
- In a name, a vertical tab, a form feed and U+0085 are line breaks, and so count as spaces. A zero-width space is invisible, and doesn't. A combining dot above an i is ignored, since that's a way to type İ.
- With `--json`, the keys of a count's `people` are their ids as they're compared, such as "yildiz" for "Yıldız". Each person's `id` is as it was first typed.
- A refused person's id and school are shown as they were first typed for that person. If a district has several faults, any one may be named.
- Devices, servers and virtual machines share one set of ids, and a repeated id is refused. So a virtual machine belongs to one server, and moving among a cluster's hosts isn't priced.
- A job has more than 0 hours a week, and at most 168. Hours, prices and percentages have at most two decimal places.
- Staff weights are added up exactly, and rounded up once for each product. The quote shows them rounded up to two places, with "about" if that isn't exact.
- A product that's listed twice on one machine or person is one installation.
- A product that's installed on the host itself needs the whole server licensed, and uses up one of a set's `installations_covered`.
- Packs are rounded once for the whole district, so after packs and discounts another mix of methods can be cheaper than the quote's. Two licenses at $9 beat four at $10, even if the first come only in a $900 pack of 100.
- If both methods have the same list price, the server is licensed as a whole. A difference of less than a cent isn't a tie.
- A volume tier is reached by the licenses that one order buys, spare ones included and owned ones left out, and its discount applies to all of them. Products aren't pooled, and no extra pack is bought to reach a tier.
- The education discount comes off what's left after the volume discount. Half a cent of discount is rounded up.
- A count, or an amount in cents, that doesn't fit in 64 bits is refused. That includes a method's licenses times its pack price, whether or not the server takes that method, and a product's staff weights, counted in parts of a license.
- A district that's refused without `--owned` is refused with it, for the same fault, even if we own all of an order that's too large.
- Owned entries have their own set of ids, so one may have the same id as a machine or a person.
- The owned file must have its `owned` list, which may be empty.
- An entry that's tied to a machine with no part in its order isn't needed. That includes a per-server entry that's tied to a device, and a per-device entry that's tied to a server which has the product only on its virtual machines.
- All of a product's entries are shown before its first order, with those for virtual machines last. An order counts as having entries even if none of them is used.
- A repeated `--owned` is refused even if it names the same file. `--json` and `--by-school` may be repeated.
- A school's share is its exact part of the cost, rounded down to a cent. The cents that are left go to the schools that lost the most by that, or to the one that's first in the roster if two lost the same. Each product is divided by itself.
- Each school's weight is rounded up by itself to be shown, so those that are shown can add up to more than the district's.
