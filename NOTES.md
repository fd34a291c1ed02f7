# Notes

## Open questions about the spec
- **Is "cheaper at list price" judged before or after rounding to packs?** Before. A license costs its share of a pack, and packs are then rounded once for the whole district. So after packs and discounts, another mix of methods can come out cheaper than the quote's.
- **If someone works at two schools and has a product at only one, which hours count?** All of their hours in the district, which never buys too few licenses.
- **What covers an installation that its product's terms can't count,** such as a per-staff product on a laptop? Nothing, so the whole quote is refused, and the message names the installation.

## Rules that must always hold
1. Every installation that we list is covered by the quote, or there's no quote.
2. Someone who works at two schools is one person, and never needs more than one license.
3. A server or a virtual machine is never counted below its real cores or the vendor's minimums.
4. Each server takes a method that the vendor permits, and no permitted method is cheaper at list price.
5. We buy whole packs, never fewer licenses than we need, and never a pack that we could do without.
6. A discount never raises a price or takes it below zero, and the quote's amounts add up to the cent.
