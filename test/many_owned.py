#!/usr/bin/env python3
# Checks that the built program, $PROGRAM, takes only seconds over 100,000 devices that each have a
# tied entry, whether those are for one product or for thousands.
from program import run_quote

DEVICES, MOST_CPU_SECONDS = 100_000, 10

for product_count in (1, 10_000):
    names = [f"App {n}" for n in range(product_count)]
    product = {"vendor": "Acme", "measure": "device", "pricing": {"pack_price": 1}}
    inventory = {"devices": [
        {"id": f"d{n}", "software": [names[n % product_count]]} for n in range(DEVICES)
    ]}

    # Each entry has a license to spare, and those of the first half of the devices have expired.
    owned = {"needed_through": "2028-06-30", "owned": [
        {"id": f"PO-{n}", "product": names[n % product_count], "licenses": 2, "machine": f"D{n}",
         "expires": "2028-06-29" if n < DEVICES // 2 else "2028-06-30"}
        for n in reversed(range(DEVICES))
    ]}

    quote, seconds = run_quote(inventory, {name: product for name in names}, owned)
    print(f"{seconds:.2f} s for {product_count} products")

    half = DEVICES // product_count // 2
    order = f"Order: {2 * half:,} needed, {half:,} owned, {half:,} to buy"
    assert quote.count(order) == product_count
    assert quote.count("expires too soon") == quote.count("1 isn't needed") == DEVICES // 2
    assert quote.endswith(f"${DEVICES // 2:,}.00\n")
    assert seconds < MOST_CPU_SECONDS
