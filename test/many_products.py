#!/usr/bin/env python3
# Checks that the built program, $PROGRAM, takes about as long over the same number of
# installations, whether they're of a few products or of thousands.
import json
import os
import subprocess

RECORDS, PRODUCTS_ON_EACH, FEW, MANY = 40_000, 5, 5, 4_000
MOST_TIMES_SLOWER = 10


def cpu_seconds(product_count):
    names = [f"App {n:04}" for n in range(product_count)]
    inventory = {"devices": [
        {"id": f"d{n}", "software": [names[(n + k) % product_count] for k in range(PRODUCTS_ON_EACH)]}
        for n in range(RECORDS)
    ]}
    product = {"vendor": "Acme", "measure": "device", "pricing": {"pack_price": 1}}
    with open("inventory.json", "w") as file:
        json.dump(inventory, file)
    with open("terms.json", "w") as file:
        json.dump({"products": {name: product for name in names}}, file)

    before = os.times()
    quote = subprocess.run(
        [os.environ["PROGRAM"], "inventory.json", "terms.json"],
        check=True, stdout=subprocess.PIPE, text=True,
    ).stdout
    after = os.times()
    assert quote.endswith(f"${RECORDS * PRODUCTS_ON_EACH:,}.00\n")
    return (after.children_user + after.children_system
            - before.children_user - before.children_system)


few, many = cpu_seconds(FEW), cpu_seconds(MANY)
assert many < MOST_TIMES_SLOWER * few, f"{few:.2f} s for {FEW} products, {many:.2f} s for {MANY}"
