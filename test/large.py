#!/usr/bin/env python3
# Quotes a district the size of the largest real ones with the built program, $PROGRAM, and checks
# every product's count.
from program import run_quote

PEOPLE, DEVICES, SERVERS, PRODUCTS_OF_EACH_KIND = 100_000, 500_000, 2_000, 20

MEASURES = {
    "staff": {"staff": {"full_time_hours": 40, "part_time": "pro_rata"}},
    "device": "device",
    "server": {"server": {
        "per_host": {"unit": "core", "minimum_cores": 16},
        "per_virtual_machine": {"unit": "core", "minimum_cores": 4},
    }},
}


def software(kind, number):
    """Five products of that kind, so that each product is on a quarter of the records."""
    return [f"{kind} {(number + step) % PRODUCTS_OF_EACH_KIND}" for step in range(5)]


inventory = {
    "staff": [
        {"id": f"p{n}", "school": school, "weekly_hours": 10, "software": software("staff", n)}
        for school in ("Elm", "Oak") for n in range(PEOPLE)
    ],
    "devices": [{"id": f"d{n}", "software": software("device", n)} for n in range(DEVICES)],
    "servers": [
        {"id": f"s{n}", "processors": 2, "cores_per_processor": 6, "virtual_machines": [
            {"id": f"v{n}.{k}", "cores": 2, "software": software("server", n)} for k in range(10)
        ]}
        for n in range(SERVERS)
    ],
}
products = {
    f"{kind} {n}": {"vendor": "Acme", "measure": measure, "pricing": {"pack_price": 1}}
    for kind, measure in MEASURES.items() for n in range(PRODUCTS_OF_EACH_KIND)
}
quote, _ = run_quote(inventory, products)

# Each person is half-time, and each server is cheaper as a whole, at its minimum of 16 cores.
needed = [PEOPLE // 4 // 2, DEVICES // 4, SERVERS // 4 * 16]
for count in needed:
    assert quote.count(f"Order: {count:,} needed") == PRODUCTS_OF_EACH_KIND, count
assert quote.endswith(f"${sum(needed) * PRODUCTS_OF_EACH_KIND:,}.00\n")
