#!/usr/bin/env python3
# Checks that the built program, $PROGRAM, takes about as long over the same number of
# installations, whether they're of a few products or of thousands. It tries each measure in each
# place that it can count.
from program import run_quote

RECORDS, PRODUCTS_ON_EACH, FEW, MANY = 40_000, 5, 5, 8_000
MOST_TIMES_SLOWER = 6

PER_STAFF = {"staff": {"full_time_hours": 40, "part_time": "in_full"}}
PER_SERVER = {"server": {"per_host": {"unit": "server"}}}


def person(n, software):
    return {"id": f"p{n}", "school": "Elm", "weekly_hours": 40, "software": software}


def device(n, software):
    return {"id": f"d{n}", "software": software}


def host(n, software):
    return {"id": f"s{n}", "processors": 1, "cores_per_processor": 1, "software": software}


def guest(n, software):
    return {**host(n, []), "virtual_machines": [{"id": f"v{n}", "cores": 1, "software": software}]}


CASES = [
    ("staff", person, PER_STAFF),
    ("devices", device, "device"),
    ("servers", host, "device"),
    ("servers", guest, "device"),
    ("servers", host, PER_SERVER),
    ("servers", guest, PER_SERVER),
]


def cpu_seconds(field, record, measure, product_count):
    names = [f"App {n:04}" for n in range(product_count)]
    records = [
        record(n, [names[(n + step) % product_count] for step in range(PRODUCTS_ON_EACH)])
        for n in range(RECORDS)
    ]
    product = {"vendor": "Acme", "measure": measure, "pricing": {"pack_price": 1}}
    quote, seconds = run_quote({field: records}, {name: product for name in names})
    assert quote.endswith(f"${RECORDS * PRODUCTS_ON_EACH:,}.00\n")
    return seconds


too_slow = []
for field, record, measure in CASES:
    few, many = (cpu_seconds(field, record, measure, count) for count in (FEW, MANY))
    report = f"{record.__name__}, {measure}: {few:.2f} s for {FEW} products, {many:.2f} s for {MANY}"
    print(report)
    if many > MOST_TIMES_SLOWER * few:
        too_slow.append(report)

assert not too_slow, too_slow
