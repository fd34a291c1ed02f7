#!/usr/bin/env python3
# Checks that the built program, $PROGRAM, takes only seconds to divide the cost of 100,000 people
# among 300 schools, and that each share is what Python's exact arithmetic gives.
import math
import random
from collections import Counter, defaultdict

from program import run_quote

PEOPLE, SCHOOLS, PRODUCTS_ON_EACH, FULL_TIME, MOST_CPU_SECONDS = 100_000, 300, 3, 40_00, 15
draw = random.Random(1)


def one_job():
    return [draw.randint(1, FULL_TIME)]


def two_jobs():
    """Nearly every total that a week allows, which gives the largest common denominator."""
    total = draw.randint(2, 168_00)
    first = draw.randint(1, total - 1)
    return [first, total - first]


def expected_cents(cost, holders, order):
    """Each holder is a list of jobs, and each job is a school and hundredths of an hour."""
    sums = defaultdict(Counter)
    for jobs in holders:
        total = sum(hours for _, hours in jobs)
        for school, hours in jobs:
            sums[total][school] += min(total, FULL_TIME) * hours

    scale, weights = math.lcm(*sums), Counter()
    for total, by_school in sums.items():
        step = scale // total
        for school, numerator in by_school.items():
            weights[school] += numerator * step

    whole = sum(weights.values())
    cents = {school: cost * weight // whole for school, weight in weights.items()}
    by_loss = sorted(weights, key=lambda school: (-(cost * weights[school] % whole), order[school]))
    for school in by_loss[:cost - sum(cents.values())]:
        cents[school] += 1
    return cents


def cents_in(row):
    return int(row.rpartition("$")[2].replace(",", "").replace(".", ""))


for hours_of, product_count in ((one_job, 10_000), (two_jobs, PRODUCTS_ON_EACH)):
    names = [f"App {n}" for n in range(product_count)]
    staff, holders, order = [], defaultdict(list), {}
    for n in range(PEOPLE):
        jobs = [(f"School {at}", hours) for at, hours in zip(draw.sample(range(SCHOOLS), 2), hours_of())]
        software = [names[(n + step) % product_count] for step in range(PRODUCTS_ON_EACH)]
        for name in software:
            holders[name].append(jobs)
        for school, hours in jobs:
            order.setdefault(school, len(order))
            staff.append({"id": f"p{n}", "school": school, "weekly_hours": hours / 100,
                          "software": software})

    product = {"vendor": "Acme", "pricing": {"pack_price": 71.99},
               "measure": {"staff": {"full_time_hours": 40, "part_time": "pro_rata"}}}
    products = {name: product for name in names}
    output, seconds = run_quote({"staff": staff}, products, options=["--by-school"])
    print(f"{seconds:.2f} s for {hours_of.__name__} each, and {product_count} products")

    summary, table = (part.splitlines() for part in output.split("\n\n")[-2:])
    schools, printed = [], defaultdict(dict)
    for row in table[1:-1]:
        name = row.strip().partition(":")[0]
        if row.startswith("    "):
            printed[name][schools[-1]] = cents_in(row)
        else:
            schools.append(name)

    assert schools == list(order)
    for name, row in zip(names, summary):
        assert printed[name] == expected_cents(cents_in(row), holders[name], order), name
    assert seconds < MOST_CPU_SECONDS
