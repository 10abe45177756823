#!/usr/bin/env python3
"""Opens very wide and very deep plans in the built site, and reads back what it draws."""
import sys

sys.dont_write_bytecode = True
from site_page import check, check_speed, step

wide = [step(0, "Append", 5, 3000)] + [step(1, f"Seq Scan on p{n}", 5, 1) for n in range(2000)]
check("wide", wide, {"sound": 2001, "blamed": 0})
worker = """
        Worker 0:  actual time=0.001..9.000
rows=900 loops=1
          JIT:
            Functions: 4"""
verbose = [line.replace(" (actual", "\n(actual") + worker for line in wide]
check("verbose", verbose, {"sound": 2001, "blamed": 0})
deep = [step(depth, "Sort", 500, 500 - depth) for depth in range(499)]
deep.append(step(499, "Seq Scan on t", 500, 1))
check("deep", deep, {"inherited": 499, "blamed": 1})
chained = [step(0, "Aggregate", 5, 3000)]
for n in range(1000):
    source = f'CTE Scan on "C{n - 1}"' if n else "Seq Scan on t"
    chained += [f"  CTE C{n}", step(2, source, 5, 1, expected=9000)]
chained += [step(1, "Limit", 5, 1), step(2, 'CTE Scan on "C999"', 5, 1, expected=9000)]
check("chained", chained, {"idle": 1001, "sound": 2, "blamed": 0})


def scans_of_cte(top, expected):
    return [step(0, top, 10, 9000, expected=10), "  CTE c", step(2, "Seq Scan on t", 10, 1, expected),
            step(1, "Append", 10, 8000, expected)] + [step(2, "CTE Scan on c", 10, 1, expected)] * 5000


# These are timed against a plan of the same shape in which nothing is wrong.
plain = check("plain", scans_of_cte("Result", 10), {"sound": 5003})
check_speed("limited", scans_of_cte("Limit", 100_000), {"blamed": 1, "inherited": 4999}, plain)

# These have the other ways in which a pipe can be drawn.
check_speed("unlimited", scans_of_cte("Result", 100_000), {"blamed": 1, "inherited": 5001}, plain)
idle = "  ->  Seq Scan on p  (cost=0.00..1.00 rows=5 width=4) (never executed)"
empty = [step(0, "Append", 0, 9000)] + [step(1, "Seq Scan on p", 0, 1), idle] * 2500
check_speed("empty", empty, {"sound": 2501, "idle": 2500}, plain)
