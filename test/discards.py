#!/usr/bin/env python3
"""Times a plan of 5,000 wasteful scans, against one whose details count for nothing."""
import sys

sys.dont_write_bytecode = True
from site_page import check, chromium, step


def scans(label):
    lines = [step(0, "Append", 5, 15_000)]
    for n in range(5000):
        lines += [step(1, f"Seq Scan on p{n}", 5, 1, loops=3), f"        {label}: {1000 + n}"]
    return lines


plain = check("plain", scans("Heap Fetches"), {"sound": 5001}, chromium)
says = "Discards 17,997 rows to keep 15."
times = check("wasteful", scans("Rows Removed by Filter"), {"sound": 5001}, chromium, says) / plain
assert times < 3, f"The wasteful plan took {times:.0f} times as long as a plain one."
