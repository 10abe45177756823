#!/usr/bin/env python3
"""Times a plan of 5,000 wasteful scans, against one whose details count for nothing."""
import sys

sys.dont_write_bytecode = True
from site_page import check, check_speed, step


def scans(label):
    lines = [step(0, "Append", 5, 15_000)]
    for n in range(5000):
        lines += [step(1, f"Seq Scan on p{n}", 5, 1, loops=3), f"        {label}: {1000 + n}"]
    return lines


plain = check("plain", scans("Heap Fetches"), {"sound": 5001})
says = "Discards 17,997 rows to keep 15."
check_speed("wasteful", scans("Rows Removed by Filter"), {"sound": 5001}, plain, says)
