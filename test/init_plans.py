#!/usr/bin/env python3
"""Times plans in which 5,000 scans read one InitPlan, against one that has no InitPlan."""
import sys

sys.dont_write_bytecode = True
from site_page import check, check_speed, step

reading = "        Filter: (price > $0)"
scans = [step(1, "Seq Scan on p", 5, 1), reading] * 5000
plain = check("plain", [step(0, "Append", 5, 5000), *scans], {"sound": 5001})

init_plan = ["  InitPlan 1 (returns $0)", step(2, "Seq Scan on limits", 5, 4000)]
serial = [step(0, "Append", 5, 5000), *init_plan, *scans]
parallel = [step(0, "Gather", 5, 10_000), *init_plan, step(1, "Parallel Append", 5, 5000, loops=3)]
parallel += [step(2, "Parallel Seq Scan on p", 5, 1, loops=3), reading] * 5000

# The InitPlan is the slowest step. Its share is only right if no time is counted twice.
for name, lines, steps, share in [("serial", serial, 5002, 80), ("parallel", parallel, 5003, 40)]:
    says = f"4.00 s in 1 loop, {share}% of all own time."
    check_speed(name, lines, {"sound": steps}, plain, says)
