#!/usr/bin/env python3
"""Opens large plans of each shape in windows of each size, and sees that the selected card shows."""
import sys

sys.dont_write_bytecode = True
from site_page import check_view, showing, step

SELECTED = "document.querySelector('.step-card[aria-current=true] .ordinal').textContent"


def plan(sorts, scans):
    """Some sorts over an Append, whose last scan is blamed."""
    lines = [step(depth, "Sort", 5 * scans + 495, 9000, 5 * scans) for depth in range(sorts)]
    lines.append(step(sorts, "Append", 5 * scans + 495, 9000, 5 * scans))
    return lines + [step(sorts + 1, "Seq Scan on p", rows, 1) for rows in [5] * (scans - 1) + [500]]


def check_steps(sorts, scans, window, numbers=()):
    name = f"{sorts} by {scans}, in {window},"
    with showing(plan(sorts, scans), window) as tab:
        for number in [None, *numbers]:
            if number:
                tab.evaluate(f"document.querySelectorAll('.step-card')[{number - 1}].click()")
                tab.evaluate("new Promise(done => requestAnimationFrame(() => setTimeout(done)))")
            selected = int(tab.evaluate(SELECTED))
            assert selected == (number or sorts + scans + 1), f"The {name} is at step {selected}."
            check_view(f"{name} at step {selected},", tab)


for window in [(1400, 900), (390, 844)]:
    check_steps(0, 1000, window, [501, 752, 2, 1])
    for scans in [200, 365, 600, 5000]:
        check_steps(0, scans, window)

# Steps that are next to each other are selected too, since the view stays still while it can.
for window in [(1400, 900), (390, 844), (960, 700), (1400, 400), (2200, 1200)]:
    check_steps(9, 300, window, [1, 2, 3, 4, 5, 6, 11, 12, 13, 14, 15])
    check_steps(150, 7, window, [157, 156, 155, 154, 153, 152, 75, 1])
