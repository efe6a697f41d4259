#!/usr/bin/env python3
"""Checks how each stage's work and memory grow when the input is doubled.

`stet eval --cost` counts work and doesn't time it, so a slow or busy machine gets the same answers.
"""

import json
import math
import subprocess
import sys

COST_STAGES = ["first_ranked", "first_tied", "cheapest", "phrase_costs"]
LATER_STAGES = ["filter", "context", "precedence", "first_tree", *COST_STAGES]
STAGES = ["feed", "forest", *LATER_STAGES, "count"]

# For families of bench/families.stet: the smaller input's repeats, and the highest power of the
# input's length that's allowed for feeding's work, for feeding's memory, for the forest's work and
# for the work of each later stage. No stage's memory may grow faster than the forest's work may.
FAMILIES = {
    "layered": (1000, 1, 1, 1, 1),
    "right_list": (400, 2, 2, 2, 1),
    "senses": (10000, 1, 1, 1, 1),
    "shared_list": (10000, 1, 1, 1, 1),
    "palindromes": (200, 2, 2, 2, 1),
    "pairs": (100, 3, 2, 3, 3),
    "long_rules": (60, 3, 2, 3, 3),
    "cycles": (60, 3, 2, 3, 3),
    "operators": (40, 3, 2, 3, 3),
    "optional": (25, 3, 2, 3, 3),
    "lists": (40, 3, 2, 3, 3),
}

# Hash tables grow in jumps, and a sort or a search adds a logarithm.
ALLOWANCE = 0.25


def measure(family, repeats):
    """Returns the work of each stage by itself, and the most memory that was held up to its end."""
    lines = [f"run(:{family}, :{stage}, {repeats})" for stage in STAGES]
    command = ["stet", "eval", "bench/growth.stet", "--cost", "--json", "--for", "5m"] + lines
    output = subprocess.run(command, stdout=subprocess.PIPE, text=True).stdout
    cases = [case for line in json.loads(output)["lines"] for case in line["cases"]]
    if [case["ending"] for case in cases] != ["finished"] * len(STAGES):
        sys.exit(f"{family} didn't finish with {repeats} repeats: {output}")

    # Counting's work is left out, since its numbers grow with the input too.
    feed, forest, *later, _ = [case["work"] for case in cases]
    costs = {"feed": feed, "forest": forest - feed}
    costs |= {stage: work - forest for stage, work in zip(LATER_STAGES, later)}
    return costs | {f"{stage}'s memory": case["peak_bytes"] for stage, case in zip(STAGES, cases)}


too_fast = []
for family, (repeats, feed, memory, forest, later) in FAMILIES.items():
    small, large = measure(family, repeats), measure(family, 2 * repeats)
    limits = {"feed": feed, "feed's memory": memory, "forest": forest}
    limits |= {stage: later for stage in LATER_STAGES}
    limits |= {f"{stage}'s memory": forest for stage in STAGES[1:]}
    for name, limit in limits.items():
        power = math.log2(large[name] / small[name])
        report = f"{family}: {name} grows as n^{power:.2f}, and the limit is n^{limit}"
        print(report)
        if power > limit + ALLOWANCE:
            too_fast.append(report)

if too_fast:
    sys.exit("\n".join(["These grow too fast:"] + too_fast))
