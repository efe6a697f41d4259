#!/usr/bin/env python3
"""Checks that counting the readings of a long text takes little more memory than its forest."""

import json
import subprocess
import sys

WORDS = 50_000

lines = [f"run(:senses, :{stage}, {WORDS})" for stage in ["forest", "count"]]
command = ["stet", "eval", "bench/growth.stet", "--cost", "--json", "--for", "5m"] + lines
output = subprocess.run(command, stdout=subprocess.PIPE, text=True).stdout
forest, count = [line["cases"][0] for line in json.loads(output)["lines"]]
if (forest["ending"], count["ending"]) != ("finished", "finished"):
    sys.exit(f"it didn't finish: {output}")

if count["peak_bytes"] > 2 * forest["peak_bytes"]:
    sys.exit(f"the forest held {forest['peak_bytes']:,} bytes, and counting {count['peak_bytes']:,}")
