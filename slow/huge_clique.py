#!/usr/bin/env python3
"""Checks a count of more than 2^32 triangles. PROGRAM names an optimized build of src/survey."""
import math
import os
import subprocess

N = 3000
printed = subprocess.run(
    [os.environ["PROGRAM"]],
    input="".join(f"{a} {b}\n" for a in range(N) for b in range(a)),
    stdout=subprocess.PIPE,
    text=True,
    check=True,
).stdout.splitlines()

sizes = f"{N} nodes, {math.comb(N, 2)} links"
expected = [sizes, f"{math.comb(N, 3)} triangles", f"strength {N - 2}: 1 communities, {sizes}"]
assert printed == expected, (printed, expected)
