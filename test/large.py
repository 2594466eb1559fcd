#!/usr/bin/env python3
"""Runs the built program on large, lopsided networks whose answers are known. A method that's
quadratic in a hub's degree, or in the length of a chain of removals, would take hours on these."""
import math
import os
import subprocess

N = 1_000_000


def survey(links):
    return subprocess.run(
        [os.environ["PROGRAM"]],
        input="".join(f"{a} {b}\n" for a, b in links),
        stdout=subprocess.PIPE,
        text=True,
        check=True,
        timeout=120,
    ).stdout.splitlines()


def check(links, nodes, triangles, strength, best):
    """Each of these networks is one community, in which every link has the same strength."""
    sizes = f"{nodes} nodes, {len(links)} links"
    expected = [sizes, f"{triangles} triangles", f"strength {strength}: 1 communities, {sizes}"]
    if best:
        a, b, degrees = best
        expected.append(f"suggest {a} {b}: {sum(1 / math.log(d) for d in degrees):.6f}")
    printed = survey(links)
    assert printed[:4] == expected, (printed, expected)


star = [(-1, n) for n in range(N)]
check(star, N + 1, 0, 0, (0, 1, [N]))

wheel = star + [(n, (n + 1) % N) for n in range(N)]
check(wheel, N + 1, N, 1, (0, 2, [N, 3]))

# A strip of triangles is peeled from its ends, a few links at a time.
strip = [(n, n + step) for step in (1, 2) for n in range(N - step)]
check(strip, N, N - 2, 1, (0, 3, [4, 3]))

book = star + [(-2, n) for n in range(N)] + [(-2, -1)]
check(book, N + 2, N, 1, (0, 1, [N + 1, N + 1]))

clique = [(a, b) for a in range(600) for b in range(a)]
check(clique, 600, math.comb(600, 3), 598, None)
