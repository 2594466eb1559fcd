#!/usr/bin/env python3
"""Compares the built program, on one thread and on several, with plain Python."""
import math
import os
import random
import subprocess
from collections import defaultdict


def pieces(neighbors):
    seen, count = set(), 0
    for first in neighbors:
        count += first not in seen
        to_visit = [first]
        while to_visit:
            node = to_visit.pop()
            if node not in seen:
                seen.add(node)
                to_visit.extend(neighbors[node])
    return count


def neighbors_of(links):
    neighbors = defaultdict(set)
    for a, b in links:
        neighbors[a].add(b)
        neighbors[b].add(a)
    return neighbors


def peeled(links, required):
    while True:
        neighbors = neighbors_of(links)
        kept = {(a, b) for a, b in links if len(neighbors[a] & neighbors[b]) >= required}
        if kept == links:
            return links
        links = kept


def levels(links):
    required = 0
    while links:
        tighter = peeled(links, required + 1)
        if tighter != links:
            neighbors = neighbors_of(links)
            sizes = f"{len(neighbors)} nodes, {len(links)} links"
            yield f"strength {required}: {pieces(neighbors)} communities, {sizes}"
        links, required = tighter, required + 1


def suggestions(neighbors):
    def standing(node):
        return (-len(neighbors[node]), node)

    scores = defaultdict(float)
    for shared in sorted(neighbors, key=standing):
        ends = sorted(neighbors[shared])
        for at, b in enumerate(ends):
            for a in ends[:at]:
                if a not in neighbors[b]:
                    scores[a, b] += 1 / math.log(len(ends))

    tenth = sorted(scores.values())[-10]
    best = [pair for pair, score in scores.items() if score >= tenth]
    best.sort(key=lambda pair: (-scores[pair], sorted(map(standing, pair), reverse=True)))
    return [f"suggest {a} {b}: {scores[a, b]:.6f}" for a, b in best[:10]]


def plain_survey(given):
    links = {(min(link), max(link)) for link in given if link[0] != link[1]}
    neighbors = neighbors_of(links)
    triangles = sum(len(neighbors[a] & neighbors[b]) for a, b in links) // 3
    counts = [f"{len(neighbors)} nodes, {len(links)} links", f"{triangles} triangles"]
    return counts + list(levels(links)) + suggestions(neighbors)


def check(name, links):
    expected = plain_survey(links)
    for cores in ["1", "4"]:
        rng.shuffle(links)
        printed = subprocess.run(
            [os.environ["PROGRAM"]],
            input="".join(f"{a} {b}\n" for a, b in links),
            env={**os.environ, "STET_CORES": cores},
            stdout=subprocess.PIPE,
            text=True,
            check=True,
        ).stdout.splitlines()
        assert printed == expected, (name, cores, printed, expected)


rng = random.Random(1)

skewed = [[int(3000 * rng.random() ** 3) for _ in range(2)] for _ in range(30_000)]
check("a dense core", skewed)

ids = [rng.randrange(-(2**63), 2**63) for _ in range(4000)]
groups = []
for first in range(0, 4000, 25):
    members = ids[first : first + 25]
    groups += [rng.choices(members, k=2) for _ in range(rng.randrange(400))]
groups += [rng.choices(ids, k=2) for _ in range(2000)]
groups += [(hub, other) for hub in ids[:2] for other in rng.sample(ids, 900)]
check("groups and hubs, with scattered IDs", groups)
