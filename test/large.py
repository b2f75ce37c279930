#!/usr/bin/env python3
"""Runs the built program on large inputs, and compares its tables with a plain version's."""
import csv
import itertools
import math
import os
import random
import subprocess
from collections import Counter
from fractions import Fraction

rng = random.Random(1)


def make_plants(count, markers, missing_in_256, prefix="p"):
    plants = []
    for number in range(count):
        ploidy = rng.choice([2, 3, 4])
        to_call = bytes(
            ord(".") if byte < missing_in_256 else ord("0") + byte % (ploidy + 1)
            for byte in range(256)
        )
        calls = rng.randbytes(markers).translate(to_call).decode()
        plants.append((f"{prefix}{number}", ploidy, calls))
    return plants


def plain_row(first, second, min_shared):
    (name_a, ploidy_a, calls_a), (name_b, ploidy_b, calls_b) = first, second
    shared = distance = 0
    for (a, b), count in Counter(zip(calls_a, calls_b)).items():
        if "." not in (a, b):
            shared += count
            distance += count * abs(Fraction(int(a), ploidy_a) - Fraction(int(b), ploidy_b))
    if shared < min_shared:
        return [name_a, name_b, "NA", str(shared), "too few shared markers"]
    return [name_a, name_b, f"{float(round(1 - distance / shared, 6)):.6f}", str(shared), ""]


def plain_role(first, second, roles, crosses):
    """Returns what the first plant can be in this pair, or None if the pair isn't eligible."""

    def works(seed, pollen):
        return (
            (roles is None or roles.get(seed[0]) in ("seed", "both"))
            and (roles is None or roles.get(pollen[0]) in ("pollen", "both"))
            and (crosses is None or f"{seed[1]}x{pollen[1]}" in crosses)
        )

    ways = (works(first, second), works(second, first))
    return {(True, True): "both", (True, False): "seed", (False, True): "pollen"}.get(ways)


def plain_mean(scores):
    """Takes a plant's scores as scores.csv shows them."""
    if not scores:
        return "NA"
    return f"{float(round(sum(map(Fraction, scores)) / len(scores), 6)):.6f}"


def check(folder, plants, recompute_every, options=(), min_shared=None, roles=None, crosses=None):
    """Checks that each eligible pair has one row, that some rows are right, and all partners."""
    text = "plant,ploidy,calls\n" + "".join("%s,%d,%s\n" % plant for plant in plants)
    command = [os.environ["PROGRAM"], "score", "-", "--out", folder, *options]
    if min_shared is None:
        min_shared = min(math.ceil(Fraction(len(plants[0][2]), 4)), 1000)
    else:
        command += ["--min-shared", str(min_shared)]
    if roles is not None:
        with open(f"{folder}.csv", "w") as file:
            csv.writer(file).writerows([("plant", "role"), *roles.items()])
        command += ["--roles", f"{folder}.csv"]
    if crosses is not None:
        command += ["--ploidies", ",".join(crosses)]
    has_role_column = roles is not None or crosses is not None

    def role_cells(first, second):
        return [plain_role(first, second, roles, crosses)] if has_role_column else []

    env = {**os.environ, "TMPDIR": os.getcwd()}
    ran = subprocess.run(command, input=text.encode(), env=env, stdout=subprocess.PIPE)

    scored = {name: [] for name, _, _ in plants}
    unscored = Counter()
    expected_code = 0
    with open(f"{folder}/scores.csv") as file:
        rows = itertools.islice(csv.reader(file), 1, None)
        pairs = (pair for pair in itertools.combinations(plants, 2) if role_cells(*pair) != [None])
        for number, (row, pair) in enumerate(zip(rows, pairs, strict=True)):
            name_a, name_b, score, shared, _, *role = row
            assert (name_a, name_b) == (pair[0][0], pair[1][0]) and role == role_cells(*pair), row
            if number % recompute_every == 0 or score == "NA":
                assert row == plain_row(*pair, min_shared) + role, row
            if score == "NA":
                expected_code = 1
                unscored.update([name_a, name_b])
            else:
                assert int(shared) >= min_shared, row
                scored[name_a].append((name_b, score, shared, role))
                scored[name_b].append((name_a, score, shared, role_cells(*pair[::-1])))
    assert ran.returncode == expected_code

    expected = []
    for name, partners in scored.items():
        count = str(unscored[name])
        partners.sort(key=lambda partner: float(partner[1]))
        for rank, partner in enumerate(partners[:5], 1):
            expected.append([name, str(rank), *partner[:3], count, *partner[3]])
        if not partners and (roles is None or roles.get(name, "none") != "none"):
            expected.append([name, "NA", "", "NA", "NA", count] + ["NA"] * has_role_column)
    if "--mean" in options:
        means = {name: plain_mean([partner[1] for partner in scored[name]]) for name in scored}
        expected = [row + [means[row[0]]] for row in expected]
        lowest = min((name for name in scored if scored[name]), key=lambda name: float(means[name]))
        last_line = ran.stdout.decode().splitlines()[-1]
        assert last_line == f"lowest mean relatedness {means[lowest]}: {lowest}", last_line
    with open(f"{folder}/partners.csv") as file:
        assert list(csv.reader(file))[1:] == expected


sparse = make_plants(101, 9, 180)
check("sparse", sparse, 1, ["--block-size", "3", "--helpers", "7"])
check("sparse-any-shared", sparse, 1, ["--block-size", "3", "--helpers", "7"], min_shared=1)
check("many-plants", make_plants(1500, 500, 10), 499)
check("many-markers", make_plants(100, 1_500_001, 10), 499)
check("failed-samples", make_plants(160, 10_000, 10) + make_plants(4, 10_000, 255, "failed"), 499)


def draw_roles(plants):
    listed = rng.sample(plants, len(plants) * 9 // 10)
    return {name: rng.choice(["seed", "pollen", "both", "none"]) for name, _, _ in listed}


check("sparse-roles", sparse, 1, ["--block-size", "3", "--helpers", "7"], roles=draw_roles(sparse))
mixed = make_plants(1000, 500, 10)
check("mixed", mixed, 97, roles=draw_roles(mixed), crosses=["4x2", "2x2", "3x4"])
check("scattered-records", make_plants(60, 700_001, 10), 37, crosses=["4x2"])
trial = make_plants(2020, 500, 10)
few_seeds = {name: "pollen" if at % 101 else "seed" for at, (name, _, _) in enumerate(trial)}
check("few-seeds", trial, 97, roles=few_seeds)

check("sparse-mean", sparse, 97, ["--block-size", "3", "--helpers", "7", "--mean"])
check("mixed-mean", mixed, 997, ["--mean"], roles=draw_roles(mixed), crosses=["4x2", "2x2"])
